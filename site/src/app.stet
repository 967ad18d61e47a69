import ./picture/scene { Scene }
import ./screens/signal { Signal }
import ./state

view Page() {
  <div class="night dark">
    match state.game.stage {
      :listening => <Signal/>
      else => <main class={state.game.people.name}>
        <Scene room={state.game.people.build_home([]).room} people={state.game.people}/>
      </main>
    }
  </div>
}
