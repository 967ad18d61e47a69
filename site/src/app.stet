import widgets/dialog
import widgets/tooltips
import ./picture/scene { Scene }
import ./screens/radio { Radio }
import ./screens/signal { Signal }
import ./state

view Page() {
  <div class="night dark">
    match state.game.stage {
      :listening => <Signal/>
      :writing => <Radio game={state.game}/>
      :visiting => <main class={state.game.people.name}>
        <Scene
          room={state.game.people.build_home(state.game.statements).room}
          people={state.game.people}
        />
      </main>
    }
    <dialog.ConfirmDialog/>
    <tooltips.Tooltips/>
  </div>
}
