import widgets/dialog
import widgets/tooltips
import ./screens/radio { Radio }
import ./screens/signal { Signal }
import ./screens/visit { Visit }
import ./state

view Page() {
  <div class="night dark">
    match state.game.stage {
      :listening => <Signal/>
      :writing => <Radio game={state.game}/>
      :visiting => <Visit
        people={state.game.people}
        statements={state.game.statements}
        on.leave={await leave()}
      />
    }
    <dialog.ConfirmDialog/>
    <tooltips.Tooltips/>
  </div>
}

fn leave() {
  detail = "You'll start again with ten new statements."
  if await dialog.confirm("Leave this room?", detail: detail, accept: "Fly home", decline: "Stay") {
    state.start_over()
  }
}
