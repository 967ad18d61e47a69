import router
import widgets/dialog
import widgets/toasts
import widgets/tooltips
import ./screens/radio { Radio }
import ./screens/signal { Signal }
import ./screens/visit { Visit }
import ./state
import ./story/invitation

// A friend's link shows their room, and leaves your own game as it was.
live link_code = router.query("room")
live friends_game = invitation.read(@link_code else "")

task drop_damaged_link {
  run while @link_code is not none and @friends_game is none

  toasts.show(
    "That link to a room is damaged, so here's your own game.",
    kind: :warning,
    duration: 10s,
  )
  router.replace("/")
}

view Page() {
  <div class="night dark">
    if @friends_game is some(game) {
      <Visit key={@link_code} game={game} is_yours={false} on.leave={router.push("/")}/>
    } else {
      <OwnGame/>
    }
    <dialog.ConfirmDialog/>
    <toasts.ToastList/>
    <tooltips.Tooltips/>
  </div>
}

view OwnGame() {
  match state.game.stage {
    :listening => <Signal/>
    :writing => <Radio game={state.game}/>
    :visiting => <Visit game={state.game} is_yours={true} on.leave={await leave()}/>
  }
}

fn leave() {
  seen = state.game
  warning = if seen.today is some(day) {
    "Only your good days up to and including {day.label} will count."
  } else {
    "To come back here, copy its link from the guest book first."
  }

  detail = "You'll start again with ten new statements. {warning}"
  if await dialog.confirm("Leave this room?", detail: detail, accept: "Fly home", decline: "Stay") {
    state.start_over(seen)
  }
}
