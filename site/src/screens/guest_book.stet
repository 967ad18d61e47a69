// The last page of the visit, which adds up the week and lists what became of each statement.
import browser
import widgets/toasts
import ../rules/home { Home }
import ../story/game { Game }
import ../story/invitation
import ../story/lines
import ../story/stay { good_days }

// `home` is Sunday's, which has heard every statement.
pub view GuestBook(game: Game, home: Home) {
  live score = good_days(game)
  live assumptions = home.beliefs.steps.count(step => step.reason is :assumed(_, _))

  <article class="guest-book">
    <h2>"{@score.with_noun("good day", "good days")} out of 7"</h2>
    <p class="farewell">{lines.farewell(@score)}</p>
    <ol>
      for index, said in game.statements key index {
        is_reported = home.hearing.reports[index] is not none
        <li class.set-aside={is_reported}>
          <span class="disc">{index + 1}</span>
          <div>
            <span class="words">{said.sentence()}</span>
            if game.evening_of(index) is some(day) { <i class="when">"{day.label} evening"</i> }
          </div>
          <small>
            if is_reported { "set aside" } else { "honored" }
          </small>
        </li>
      }
    </ol>
    <p class="tally">
      "They filled in the rest with {@assumptions.with_noun("assumption", "assumptions")}."
    </p>
  </article>
}

pub view ShareButton(game: Game, ...button) {
  var uncopied_link: Text? = none

  fn share() {
    link = "{window.origin}/?room={invitation.write(game)}"
    if await Clipboard.write(link) {
      toasts.show("Copied. Anyone with the link can spend a week in this room.", kind: :success)
    } else {
      @uncopied_link = link
    }
  }

  if @uncopied_link is some(link) {
    <label>"Copy this link by hand" <input readonly value={link} autofocus/></label>
  }
  <button on.click={await share()} ...>"Copy a link to it"</button>
}
