// The end of a day's page, where you can have a word with your host.
import icons { Icon }
import widgets/dialog
import ../picture/pictograms { Pictogram }
import ../rules/words { Statement }
import ../state
import ../story/game { Game }
import ../story/replies { converse }
import ../story/week { Day }
import ./composer { Composer }
import ./radio { Allowance, OpenQuestions }
import ./transcript { Exchanged }

pub view Evening(game: Game, day: Day) {
  var is_composing = false

  fn say(statement: Statement) {
    @is_composing = false
    state.say_in_person(game, statement)

    // On a phone, this also scrolls to the reply.
    Window.focus("evening")
  }

  if game.said_on(day) is not none or game.can_speak_on(day) {
    <section id="evening" class="evening" aria-label="{day.label} evening" tabindex="-1">
      <h3 class="eyebrow">"{day.label} evening"</h3>
      if game.said_on(day) is some(index) {
        <Exchanged
          exchange={converse(game.people, game.statements).exchanges[index]}
          index={index}
          people={game.people}
          evening={day}
        />
      } else {
        left = game.statements_left().with_noun("statement", "statements")
        <p>"Your host lingers at the door. You have {left} left, and can make one tonight."</p>
        <button class="invitation" on.click={@is_composing = true}>
          <Icon name={icons.moon}/>
          "Have a word with your host"
        </button>
      }
    </section>
  }
  if @is_composing and game.can_speak_on(day) {
    <Word game={game} day={day} on.say={say(value)} on.close={@is_composing = false}/>
  }
}

view Word(game: Game, day: Day, on.say: Statement, on.close) {
  live questions = converse(game.people, game.statements).open_questions

  <dialog.Dialog class="word" aria-label="A word with your host" on.close={on.close()}>
    <header>
      <h2>"{day.label} evening"</h2>
      <Allowance left={game.statements_left()}/>
      <button class="ghost icon" aria-label="Close" on.click={on.close()}>
        <Icon name={icons.x}/>
      </button>
    </header>
    <div class="talk">
      if day.next() is some(tomorrow) { <Tomorrow day={tomorrow} game={game}/> }
      <OpenQuestions questions={@questions} can_answer={true}/>
      <Composer game={game} on.send={on.say(value)}/>
    </div>
  </dialog.Dialog>
}

view Tomorrow(day: Day, game: Game) {
  <section class="tomorrow panel" aria-label="Tomorrow">
    <span class="furnishing paper"><Pictogram thing={day.thing} people={game.people}/></span>
    <div>
      <h3>"Tomorrow: {day.thing.noun}"</h3>
      <p>"They'll rebuild overnight, in time for {day.label}."</p>
    </div>
  </section>
}
