// The screen where you send your statements and read the replies.
import icons { Icon }
import widgets/dialog
import ../rules/words { Statement }
import ../state
import ../story/game { Game, most_statements }
import ../story/replies { Question, converse }
import ./composer { Composer }
import ./masthead { Masthead }
import ./transcript { Transcript }

pub view Radio(game: Game) {
  live conversation = converse(game.people, game.statements)

  fn send(statement: Statement) {
    state.send(statement)

    // On a phone, this also scrolls up to the reply.
    Window.focus("transcript")
  }

  fn leave_early() {
    seen = game
    unsent = game.statements_left().with_noun("statement", "statements")
    detail = "You'll keep {unsent} back, and can say one each evening from Monday to Saturday. They'll guess the rest."
    if await dialog.confirm(
      "Set out now?",
      detail: detail,
      accept: "Go anyway",
      decline: "Keep talking",
    ) {
      state.set_out(seen)
    }
  }

  fn start_over() {
    seen = game
    detail = "They'll forget everything that you've told them."
    if game.statements.is_empty()
        or await dialog.confirm(
          "Start over?",
          detail: detail,
          accept: "Forget it all",
          is_destructive: true,
        ) {
      state.start_over(seen)
    }
  }

  <main class="radio {game.people.name}">
    <Masthead subtitle="Talking to the {game.people.label} of {game.people.star}">
      <Allowance left={game.statements_left()}/>
      <button class="ghost" on.click={await start_over()}>"Start over"</button>
      if game.statements_left() > 0 {
        <button on.click={await leave_early()}>"Set out early"</button>
      }
    </Masthead>
    if game.statements_left() > 0 {
      <p class="keep-back">
        <Icon name={icons.moon}/>
        "You can keep statements back and say them in person, one each evening from Monday to Saturday."
      </p>
    }
    <div class="desk">
      <Transcript conversation={@conversation} people={game.people}/>
      <div class="controls">
        if game.statements_left() > 0 {
          <Composer game={game} on.send={send(value)}/>
        } else {
          <section class="departure panel">
            <h2>"That's all that they'll ever know about you."</h2>
            <p>
              "It's {game.people.light_years} light-years to {game.people.star}, so they have plenty of time to build."
            </p>
            <button class="primary" on.click={state.set_out(game)}>
              "Set out for {game.people.star}"
            </button>
          </section>
        }
        <OpenQuestions
          questions={@conversation.open_questions}
          can_answer={game.statements_left() > 0}
        />
      </div>
    </div>
  </main>
}

pub view Allowance(left: Int) {
  <p class="allowance">
    for lamp in 0..most_statements { <i class.lit={lamp < left}></i> }
    <span>"{left} left"</span>
  </p>
}

pub view OpenQuestions(questions: [Question], can_answer: Bool) {
  <section class="worries panel" aria-label="Open questions" tabindex="0">
    <h2 class="eyebrow">"Still on their minds"</h2>
    if questions.is_empty() {
      <p>"You've cleared up everything that they've asked."</p>
    } else {
      <p>
        "Each question gives away a wrong guess. "
        if can_answer {
          "Say what's true, and it goes."
        } else {
          "It's too late to put these right."
        }
      </p>
      <ul>
        for question in questions key question.text { <li>{question.text}</li> }
      </ul>
    }
  </section>
}
