// Everything that's been sent and received, oldest first.
import ../picture/pictograms { Pictogram, Pictured }
import ../rules/words { listed }
import ../story/peoples { People, greeting }
import ../story/replies { Conversation, Question, Verdict }

// A reply names this many deductions, and counts the rest.
const deductions_named = 3

pub view Transcript(conversation: Conversation, people: People) {
  <section
    id="transcript"
    class="transcript panel"
    role="log"
    aria-label="Transcript"
    tabindex="0"
    follow={conversation.exchanges.size}
  >
    <Reply people={people} questions={conversation.first_questions}>
      <p>{greeting(people)}</p>
      <p>
        "Come for a week! We are building you a room, with a bed, a bath, a cup, a lamp and a cat. We know your pictures, but not how they go together. Whatever you leave out, we will assume is the same as here."
      </p>
    </Reply>
    for index, exchange in conversation.exchanges key index {
      <div class="sent paper" class.set-aside={exchange.verdict is :contradiction(_, _, _)}>
        <span class="disc">{index + 1}</span>
        <Pictured fact={exchange.statement} people={people}/>
        <span class="words">{exchange.statement.sentence()}</span>
      </div>
      <Reply people={people} questions={exchange.questions}>
        <p class="verdict">
          if exchange.verdict is :contradiction(_, _, _) { <strong>"Contradiction! "</strong> }
          {acknowledge(exchange.verdict, index)}
        </p>
      </Reply>
    }
  </section>
}

view Reply(people: People, questions: [Question], children: view()) {
  <div class="reply">
    <span class="portrait"><Pictogram thing={:host} people={people}/></span>
    <div class="bubble">
      children()
      for question in questions key question.text { <p class="question">{question.text}</p> }
    </div>
  </div>
}

fn acknowledge(verdict: Verdict, index: Size) -> Text {
  match verdict {
    :already_known => "We had already worked that out, but it is lovely to hear you say it."
    :understood([]) => thanks(index)
    :understood(deductions) => {
      var clauses = deductions[..min(deductions.size, deductions_named)].map(fact => fact.clause())
      unnamed = deductions.size - clauses.size
      if unnamed > 0 {
        clauses.push("{unnamed.with_noun("more thing follows", "more things follow")}")
      }

      "{thanks(index)} So {listed(clauses)}."
    }
    :contradiction(against, one, other) => {
      noun = if against.size == 1 { "statement" } else { "statements" }
      numbers = listed(against.map(position => "{position + 1}"))
      "Together with {noun} {numbers}, this means that {one.clause()}, and yet {other.clause()}. We have set it aside."
    }
  }
}

table thanks(index: Int) -> Str {
  0 => "Your first words! We have had them framed."
  1 => "How extraordinary. The builders have been told."
  2 => "We would never have guessed."
  3 => "Understood, after some debate."
  4 => "The children are learning it as a song."
  5 => "Of course! It seems so obvious now."
  6 => "We have knocked down a wall to make it so."
  7 => "Our philosophers have had to lie down."
  8 => "We feel that we have known you all our lives."
  _ => "That is the last that we can hear. Come soon!"
}
