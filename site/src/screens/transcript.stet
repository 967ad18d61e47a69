// Everything that's been sent and received, oldest first.
import ../picture/pictograms { Pictogram, Pictured }
import ../rules/words { listed }
import ../story/peoples { People, greeting }
import ../story/replies { Conversation, Exchange, Question, Verdict }
import ../story/week { Day }

// A reply names this many deductions, and counts the rest.
const deductions_named = 3

pub view Transcript(conversation: Conversation, people: People) {
  <section
    id="transcript"
    class="transcript panel"
    role="log"
    aria-label="Transcript"
    tabindex="0"
    follow={conversation.exchanges.size}
  >
    <Reply people={people} questions={conversation.first_questions}>
      <p>{greeting(people)}</p>
      <p>
        "Come for a week! We are building you a room, with a bed, a bath, a cup, a lamp and a cat. We know your pictures, but not how they go together. Whatever you leave out, we will assume is the same as here."
      </p>
    </Reply>
    for index, exchange in conversation.exchanges key index {
      <Exchanged exchange={exchange} index={index} people={people}/>
    }
  </section>
}

// One statement and its reply. It has an `evening` if it was made in person.
pub view Exchanged(exchange: Exchange, index: Size, people: People, evening: Day? = none) {
  thanks = if evening is some(day) { thanks_in_person(day) } else { thanks_by_radio(index) }

  <div class="sent paper" class.set-aside={exchange.verdict is :contradiction(_, _, _)}>
    <span class="disc">{index + 1}</span>
    <Pictured fact={exchange.statement} people={people}/>
    <span class="words">{exchange.statement.sentence()}</span>
  </div>
  <Reply people={people} questions={exchange.questions}>
    <p class="verdict">
      if exchange.verdict is :contradiction(_, _, _) { <strong>"Contradiction! "</strong> }
      {acknowledge(exchange.verdict, thanks)}
    </p>
  </Reply>
}

view Reply(people: People, questions: [Question], children: view()) {
  <div class="reply">
    <span class="portrait"><Pictogram thing={:host} people={people}/></span>
    <div class="bubble">
      children()
      for question in questions key question.text { <p class="question">{question.text}</p> }
    </div>
  </div>
}

fn acknowledge(verdict: Verdict, thanks: Str) -> Text {
  match verdict {
    :already_known => "We had already worked that out, but it is lovely to hear you say it."
    :understood([]) => thanks
    :understood(deductions) => {
      var clauses = deductions[..min(deductions.size, deductions_named)].map(fact => fact.clause())
      unnamed = deductions.size - clauses.size
      if unnamed > 0 {
        clauses.push("{unnamed.with_noun("more thing follows", "more things follow")}")
      }

      "{thanks} So {listed(clauses)}."
    }
    :contradiction(against, one, other) => {
      noun = if against.size == 1 { "statement" } else { "statements" }
      numbers = listed(against.map(position => "{position + 1}"))
      "Together with {noun} {numbers}, this means that {one.clause()}, and yet {other.clause()}. We have set it aside."
    }
  }
}

table thanks_by_radio(index: Int) -> Str {
  0 => "Your first words! We have had them framed."
  1 => "How extraordinary. The builders have been told."
  2 => "We would never have guessed."
  3 => "Understood, after some debate."
  4 => "The children are learning it as a song."
  5 => "Of course! It seems so obvious now."
  6 => "We have knocked down a wall to make it so."
  7 => "Our philosophers have had to lie down."
  8 => "We feel that we have known you all our lives."
  _ => "That is the last that we can hear. Come soon!"
}

table thanks_in_person(day: Day) -> Str {
  :monday    => "It is so much clearer in person! The builders will tiptoe in tonight."
  :tuesday   => "You should have said! We will see to it while you sleep."
  :wednesday => "How extraordinary. Someone has run to wake the builders."
  :thursday  => "We did wonder, from your face. It will be so by morning."
  :friday    => "To think that we might never have known. Please ignore any hammering."
  _          => "Just in time for your last day! We will work all night."
}
