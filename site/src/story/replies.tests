import ../rules/hearing { hear_all }
import ../rules/helpers { conversation, say, say_all }

fn with_ollo(said: [Str]) -> Conversation { converse(:ollo, say_all(said)) }

fn texts(questions: [Question]) -> List<Text> { questions.map(question => question.text) }

test "a reply gives what's newly deduced, or says that the statement was already known" {
  talk = with_ollo(["you bigger cat", "you inside bed", "bed bigger cat"])
  expect talk.exchanges.map(exchange => exchange.verdict) == [
    Verdict.understood([]),
    Verdict.understood([say("bed bigger you"), say("bed bigger cat")]),
    Verdict.already_known,
  ]
}

test "a contradiction cites just the earlier statements that it rests on" {
  talk = with_ollo(["cat inside cup", "air inside room", "bed bigger cup", "cat bigger bed"])
  expect talk.exchanges[3].verdict is :contradiction([0, 2], _, _)
}

test "the statements that a contradiction cites are enough to cause it" (seed: u32) {
  statements = conversation(seed)
  for exchange in converse(:ollo, statements).exchanges {
    :contradiction(against, _, _) = exchange.verdict else continue
    again = hear_all(against.map(position => statements[position]) + [exchange.statement])
    expect again.reports.last() is some(some(_))
  }
}

test "a mistake that you've just caused is asked about first" {
  expect with_ollo(["you bigger cat"]).exchanges[0].questions[0].guess == say("cat inside cup")
}

test "a question stays open until its guess is dropped" {
  noodles = "Do you sleep better with noodles, or without?"
  expect texts(with_ollo([]).first_questions)[0] == noodles
  expect texts(with_ollo(["you needs soup"]).open_questions).has(noodles)
  expect not texts(with_ollo(["feathers inside bed"]).open_questions).has(noodles)
}

test "no question is asked twice, or about a guess that they don't hold" (
  people: People,
  seed: u32,
) {
  statements = conversation(seed)
  talk = converse(people, statements)
  var asked = talk.first_questions
  for index, exchange in talk.exchanges {
    room = people.build_home(statements[..=index]).room
    for question in exchange.questions {
      expect not asked.has(question) and room.honors(question.guess)
      asked.push(question)
    }
  }
}

// Returns the questions that give away the unwelcome guesses which a room is built on.
fn hints(people: People, statements: [Statement]) -> List<Question> {
  steps = people.build_home(statements).beliefs.steps
  var found = List<Question>()
  for index, instinct in people.instincts() {
    is_assumed = steps.any(step => step.reason is :assumed(by, _) and by == index)
    if is_assumed and not is_welcome(instinct.guess) {
      found.push(Question { text: instinct.question, guess: instinct.guess })
    }
  }

  found
}

test "each reply asks about two more mistakes, or all that are left, and those stay open" (
  people: People,
  seed: u32,
) {
  statements = conversation(seed)
  talk = converse(people, statements)
  var asked = List<Question>()
  for heard, questions in [talk.first_questions] + talk.exchanges.map(it => it.questions) {
    unasked = hints(people, statements[..heard]).filter(it => not asked.has(it))
    expect questions.size == min(2, unasked.size) and questions.all(it => unasked.has(it))
    asked.extend(questions)
  }

  // A question stays open while its guess is assumed, even if that's now by another instinct.
  still_wrong = hints(people, statements).map(it => it.guess)
  expect talk.open_questions == asked.filter(it => still_wrong.has(it.guess))
}

test "they ask how to run your bath, though they've deduced that there's water in it" {
  talk = with_ollo(["you inside bath", "water inside you"])
  expect talk.exchanges[1].verdict == Verdict.understood([say("water inside bath")])
  expect talk.open_questions.any(question => question.guess == say("air inside bath"))
}

test "a filling that they had only deduced is news, but no other deduction is" {
  talk = with_ollo([
    "you inside bath", "water inside you", "water inside bath", "bath bigger you", "cat inside you",
    "cat inside bath",
  ])
  expect [2, 3, 5].map(index => talk.exchanges[index].verdict)
    == [Verdict.understood([]), Verdict.already_known, Verdict.already_known]
}
