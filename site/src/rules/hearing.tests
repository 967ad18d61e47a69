import ./helpers { conversation, say_all }
import ./paths { is_possible }

fn reported(texts: [Str]) -> List<Bool> {
  hear_all(say_all(texts)).reports.map(report => report is not none)
}

test "the later of two opposite statements is set aside, and has no effect on the next" {
  expect reported(["cat bigger you", "you bigger cat", "cat inside you", "you inside cat"])
    == [false, true, true, false]
}

test "a contradiction is found across several statements and relations" {
  expect reported(["you inside soup", "soup inside cup", "cat bigger cup", "you bigger cat"])
    == [false, false, false, true]
  expect reported(["you fears bees", "bees inside bed", "you inside bed"]) == [false, false, true]
}

test "a statement is reported exactly when it's impossible beside those believed" (seed: u32) {
  hearing = hear_all(conversation(seed))
  var believed: List<Statement> = []
  for index, statement in hearing.statements {
    expect (hearing.reports[index] is none) == is_possible(believed + [statement])
    if hearing.reports[index] is none { believed.push(statement) }
  }
}
