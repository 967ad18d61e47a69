import ../rules/helpers { say }
import ../rules/words { Thing }

test "only ten statements can be sent" {
  var game = Game {}
  game.make_contact(:thrum)
  for thing in Thing.all.filter(it => it != :you) { game.send(say("you warmer {thing.name}")) }
  expect game.statements.size == 10 and game.statements_left() == 0
}

test "a statement is sent only once, and only between contact and setting out" {
  var game = Game {}
  game.send(say("you needs air"))
  game.make_contact(:varrow)
  game.send(say("you needs soup"))
  game.send(say("you needs soup"))
  game.set_out()
  game.send(say("you needs water"))
  expect game == Game {
    people: :varrow,
    stage: :visiting,
    statements: [say("you needs soup")],
    today: :monday,
  }
}
