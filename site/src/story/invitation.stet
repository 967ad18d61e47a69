// A room as a short code for a link, such as "ollo.you-needs-soup.air-inside-room". The same people
// and statements always give the same room, so that's all that it has to hold.
import ../rules/words { Relation, Statement, Thing, statement }
import ./game { Game, finished }
import ./peoples { People }

pub fn write(game: Game) -> Text {
  var code: Text = game.people.name
  for said in game.statements {
    code.add(".{said.subject.name}-{said.relation.name}-{said.object.name}")
  }

  code
}

pub fn read(code: Str) -> Game? {
  parts = code.split('.').list()
  people = try People.from_name(try parts.first())
  var statements = List<Statement>()
  for part in parts[1..] { statements.push(try read_statement(part)) }
  finished(people, statements)
}

fn read_statement(text: Str) -> Statement? {
  [subject, relation, object] = text.split('-').list() else return none
  statement(
    try Thing.from_name(subject),
    try Relation.from_name(relation),
    try Thing.from_name(object),
  )
}
