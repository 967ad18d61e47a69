// A week as a short code for a link, such as "ollo.you-needs-soup.monday-air-inside-room". The same
// people, statements and evenings always give the same week, so that's all that it has to hold.
import ../rules/words { Relation, Statement, Thing, statement }
import ./game { Game, finished }
import ./peoples { People }
import ./week { Day }

pub fn write(game: Game) -> Text {
  var code: Text = game.people.name
  for index, said in game.statements {
    code.add(".")
    if game.evening_of(index) is some(day) { code.add("{day.name}-") }
    code.add("{said.subject.name}-{said.relation.name}-{said.object.name}")
  }

  code
}

pub fn read(code: Str) -> Game? {
  parts = code.split('.').list()
  people = try People.from_name(try parts.first())
  var statements = List<Statement>(), evenings = List<Day>()
  for part in parts[1..] {
    (first, rest) = part.cut('-')
    if Day.from_name(first) is some(day) {
      evenings.push(day)
      statements.push(try read_statement(try rest))
    } else {
      // The radio is left behind when you set out.
      if not evenings.is_empty() { return none }
      statements.push(try read_statement(part))
    }
  }

  finished(people, statements, evenings)
}

fn read_statement(text: Str) -> Statement? {
  [subject, relation, object] = text.split('-').list() else return none
  statement(
    try Thing.from_name(subject),
    try Relation.from_name(relation),
    try Thing.from_name(object),
  )
}
