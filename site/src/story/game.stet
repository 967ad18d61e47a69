// One game, from the first signal to the guest book. Nothing that's sent can be called back.
import json { Json }
import ../rules/words { Statement }
import ./peoples { People }

pub const most_statements = 10

pub type Stage = listening | writing | visiting

pub data Game {
  people: People = :ollo,
  stage: Stage = :listening,
  statements: List<Statement> = [],
} where statements.size <= most_statements

Game is Json

pub fn Game.statements_left(self) -> Int { most_statements - @statements.size }

pub fn Game.can_send(self, statement: Statement) -> Bool {
  @stage == :writing and @statements.size < most_statements and not @statements.has(statement)
}

pub fn Game.make_contact(edit self, people: People) {
  claim @statements == old @statements
  claim if old @stage != :listening { identical(self, old self) }

  if @stage == :listening { (@people, @stage) = (people, :writing) }
}

// A statement that was sent before is refused, so that a slip of the finger can't waste one.
pub fn Game.send(edit self, statement: Statement) {
  spec is_allowed =
    old @stage == :writing and old @statements.size < 10 and not old @statements.has(statement)
  claim @statements == if is_allowed { old @statements + [statement] } else { old @statements }
  claim @people == old @people and @stage == old @stage

  if @can_send(statement) { @statements.push(statement) }
}

pub fn Game.set_out(edit self) {
  claim @statements == old @statements and @people == old @people

  if @stage == :writing { @stage = :visiting }
}
