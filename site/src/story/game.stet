// One game, from the first signal to the guest book. Nothing that's sent can be called back.
import json { Json }
import ../rules/words { Statement }
import ./peoples { People }
import ./week { Day }

pub const most_statements = 10

pub type Stage = listening | writing | visiting

// These rules hold however a game is made. A saved one is tested against them as it's loaded.
pub type Game {
  pub readonly people: People = :ollo,
  pub readonly stage: Stage = :listening,
  // Those that were sent by radio come first, and then one for each of the `evenings`.
  pub readonly statements: List<Statement> = [],
  pub readonly evenings: List<Day> = [],
  // A visit has no today once its week is over, as in a save from before there were evenings.
  pub readonly today: Day? = none,
} where evenings.size <= statements.size <= most_statements
  // No statement is sent twice.
  claim every later in 0..@statements.size {
    every earlier in 0..later { @statements[earlier] != @statements[later] }
  }
  claim @stage == :visiting or (@today is none and @evenings.is_empty())
  // The evenings are in order, with one statement each. None is Sunday's, or is still to come.
  // allow(slow-guard): the `where` allows ten at most.
  claim every later in 0..@evenings.size {
    every earlier in 0..later { Int(@evenings[earlier]) < Int(@evenings[later]) }
  }
  claim every day in @evenings { day != :sunday and Int(day) <= Int(@today else Day.sunday) }
  // Nothing can be unsent.
  claim every method { (old @statements).is_prefix_of(@statements) }
  // Nothing changes what today's room, or an earlier day's, is built from.
  claim every method {
    every day: Day {
      if (old self).has_reached(day) {
        @people == old @people and @said_before(day) == (old self).said_before(day)
      }
    }
  }
  // A day that has ended never comes back.
  claim every method {
    every day: Day {
      if (old self).has_reached(day) { @has_reached(day) and (@today != day or old @today == day) }
    }
  }

pub Game is Json

pub fn Game.new() -> Game { Game {} }

// Returns the game of a guest who has sent these statements and set out, if they could be sent.
pub fn arrived(people: People, statements: [Statement]) -> Game? {
  spec has_repeat = any later in 0..statements.size {
    any earlier in 0..later { statements[earlier] == statements[later] }
  }

  claim (result is none) == (statements.size > 10 or has_repeat)
  claim if result is some(game) {
    game == Game { people, stage: :visiting, statements, today: :monday }
  }

  var game = Game { people, stage: :writing }
  for statement in statements {
    if not game.can_send(statement) { return none }
    game.send(statement)
  }

  game.set_out()
  game
}

// Returns a game whose week is over, if it could have been played. The last of its statements were
// made on these evenings.
pub fn finished(people: People, statements: [Statement], evenings: [Day]) -> Game? {
  spec is_in_order = every later in 0..evenings.size {
    every earlier in 0..later { Int(evenings[earlier]) < Int(evenings[later]) }
  }

  claim (result is not none)
    == (arrived(people, statements) is not none
      and evenings.size <= statements.size
      and is_in_order
      and not evenings.has(:sunday))
  claim if result is some(game) {
    game == Game { people, stage: :visiting, statements, evenings }
  }

  game = try arrived(people, statements)
  if evenings.size > statements.size or evenings.has(:sunday) { return none }
  for later in 1..evenings.size {
    if Int(evenings[later - 1]) >= Int(evenings[later]) { return none }
  }

  Game { ..game, evenings, today: none }
}

fn Game.sent_by_radio(self) -> Size { @statements.size - @evenings.size }

// Returns the evening on which the statement at a position was made, or none if it went by radio.
pub fn Game.evening_of(self, index: Size) -> Day? {
  require index < @statements.size

  if index < @sent_by_radio() { none } else { @evenings[index - @sent_by_radio()] }
}

// Returns the position of the statement that was made on a day's evening, if one was.
pub fn Game.said_on(self, day: Day) -> Size? {
  claim every index in 0..@statements.size { (result == index) == (@evening_of(index) == day) }
  claim if result is some(index) { index < @statements.size }

  @sent_by_radio() + try @evenings.find(day)
}

// Returns the statements that a day's room is built from.
pub fn Game.said_before(self, morning: Day) -> [Statement] {
  // They're the ones that went by radio, and those of earlier evenings, in order.
  claim result.is_prefix_of(@statements)
  claim every index in 0..@statements.size {
    (index < result.size)
      == if @evening_of(index) is some(day) { Int(day) < Int(morning) } else { true }
  }

  earlier = @evenings.find_where(day => Int(day) >= Int(morning)) else @evenings.size
  @statements[..@sent_by_radio() + earlier]
}

pub fn Game.has_reached(self, day: Day) -> Bool {
  claim if @today is some(today) {
    result == (Int(day) <= Int(today))
  } else {
    result == (@stage == :visiting)
  }

  @stage == :visiting and Int(day) <= Int(@today else Day.sunday)
}

pub fn Game.statements_left(self) -> Int { most_statements - @statements.size }

pub fn Game.can_send(self, statement: Statement) -> Bool {
  @stage == :writing and @statements.size < most_statements and not @statements.has(statement)
}

// Whether you can still have a word with your host on this day's evening.
pub fn Game.can_speak_on(self, day: Day) -> Bool {
  @today == day and day != :sunday and not @evenings.has(day) and @statements.size < most_statements
}

pub fn Game.can_say(self, statement: Statement) -> Bool {
  @today is some(day) and @can_speak_on(day) and not @statements.has(statement)
}

pub fn Game.make_contact(edit self, people: People) {
  claim @statements == old @statements
  claim if old @stage == :listening { @people == people and @stage == :writing }
  claim if old @stage != :listening { identical(self, old self) }

  if @stage == :listening { (@people, @stage) = (people, :writing) }
}

// A statement that was sent before is refused, so that a slip of the finger can't waste one.
pub fn Game.send(edit self, statement: Statement) {
  spec is_allowed =
    old @stage == :writing and old @statements.size < 10 and not old @statements.has(statement)
  claim @statements == if is_allowed { old @statements + [statement] } else { old @statements }
  claim @people == old @people and @stage == old @stage

  if @can_send(statement) { @statements.push(statement) }
}

pub fn Game.set_out(edit self) {
  claim @statements == old @statements and @people == old @people
  claim @stage == if old @stage == :writing { Stage.visiting } else { old @stage }
  claim @today == if old @stage == :writing { some(Day.monday) } else { old @today }

  if @stage == :writing { (@stage, @today) = (:visiting, :monday) }
}

// Makes a statement in person, this evening.
pub fn Game.say(edit self, statement: Statement) {
  spec is_allowed = old @today is some(day)
    and day != :sunday
    and not old @evenings.has(day)
    and old @statements.size < 10
    and not old @statements.has(statement)
  claim if is_allowed {
    @statements == old @statements + [statement] and @evening_of(old @statements.size) == @today
  } else {
    identical(self, old self)
  }

  claim @people == old @people and @stage == old @stage and @today == old @today

  if @today is some(day) and @can_say(statement) {
    @statements.push(statement)
    @evenings.push(day)
  }
}

pub fn Game.end_day(edit self) {
  claim identical(self, Game { ..old self, today: @today })
  claim if old @today is some(day) and day != :sunday {
    @today is some(next) and Int(next) == Int(day) + 1
  } else {
    @today is none
  }

  if @today is some(day) { @today = day.next() }
}
