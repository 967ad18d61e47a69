// The game in progress, which is saved in the browser and is the same in every tab.
import json { Json }
import storage
import widgets/toasts
import ./rules/words { Statement }
import ./story/game { Game }
import ./story/peoples { People }
import ./story/stay { good_days }

data BestWeek { people: People, good_days: Int }

data Saved { game: Game = Game(), best_weeks: List<BestWeek> = [] }
Saved is Json

live store = storage.slot("guest-room", Saved {})

pub live game = @store.value.game

pub fn make_contact(people: People) { @store.change(saved => saved.game.make_contact(people)) }

pub fn send(statement: Statement) { @store.change(saved => saved.game.send(statement)) }

// Another tab can play on while a question is open, or before this one hears of it. So these take
// the game that the person saw, and do nothing to any other.
pub fn set_out(seen: Game) {
  if not @store.change(saved => saved.set_out(seen)) { say_game_moved_on() }
}

pub fn say_in_person(seen: Game, statement: Statement) {
  if not @store.change(saved => saved.say(seen, statement)) { say_game_moved_on() }
}

pub fn end_day(seen: Game) {
  if not @store.change(saved => saved.end_day(seen)) { say_game_moved_on() }
}

pub fn start_over(seen: Game) {
  if not @store.change(saved => saved.start_over(seen)) { say_game_moved_on() }
}

fn say_game_moved_on() {
  toasts.show("Your game has moved on in another tab, so it was left as it is.", kind: :warning)
}

// Returns the most good days that you've had in a week with a people, if you've been to them.
pub fn best_week(people: People) -> Int? { @store.value.best_week(people) }

fn Saved.best_week(self, people: People) -> Int? {
  @best_weeks.first_where(week => week.people == people)?.good_days
}

fn Saved.set_out(edit self, seen: Game) -> Bool {
  claim result == (old @game == seen)
  claim result or identical(self, old self)
  claim if result and seen.stage == :writing { @game.stage == :visiting }

  if @game != seen { return false }
  @game.set_out()
  true
}

fn Saved.say(edit self, seen: Game, statement: Statement) -> Bool {
  claim result == (old @game == seen)
  claim result or identical(self, old self)
  claim if result and seen.can_say(statement) { @game.statements == seen.statements + [statement] }

  if @game != seen { return false }
  @game.say(statement)
  true
}

fn Saved.end_day(edit self, seen: Game) -> Bool {
  claim result == (old @game == seen)
  claim result or identical(self, old self)
  claim if result and seen.today is some(day) { @game.today == day.next() }

  if @game != seen { return false }
  @game.end_day()
  true
}

fn Saved.start_over(edit self, seen: Game) -> Bool {
  claim result == (old @game == seen)
  claim if result { @game == Game() } else { identical(self, old self) }

  if @game != seen { return false }
  if @game.stage == :visiting { @remember_week() }
  @game = Game()
  true
}

fn Saved.remember_week(edit self) {
  people = @game.people
  best = max(good_days(@game), @best_week(people) else 0)
  @best_weeks.retain(week => week.people != people)
  @best_weeks.push(BestWeek { people, good_days: best })
}
