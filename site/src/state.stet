// The game in progress, which is saved in the browser and is the same in every tab.
import json { Json }
import storage
import ./rules/words { Statement }
import ./story/game { Game }
import ./story/peoples { People }
import ./story/week { good_days }

data BestWeek { people: People, good_days: Int }

data Saved { game: Game = Game(), best_weeks: List<BestWeek> = [] }
Saved is Json

live store = storage.slot("guest-room", Saved {})

pub live game = @store.value.game

pub fn make_contact(people: People) { @store.change(saved => saved.game.make_contact(people)) }

pub fn send(statement: Statement) { @store.change(saved => saved.game.send(statement)) }

pub fn set_out() { @store.change(saved => saved.game.set_out()) }

pub fn start_over() {
  @store.change(saved => {
    if saved.game.stage == :visiting { saved.remember_week() }
    saved.game = Game()
  })
}

// Returns the most good days that you've had in a week with a people, if you've been to them.
pub fn best_week(people: People) -> Int? { @store.value.best_week(people) }

fn Saved.best_week(self, people: People) -> Int? {
  @best_weeks.first_where(week => week.people == people)?.good_days
}

fn Saved.remember_week(edit self) {
  people = @game.people
  best = max(good_days(people.build_home(@game.statements)), @best_week(people) else 0)
  @best_weeks.retain(week => week.people != people)
  @best_weeks.push(BestWeek { people, good_days: best })
}
