// The week as it's lived, a day at a time. They rebuild overnight, so each day has its own room.
import ../rules/home { Home }
import ./game { Game }
import ./week { Day, Entry, narrate }

pub fn home_on(day: Day, game: Game) -> Home { game.people.build_home(game.said_before(day)) }

// Returns the entries up to and including today's.
pub fn days_lived(game: Game) -> List<Entry> {
  Day.all.filter(day => game.has_reached(day)).map(day => narrate(day, home_on(day, game)))
}

pub fn good_days(game: Game) -> Int { days_lived(game).count(entry => entry.went_well()) }
