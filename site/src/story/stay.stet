// The week as it's lived, a day at a time.
import ./game { Game }
import ./week { Day, Entry, narrate }

// Returns the entries up to and including today's.
pub fn days_lived(game: Game) -> List<Entry> {
  home = game.people.build_home(game.statements)
  Day.all.filter(day => game.has_reached(day)).map(day => narrate(day, home))
}

pub fn good_days(game: Game) -> Int { days_lived(game).count(entry => entry.went_well()) }
