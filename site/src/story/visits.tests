// Rooms and weeks for tests to share, which are made without opening the page.
import ../rules/helpers { say_all }
import ../rules/home { Home }
import ../rules/room { Room }
import ./game { Game, finished }
import ./invitation
import ./peoples { People }
import ./stay { days_lived, home_on }
import ./week { Day }

pub fn home_of(people: People, said: [Str]) -> Home { people.build_home(say_all(said)) }

// Returns the finished week of a link's code, such as "ollo.monday-air-inside-room".
pub fn week_of(code: Str) -> Game { invitation.read(code) else panic("{code} is damaged") }

// Returns the room that a link's week ends in.
pub fn room_of(code: Str) -> Room { home_on(:sunday, week_of(code)).room }

// Returns the finished week of a guest who only used the radio.
pub fn week_having_said(people: People, said: [Str]) -> Game {
  finished(people, say_all(said), []) else panic("those statements can't be sent")
}

pub fn days_enjoyed(game: Game) -> List<Day> {
  days_lived(game).filter(entry => entry.went_well()).map(entry => entry.day)
}
