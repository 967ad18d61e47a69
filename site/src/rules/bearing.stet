// What bearing your statements had on a furnishing. A statement can change one without being cited
// by any belief, by stopping a guess. So this compares you with a guest who said nothing.
import ./beliefs { Beliefs, knows }
import ./evidence { findings, sources }
import ./home { Home }
import ./words { Fact, Thing }

// `statement` is the position of the statement that's responsible.
pub data ChangedGuess { key guess: Fact, statement: Size }

// A guess is given up if they assume it for the silent guest and don't believe it for you, and new
// if it's the other way round. `statements` has the positions of those that are responsible, and of
// those that the beliefs about the furnishing rest on.
pub data Bearing { statements: List<Size>, given_up: List<ChangedGuess>, new: List<ChangedGuess> }

pub fn bearing_on(thing: Thing, home: Home) -> Bearing {
  said = home.hearing.statements
  history = List.filled_by(said.size + 1, count => Home(said[..count], home.instincts).beliefs)
  (silent, now) = (history[0], history[said.size])
  given_up = guesses_only_in(silent, now, thing).map(guess => blame(guess, history))
  new = guesses_only_in(now, silent, thing).map(guess => blame(guess, history))

  cited = sources(home.beliefs.steps, findings(home.beliefs.steps, thing))
  var statements = List<Size>()
  for index in 0..said.size {
    is_responsible = (given_up + new).any(it => it.statement == index)
    if is_responsible or cited.any(step => step.reason == :told(index)) { statements.push(index) }
  }

  Bearing { statements, given_up, new }
}

// Returns the guesses about a thing that are in `beliefs`, and that `others` don't hold in any way.
fn guesses_only_in(beliefs: Beliefs, others: Beliefs, thing: Thing) -> List<Fact> {
  guesses = beliefs.steps.filter(step => step.reason is :assumed(_, _)).map(step => step.fact)
  guesses.filter(guess => guess.mentions(thing) and not knows(others.steps, guess))
}

// `history` has the beliefs before each statement, and then after the last. They may change their
// minds about a guess several times, and it's the last change that counts.
fn blame(guess: Fact, history: [Beliefs]) -> ChangedGuess {
  is_believed = knows(history[history.size - 1].steps, guess)
  statement = history.find_last_where(before => knows(before.steps, guess) != is_believed)
    else panic("a silent guest's hosts believe otherwise")
  ChangedGuess { guess, statement }
}
