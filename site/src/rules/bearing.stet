// What bearing your statements had on a furnishing. A statement can change one without being cited
// by any belief, by stopping a guess. So this compares you with a guest who said nothing.
import ./beliefs { Beliefs, Step, knows }
import ./evidence { findings, premises_behind }
import ./hearing { hear_all, set_aside_is_ignored }
import ./home { Home }
import ./instincts { fill_gaps }
import ./spares { placings }
import ./words { Fact, Thing }

// `statement` is the position of the statement that's responsible.
pub data ChangedGuess { key guess: Fact, statement: Size }

// A guess is given up if they assume it for the silent guest and don't believe it for you, and new
// if it's the other way round. `statements` has the positions of those that are responsible, and of
// those that the beliefs about the furnishing, or its spares, rest on.
pub data Bearing { statements: List<Size>, given_up: List<ChangedGuess>, new: List<ChangedGuess> }

// What they believe once they've heard your first `count` statements, and filled the gaps.
pub fn beliefs_after(home: Home, count: Size) -> Beliefs {
  require count <= home.hearing.statements.size

  fill_gaps(hear_all(home.hearing.statements[..count]), home.instincts)
}

// Returns the beliefs before each statement, and then after the last.
fn replay(home: Home) -> List<Beliefs> {
  spec count = home.hearing.statements.size
  claim result.size == count + 1 and result[count] == home.beliefs
  claim every i in 0..=count { result[i] == beliefs_after(home, i) }
  claim every i, report in home.hearing.reports { report is none or result[i + 1] == result[i] }

  var history = List<Beliefs>()
  for heard in 0..home.hearing.statements.size + 1 {
    invariant every i in 0..heard { hear_all(home.hearing.statements[..i]) returns _ }

    history.push(beliefs_after(home, heard))
  }

  prove every i, report in home.hearing.reports {
    if report is not none { history[i + 1] == history[i] }
  } by {
    set_aside_is_ignored(home.hearing.statements, i)
  }

  history
}

spec fn changes_mind(history: [Beliefs], index: Size, guess: Fact) -> Bool {
  index + 1 < history.size
    and knows(history[index].steps, guess) != knows(history[index + 1].steps, guess)
}

spec fn is_responsible(history: [Beliefs], index: Size, guess: Fact) -> Bool {
  changes_mind(history, index, guess)
    and every later in index + 1..history.size { not changes_mind(history, later, guess) }
}

// Whether `guess` is assumed in `beliefs`, and isn't held in any way in `others`.
pub spec fn is_only_in(beliefs: Beliefs, others: Beliefs, guess: Fact) -> Bool {
  (any step in beliefs.steps { step.fact == guess and step.reason is :assumed(_, _) })
    and not knows(others.steps, guess)
}

// Returns the premises behind the beliefs about a thing, and then any others behind its spares.
pub fn grounds_for(thing: Thing, steps: [Step]) -> List<Step> {
  argued_from = premises_behind(steps, findings(steps, thing))
  argued_from
    + premises_behind(steps, placings(steps, thing)).filter(step => not argued_from.has(step))
}

pub fn bearing_on(thing: Thing, home: Home) -> Bearing {
  spec silent = beliefs_after(home, 0)

  // The guesses listed are the given-up and the new ones, each with the responsible statement.
  claim every it: ChangedGuess {
    result.given_up.has(it)
      == (it.guess.mentions(thing)
        and is_only_in(silent, home.beliefs, it.guess)
        and is_responsible(replay(home), it.statement, it.guess))
  }

  claim every it: ChangedGuess {
    result.new.has(it)
      == (it.guess.mentions(thing)
        and is_only_in(home.beliefs, silent, it.guess)
        and is_responsible(replay(home), it.statement, it.guess))
  }

  // Only one statement is responsible for a guess.
  claim every one in result.new {
    every other in result.new { one.guess != other.guess or one == other }
  }

  // None is left out for want of a statement to put it down to.
  claim every guess: Fact {
    if guess.mentions(thing)
        and (is_only_in(silent, home.beliefs, guess) or is_only_in(home.beliefs, silent, guess)) {
      (result.given_up + result.new).any(it => it.guess == guess)
    }
  }

  // The statements are those argued from, those behind its spares and those responsible, each once
  // and in the order sent.
  claim every index: Size {
    result.statements.has(index)
      == (grounds_for(thing, home.beliefs.steps).any(step => step.reason == :told(index))
        or (result.given_up + result.new).any(it => it.statement == index))
  }

  claim every i in 1..result.statements.size { result.statements[i - 1] < result.statements[i] }

  // A statement that was set aside is never among them.
  claim every index in result.statements {
    index < home.hearing.statements.size and home.hearing.reports[index] is none
  }

  history = replay(home)
  given_up = changed_guesses(thing, history[0], home.beliefs, history)
  new = changed_guesses(thing, home.beliefs, history[0], history)
  cited = grounds_for(thing, home.beliefs.steps)
  statements = statements_among(cited, given_up + new, home.hearing.statements.size)
  Bearing { statements, given_up, new }
}

// Returns the positions of the statements that are cited, or are responsible for a change.
fn statements_among(cited: [Step], changed: [ChangedGuess], count: Size) -> List<Size> {
  claim every i in 1..result.size { result[i - 1] < result[i] }
  claim every index: Size {
    result.has(index)
      == (index < count
        and (cited.any(step => step.reason == :told(index))
          or changed.any(it => it.statement == index)))
  }

  var statements = List<Size>()
  for index in 0..count {
    is_cited = cited.any(step => step.reason == :told(index))
    if is_cited or changed.any(it => it.statement == index) { statements.push(index) }
  }

  statements
}

// Returns the guesses about a thing that are in `beliefs`, and that `others` don't hold in any way.
fn changed_guesses(
  thing: Thing,
  beliefs: Beliefs,
  others: Beliefs,
  history: [Beliefs],
) -> List<ChangedGuess> {
  claim every it: ChangedGuess {
    result.has(it)
      == (it.guess.mentions(thing)
        and is_only_in(beliefs, others, it.guess)
        and is_responsible(history, it.statement, it.guess))
  }

  claim every guess: Fact {
    if guess.mentions(thing) and is_only_in(beliefs, others, guess) {
      result.any(it => it.guess == guess)
    }
  }

  var changed = List<ChangedGuess>()
  for step in beliefs.steps {
    guess = step.fact
    if step.reason is :assumed(_, _) and guess.mentions(thing) and not knows(others.steps, guess) {
      changed.push(ChangedGuess { guess, statement: responsible_for(guess, history) })
    }
  }

  changed
}

// They may change their minds about a guess several times, and it's the last change that counts.
fn responsible_for(guess: Fact, history: [Beliefs]) -> Size {
  claim every index: Size { is_responsible(history, index, guess) == (index == result) }

  is_believed = knows(history[history.size - 1].steps, guess)
  history.find_last_where(before => knows(before.steps, guess) != is_believed)
    else panic("they believed otherwise for the silent guest")
}
