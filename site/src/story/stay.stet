// The week as it's lived, a day at a time. They rebuild overnight, so each day has its own room.
import ../rules/bearing { is_only_in }
import ../rules/beliefs { Beliefs, knows }
import ../rules/hearing { hear_all, report_is_final }
import ../rules/home { Home }
import ../rules/words { Fact }
import ./game { Game }
import ./week { Day, Entry, narrate }

pub fn home_on(day: Day, game: Game) -> Home {
  // It has heard just the statements made before that morning, under their own numbers, and it
  // honors each one that wasn't reported.
  claim result.hearing.statements.is_prefix_of(game.statements)
  claim every index, statement in game.statements {
    if game.evening_of(index) is some(evening) and Int(evening) >= Int(day) {
      index >= result.hearing.statements.size
    } else {
      index < result.hearing.statements.size
        and (result.hearing.reports[index] is not none or result.room.honors(statement))
    }
  }

  game.people.build_home(game.said_before(day))
}

// It would be a poor host who took your word in the evening, and then left it out of a later room.
pub proof fn keeps_their_word(game: Game, index: Size, day: Day) {
  require index < game.statements.size and hear_all(game.statements).reports[index] is none
  require if game.evening_of(index) is some(evening) { Int(evening) < Int(day) }
  require home_on(day, game) returns _ and hear_all(game.statements[..index + 1]) returns _
  claim home_on(day, game).room.honors(game.statements[index])

  report_is_final(game.statements, index)
  report_is_final(game.said_before(day), index)
}

// Returns the entries up to and including today's.
pub fn days_lived(game: Game) -> List<Entry> {
  Day.all.filter(day => game.has_reached(day)).map(day => narrate(day, home_on(day, game)))
}

pub fn good_days(game: Game) -> Int { days_lived(game).count(entry => entry.went_well()) }

// What came of an evening's statement, whose position is `index`.
pub data News { index: Size, is_set_aside: Bool, dropped: List<Fact>, taken_up: List<Fact> }

// Returns the morning's news, unless nothing was said the evening before.
pub fn overnight(morning: Day, game: Game) -> News? {
  claim (result is none) == not game.evenings.any(day => Int(day) + 1 == Int(morning))
  claim if result is some(news) {
    game.evening_of(news.index) is some(yesterday)
      and Int(yesterday) + 1 == Int(morning)
      and news.is_set_aside == (home_on(morning, game).hearing.reports[news.index] is not none)
      and every guess: Fact {
        (was, now) = (home_on(yesterday, game).beliefs, home_on(morning, game).beliefs)
        news.dropped.has(guess) == is_only_in(was, now, guess)
          and news.taken_up.has(guess) == is_only_in(now, was, guess)
      }
  }

  evening = try morning.previous()
  index = try game.said_on(evening)
  (before, after) = (home_on(evening, game), home_on(morning, game))
  News {
    index,
    is_set_aside: after.hearing.reports[index] is not none,
    dropped: guesses_only_in(before.beliefs, after.beliefs),
    taken_up: guesses_only_in(after.beliefs, before.beliefs),
  }
}

fn guesses_only_in(beliefs: Beliefs, others: Beliefs) -> List<Fact> {
  claim every guess: Fact { result.has(guess) == is_only_in(beliefs, others, guess) }

  guesses = beliefs.steps.filter(step => step.reason is :assumed(_, _)).map(step => step.fact)
  guesses.filter(guess => not knows(others.steps, guess))
}
