// What the aliens send back: what they made of each statement, and questions that hint at mistakes.
import ../rules/beliefs { Contradiction, Step }
import ../rules/evidence { premises_behind }
import ../rules/hearing { hear_all, report_is_final }
import ../rules/home { Home }
import ../rules/words { Fact, Statement }
import ./comfort { is_welcome }
import ./peoples { People }

const questions_per_reply = 2

pub data Question { text: Text, guess: Fact }

// `against` has the positions of the earlier statements that a contradiction rests on.
pub type Verdict =
  | understood(deductions: List<Fact>)
  | already_known
  | contradiction(against: List<Size>, one: Fact, other: Fact)

pub data Exchange { statement: Statement, verdict: Verdict, questions: List<Question> }

pub data Conversation {
  first_questions: List<Question>,
  exchanges: List<Exchange>,
  // These have been asked, and the aliens still believe the guess behind each.
  open_questions: List<Question>,
}

// Each reply depends only on the statements up to its own, so a later one never rewrites it.
pub fn converse(people: People, statements: [Statement]) -> Conversation {
  // You're told of a contradiction just when the room will be built without that statement.
  claim result.exchanges.size == statements.size
  claim every i, exchange in result.exchanges {
    exchange.statement == statements[i]
      and (exchange.verdict is :contradiction(_, _, _))
        == (hear_all(statements).reports[i] is not none)
  }

  var before = people.build_home([])
  first_questions = next_questions(before, before, [])
  var asked = copy first_questions, exchanges = List<Exchange>()
  for index, statement in statements {
    invariant exchanges.size == index
    invariant every i, exchange in exchanges {
      exchange.statement == statements[i]
        and hear_all(statements[..i + 1]) returns _
        and (exchange.verdict is :contradiction(_, _, _))
          == (hear_all(statements[..i + 1]).reports[i] is not none)
    }

    after = people.build_home(statements[..=index])
    questions = next_questions(before, after, asked)
    exchanges.push(Exchange { statement, verdict: verdict_on(index, before, after), questions })
    asked.extend(questions)
    before = after
  }

  prove every i in 0..statements.size {
    if hear_all(statements) returns _ {
      hear_all(statements[..i + 1]).reports[i] == hear_all(statements).reports[i]
    }
  } by {
    report_is_final(statements, i)
  }

  guesses = mistakes(before).map(mistake => mistake.guess)
  Conversation {
    first_questions,
    exchanges,
    open_questions: asked.filter(it => guesses.has(it.guess)),
  }
}

// Returns a question for each unwelcome thing that the aliens are assuming.
pub fn mistakes(home: Home) -> List<Question> {
  home.beliefs.steps.filter_map(step => {
    :assumed(index, _) = step.reason else return none
    if is_welcome(step.fact) { return none }
    Question { text: home.instincts[index].question, guess: step.fact }
  })
}

// A mistake that the latest statement brought on is asked about first.
fn next_questions(before: Home, after: Home, asked: [Question]) -> List<Question> {
  old_mistakes = mistakes(before)
  var questions = mistakes(after).filter(question => not asked.has(question))
  questions.sort_by(question => old_mistakes.has(question))
  questions.truncate(questions_per_reply)
  questions
}

fn verdict_on(index: Size, before: Home, after: Home) -> Verdict {
  if after.hearing.reports[index] is some(found) { return explain(found, index) }
  known = before.hearing.beliefs.steps
  if is_old_news(after.hearing.statements[index], known) { return :already_known }
  :understood(after.hearing.beliefs.steps[known.size + 1..].map(step => step.fact))
}

// A filling that they had only deduced is still news, since it's saying it that gets it built.
fn is_old_news(said: Fact, known: [Step]) -> Bool {
  is_filling = said.relation == :inside and said.subject.kind == :stuff
  known.any(step => step.fact == said and (step.is_premise() or not is_filling))
}

fn explain(found: Contradiction, index: Size) -> Verdict {
  against = premises_behind(found.steps, [found.first, found.second]).filter_map(step => {
    :told(position) = step.reason else return none
    if position == index { none } else { position }
  })

  :contradiction(against, found.steps[found.first].fact, found.steps[found.second].fact)
}
