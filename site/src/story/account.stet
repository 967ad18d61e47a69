// A furnishing's account of itself: what the aliens concluded about it, and from what.
import ../rules/bearing { Bearing, bearing_on }
import ../rules/beliefs { Step }
import ../rules/evidence { findings, sources }
import ../rules/home { Home }
import ../rules/words { Fact, Thing }

// `mark` is a statement's number, or a letter for an assumption.
pub data Source { key mark: Text, fact: Fact, assumption: Assumption? }

// If the guess is a new one about this furnishing, `responsible` marks the statement behind it.
pub data Assumption { gap: Text, nature: Text, cue: Fact?, responsible: Text? }

// A guess that they'd have built for a silent guest, and the mark of the statement that stopped it.
pub data GivenUp { key fact: Fact, responsible: Text }

// `marks` names the sources that this one conclusion rests on.
pub data Conclusion { key fact: Fact, marks: List<Text> }

pub data Account { conclusions: List<Conclusion>, given_up: List<GivenUp>, sources: List<Source> }

pub fn account_for(thing: Thing, home: Home) -> Account {
  steps = home.beliefs.steps
  about = findings(steps, thing)
  premises = sources(steps, about)

  // What was built outright comes before what only follows from it.
  in_order = about.sorted_by(position => not steps[position].is_premise())
  conclusions = Set.of(in_order.map(position => steps[position].fact)).keys().map(fact => {
    behind = sources(steps, about.filter(position => steps[position].fact == fact))
    Conclusion { fact, marks: behind.map(premise => mark(premise, premises)) }
  })

  bearing = bearing_on(thing, home)
  said = bearing.statements.map(index => {
    Step { fact: home.hearing.statements[index], reason: :told(index) }
  })

  assumed = premises.filter(premise => premise.reason is :assumed(_, _))

  Account {
    conclusions,
    given_up: bearing.given_up.map(it => GivenUp {
      fact: it.guess,
      responsible: number(it.statement),
    }),
    sources: (said + assumed).map(premise => {
      Source {
        mark: mark(premise, premises),
        fact: premise.fact,
        assumption: assumption(premise, home, bearing),
      }
    }),
  }
}

fn number(statement: Size) -> Text { "{statement + 1}" }

fn mark(premise: Step, premises: [Step]) -> Text {
  if premise.reason is :told(index) { return number(index) }
  assumed = premises.filter(step => step.reason is :assumed(_, _))
  rank = assumed.find(premise) else panic("a conclusion's sources are among its furnishing's")
  "{Char('A' + u8(rank))}"
}

fn assumption(premise: Step, home: Home, bearing: Bearing) -> Assumption? {
  :assumed(index, _) = premise.reason else return none
  instinct = home.instincts[index]
  responsible =
    bearing.new.first_where(it => it.guess == premise.fact).map(it => number(it.statement))
  Assumption { gap: gap(premise.fact), nature: instinct.nature, cue: instinct.cue, responsible }
}

// Returns the question that a guess answers.
fn gap(guess: Fact) -> Text {
  (subject, object) = (guess.subject.noun, guess.object.noun)
  match guess.relation {
    :inside if guess.subject.kind == :stuff => "what fills {object}"
    :inside => "where to keep {subject}"
    :bigger => "which is bigger, {subject} or {object}"
    :warmer => "which is warmer, {subject} or {object}"
    :needs | :fears => "what {object} means to {subject}"
  }
}
