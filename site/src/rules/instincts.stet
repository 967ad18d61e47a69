// How the aliens fill the gaps in your messages from their own nature.
import ./beliefs { Beliefs, Step }
import ./hearing { Hearing }
import ./words { Fact, Statement }

// Something that a people would assume of a guest. If it has a cue, they only think of it once they
// believe that. `nature` is why it's obvious to them, and `question` is how they'd let it slip.
pub data Instinct { guess: Statement, cue: Fact? = none, nature: Text, question: Text = "" }

// Whether a known fact already answers the question that `guess` is a guess at.
pub fn answers(known: Fact, guess: Fact) -> Bool {
  // Saying either the guess or its opposite always closes the gap.
  claim if known == guess { result }
  claim if guess.relation is :bigger | :warmer and is_opposite(known, guess) { result }

  is_same_pair = known.subject == guess.subject and known.object == guess.object
  match guess.relation {
    :bigger | :warmer => known == guess or is_opposite(known, guess)
    :needs | :fears => is_same_pair and known.relation is :needs | :fears
    :inside if guess.subject.kind == :stuff => fills(known, guess) or is_dreaded(known, guess)
    :inside => known.relation == :inside and known.subject == guess.subject
  }
}

fn is_opposite(a: Fact, b: Fact) -> Bool {
  a.relation == b.relation and a.subject == b.object and a.object == b.subject
}

fn fills(known: Fact, guess: Fact) -> Bool {
  known.relation == :inside and known.subject.kind == :stuff and known.object == guess.object
}

// They're good hosts, and would never volunteer to fill anything with stuff that you fear.
fn is_dreaded(known: Fact, guess: Fact) -> Bool {
  known.subject == :you and known.relation == :fears and known.object == guess.subject
}

// Whether the step at `position` is an instinct's guess, made on its cue, about a question that
// nothing before it had answered.
pub spec fn fills_a_gap(steps: [Step], position: Size, instincts: [Instinct]) -> Bool {
  require position < steps.size

  step = steps[position]
  :assumed(index, cue) = step.reason else return false
  instinct = instincts.get(index) else return false
  is_cued = match cue {
    some(from) => from < position and instinct.cue == steps[from].fact
    none => instinct.cue is none
  }

  step.fact == instinct.guess
    and is_cued
    and every earlier in 0..position { not answers(steps[earlier].fact, step.fact) }
}

// Tries each instinct in turn. One is dropped if it would contradict what's already believed.
pub fn fill_gaps(hearing: Hearing, instincts: [Instinct]) -> Beliefs {
  spec heard = hearing.beliefs.steps

  // All that follows from your statements comes first, and is left as it was.
  claim result.steps.size >= heard.size and every i in 0..heard.size { result.steps[i] == heard[i] }
  claim every i in heard.size..result.steps.size {
    not result.steps[i].is_premise() or fills_a_gap(result.steps, i, instincts)
  }

  var beliefs = hearing.beliefs
  for index, instinct in instincts {
    if beliefs.steps.any(step => answers(step.fact, instinct.guess)) { continue }
    var cue: Size? = none
    if instinct.cue is some(fact) {
      cue = some(beliefs.steps.find_last_where(step => step.fact == fact) else continue)
    }

    _ = beliefs.adopt(Step { fact: instinct.guess, reason: :assumed(index, cue) })
  }

  beliefs
}
