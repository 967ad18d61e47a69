// How the aliens fill the gaps in your messages from their own nature.
import ./beliefs { Beliefs, Contradiction, Step, covers }
import ./hearing { Hearing }
import ./words { Fact, Statement, Thing }

// Something that a people would assume of a guest. If it has a cue, they only think of it once they
// believe that. `nature` is why it's obvious to them, and `question` is how they'd let it slip.
pub data Instinct { guess: Statement, cue: Fact? = none, nature: Text, question: Text = "" }

// The five questions that can be left open. Two things are compared by one question, either way
// round, so a pair is in the order of Thing.
spec type Question =
  | what_fills(Thing)
  | where_is_kept(Thing)
  | which_is_bigger(Thing, Thing)
  | which_is_warmer(Thing, Thing)
  | needed_or_feared(Thing, Thing)

spec fn question_of(fact: Fact) -> Question {
  (subject, object) = (fact.subject, fact.object)
  (first, second) = if Int(subject) < Int(object) { (subject, object) } else { (object, subject) }
  match fact.relation {
    :inside => if subject.kind == :stuff { :what_fills(object) } else { :where_is_kept(subject) }
    :bigger => :which_is_bigger(first, second)
    :warmer => :which_is_warmer(first, second)
    :needs | :fears => :needed_or_feared(subject, object)
  }
}

// Whether a belief already answers the question that `guess` is a guess at.
pub fn answers(belief: Step, guess: Fact) -> Bool {
  // What fills a thing has to be said or assumed. The other four questions can be deduced too.
  spec is_filling = question_of(guess) is :what_fills(_)
  spec counts = belief.is_premise() or not is_filling

  // Saying either the guess or its opposite always closes the gap.
  claim if counts and belief.fact == guess { result }
  claim if guess.relation is :bigger | :warmer and is_opposite(belief.fact, guess) { result }

  // A gap is closed by such a belief about the same question, or by your fear of a filling, even
  // if that's deduced, and by no other.
  spec is_feared_filling = is_filling
    and (belief.fact.subject, belief.fact.relation, belief.fact.object)
      == (:you, :fears, guess.subject)
  claim result == ((counts and question_of(belief.fact) == question_of(guess)) or is_feared_filling)

  known = belief.fact
  is_same_pair = known.subject == guess.subject and known.object == guess.object
  match guess.relation {
    :bigger | :warmer => known == guess or is_opposite(known, guess)
    :needs | :fears => is_same_pair and known.relation is :needs | :fears
    :inside if guess.subject.kind == :stuff => fills(belief, guess) or is_dreaded(known, guess)
    :inside => known.relation == :inside and known.subject == guess.subject
  }
}

fn is_opposite(a: Fact, b: Fact) -> Bool {
  a.relation == b.relation and a.subject == b.object and a.object == b.subject
}

// Stuff that's only deduced to be in the bed is inside something else there, so it isn't a filling.
fn fills(belief: Step, guess: Fact) -> Bool {
  known = belief.fact
  belief.is_premise()
    and known.relation == :inside
    and known.subject.kind == :stuff
    and known.object == guess.object
}

// They're good hosts, and would never volunteer to fill anything with stuff that you fear.
fn is_dreaded(known: Fact, guess: Fact) -> Bool {
  known.subject == :you and known.relation == :fears and known.object == guess.subject
}

// Whether the step at `position` is an instinct's guess, made on its cue, about a question that
// nothing before it had answered.
pub spec fn fills_a_gap(steps: [Step], position: Size, instincts: [Instinct]) -> Bool {
  require position < steps.size

  step = steps[position]
  :assumed(index, cue) = step.reason else return false
  instinct = instincts.get(index) else return false
  is_cued = match cue {
    some(from) => from < position and instinct.cue == steps[from].fact
    none => instinct.cue is none
  }

  step.fact == instinct.guess
    and is_cued
    and every earlier in 0..position { not answers(steps[earlier], step.fact) }
}

spec fn is_guessed_from(step: Step, index: Size) -> Bool {
  step.reason is :assumed(instinct, _) and instinct >= index
}

// What they believed when an instinct's turn came: all that's before its guess and any later one's.
pub spec fn before_turn(steps: [Step], index: Size) -> [Step] {
  steps[..steps.find_where(step => is_guessed_from(step, index)) else steps.size]
}

// Whether there's a valid argument from `known` and `guess`, and nothing else, to a clash.
pub spec fn is_refuted(guess: Fact, known: [Step]) -> Bool {
  any found: Contradiction {
    every step in found.steps {
      not step.is_premise() or step.fact == guess or known.has(step)
    }
  }
}

// Whether an instinct that finds these beliefs has no cue, has no gap to fill, or can't be true.
pub spec fn has_excuse(instinct: Instinct, known: [Step]) -> Bool {
  not covers(known, instinct.cue)
    or known.any(step => answers(step, instinct.guess))
    or is_refuted(instinct.guess, known)
}

// Whether an instinct's guess was made when its turn came, or it had an excuse then.
pub spec fn had_its_turn(steps: [Step], index: Size, instinct: Instinct) -> Bool {
  known = before_turn(steps, index)
  has_excuse(instinct, known)
    or (steps.get(known.size) is some(step) and step.reason is :assumed(by, _) and by == index)
}

// Tries each instinct in turn. One is dropped if it would contradict what's already believed.
pub fn fill_gaps(hearing: Hearing, instincts: [Instinct]) -> Beliefs {
  spec heard = hearing.beliefs.steps

  // All that follows from your statements comes first, and is left as it was.
  claim result.steps.size >= heard.size and every i in 0..heard.size { result.steps[i] == heard[i] }
  claim every i in heard.size..result.steps.size {
    not result.steps[i].is_premise() or fills_a_gap(result.steps, i, instincts)
  }

  // A gap does get filled, by the first instinct that can fill it.
  claim every index, instinct in instincts { had_its_turn(result.steps, index, instinct) }

  var beliefs = hearing.beliefs
  for index, instinct in instincts {
    invariant every step in beliefs.steps { not is_guessed_from(step, index) }
    invariant every done in 0..index { had_its_turn(beliefs.steps, done, instincts[done]) }

    if beliefs.steps.any(step => answers(step, instinct.guess)) { continue }
    var cue: Size? = none
    if instinct.cue is some(fact) {
      cue = some(beliefs.steps.find_last_where(step => step.fact == fact) else continue)
    }

    _ = beliefs.adopt(Step { fact: instinct.guess, reason: :assumed(index, cue) })
  }

  beliefs
}
