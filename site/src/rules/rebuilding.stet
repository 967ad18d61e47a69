// Proves that the premises which a furnishing shows are enough to produce it.
import ./beliefs { Beliefs, Step, knows }
import ./evidence { findings, premises_behind, trace }
import ./room { depends_only_on_findings, furnish }
import ./words { Fact, Thing }

spec fn has_premise(steps: [Step], fact: Fact) -> Bool {
  steps.any(step => step.is_premise() and step.fact == fact)
}

// Anyone who's given just those premises, in any order, builds the same furnishing again.
pub proof fn premises_are_enough(thing: Thing, beliefs: Beliefs, again: Beliefs) {
  spec steps = beliefs.steps

  require premises_behind(steps, findings(steps, thing)) returns _
  require every fact: Fact {
    has_premise(again.steps, fact)
      == has_premise(premises_behind(steps, findings(steps, thing)), fact)
  }

  claim furnish(thing, again.steps) == furnish(thing, steps)

  prove every position in findings(steps, thing) { knows(again.steps, steps[position].fact) } by {
    traced_is_known(beliefs, findings(steps, thing), again, position)
  }

  prove every position, step in again.steps { knows(steps, step.fact) } by {
    deduced_is_known(again, beliefs, position)
  }

  depends_only_on_findings(thing, again.steps, steps)
}

proof fn traced_is_known(beliefs: Beliefs, goals: [Size], other: Beliefs, position: Size) {
  require trace(beliefs.steps, goals).has(position)
  require every step in premises_behind(beliefs.steps, goals) { knows(other.steps, step.fact) }
  decreases position
  claim knows(other.steps, beliefs.steps[position].fact)

  match beliefs.steps[position].reason {
    :fitted(from) => traced_is_known(beliefs, goals, other, from)
    :combined(first, second) => {
      traced_is_known(beliefs, goals, other, first)
      traced_is_known(beliefs, goals, other, second)
    }
    else => {}
  }
}

proof fn deduced_is_known(beliefs: Beliefs, other: Beliefs, position: Size) {
  require position < beliefs.steps.size
  require every step in beliefs.steps { not step.is_premise() or knows(other.steps, step.fact) }
  decreases position
  claim knows(other.steps, beliefs.steps[position].fact)

  match beliefs.steps[position].reason {
    :fitted(from) => deduced_is_known(beliefs, other, from)
    :combined(first, second) => {
      deduced_is_known(beliefs, other, first)
      deduced_is_known(beliefs, other, second)
    }
    else => {}
  }
}
