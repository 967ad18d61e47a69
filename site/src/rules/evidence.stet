// Traces a belief or a furnishing back to the statements and assumptions that produced it.
import ./beliefs { Step, is_argument }
import ./words { Thing }

// Whether `step` names the step at `position` as one of its reasons.
pub fn cites(step: Step, position: Size) -> Bool {
  match step.reason {
    :told(_) => false
    :assumed(_, cue) => cue == position
    :fitted(from) => from == position
    :combined(first, second) => first == position or second == position
  }
}

// Returns the positions of the goals and of all that they rest on, with nothing missing and nothing
// extra. A step only cites earlier ones, so one pass from the end finds them all.
pub fn trace(steps: [Step], goals: [Size]) -> List<Size> {
  claim every position in result { position < steps.size }
  claim if is_argument(steps) {
    every position in 0..steps.size {
      result.has(position)
        == (goals.has(position) or result.any(later => cites(steps[later], position)))
    }
  }

  // Whatever counts as citing, the trail of an assumption goes on to what prompted it.
  claim if is_argument(steps) {
    every position in result {
      if steps[position].reason is :assumed(_, some(cue)) { result.has(cue) }
    }
  }

  var trail = List<Size>()
  for position in reverse 0..steps.size {
    invariant every found in trail { position <= found < steps.size }

    if goals.has(position) or trail.any(later => cites(steps[later], position)) {
      trail.push(position)
    }
  }

  trail
}

// Returns the statements and assumptions that the goals rest on, in the order they were adopted.
pub fn premises_behind(steps: [Step], goals: [Size]) -> List<Step> {
  claim every step in result { step.is_premise() }
  claim every position in trace(steps, goals) {
    not steps[position].is_premise() or result.has(steps[position])
  }

  claim every step in result {
    any position in trace(steps, goals) { steps[position] == step }
  }

  trace(steps, goals).reversed().map(position => steps[position]).filter(step => step.is_premise())
}

// Returns the positions of the beliefs about a thing, which are all that its furnishing is made
// from.
pub fn findings(steps: [Step], thing: Thing) -> List<Size> {
  claim every position in result { position < steps.size }
  claim every position in 0..steps.size {
    result.has(position) == steps[position].fact.mentions(thing)
  }

  var positions = List<Size>()
  for position, step in steps {
    if step.fact.mentions(thing) { positions.push(position) }
  }

  positions
}

// Fewer goals rest on no more than all of them do.
pub proof fn premises_within(steps: [Step], some_goals: [Size], goals: [Size]) {
  require is_argument(steps) and every goal in some_goals { goals.has(goal) }
  claim every step in premises_behind(steps, some_goals) { premises_behind(steps, goals).has(step) }

  prove every position in trace(steps, some_goals) { trace(steps, goals).has(position) } by {
    traces_within(steps, some_goals, goals, position)
  }
}

proof fn traces_within(steps: [Step], some_goals: [Size], goals: [Size], position: Size) {
  require is_argument(steps) and every goal in some_goals { goals.has(goal) }
  require trace(steps, some_goals).has(position)
  decreases steps.size - position
  claim trace(steps, goals).has(position)

  if trace(steps, some_goals).first_where(later => cites(steps[later], position)) is some(later) {
    traces_within(steps, some_goals, goals, later)
  }
}
