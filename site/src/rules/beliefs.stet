// What the aliens believe, written out as an argument in which every step gives its reason.
import ./logic { combine, clash, fit }
import ./words { Fact }

// The numbers in `fitted`, `combined` and `cue` are the positions of earlier steps.
pub type Reason =
  | told(statement: Size)
  | assumed(instinct: Size, cue: Size?)
  | fitted(from: Size)
  | combined(first: Size, second: Size)

pub data Step { fact: Fact, reason: Reason }

// A premise is a step that was told or assumed, and not worked out from others.
pub fn Step.is_premise(self) -> Bool { @reason is :told(_) | :assumed(_, _) }

pub fn knows(steps: [Step], fact: Fact) -> Bool { steps.any(step => step.fact == fact) }

// Whether the step at `position` really follows from the earlier steps that it cites.
pub spec fn is_justified(steps: [Step], position: Size) -> Bool {
  require position < steps.size

  step = steps[position]
  match step.reason {
    :told(_) => true
    :assumed(_, cue) => if cue is some(from) { from < position } else { true }
    :fitted(from) => from < position and fit(steps[from].fact) == step.fact
    :combined(first, second) => first < position
      and second < position
      and combine(steps[first].fact, steps[second].fact) == step.fact
  }
}

pub spec fn is_argument(steps: [Step]) -> Bool {
  every position in 0..steps.size { is_justified(steps, position) }
}

pub spec fn covers(steps: [Step], conclusion: Fact?) -> Bool {
  if conclusion is some(fact) { knows(steps, fact) } else { true }
}

spec fn covers_pair(steps: [Step], i: Size, j: Size) -> Bool {
  require i < steps.size and j < steps.size

  covers(steps, combine(steps[i].fact, steps[j].fact))
    and covers(steps, combine(steps[j].fact, steps[i].fact))
}

// Whether all that follows directly from the first `count` steps is among the steps.
pub spec fn is_worked_out(steps: [Step], count: Size) -> Bool {
  require count <= steps.size

  (every i in 0..count { covers(steps, fit(steps[i].fact)) })
    and (every i in 0..count {
      every j in 0..count { covers(steps, combine(steps[i].fact, steps[j].fact)) }
    })
}

// Whether `after` is `before` and then only deductions.
spec fn only_deduces(before: [Step], after: [Step]) -> Bool {
  after.size >= before.size
    and (every i in 0..before.size { after[i] == before[i] })
    and (every i in before.size..after.size { not after[i].is_premise() })
}

// An argument that ends in two steps which can't both be true.
pub type Contradiction {
  pub readonly steps: List<Step>,
  pub readonly first: Size,
  pub readonly second: Size,
} where first < steps.size and second < steps.size
  claim is_argument(@steps)
  claim clash(@steps[@first].fact, @steps[@second].fact)

// The aliens believe nothing without a reason, overlook no consequence, and never believe two
// things that clash.
pub type Beliefs { pub readonly steps: List<Step> }
  claim is_argument(@steps)
  claim is_worked_out(@steps, @steps.size)
  claim every a in @steps {
    every b in @steps { not clash(a.fact, b.fact) }
  }

pub fn Beliefs.new() -> Beliefs { Beliefs { steps: [] } }

// Whether `after` is `before`, then `premise`, and then only deductions.
pub spec fn grew_by(before: [Step], premise: Step, after: [Step]) -> Bool {
  after.size > before.size
    and after[before.size] == premise
    and (every i in 0..before.size { after[i] == before[i] })
    and (every i in before.size + 1..after.size { not after[i].is_premise() })
}

// Believes a premise and all that follows from it. If that would mean believing two things that
// clash, this changes nothing and returns the contradiction.
pub fn Beliefs.adopt(edit self, premise: Step) -> Contradiction? {
  require premise.is_premise()
  require if premise.reason is :assumed(_, some(cue)) { cue < @steps.size } else { true }
  claim if result is none { grew_by(old @steps, premise, @steps) }
  claim if result is some(found) {
    identical(self, old self) and grew_by(@steps, premise, found.steps)
  }

  var steps = @steps
  steps.push(premise)
  work_out(edit steps, @steps.size)
  for second in @steps.size..steps.size {
    if steps.find_where(step => clash(step.fact, steps[second].fact)) is some(first) {
      return Contradiction { steps, first, second }
    }
  }

  @steps = steps
  none
}

// Adds every consequence of the steps from `start` on, given that the earlier ones have had theirs.
fn work_out(edit steps: List<Step>, start: Size) {
  proved require start <= steps.size and is_argument(steps) and is_worked_out(steps, start)
  claim only_deduces(old steps, steps) and is_argument(steps)
  claim is_worked_out(steps, steps.size)

  var next = start
  while next < steps.size {
    invariant is_worked_out(steps, next)

    combine_with_earlier(edit steps, next)
    next += 1
  }
}

fn combine_with_earlier(edit steps: List<Step>, position: Size) {
  proved require position < steps.size and is_argument(steps)
  claim only_deduces(old steps, steps) and is_argument(steps)
  claim covers(steps, fit(steps[position].fact))
  claim every other in 0..position { covers_pair(steps, other, position) }

  deduce(edit steps, fit(steps[position].fact), :fitted(position))
  for other in 0..position {
    invariant only_deduces(old steps, steps) and is_argument(steps)
    invariant every done in 0..other { covers_pair(steps, done, position) }

    deduce(edit steps, combine(steps[other].fact, steps[position].fact), :combined(other, position))
    deduce(edit steps, combine(steps[position].fact, steps[other].fact), :combined(position, other))
  }
}

fn deduce(edit steps: List<Step>, conclusion: Fact?, reason: Reason) {
  fact = conclusion else return
  if not knows(steps, fact) { steps.push(Step { fact, reason }) }
}
