// The room that the aliens build from their beliefs, and what it means for it to honor a fact.
import ./beliefs { Beliefs, Step, knows }
import ./words { Fact, Relation, Thing }

// `size` and `warmth` are ranks, which only mean something beside another furnishing's. A thing is
// put in each of its `holders`, has a hose from each of its `suppliers`, and is caged if it's
// feared. Ranks can differ between things that were never compared, so `bigger_than` has just those
// that it's believed to be bigger than.
pub data Furnishing {
  key thing: Thing,
  size: Int,
  bigger_than: List<Thing>,
  warmth: Int,
  has_thermometer: Bool,
  holders: List<Thing>,
  contents: List<Thing>,
  suppliers: List<Thing>,
  feared_by: List<Thing>,
}

// The room has a furnishing for each thing that the aliens believe anything about.
pub data Room { furnishings: Map<Thing, Furnishing> }

// Returns what's straight inside a thing.
pub fn Room.contents(self, thing: Thing) -> [Thing] {
  furnishing = @furnishings.get(thing) else return []
  furnishing.contents
}

// Ranks have to be two apart, since the picture relies on that to draw a difference that shows.
pub fn Room.honors(self, fact: Fact) -> Bool {
  subject = @furnishings.get(fact.subject) else return false
  object = @furnishings.get(fact.object) else return false
  match fact.relation {
    :inside => subject.holders.has(fact.object) and object.contents.has(fact.subject)
    :needs => subject.suppliers.has(fact.object)
    :bigger => subject.size > object.size
      and subject.size - 1 > object.size
      and subject.bigger_than.has(fact.object)
    :warmer => subject.warmth > object.warmth and subject.has_thermometer and object.has_thermometer
    :fears => object.feared_by.has(fact.subject)
  }
}

// Whether either furnishing is fitted out as the fact says. `honors` asks for all of it.
pub spec fn Room.has_fitting(self, fact: Fact) -> Bool {
  (subject, object) = (@furnishings.get(fact.subject), @furnishings.get(fact.object))
  match fact.relation {
    :inside => (subject is some(held) and held.holders.has(fact.object))
      or (object is some(holder) and holder.contents.has(fact.subject))
    :needs => subject is some(needy) and needy.suppliers.has(fact.object)
    :fears => object is some(feared) and feared.feared_by.has(fact.subject)
    :bigger | :warmer => false
  }
}

pub fn build(beliefs: Beliefs) -> Room {
  claim every step in beliefs.steps { not step.is_premise() or result.honors(step.fact) }
  claim every fact: Fact {
    not result.has_fitting(fact)
      or beliefs.steps.any(step => step.is_premise() and step.fact == fact)
  }

  claim every thing, furnishing in result.furnishings {
    furnishing == furnish(thing, beliefs.steps)
  }

  var furnishings = Map<Thing, Furnishing>()
  for at, thing in Thing.all {
    invariant every done, furnishing in furnishings { furnishing == furnish(done, beliefs.steps) }
    invariant every done in Thing.all[..at] {
      furnishings.has(done) or not is_mentioned(beliefs.steps, done)
    }

    if is_mentioned(beliefs.steps, thing) { furnishings[thing] = furnish(thing, beliefs.steps) }
  }

  room = Room { furnishings }
  prove every step in beliefs.steps { not step.is_premise() or room.honors(step.fact) } by {
    honors_premise(room, beliefs, step)
  }

  room
}

fn is_mentioned(steps: [Step], thing: Thing) -> Bool {
  steps.any(step => step.fact.mentions(thing))
}

pub fn furnish(thing: Thing, steps: [Step]) -> Furnishing {
  Furnishing {
    thing,
    size: rank(steps, thing, :bigger),
    bigger_than: exceeded(steps, thing, :bigger),
    warmth: rank(steps, thing, :warmer),
    has_thermometer: steps.any(step => step.fact.relation == :warmer and step.fact.mentions(thing)),
    holders: objects(steps, thing, :inside),
    contents: subjects(steps, :inside, thing),
    suppliers: objects(steps, thing, :needs),
    feared_by: subjects(steps, :fears, thing),
  }
}

fn objects(steps: [Step], subject: Thing, relation: Relation) -> List<Thing> {
  claim every object: Thing {
    result.has(object) == is_premised(steps, subject, relation, object)
  }

  claim result == Thing.all.filter(object => is_premised(steps, subject, relation, object))

  Thing.all.filter(object => is_premised(steps, subject, relation, object))
}

fn subjects(steps: [Step], relation: Relation, object: Thing) -> List<Thing> {
  claim every subject: Thing {
    result.has(subject) == is_premised(steps, subject, relation, object)
  }

  claim result == Thing.all.filter(subject => is_premised(steps, subject, relation, object))

  Thing.all.filter(subject => is_premised(steps, subject, relation, object))
}

fn exceeded(steps: [Step], thing: Thing, relation: Relation) -> List<Thing> {
  claim every other: Thing { result.has(other) == is_known(steps, thing, relation, other) }
  claim result == Thing.all.filter(other => is_known(steps, thing, relation, other))

  Thing.all.filter(other => is_known(steps, thing, relation, other))
}

// A thing gains a point for each thing that it exceeds, and loses one for each that exceeds it.
fn rank(steps: [Step], thing: Thing, relation: Relation) -> Int {
  below: Int = Thing.all.count(other => is_known(steps, thing, relation, other))
  above: Int = Thing.all.count(other => is_known(steps, other, relation, thing))
  below - above
}

fn is_known(steps: [Step], subject: Thing, relation: Relation, object: Thing) -> Bool {
  subject != object and knows(steps, Fact { subject, relation, object })
}

// Deductions need no building. A cat in a cup that's in the bed is already in the bed.
fn is_premised(steps: [Step], subject: Thing, relation: Relation, object: Thing) -> Bool {
  subject != object
    and steps.any(step => step.is_premise() and step.fact == Fact { subject, relation, object })
}

proof fn honors_premise(room: Room, beliefs: Beliefs, step: Step) {
  require beliefs.steps.has(step)
  require room.furnishings.get(step.fact.subject) == furnish(step.fact.subject, beliefs.steps)
  require room.furnishings.get(step.fact.object) == furnish(step.fact.object, beliefs.steps)
  claim not step.is_premise() or room.honors(step.fact)

  if not step.is_premise() { return }
  ranks_agree(beliefs, step.fact)
}

spec fn is_ranked(steps: [Step], fact: Fact) -> Bool {
  fact.relation is not :bigger | :warmer
    or rank(steps, fact.subject, fact.relation) >= rank(steps, fact.object, fact.relation) + 2
}

// The greater of two things exceeds all that the lesser does, and the lesser too. Whatever exceeds
// it exceeds the lesser as well. So it has more points and fewer losses.
proof fn ranks_agree(beliefs: Beliefs, fact: Fact) {
  require knows(beliefs.steps, fact)
  claim is_ranked(beliefs.steps, fact)

  if fact.relation is not :bigger | :warmer { return }
  (steps, greater, relation, lesser) = (beliefs.steps, fact.subject, fact.relation, fact.object)

  counts_more(
    Thing.all,
    it => is_known(steps, lesser, relation, it),
    it => is_known(steps, greater, relation, it),
    lesser,
  )
  counts_more(
    Thing.all,
    it => is_known(steps, it, relation, greater),
    it => is_known(steps, it, relation, lesser),
    greater,
  )
}

// How many things a thing is inside, directly or not. To fill the room doesn't count.
pub spec fn depth(steps: [Step], thing: Thing) -> Int {
  Thing.all.count(it => it != :room and is_known(steps, thing, :inside, it))
}

pub proof fn holder_is_shallower(beliefs: Beliefs, fact: Fact) {
  require knows(beliefs.steps, fact) and fact.relation == :inside and fact.object != :room
  claim depth(beliefs.steps, fact.object) < depth(beliefs.steps, fact.subject)

  counts_more(
    Thing.all,
    it => it != :room and is_known(beliefs.steps, fact.object, :inside, it),
    it => it != :room and is_known(beliefs.steps, fact.subject, :inside, it),
    fact.object,
  )
}

proof fn counts_more(
  things: [Thing],
  few: fn(Thing) -> Bool,
  many: fn(Thing) -> Bool,
  extra: Thing,
) {
  require every thing in things { not few(thing) or many(thing) }
  require many(extra) and not few(extra)
  claim things.count(few) + Int(things.has(extra)) <= things.count(many)

  if things.size > 0 { counts_more(things[1..], few, many, extra) }
}

// A furnishing is made from the beliefs that mention it, and from no others.
pub proof fn depends_only_on_findings(thing: Thing, steps: [Step], others: [Step]) {
  require agree_about(thing, steps, others)
  claim furnish(thing, steps) == furnish(thing, others)

  agree_on(:inside, thing, steps, others)
  agree_on(:needs, thing, steps, others)
  agree_on(:bigger, thing, steps, others)
  agree_on(:warmer, thing, steps, others)
  agree_on(:fears, thing, steps, others)
}

// It makes no difference how a fact was deduced, or where in the argument it comes.
pub spec fn agree_about(thing: Thing, steps: [Step], others: [Step]) -> Bool {
  is_shared(thing, steps, others) and is_shared(thing, others, steps)
}

spec fn is_shared(thing: Thing, steps: [Step], others: [Step]) -> Bool {
  every step in steps {
    not step.fact.mentions(thing)
      or others.any(it => it.fact == step.fact and (it.is_premise() or not step.is_premise()))
  }
}

proof fn agree_on(relation: Relation, thing: Thing, steps: [Step], others: [Step]) {
  require agree_about(thing, steps, others)
  claim rank(steps, thing, relation) == rank(others, thing, relation)
  claim exceeded(steps, thing, relation) == exceeded(others, thing, relation)
  claim objects(steps, thing, relation) == objects(others, thing, relation)
  claim subjects(steps, relation, thing) == subjects(others, relation, thing)

  sift_alike(
    Thing.all,
    it => is_known(steps, thing, relation, it),
    it => is_known(others, thing, relation, it),
  )
  sift_alike(
    Thing.all,
    it => is_known(steps, it, relation, thing),
    it => is_known(others, it, relation, thing),
  )
  sift_alike(
    Thing.all,
    it => is_premised(steps, thing, relation, it),
    it => is_premised(others, thing, relation, it),
  )
  sift_alike(
    Thing.all,
    it => is_premised(steps, it, relation, thing),
    it => is_premised(others, it, relation, thing),
  )
}

// A fitting is a fact that's built as contents, a hose or a cage, and not as a rank.
pub fn is_fitting(fact: Fact) -> Bool { fact.relation is :inside | :needs | :fears }

pub spec fn is_fitted_out_alike(one: Furnishing, other: Furnishing) -> Bool {
  one.contents == other.contents
    and one.holders == other.holders
    and one.suppliers == other.suppliers
    and one.feared_by == other.feared_by
}

// How a thing is fitted out depends only on the fittings that were told or assumed about it.
pub proof fn fitted_out_alike(thing: Thing, steps: [Step], others: [Step]) {
  require every fact: Fact {
    if fact.mentions(thing) and is_fitting(fact) {
      steps.any(it => it.is_premise() and it.fact == fact)
        == others.any(it => it.is_premise() and it.fact == fact)
    }
  }

  claim is_fitted_out_alike(furnish(thing, steps), furnish(thing, others))

  sift_alike(
    Thing.all,
    it => is_premised(steps, it, :inside, thing),
    it => is_premised(others, it, :inside, thing),
  )
  sift_alike(
    Thing.all,
    it => is_premised(steps, thing, :inside, it),
    it => is_premised(others, thing, :inside, it),
  )
  sift_alike(
    Thing.all,
    it => is_premised(steps, thing, :needs, it),
    it => is_premised(others, thing, :needs, it),
  )
  sift_alike(
    Thing.all,
    it => is_premised(steps, it, :fears, thing),
    it => is_premised(others, it, :fears, thing),
  )
}

proof fn sift_alike(things: [Thing], one: fn(Thing) -> Bool, other: fn(Thing) -> Bool) {
  require every thing: Thing { one(thing) == other(thing) }
  claim things.count(one) == things.count(other) and things.filter(one) == things.filter(other)

  if things.size > 0 { sift_alike(things[1..], one, other) }
}
