// The laws that everyone reasons by, on any world: what follows from facts, and which facts clash.
import ./words { Fact }

// Returns what follows from two facts together, if anything does.
pub fn combine(first: Fact, second: Fact) -> Fact? {
  // To be inside the room means to fill it, which says nothing about anything else.
  if second.relation == :inside and second.object == :room { return none }
  if first.relation == :fears { shelter(first, second) } else { chain(first, second) }
}

// If the cat is in the cup and the cup is in the bed, then the cat is in the bed.
fn chain(first: Fact, second: Fact) -> Fact? {
  if first.relation != second.relation or first.object != second.subject { return none }
  if first.subject == second.object { return none }
  Fact { subject: first.subject, relation: first.relation, object: second.object }
}

// If you fear bees and you're in the bed, then the bed has to be kept from bees too.
fn shelter(fear: Fact, place: Fact) -> Fact? {
  if place.relation != :inside or place.subject != fear.subject { return none }
  if place.object == fear.object { return none }
  Fact { subject: place.object, relation: :fears, object: fear.object }
}

// A solid that holds another has to be the bigger of the two.
pub fn fit(fact: Fact) -> Fact? {
  if fact.relation != :inside { return none }
  if fact.subject.kind != :solid or fact.object.kind != :solid { return none }
  Fact { subject: fact.object, relation: :bigger, object: fact.subject }
}

// Whether no room could honor both facts.
pub fn clash(a: Fact, b: Fact) -> Bool { rules_out(a, b) or rules_out(b, a) }

fn rules_out(fact: Fact, other: Fact) -> Bool {
  is_same_way = other.subject == fact.subject and other.object == fact.object
  is_reversed = other.subject == fact.object and other.object == fact.subject
  is_everywhere = other.subject == fact.object and other.object == :room
  match (fact.relation, other.relation) {
    (:inside, :inside) | (:bigger, :bigger) | (:warmer, :warmer) => is_reversed
    (:fears, :needs) => is_same_way
    (:fears, :inside) => is_same_way or is_reversed or is_everywhere
    else => false
  }
}
