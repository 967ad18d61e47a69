// The picture language that both worlds share: its things, its relations, and what can be said.
import json { Json }

// A solid has a shape and a size. Stuff has neither, and takes them from whatever holds it.
pub type Kind = solid | stuff | room

pub table Thing | label: Str | noun: Str  | kind: Kind {
  you           | "You"      | "you"      | :solid
  host          | "Host"     | "the host" | :solid
  cat           | "Cat"      | "the cat"  | :solid
  bed           | "Bed"      | "the bed"  | :solid
  bath          | "Bath"     | "the bath" | :solid
  cup           | "Cup"      | "the cup"  | :solid
  lamp          | "Lamp"     | "the lamp" | :solid
  room          | "Room"     | "the room" | :room
  air           | "Air"      | "air"      | :stuff
  water         | "Water"    | "water"    | :stuff
  soup          | "Soup"     | "soup"     | :stuff
  fire          | "Fire"     | "fire"     | :stuff
  snow          | "Snow"     | "snow"     | :stuff
  feathers      | "Feathers" | "feathers" | :stuff
  bees          | "Bees"     | "bees"     | :stuff
}

pub table Relation | label: Str    | singular: Str    | plural: Str {
  inside           | "inside"      | "is inside"      | "are inside"
  needs            | "needs"       | "needs"          | "need"
  bigger           | "bigger than" | "is bigger than" | "are bigger than"
  warmer           | "warmer than" | "is warmer than" | "are warmer than"
  fears            | "fears"       | "fears"          | "fear"
}

pub data Fact { subject: Thing, relation: Relation, object: Thing } where subject != object
Fact is Json

// The only thing to say about the room, apart from its warmth, is what stuff fills it.
pub table is_grammatical(subject: Kind, relation: Relation, object: Kind) -> Bool {
  _      | :warmer | _      => true
  :stuff | :inside | :room  => true
  :room  | _       | _      => false
  _      | _       | :room  => false
  :solid | :bigger | :solid => true
  _      | :bigger | _      => false
  _      | _       | _      => true
}

// A fact that can be put into pictures and sent.
pub type Statement = Fact where is_grammatical(it.subject.kind, it.relation, it.object.kind)

pub fn statement(subject: Thing, relation: Relation, object: Thing) -> Statement? {
  if subject == object { return none }
  Statement.of(Fact { subject, relation, object })
}

pub fn Fact.mentions(self, thing: Thing) -> Bool { @subject == thing or @object == thing }

pub fn Thing.is_alive(self) -> Bool { self is :you | :host | :cat }

pub fn Thing.is_plural(self) -> Bool { self is :you | :feathers | :bees }

// Returns the noun with the right form of "to be", as in "the cat is" or "bees are".
pub fn Thing.with_be(self) -> Text { "{@noun} {if @is_plural() { "are" } else { "is" }}" }

// Returns the fact in words that can go in the middle of a sentence.
pub fn Fact.clause(self) -> Text {
  verb = if @subject.is_plural() { @relation.plural } else { @relation.singular }
  "{@subject.noun} {verb} {@object.noun}"
}

pub fn Fact.sentence(self) -> Text { "{capitalized(@clause())}." }

pub fn capitalized(text: Str) -> Text {
  first = text.first_bytes(1)
  "{first.upper_ascii()}{text.strip_prefix(first) else text}"
}

// Joins phrases as in "a, b and c".
pub fn listed(phrases: [Text]) -> Text {
  last = phrases.last() else return ""
  if phrases.size == 1 { return last }
  "{phrases[..phrases.size - 1].join(", ")} and {last}"
}
