import random
import ./beliefs { Beliefs, Step }
import ./words { Fact, Relation, Statement, Thing, statement }

// Reads a statement that's written by its names, as in "soup inside bed".
pub fn say(text: Str) -> Statement {
  [subject, relation, object] = text.words().list() else panic("{text} isn't three words")
  verb = Relation.from_name(relation) else panic("{relation} isn't a relation")
  statement(thing(subject), verb, thing(object)) else panic("{text} can't be said")
}

pub fn say_all(texts: [Str]) -> List<Statement> { texts.map(text => say(text)) }

fn thing(name: Str) -> Thing { Thing.from_name(name) else panic("{name} isn't a thing") }

// Makes up ten statements. They're about only a few things, so that they often combine and clash.
pub fn conversation(seed: u32) -> List<Statement> {
  var rng = random.new(seed), statements: List<Statement> = []
  cast = rng.sample(Thing.all, 3 + rng.below(7))
  while statements.size < 10 {
    // Containment has the most consequences, so it gets an extra share.
    relation = Relation.all.get(rng.below(Relation.all.size + 2)) else :inside
    pair = rng.sample(cast, 2)
    if statement(pair[0], relation, pair[1]) is some(made) { statements.push(made) }
  }

  statements
}

// A short conversation leaves more gaps, and more furnishings that no statement mentions.
pub type Length = Int where 0 <= it <= 10

// A conversation may say a thing twice, which the rules can cope with but a game refuses.
pub fn without_repeats(statements: [Statement]) -> List<Statement> { Set.of(statements).keys() }

// Returns what's believed by someone who's told only these facts, which mustn't clash.
pub fn believing(facts: [Fact]) -> Beliefs {
  var beliefs = Beliefs()
  for index, fact in facts {
    expect beliefs.adopt(Step { fact, reason: :told(index) }) is none
  }

  beliefs
}
