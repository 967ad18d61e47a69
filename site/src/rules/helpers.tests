import ./words { Relation, Statement, Thing, statement }

// Reads a statement that's written by its names, as in "soup inside bed".
pub fn say(text: Str) -> Statement {
  [subject, relation, object] = text.words().list() else panic("{text} isn't three words")
  verb = Relation.from_name(relation) else panic("{relation} isn't a relation")
  statement(thing(subject), verb, thing(object)) else panic("{text} can't be said")
}

fn thing(name: Str) -> Thing { Thing.from_name(name) else panic("{name} isn't a thing") }
