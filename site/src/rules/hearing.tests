import ./helpers { conversation, say }
import ./words { Relation, Thing }

fn reported(texts: [Str]) -> List<Bool> {
  hear_all(texts.map(text => say(text))).reports.map(report => report is not none)
}

test "the later of two opposite statements is set aside, and has no effect on the next" {
  expect reported(["cat bigger you", "you bigger cat", "cat inside you", "you inside cat"])
    == [false, true, true, false]
}

test "a contradiction is found across several statements and relations" {
  expect reported(["you inside soup", "soup inside cup", "cat bigger cup", "you bigger cat"])
    == [false, false, false, true]
  expect reported(["you fears bees", "bees inside bed", "you inside bed"]) == [false, false, true]
}

// This model asks about paths in a graph, and shares nothing with the aliens' way of reasoning.
fn has_path(from: Thing, to: Thing, edges: [(Thing, Thing)]) -> Bool {
  var reached: List<Thing> = []
  for _ in Thing.all {
    for (start, end) in edges {
      if (start == from or reached.has(start)) and not reached.has(end) { reached.push(end) }
    }
  }

  reached.has(to)
}

fn edges_of(statements: [Statement], relation: Relation) -> List<(Thing, Thing)> {
  statements.filter(it => it.relation == relation).map(it => (it.subject, it.object))
}

fn is_possible(statements: [Statement]) -> Bool {
  inside = edges_of(statements, :inside).filter(edge => edge.1 != :room)
  var bigger = edges_of(statements, :bigger)
  solids = Thing.all.filter(thing => thing.kind == :solid)
  for held in solids {
    for holder in solids {
      if has_path(held, holder, inside) { bigger.push((holder, held)) }
    }
  }

  for edges in [inside, bigger, edges_of(statements, :warmer)] {
    if Thing.all.any(thing => has_path(thing, thing, edges)) { return false }
  }

  for (timid, feared) in edges_of(statements, :fears) {
    if edges_of(statements, :inside).has((feared, :room)) { return false }
    for thing in Thing.all.filter(it => it == timid or has_path(timid, it, inside)) {
      if thing == feared or has_path(feared, thing, inside) { return false }
      if has_path(thing, feared, edges_of(statements, :needs)) { return false }
    }
  }

  true
}

test "a statement is reported exactly when it's impossible beside those believed" (seed: u32) {
  hearing = hear_all(conversation(seed))
  var believed: List<Statement> = []
  for index, statement in hearing.statements {
    expect (hearing.reports[index] is none) == is_possible(believed + [statement])
    if hearing.reports[index] is none { believed.push(statement) }
  }
}
