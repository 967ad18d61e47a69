// This model asks about paths in a graph, and shares nothing with the aliens' way of reasoning.
import ./words { Fact, Relation, Statement, Thing }

fn has_path(from: Thing, to: Thing, edges: [(Thing, Thing)]) -> Bool {
  var reached: List<Thing> = []
  for _ in Thing.all {
    for (start, end) in edges {
      if (start == from or reached.has(start)) and not reached.has(end) { reached.push(end) }
    }
  }

  reached.has(to)
}

fn edges_of(statements: [Statement], relation: Relation) -> List<(Thing, Thing)> {
  statements.filter(it => it.relation == relation).map(it => (it.subject, it.object))
}

fn nesting(statements: [Statement]) -> List<(Thing, Thing)> {
  edges_of(statements, :inside).filter(edge => edge.1 != :room)
}

fn sizing(statements: [Statement]) -> List<(Thing, Thing)> {
  inside = nesting(statements)
  var bigger = edges_of(statements, :bigger)
  solids = Thing.all.filter(thing => thing.kind == :solid)
  for held in solids {
    for holder in solids {
      if has_path(held, holder, inside) { bigger.push((holder, held)) }
    }
  }

  bigger
}

pub fn follows(fact: Fact, statements: [Statement]) -> Bool {
  (subject, object) = (fact.subject, fact.object)
  match fact.relation {
    :inside if object == :room => edges_of(statements, :inside).has((subject, object))
    :inside => has_path(subject, object, nesting(statements))
    :bigger => has_path(subject, object, sizing(statements))
    :needs | :warmer => has_path(subject, object, edges_of(statements, fact.relation))
    :fears => edges_of(statements, :fears).any(((timid, feared)) => {
      feared == object and (timid == subject or has_path(timid, subject, nesting(statements)))
    })
  }
}

pub fn is_possible(statements: [Statement]) -> Bool {
  inside = nesting(statements)
  for edges in [inside, sizing(statements), edges_of(statements, :warmer)] {
    if Thing.all.any(thing => has_path(thing, thing, edges)) { return false }
  }

  for (timid, feared) in edges_of(statements, :fears) {
    if edges_of(statements, :inside).has((feared, :room)) { return false }
    for thing in Thing.all.filter(it => it == timid or has_path(timid, it, inside)) {
      if thing == feared or has_path(feared, thing, inside) { return false }
      if has_path(thing, feared, edges_of(statements, :needs)) { return false }
    }
  }

  true
}
