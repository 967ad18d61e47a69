// Why a solid is built more than once. That depends on where its holders are kept too, which no
// belief about the solid itself has to mention.
import ./beliefs { Step, knows }
import ./room { Room }
import ./words { Fact, Thing }

// Whether a step was told or assumed, and puts the thing, or anything that holds it however deeply,
// straight inside something.
pub fn is_placing(step: Step, thing: Thing, steps: [Step]) -> Bool {
  placed = step.fact.subject
  step.is_premise()
    and step.fact.relation == :inside
    and (placed == thing
      or knows(steps, Fact { subject: thing, relation: :inside, object: placed }))
}

// A solid has spares if it, or anything that holds it, has to be in two places.
pub fn has_spares(thing: Thing, steps: [Step]) -> Bool {
  placed = steps.filter(step => is_placing(step, thing, steps)).map(step => step.fact)
  thing.kind == :solid
    and placed.any(one => placed.any(other => one.subject == other.subject and one != other))
}

// A thing is built once in each copy of each of its holders, or once by itself if it has none.
pub fn copy_count(thing: Thing, room: Room) -> Int {
  holders = room.furnishings.get(thing)?.holders else []
  if holders.is_empty() { 1 } else { holders.sum(holder => copy_count(holder, room)) }
}

// Returns the positions of the steps that put a solid's copies where they are, if it has spares.
pub fn placings(steps: [Step], thing: Thing) -> List<Size> {
  claim every at: Size {
    result.has(at)
      == (has_spares(thing, steps) and at < steps.size and is_placing(steps[at], thing, steps))
  }

  if not has_spares(thing, steps) { return [] }
  var positions = List<Size>()
  for position, step in steps {
    if is_placing(step, thing, steps) { positions.push(position) }
  }

  positions
}
