// Shares out the free-standing things among the ceiling and two rows on the floor.
import ../rules/words { Thing }
import ./extents { Extents }
import ./frame { Frame, whole }

// A row's things are spread evenly along the bottom of its frame.
pub data Row { things: List<Thing>, frame: Frame }

pub const ceiling_row = Frame { x: 60.0, y: 34.0, width: 880.0, height: 70.0 }
pub const back_row = Frame { x: 70.0, y: 140.0, width: 860.0, height: 335.0 }
pub const front_row = Frame { x: 30.0, y: 475.0, width: 940.0, height: 165.0 }

// This share of a row is filled at most, and the rest is gaps.
const most_filled = 0.92

pub spec fn has_row(rows: [Row], thing: Thing) -> Bool { rows.any(row => row.things.has(thing)) }

pub spec fn are_in_rows(things: [Thing], rows: [Row]) -> Bool {
  every thing in things { has_row(rows, thing) }
}

// Returns the three rows, and the largest scale at which their things fit.
pub fn usual_rows(extents: Extents, things: [Thing]) -> (List<Row>, F64) {
  claim are_in_rows(things, result.0)

  hanging = things.filter(thing => extents[thing].hangs())
  (back, front, scale) = split_rows(extents, things.filter(thing => not hanging.has(thing)))
  rows: List<Row> = [
    Row { things: hanging, frame: ceiling_row },
    Row { things: back, frame: back_row },
    Row { things: front, frame: front_row },
  ]
  (rows, scale)
}

// Puts the largest things at the back, and as many of them as lets everything be drawn largest.
fn split_rows(extents: Extents, things: [Thing]) -> (List<Thing>, List<Thing>, F64) {
  claim every thing in things { result.0.has(thing) or result.1.has(thing) }

  var largest_first = things.map(thing => thing)
  largest_first.sort_with((a, b) => extents[a].width > extents[b].width)
  var best_count = 0, best_scale = 0.0
  for count in 1..=things.size {
    scale = min(
      largest_scale(extents, largest_first[..count], back_row),
      largest_scale(extents, largest_first[count..], front_row),
    )
    if scale >= best_scale { (best_count, best_scale) = (count, scale) }
  }

  back = largest_first[..best_count]
  (things.filter(it => back.has(it)), things.filter(it => not back.has(it)), best_scale)
}

fn largest_scale(extents: Extents, things: [Thing], row: Frame) -> F64 {
  var scale = whole.width, total = 0.0
  for thing in things {
    total += extents[thing].width
    scale = min(scale, min(row.height / extents[thing].height, row.width * most_filled / total))
  }

  scale
}
