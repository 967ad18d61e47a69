// Arranges things that are too large for the usual rows. The floor is divided into bays, side by
// side, each of which can use the picture's whole height.
import ../rules/words { Thing }
import ./frame { Frame }
import ./layout { Girths, Heights, whole }
import ./rows { Row, are_in_rows, back_row, ceiling_row, front_row, has_row }

// The pointing arrow needs the space above this.
const highest = 44.0

// The floor begins at the skirting board, and a padlock has to fit in at its near edge.
const back_of_floor = 406.0
const front_of_floor = 652.0

const margin = 8.0

// Two cages can stand this far apart without touching.
const gap = 8.0

// One thing, and the smaller ones that stand in a row in front of it.
data Bay { back: Thing, front: List<Thing> }

spec fn has_bay(bays: [Bay], thing: Thing) -> Bool {
  bays.any(bay => bay.back == thing or bay.front.has(thing))
}

// Returns none if they don't fit at their full girths.
pub fn rows_in_bays(girths: Girths, heights: Heights, things: [Thing]) -> List<Row>? {
  claim if result is some(rows) { are_in_rows(things, rows) }

  // Things keep their usual order, except that the tallest go on the left, out of the globes' way.
  bays = narrowest_bays(girths, heights, things.filter(it => girths[it] != 0.0))
    .sorted_by(bay => (bay.back_line(heights) - heights[bay.back] >= back_row.y, Int(bay.back)))
  spare = whole.width - 2.0 * margin - width_of(bays, girths)
  if spare < 0.0 or not bays.all(bay => bay.fits(heights)) { return none }

  var rows = List<Row>(), left = margin
  for index, bay in bays {
    invariant every thing: Thing { not has_bay(bays[..index], thing) or has_row(rows, thing) }

    width = bay.width(girths) + spare / F64(bays.size)
    (height, bottom) = (heights[bay.back], bay.back_line(heights))

    // A row has a gap at each end too, which it shares with the next bay's.
    back = Frame { x: left - gap / 2.0, y: bottom - height, width: width + gap, height }
    front = Frame { ..back, y: bottom, height: bay.depth(heights) }
    rows.push(Row { things: [bay.back], frame: back })
    rows.push(Row { things: bay.front, frame: front })
    left += width
  }

  globes = things.filter(it => girths[it] == 0.0)
  [Row { things: globes, frame: ceiling_over(rows, globes.size) }] + rows
}

// Puts the largest things at the back, and as many of them as takes the least width.
fn narrowest_bays(girths: Girths, heights: Heights, things: [Thing]) -> List<Bay> {
  claim every thing in things { has_bay(result, thing) }

  var largest_first = things.map(thing => thing)
  largest_first.sort_with((a, b) => girths[a] > girths[b])
  var best = fill_bays(girths, heights, largest_first, [])
  for count in 1..things.size {
    bays = fill_bays(girths, heights, largest_first[..count], largest_first[count..])
    if width_of(bays, girths) < width_of(best, girths) { best = bays }
  }

  best
}

// Stands each of the rest in the bay that it widens least, or in a new one if none can take it.
fn fill_bays(girths: Girths, heights: Heights, backs: [Thing], rest: [Thing]) -> List<Bay> {
  claim every thing: Thing {
    not (backs.has(thing) or rest.has(thing)) or has_bay(result, thing)
  }

  var bays = backs.map(back => Bay { back, front: [] })
  for thing in rest {
    var best: Size? = none, least_added = whole.width
    for index, bay in bays {
      joined = Bay { ..bay, front: bay.front + [thing] }
      added = joined.width(girths) - bay.width(girths)
      if joined.fits(heights) and added < least_added { (best, least_added) = (index, added) }
    }

    if best is some(index) {
      bays[index].front.push(thing)
    } else {
      bays.push(Bay { back: thing, front: [] })
    }
  }

  bays
}

fn width_of(bays: [Bay], girths: Girths) -> F64 { bays.sum(bay => bay.width(girths)) }

fn Bay.width(self, girths: Girths) -> F64 {
  max(girths[@back] + gap, @front.sum(it => girths[it] + gap))
}

// How much of the floor its front row takes up.
fn Bay.depth(self, heights: Heights) -> F64 { @front.map(it => heights[it] + gap).max() else 0.0 }

// A bay comes up to the usual front row's line, or past it if it has to.
fn Bay.back_line(self, heights: Heights) -> F64 {
  max(front_row.bottom() - @depth(heights), max(back_of_floor, highest + heights[@back]))
}

fn Bay.fits(self, heights: Heights) -> Bool {
  @back_line(heights) + @depth(heights) <= front_of_floor
}

// The globes hang to the right of as many bays as lets them be largest, and shrink if they still
// don't have their usual space.
fn ceiling_over(rows: [Row], globe_count: Size) -> Frame {
  var best = Frame { ..ceiling_row, height: 0.0 }
  for row in rows {
    x = max(row.frame.x + gap, ceiling_row.x)
    width = ceiling_row.right() - x
    var bottom = ceiling_row.bottom()
    for below in rows.filter(it => it.frame.x >= row.frame.x) {
      bottom = min(bottom, below.frame.y - gap)
    }

    side = min(ceiling_row.height, min(bottom - gap, (width - gap) / F64(globe_count) - gap))
    if side > best.height { best = Frame { x, y: bottom - side, width, height: side } }
  }

  best
}
