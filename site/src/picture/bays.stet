// Arranges things that are too large for the usual rows. The floor is divided into bays, side by
// side, each of which can use the picture's whole height.
import ../rules/words { Thing }
import ./extents { Extents }
import ./frame { Frame, whole }
import ./rows { Row, are_in_rows, back_row, ceiling_row, front_row, has_row }

// The pointing arrow needs the space above this.
const highest = 44.0

// The floor begins at the skirting board, and a padlock has to fit in at its near edge.
const back_of_floor = 406.0
const front_of_floor = 652.0

const margin = 8.0

// Two cages can stand this far apart without touching.
const gap = 8.0

// One thing, and the smaller ones that stand in a row in front of it.
data Bay { back: Thing, front: List<Thing> }

spec fn has_bay(bays: [Bay], thing: Thing) -> Bool {
  bays.any(bay => bay.back == thing or bay.front.has(thing))
}

// Returns none if they don't fit at their full extents.
pub fn rows_in_bays(extents: Extents, things: [Thing]) -> List<Row>? {
  claim if result is some(rows) { are_in_rows(things, rows) }

  // Things keep their usual order, except that the tallest go on the left, out of the globes' way.
  bays = narrowest_bays(extents, things.filter(it => not extents[it].hangs())).sorted_by(
    bay => (bay.back_line(extents) - extents[bay.back].height >= back_row.y, Int(bay.back))
  )
  leftover = whole.width - 2.0 * margin - width_of(bays, extents)
  if leftover < 0.0 or not bays.all(bay => bay.fits(extents)) { return none }

  var rows = List<Row>(), left = margin
  for index, bay in bays {
    invariant every thing: Thing { not has_bay(bays[..index], thing) or has_row(rows, thing) }

    width = bay.width(extents) + leftover / F64(bays.size)
    (height, bottom) = (extents[bay.back].height, bay.back_line(extents))

    // A row has a gap at each end too, which it shares with the next bay's.
    back = Frame { x: left - gap / 2.0, y: bottom - height, width: width + gap, height }
    front = Frame { ..back, y: bottom, height: bay.depth(extents) }
    rows.push(Row { things: [bay.back], frame: back })
    rows.push(Row { things: bay.front, frame: front })
    left += width
  }

  globes = things.filter(it => extents[it].hangs())
  [Row { things: globes, frame: ceiling_over(rows, globes.size) }] + rows
}

// Puts the largest things at the back, and as many of them as takes the least width.
fn narrowest_bays(extents: Extents, things: [Thing]) -> List<Bay> {
  claim every thing in things { has_bay(result, thing) }

  var largest_first = things.map(thing => thing)
  largest_first.sort_with((a, b) => extents[a].width > extents[b].width)
  var best = fill_bays(extents, largest_first, [])
  for count in 1..things.size {
    bays = fill_bays(extents, largest_first[..count], largest_first[count..])
    if width_of(bays, extents) < width_of(best, extents) { best = bays }
  }

  best
}

// Stands each of the rest in the bay that it widens least, or in a new one if none can take it.
fn fill_bays(extents: Extents, backs: [Thing], rest: [Thing]) -> List<Bay> {
  claim every thing: Thing {
    not (backs.has(thing) or rest.has(thing)) or has_bay(result, thing)
  }

  var bays = backs.map(back => Bay { back, front: [] })
  for thing in rest {
    var best: Size? = none, least_added = whole.width
    for index, bay in bays {
      joined = Bay { ..bay, front: bay.front + [thing] }
      added = joined.width(extents) - bay.width(extents)
      if joined.fits(extents) and added < least_added { (best, least_added) = (index, added) }
    }

    if best is some(index) {
      bays[index].front.push(thing)
    } else {
      bays.push(Bay { back: thing, front: [] })
    }
  }

  bays
}

fn width_of(bays: [Bay], extents: Extents) -> F64 { bays.sum(bay => bay.width(extents)) }

fn Bay.width(self, extents: Extents) -> F64 {
  max(extents[@back].width + gap, @front.sum(it => extents[it].width + gap))
}

// How much of the floor its front row takes up.
fn Bay.depth(self, extents: Extents) -> F64 {
  @front.map(it => extents[it].height + gap).max() else 0.0
}

// A bay comes up to the usual front row's line, or past it if it has to.
fn Bay.back_line(self, extents: Extents) -> F64 {
  max(front_row.bottom() - @depth(extents), max(back_of_floor, highest + extents[@back].height))
}

fn Bay.fits(self, extents: Extents) -> Bool {
  @back_line(extents) + @depth(extents) <= front_of_floor
}

// The globes hang to the right of as many bays as lets them be largest, and shrink if they still
// don't have their usual space.
fn ceiling_over(rows: [Row], globe_count: Size) -> Frame {
  var best = Frame { ..ceiling_row, height: 0.0 }
  for row in rows {
    x = max(row.frame.x + gap, ceiling_row.x)
    width = ceiling_row.right() - x
    var bottom = ceiling_row.bottom()
    for below in rows.filter(it => it.frame.x >= row.frame.x) {
      bottom = min(bottom, below.frame.y - gap)
    }

    side = min(ceiling_row.height, min(bottom - gap, (width - gap) / F64(globe_count) - gap))
    if side > best.height { best = Frame { x, y: bottom - side, width, height: side } }
  }

  best
}
