// Measures how much space each thing takes, with all that it holds.
import ../rules/room { Room }
import ../rules/words { Thing }
import ./shapes { interior_of, is_vessel }

// In proportion, a solid is this much larger for each point of its size. The ranks of a bigger and
// a smaller thing are at least two apart, so the bigger comes out 1.3456 times as large.
const growth = 1.16

// Where space is short, a bigger thing stays only this far ahead.
const least_lead = 1.334

// A solid is square, but stuff is only as wide and as tall as its contents need.
pub data Extent { width: F64, height: F64 }

pub type Extents = Map<Thing, Extent>

// Whether a free-standing thing of this extent hangs from the ceiling. That's stuff with no solid
// in it, however deeply, since nothing else can do without any width.
pub fn Extent.hangs(self) -> Bool { @width == 0.0 }

// How tightly each holder is packed. As its squeeze goes from 0 to 1, its contents give up nearly
// all of the space between and around them.
pub type Squeezes = Map<Thing, F64>

// How wide each solid should be. One that has to hold or outdo another may come out wider.
pub type Wishes = Map<Thing, F64>

// What decides the solids' sizes. A room is first measured in proportion to their ranks. If that
// leaves something too small, it's measured again by wishes, and then only the comparisons that are
// believed still count.
pub type Sizing = in_proportion | as_wished(read Wishes)

fn Sizing.least_side(self, solid: Thing, room: Room) -> F64 {
  match self {
    :in_proportion => growth.pow(F64(rank(solid, room)))
    :as_wished(wishes) => wishes[solid]
  }
}

// Returns the solids that this one has to stay ahead of, even if they grow to fit their contents.
fn Sizing.outdone_by(self, solid: Thing, room: Room) -> List<Thing> {
  match self {
    :in_proportion =>
      Thing.all.filter(it => it.kind == :solid and rank(it, room) + 2 <= rank(solid, room))
    :as_wished(_) => room.furnishings.get(solid)?.bigger_than else []
  }
}

// Either way, this is just over the third that a bigger thing is promised.
fn Sizing.a_third_larger(self, side: F64) -> F64 {
  match self {
    :in_proportion => side * growth * growth
    :as_wished(_) => side * least_lead
  }
}

fn rank(solid: Thing, room: Room) -> Int { room.furnishings.get(solid)?.size else 0 }

pub fn measure(room: Room, sizing: Sizing, squeezes: Squeezes) -> Extents {
  var extents = Extents()
  for thing in Thing.all { add_extent(edit extents, thing, room, sizing, squeezes) }
  extents
}

// Adds a thing's extent, after those of all that it has to hold or outdo.
fn add_extent(edit extents: Extents, thing: Thing, room: Room, sizing: Sizing, squeezes: Squeezes) {
  if extents.has(thing) { return }
  for held in room.contents(thing) { add_extent(edit extents, held, room, sizing, squeezes) }
  needed = extent_to_hold(thing, room, extents, squeezes[thing])
  if thing.kind != :solid {
    extents[thing] = needed
    return
  }

  var side = max(sizing.least_side(thing, room), max(needed.width, needed.height))
  for smaller in sizing.outdone_by(thing, room) {
    add_extent(edit extents, smaller, room, sizing, squeezes)
    side = max(side, sizing.a_third_larger(extents[smaller].width))
  }

  extents[thing] = Extent { width: side, height: side }
}

// How large a holder has to be for its contents, which are already measured.
fn extent_to_hold(holder: Thing, room: Room, extents: Extents, squeeze: F64) -> Extent {
  (held, space) = (room.contents(holder), interior_of(holder).lane_space(squeeze))
  width = lanes_in(holder, room, extents, squeeze).sum(lane => lane.width) * 100.0 / space.width
  if holder.kind != :solid {
    return Extent { width, height: tallest(held, extents) / (space.height / 100.0) }
  }

  // A solid may stick out of the top of a vessel.
  enclosed = held.filter(it => it.kind == :stuff or not is_vessel(holder))
  Extent { width, height: tallest(enclosed, extents) * 100.0 / space.height }
}

fn tallest(things: [Thing], extents: Extents) -> F64 {
  things.map(it => extents[it].height).max() else 0.0
}

// Whether it's a vessel whose fillings have no contents of their own, so that any solids in it can
// float in them.
pub fn is_plainly_filled(holder: Thing, room: Room) -> Bool {
  is_vessel(holder)
    and room.contents(holder).all(it => it.kind == :solid or room.contents(it).is_empty())
}

// A stretch of a holder's width that one of its contents has to itself.
pub data Lane { thing: Thing, width: F64 }

// A holder's contents stand side by side, so that none hides another. Plain fillings need no lanes,
// since they show under the solids that float in them.
pub fn lanes_in(holder: Thing, room: Room, extents: Extents, squeeze: F64) -> List<Lane> {
  held = room.contents(holder)
  are_plain = is_plainly_filled(holder, room)
  elbow_room = if is_vessel(holder) { 0.17 } else { 0.07 }
  narrowest = (0.7 - 0.65 * squeeze) * (held.map(it => extents[it].width).max() else 0.0)
  held.filter(it => it.kind == :solid or not are_plain).map(thing => {
    if thing.kind == :solid {
      return Lane { thing, width: extents[thing].width * (1.01 + elbow_room * (1.0 - squeeze)) }
    }

    Lane { thing, width: max(extents[thing].width * 1.02, narrowest) }
  })
}
