// Gives each thing its frame in the picture, once there's a plan.
import ../rules/room { Room }
import ../rules/words { Thing }
import ./extents { Extent, lanes_in }
import ./frame { Frame, standing }
import ./plan { Plan }
import ./rows { Row }
import ./shapes { interior_of }

// Solids float this share of a vessel's height above the bottom of its filling.
const lift = 0.13

// Returns where each of a row's things goes, in order, with even gaps between them.
pub fn places_along(row: Row, plan: Plan) -> List<Frame> {
  extents = row.things.map(thing => extent_in(row, thing, plan))
  gap = (row.frame.width - extents.sum(it => it.width)) / F64(extents.size + 1)
  var places = List<Frame>(), left = row.frame.x + gap
  for extent in extents {
    places.push(
      standing(left + extent.width / 2.0, row.frame.bottom(), extent.width, extent.height)
    )
    left += extent.width + gap
  }

  places
}

// Whatever hangs is in a globe that's as tall as its row.
fn extent_in(row: Row, thing: Thing, plan: Plan) -> Extent {
  if plan.hangs(thing) {
    return Extent { width: row.frame.height, height: row.frame.height }
  }

  Extent { width: plan.width(thing), height: plan.height(thing) }
}

// Returns where each of a holder's contents goes. They start in its hollow, and spread and sink as
// far into its lane space as they need to, which it's measured to allow.
pub fn places_in(holder: Thing, frame: Frame, room: Room, plan: Plan) -> Map<Thing, Frame> {
  (held, squeeze, interior) = (room.contents(holder), plan.squeezes[holder], interior_of(holder))
  (usual, space) = (frame.part(interior.hollow), frame.part(interior.lane_space(squeeze)))
  depth = held.map(it => plan.height(it)).max() else 0.0
  floor = min(space.bottom(), max(usual.bottom(), usual.y + depth))

  lanes = lanes_in(holder, room, plan.extents, squeeze)
  fillings = held.filter(it => not lanes.any(lane => lane.thing == it))
  var places = Map<Thing, Frame>()
  for index, stuff in fillings { places[stuff] = usual.column(index, fillings.size) }
  keel = if fillings.is_empty() { floor } else { usual.bottom() - frame.height * lift }

  needed = lanes.sum(lane => lane.width) * plan.scale
  span = max(needed, min(space.width, usual.width * F64(lanes.size)))
  var left = space.middle_x() - span / 2.0
  for lane in lanes {
    width = lane.width * plan.scale + (span - needed) / F64(lanes.size)
    height = plan.height(lane.thing)
    place = if lane.thing.kind == :solid {
      standing(left + width / 2.0, keel, height, height)
    } else {
      standing(left + width / 2.0, floor, width, max(height, min(usual.height, floor - usual.y)))
    }

    places[lane.thing] = place.within(frame)
    left += width
  }

  places
}
