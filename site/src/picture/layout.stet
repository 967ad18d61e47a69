// Works out where each furnishing goes in the picture of the room.
import ../rules/home { Home }
import ../rules/room { Furnishing, Room, depth, holder_is_shallower }
import ../rules/words { Fact, Thing }
import ./enlarging { enlarged }
import ./frame { Frame, standing }
import ./hollows { hollow, is_vessel, lane_space }
import ./rows { Row, are_in_rows, usual_rows }

pub const whole = Frame { x: 0.0, y: 0.0, width: 1000.0, height: 660.0 }

// A solid is drawn this much larger for each point of its size, unless it needs more space. The
// ranks of a bigger and a smaller thing are at least two apart, which makes a third.
const growth = 1.16

// Solids float this share of a vessel's height above the bottom of its filling.
const lift = 0.13

// How wide each thing has to be, before scaling.
pub type Girths = Map<Thing, F64>

// How tall each thing has to be. A solid is square, but stuff is only as tall as its contents need.
pub type Heights = Map<Thing, F64>

// How tightly each holder is packed. As its squeeze goes from 0 to 1, its contents give up nearly
// all of the space between and around them.
pub type Squeezes = Map<Thing, F64>

// How large everything is drawn, and which row each free-standing thing is in.
pub data Plan { girths: Girths, heights: Heights, scale: F64, squeezes: Squeezes, rows: List<Row> }

pub fn Plan.side(self, thing: Thing) -> F64 { @girths[thing] * @scale }
pub fn Plan.height(self, thing: Thing) -> F64 { @heights[thing] * @scale }

// A stretch of a holder's width that one of its contents has to itself.
data Lane { thing: Thing, width: F64 }

// One drawing of a thing. `holder` is the position of the piece that it's in. A thing that has to
// be in several places is built several times, and all but the first are spares.
pub data Piece { thing: Thing, frame: Frame, holder: Size?, is_hanging: Bool, is_spare: Bool }

spec fn holds(room: Room, holder: Thing, held: Thing) -> Bool {
  held != :room and room.furnishings.get(holder) is some(it) and it.contents.has(held)
}

spec fn has_piece(pieces: [Piece], thing: Thing, holder: Size?) -> Bool {
  pieces.any(piece => piece.thing == thing and piece.holder == holder)
}

// Whether each piece from `start` on has a piece of its own for everything that its thing holds.
spec fn are_filled(pieces: [Piece], start: Size, room: Room) -> Bool {
  every position in start..pieces.size {
    every held: Thing {
      not holds(room, pieces[position].thing, held) or has_piece(pieces, held, position)
    }
  }
}

// Whether every piece that has a holder comes after it, and belongs in it.
spec fn are_in_place(pieces: [Piece], room: Room) -> Bool {
  every position, piece in pieces {
    belongs_in(pieces[..position], piece.thing, piece.holder, room)
  }
}

spec fn belongs_in(pieces: [Piece], thing: Thing, holder: Size?, room: Room) -> Bool {
  position = holder else return true
  position < pieces.size and holds(room, pieces[position].thing, thing)
}

pub fn lay_out(room: Room) -> List<Piece> {
  // If A is inside B, then every piece for B has one for A, and no piece is in any other holder.
  claim are_filled(result, 0, room) and are_in_place(result, room)
  claim every _, it in room.furnishings {
    not is_free_standing(it) or has_piece(result, it.thing, none)
  }

  free = room.furnishings.values().filter(is_free_standing).map(furnishing => furnishing.thing)
  follow(enlarged(usual_plan(room, free), room, free), room)
}

// Draws everything in proportion, as large as the usual rows allow.
fn usual_plan(room: Room, free: [Thing]) -> Plan {
  claim are_in_rows(free, result.rows)

  squeezes = Map.of(Thing.all, it => (it, 0.0))
  var girths = Girths()
  for thing in Thing.all { measure(edit girths, room, thing, squeezes) }
  heights = heights_for(room, girths, squeezes)
  (rows, scale) = usual_rows(girths, heights, free)
  Plan { girths, heights, scale, squeezes, rows }
}

fn follow(plan: Plan, room: Room) -> List<Piece> {
  claim are_filled(result, 0, room) and are_in_place(result, room)
  claim every row in plan.rows {
    every it in row.things { has_piece(result, it, none) }
  }

  var pieces = List<Piece>()
  for row in plan.rows { add_row(edit pieces, room, plan, row.things, row.frame) }
  pieces
}

// Stuff that fills the room also gets a globe of its own, to take its hoses, cage and contents.
fn is_free_standing(furnishing: Furnishing) -> Bool {
  furnishing.thing != :room and (furnishing.holders.is_empty() or furnishing.holders.has(:room))
}

fn size(room: Room, thing: Thing) -> Int { room.furnishings.get(thing)?.size else 0 }

// Adds the girth of a thing, and of all that it has to be larger than.
fn measure(edit girths: Girths, room: Room, thing: Thing, squeezes: Squeezes) {
  if girths.has(thing) { return }
  for held in room.contents(thing) { measure(edit girths, room, held, squeezes) }
  var girth = girth_to_hold(thing, room, girths, squeezes)
  if thing.kind == :solid {
    girth = max(girth, growth.pow(F64(size(room, thing))))

    // A smaller solid may have grown to fit its contents, and this one has to stay ahead of it.
    for other in Thing.all.filter(it => it.kind == :solid) {
      if size(room, other) + 2 > size(room, thing) { continue }
      measure(edit girths, room, other, squeezes)
      girth = max(girth, girths[other] * growth * growth)
    }
  }

  girths[thing] = girth
}

// How large a thing has to be for its contents, which are already measured.
pub fn girth_to_hold(thing: Thing, room: Room, girths: Girths, squeezes: Squeezes) -> F64 {
  space = lane_space(thing, squeezes[thing])
  width = lanes_in(thing, room, girths, squeezes[thing]).sum(lane => lane.width)
  across = width * 100.0 / space.width
  if thing.kind == :stuff { return across }

  // A solid may stick out of the top of a vessel.
  held = room.contents(thing).filter(it => it.kind == :stuff or not is_vessel(thing))
  max(across, tallest(held, room, girths, squeezes) * 100.0 / space.height)
}

pub fn heights_for(room: Room, girths: Girths, squeezes: Squeezes) -> Heights {
  Map.of(Thing.all, it => (it, height_of(it, room, girths, squeezes)))
}

fn tallest(things: [Thing], room: Room, girths: Girths, squeezes: Squeezes) -> F64 {
  things.map(it => height_of(it, room, girths, squeezes)).max() else 0.0
}

fn height_of(thing: Thing, room: Room, girths: Girths, squeezes: Squeezes) -> F64 {
  if thing.kind == :solid { return girths[thing] }
  share = lane_space(thing, squeezes[thing]).height / 100.0
  tallest(room.contents(thing), room, girths, squeezes) / share
}

// Whether it's a vessel whose fillings have no contents of their own, so that any solids in it can
// float in them.
pub fn is_plainly_filled(holder: Thing, room: Room) -> Bool {
  is_vessel(holder)
    and room.contents(holder).all(it => it.kind == :solid or room.contents(it).is_empty())
}

// A holder's contents stand side by side, so that none hides another. Plain fillings need no lanes,
// since they show under the solids that float in them.
fn lanes_in(holder: Thing, room: Room, girths: Girths, squeeze: F64) -> List<Lane> {
  held = room.contents(holder)
  are_plain = is_plainly_filled(holder, room)
  elbow_room = if is_vessel(holder) { 0.17 } else { 0.07 }
  narrowest = (0.7 - 0.65 * squeeze) * (held.map(it => girths[it]).max() else 0.0)
  held.filter(it => it.kind == :solid or not are_plain).map(thing => {
    if thing.kind == :solid {
      return Lane { thing, width: girths[thing] * (1.01 + elbow_room * (1.0 - squeeze)) }
    }

    Lane { thing, width: max(girths[thing] * 1.02, narrowest) }
  })
}

// Returns where each of a holder's contents goes. They start in its hollow, and spread and sink as
// far into its lane space as they need to, which it's measured to allow.
fn places_in(holder: Thing, frame: Frame, room: Room, plan: Plan) -> Map<Thing, Frame> {
  (held, squeeze) = (room.contents(holder), plan.squeezes[holder])
  (usual, space) = (frame.part(hollow(holder)), frame.part(lane_space(holder, squeeze)))
  depth = held.map(it => plan.height(it)).max() else 0.0
  floor = min(space.bottom(), max(usual.bottom(), usual.y + depth))

  lanes = lanes_in(holder, room, plan.girths, squeeze)
  fillings = held.filter(it => not lanes.any(lane => lane.thing == it))
  var places = Map<Thing, Frame>()
  for index, stuff in fillings { places[stuff] = usual.column(index, fillings.size) }
  keel = if fillings.is_empty() { floor } else { usual.bottom() - frame.height * lift }

  needed = lanes.sum(lane => lane.width) * plan.scale
  span = max(needed, min(space.width, usual.width * F64(lanes.size)))
  var left = space.middle_x() - span / 2.0
  for lane in lanes {
    width = lane.width * plan.scale + (span - needed) / F64(lanes.size)
    height = plan.height(lane.thing)
    place = if lane.thing.kind == :solid {
      standing(left + width / 2.0, keel, height, height)
    } else {
      standing(left + width / 2.0, floor, width, max(height, min(usual.height, floor - usual.y)))
    }

    places[lane.thing] = place.within(frame)
    left += width
  }

  places
}

fn add_row(edit pieces: List<Piece>, room: Room, plan: Plan, things: [Thing], row: Frame) {
  proved require are_filled(pieces, 0, room) and are_in_place(pieces, room)
  claim are_filled(pieces, 0, room) and are_in_place(pieces, room)
  claim (old pieces).is_prefix_of(pieces) and every it in things { has_piece(pieces, it, none) }

  // Stuff with no solid in it hangs from the ceiling, in a globe as tall as its row.
  sides = things.map(it => if plan.girths[it] == 0.0 { row.height } else { plan.side(it) })
  gap = (row.width - sides.sum()) / F64(sides.size + 1)
  var left = row.x + gap
  for index, thing in things {
    side = sides[index]
    height = if plan.girths[thing] == 0.0 { side } else { plan.height(thing) }
    frame = standing(left + side / 2.0, row.bottom(), side, height)
    add(edit pieces, room, plan, thing, frame, none)
    left += side + gap
  }
}

// Adds a piece, and then all that's inside it.
fn add(
  edit pieces: List<Piece>,
  room: Room,
  plan: Plan,
  thing: Thing,
  frame: Frame,
  holder: Size?,
) {
  proved require are_in_place(pieces, room) and belongs_in(pieces, thing, holder, room)
  claim (old pieces).is_prefix_of(pieces) and has_piece(pieces, thing, holder)
  claim are_filled(pieces, old pieces.size, room) and are_in_place(pieces, room)

  position = pieces.size
  is_hanging = holder is none and plan.girths[thing] == 0.0
  pieces.push(Piece {
    thing,
    frame,
    holder,
    is_hanging,
    is_spare: pieces.any(it => it.thing == thing),
  })

  // Stuff is added first, so that solids are drawn over it.
  places = places_in(thing, frame, room, plan)
  held = room.contents(thing).filter(it => it != :room).sorted_by(it => it.kind == :solid)
  for index, inner in held {
    invariant (old pieces).is_prefix_of(pieces)
      and pieces.size > position
      and pieces[position].thing == thing
      and pieces[position].holder == holder

    // The later pieces are filled by the calls that add them, and this one by this loop.
    invariant are_filled(pieces, position + 1, room) and are_in_place(pieces, room)
    invariant every done in held[..index] { has_piece(pieces, done, position) }

    add(edit pieces, room, plan, inner, places[inner], position)
  }
}

// Every furnishing is drawn somewhere, since holders never go round in a circle.
pub proof fn is_drawn(thing: Thing, home: Home) {
  require thing != :room and home.room.furnishings.has(thing) and lay_out(home.room) returns _
  decreases depth(home.beliefs.steps, thing)
  claim lay_out(home.room).any(piece => piece.thing == thing)

  furnishing = home.room.furnishings.get(thing) else return
  if is_free_standing(furnishing) { return }
  holder = furnishing.holders[0]
  fact = Fact { subject: thing, relation: :inside, object: holder }
  prove home.room.has_fitting(fact) and home.room.honors(fact)
  holder_is_shallower(home.beliefs, fact)
  is_drawn(holder, home)
}
