// Works out where each furnishing goes in the picture of the room.
import ../rules/home { Home }
import ../rules/room { Furnishing, Room, depth, holder_is_shallower }
import ../rules/words { Fact, Thing }
import ./enlarging { enlarged }
import ./extents { Extents, Squeezes, lanes_in, measure }
import ./frame { Frame, standing }
import ./hollows { hollow, lane_space }
import ./rows { Row, are_in_rows, usual_rows }

pub const whole = Frame { x: 0.0, y: 0.0, width: 1000.0, height: 660.0 }

// Solids float this share of a vessel's height above the bottom of its filling.
const lift = 0.13

// How large everything is drawn, and which row each free-standing thing is in.
pub data Plan { extents: Extents, scale: F64, squeezes: Squeezes, rows: List<Row> }

pub fn Plan.side(self, thing: Thing) -> F64 { @extents[thing].width * @scale }
pub fn Plan.height(self, thing: Thing) -> F64 { @extents[thing].height * @scale }

// One drawing of a thing. `holder` is the position of the piece that it's in. A thing that has to
// be in several places is built several times, and all but the first are spares.
pub data Piece { thing: Thing, frame: Frame, holder: Size?, is_hanging: Bool, is_spare: Bool }

spec fn holds(room: Room, holder: Thing, held: Thing) -> Bool {
  held != :room and room.furnishings.get(holder) is some(it) and it.contents.has(held)
}

spec fn has_piece(pieces: [Piece], thing: Thing, holder: Size?) -> Bool {
  pieces.any(piece => piece.thing == thing and piece.holder == holder)
}

// Whether each piece from `start` on has a piece of its own for everything that its thing holds.
spec fn are_filled(pieces: [Piece], start: Size, room: Room) -> Bool {
  every position in start..pieces.size {
    every held: Thing {
      not holds(room, pieces[position].thing, held) or has_piece(pieces, held, position)
    }
  }
}

// Whether every piece that has a holder comes after it, and belongs in it.
spec fn are_in_place(pieces: [Piece], room: Room) -> Bool {
  every position, piece in pieces {
    belongs_in(pieces[..position], piece.thing, piece.holder, room)
  }
}

spec fn belongs_in(pieces: [Piece], thing: Thing, holder: Size?, room: Room) -> Bool {
  position = holder else return true
  position < pieces.size and holds(room, pieces[position].thing, thing)
}

pub fn lay_out(room: Room) -> List<Piece> {
  // If A is inside B, then every piece for B has one for A, and no piece is in any other holder.
  claim are_filled(result, 0, room) and are_in_place(result, room)
  claim every _, it in room.furnishings {
    not is_free_standing(it) or has_piece(result, it.thing, none)
  }

  free = room.furnishings.values().filter(is_free_standing).map(furnishing => furnishing.thing)
  follow(enlarged(usual_plan(room, free), room, free), room)
}

// Draws everything in proportion, as large as the usual rows allow.
fn usual_plan(room: Room, free: [Thing]) -> Plan {
  claim are_in_rows(free, result.rows)

  squeezes = Map.of(Thing.all, it => (it, 0.0))
  extents = measure(room, :in_proportion, squeezes)
  (rows, scale) = usual_rows(extents, free)
  Plan { extents, scale, squeezes, rows }
}

fn follow(plan: Plan, room: Room) -> List<Piece> {
  claim are_filled(result, 0, room) and are_in_place(result, room)
  claim every row in plan.rows {
    every it in row.things { has_piece(result, it, none) }
  }

  var pieces = List<Piece>()
  for row in plan.rows { add_row(edit pieces, room, plan, row.things, row.frame) }
  pieces
}

// Stuff that fills the room also gets a globe of its own, to take its hoses, cage and contents.
fn is_free_standing(furnishing: Furnishing) -> Bool {
  furnishing.thing != :room and (furnishing.holders.is_empty() or furnishing.holders.has(:room))
}

// Returns where each of a holder's contents goes. They start in its hollow, and spread and sink as
// far into its lane space as they need to, which it's measured to allow.
fn places_in(holder: Thing, frame: Frame, room: Room, plan: Plan) -> Map<Thing, Frame> {
  (held, squeeze) = (room.contents(holder), plan.squeezes[holder])
  (usual, space) = (frame.part(hollow(holder)), frame.part(lane_space(holder, squeeze)))
  depth = held.map(it => plan.height(it)).max() else 0.0
  floor = min(space.bottom(), max(usual.bottom(), usual.y + depth))

  lanes = lanes_in(holder, room, plan.extents, squeeze)
  fillings = held.filter(it => not lanes.any(lane => lane.thing == it))
  var places = Map<Thing, Frame>()
  for index, stuff in fillings { places[stuff] = usual.column(index, fillings.size) }
  keel = if fillings.is_empty() { floor } else { usual.bottom() - frame.height * lift }

  needed = lanes.sum(lane => lane.width) * plan.scale
  span = max(needed, min(space.width, usual.width * F64(lanes.size)))
  var left = space.middle_x() - span / 2.0
  for lane in lanes {
    width = lane.width * plan.scale + (span - needed) / F64(lanes.size)
    height = plan.height(lane.thing)
    place = if lane.thing.kind == :solid {
      standing(left + width / 2.0, keel, height, height)
    } else {
      standing(left + width / 2.0, floor, width, max(height, min(usual.height, floor - usual.y)))
    }

    places[lane.thing] = place.within(frame)
    left += width
  }

  places
}

fn add_row(edit pieces: List<Piece>, room: Room, plan: Plan, things: [Thing], row: Frame) {
  proved require are_filled(pieces, 0, room) and are_in_place(pieces, room)
  claim are_filled(pieces, 0, room) and are_in_place(pieces, room)
  claim (old pieces).is_prefix_of(pieces) and every it in things { has_piece(pieces, it, none) }

  // Stuff with no solid in it hangs from the ceiling, in a globe as tall as its row.
  sides = things.map(it => if plan.extents[it].hangs() { row.height } else { plan.side(it) })
  gap = (row.width - sides.sum()) / F64(sides.size + 1)
  var left = row.x + gap
  for index, thing in things {
    side = sides[index]
    height = if plan.extents[thing].hangs() { side } else { plan.height(thing) }
    frame = standing(left + side / 2.0, row.bottom(), side, height)
    add(edit pieces, room, plan, thing, frame, none)
    left += side + gap
  }
}

// Adds a piece, and then all that's inside it.
fn add(
  edit pieces: List<Piece>,
  room: Room,
  plan: Plan,
  thing: Thing,
  frame: Frame,
  holder: Size?,
) {
  proved require are_in_place(pieces, room) and belongs_in(pieces, thing, holder, room)
  claim (old pieces).is_prefix_of(pieces) and has_piece(pieces, thing, holder)
  claim are_filled(pieces, old pieces.size, room) and are_in_place(pieces, room)

  position = pieces.size
  is_hanging = holder is none and plan.extents[thing].hangs()
  pieces.push(Piece {
    thing,
    frame,
    holder,
    is_hanging,
    is_spare: pieces.any(it => it.thing == thing),
  })

  // Stuff is added first, so that solids are drawn over it.
  places = places_in(thing, frame, room, plan)
  held = room.contents(thing).filter(it => it != :room).sorted_by(it => it.kind == :solid)
  for index, inner in held {
    invariant (old pieces).is_prefix_of(pieces)
      and pieces.size > position
      and pieces[position].thing == thing
      and pieces[position].holder == holder

    // The later pieces are filled by the calls that add them, and this one by this loop.
    invariant are_filled(pieces, position + 1, room) and are_in_place(pieces, room)
    invariant every done in held[..index] { has_piece(pieces, done, position) }

    add(edit pieces, room, plan, inner, places[inner], position)
  }
}

// Every furnishing is drawn somewhere, since holders never go round in a circle.
pub proof fn is_drawn(thing: Thing, home: Home) {
  require thing != :room and home.room.furnishings.has(thing) and lay_out(home.room) returns _
  decreases depth(home.beliefs.steps, thing)
  claim lay_out(home.room).any(piece => piece.thing == thing)

  furnishing = home.room.furnishings.get(thing) else return
  if is_free_standing(furnishing) { return }
  holder = furnishing.holders[0]
  fact = Fact { subject: thing, relation: :inside, object: holder }
  prove home.room.has_fitting(fact) and home.room.honors(fact)
  holder_is_shallower(home.beliefs, fact)
  is_drawn(holder, home)
}
