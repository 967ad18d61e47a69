// Works out where each furnishing goes in the picture of the room.
import ../rules/home { Home }
import ../rules/room { Furnishing, Room, depth, holder_is_shallower }
import ../rules/words { Fact, Thing }
import ./enlarging { enlarged }
import ./frame { Frame, standing }
import ./rows { Row, are_in_rows, usual_rows }

pub const whole = Frame { x: 0.0, y: 0.0, width: 1000.0, height: 660.0 }

// A solid is drawn this much larger for each point of its size, unless it needs more space. The
// ranks of a bigger and a smaller thing are at least two apart, which makes a third.
const growth = 1.16

// How wide and tall each thing has to be, before scaling.
pub type Girths = Map<Thing, F64>

// How large everything is drawn, and which row each free-standing thing is in. As `squeeze` goes
// from 0 to 1, a holder's contents give up nearly all of the space between them.
pub data Plan { girths: Girths, scale: F64, squeeze: F64, rows: List<Row> }

pub fn Plan.side(self, thing: Thing) -> F64 { @girths[thing] * @scale }

// A stretch of a holder's width that one of its contents has to itself.
data Lane { thing: Thing, width: F64 }

// One drawing of a thing. `holder` is the position of the piece that it's in. A thing that has to
// be in several places is built several times, and all but the first are spares.
pub data Piece { thing: Thing, frame: Frame, holder: Size?, is_hanging: Bool, is_spare: Bool }

spec fn holds(room: Room, holder: Thing, held: Thing) -> Bool {
  held != :room and room.furnishings.get(holder) is some(it) and it.contents.has(held)
}

spec fn has_piece(pieces: [Piece], thing: Thing, holder: Size?) -> Bool {
  pieces.any(piece => piece.thing == thing and piece.holder == holder)
}

// Whether each piece from `start` on has a piece of its own for everything that its thing holds.
spec fn are_filled(pieces: [Piece], start: Size, room: Room) -> Bool {
  every position in start..pieces.size {
    every held: Thing {
      not holds(room, pieces[position].thing, held) or has_piece(pieces, held, position)
    }
  }
}

// Whether every piece that has a holder comes after it, and belongs in it.
spec fn are_in_place(pieces: [Piece], room: Room) -> Bool {
  every position, piece in pieces {
    belongs_in(pieces[..position], piece.thing, piece.holder, room)
  }
}

spec fn belongs_in(pieces: [Piece], thing: Thing, holder: Size?, room: Room) -> Bool {
  position = holder else return true
  position < pieces.size and holds(room, pieces[position].thing, thing)
}

pub fn lay_out(room: Room) -> List<Piece> {
  // If A is inside B, then every piece for B has one for A, and no piece is in any other holder.
  claim are_filled(result, 0, room) and are_in_place(result, room)
  claim every _, it in room.furnishings {
    not is_free_standing(it) or has_piece(result, it.thing, none)
  }

  free = room.furnishings.values().filter(is_free_standing).map(furnishing => furnishing.thing)
  follow(enlarged(usual_plan(room, free), room, free), room)
}

// Draws everything in proportion, as large as the usual rows allow.
fn usual_plan(room: Room, free: [Thing]) -> Plan {
  claim are_in_rows(free, result.rows)

  var girths = Girths()
  for thing in Thing.all { measure(edit girths, room, thing) }
  (rows, scale) = usual_rows(girths, free)
  Plan { girths, scale, squeeze: 0.0, rows }
}

fn follow(plan: Plan, room: Room) -> List<Piece> {
  claim are_filled(result, 0, room) and are_in_place(result, room)
  claim every row in plan.rows {
    every it in row.things { has_piece(result, it, none) }
  }

  var pieces = List<Piece>()
  for row in plan.rows { add_row(edit pieces, room, plan, row.things, row.frame) }
  pieces
}

// Stuff that fills the room also gets a globe of its own, to take its hoses, cage and contents.
fn is_free_standing(furnishing: Furnishing) -> Bool {
  furnishing.thing != :room and (furnishing.holders.is_empty() or furnishing.holders.has(:room))
}

pub fn contents(room: Room, thing: Thing) -> List<Thing> {
  room.furnishings.get(thing)?.contents else []
}

fn size(room: Room, thing: Thing) -> Int { room.furnishings.get(thing)?.size else 0 }

// Adds the girth of a thing, and of all that it has to be larger than.
fn measure(edit girths: Girths, room: Room, thing: Thing) {
  if girths.has(thing) { return }
  for held in contents(room, thing) { measure(edit girths, room, held) }
  var girth = girth_to_hold(thing, room, girths, 0.0)
  if thing.kind == :solid {
    girth = max(girth, growth.pow(F64(size(room, thing))))

    // A smaller solid may have grown to fit its contents, and this one has to stay ahead of it.
    for other in Thing.all.filter(it => it.kind == :solid) {
      if size(room, other) + 2 > size(room, thing) { continue }
      measure(edit girths, room, other)
      girth = max(girth, girths[other] * growth * growth)
    }
  }

  girths[thing] = girth
}

// How large a thing has to be for its contents, which are already measured.
pub fn girth_to_hold(thing: Thing, room: Room, girths: Girths, squeeze: F64) -> F64 {
  width = lanes_in(thing, room, girths, squeeze).sum(lane => lane.width)

  // Stuff only needs to surround the solids in it. A vessel's contents all have to fit in its
  // hollow. Those of a living thing have windows of their own, and may spread over nearly all of
  // it.
  if thing.kind != :solid { return width }
  width
    * if thing.is_alive() { 1.1 - 0.09 * squeeze } else { 100.0 / lane_space(thing, squeeze).width }
}

// A holder's contents stand side by side, so that none hides another. But if no filling has
// contents of its own, the solids stand in the fillings, and only they need lanes.
fn lanes_in(holder: Thing, room: Room, girths: Girths, squeeze: F64) -> List<Lane> {
  held = contents(room, holder)
  are_plain = held.all(it => it.kind == :solid or contents(room, it).is_empty())
  narrowest = (0.4 - 0.35 * squeeze) * (held.map(it => girths[it]).max() else 0.0)
  held.filter(it => it.kind == :solid or not are_plain).map(thing => {
    if thing.kind == :solid {
      return Lane { thing, width: girths[thing] * (1.18 - 0.17 * squeeze) }
    }

    Lane { thing, width: max(girths[thing] * 1.02, narrowest) }
  })
}

// Spreads a holder's lanes over its hollow, or over more of its frame if they need it. A vessel's
// never do, since it's measured to fit them.
fn place_lanes(lanes: [Lane], frame: Frame, space: Frame, scale: F64) -> Map<Thing, Frame> {
  needed = lanes.sum(lane => lane.width) * scale
  span = max(space.width, needed)
  var left = standing(space.middle_x(), space.bottom(), span, space.height).within(frame).x
  var places = Map<Thing, Frame>()
  for lane in lanes {
    width = lane.width * scale + (span - needed) / F64(lanes.size)
    places[lane.thing] = Frame { ..space, x: left, width }
    left += width
  }

  places
}

fn add_row(edit pieces: List<Piece>, room: Room, plan: Plan, things: [Thing], row: Frame) {
  proved require are_filled(pieces, 0, room) and are_in_place(pieces, room)
  claim are_filled(pieces, 0, room) and are_in_place(pieces, room)
  claim (old pieces).is_prefix_of(pieces) and every it in things { has_piece(pieces, it, none) }

  // Stuff with no solid in it hangs from the ceiling, in a globe as tall as its row.
  sides = things.map(it => if plan.girths[it] == 0.0 { row.height } else { plan.side(it) })
  gap = (row.width - sides.sum()) / F64(sides.size + 1)
  var left = row.x + gap
  for index, thing in things {
    side = sides[index]
    frame = standing(left + side / 2.0, row.bottom(), side, side)
    add(edit pieces, room, plan, thing, frame, none)
    left += side + gap
  }
}

// Adds a piece, and then all that's inside it.
fn add(
  edit pieces: List<Piece>,
  room: Room,
  plan: Plan,
  thing: Thing,
  frame: Frame,
  holder: Size?,
) {
  proved require are_in_place(pieces, room) and belongs_in(pieces, thing, holder, room)
  claim (old pieces).is_prefix_of(pieces) and has_piece(pieces, thing, holder)
  claim are_filled(pieces, old pieces.size, room) and are_in_place(pieces, room)

  position = pieces.size
  is_hanging = holder is none and plan.girths[thing] == 0.0
  pieces.push(Piece {
    thing,
    frame,
    holder,
    is_hanging,
    is_spare: pieces.any(it => it.thing == thing),
  })

  space = frame.part(lane_space(thing, plan.squeeze))
  places = place_lanes(lanes_in(thing, room, plan.girths, plan.squeeze), frame, space, plan.scale)
  fillings = contents(room, thing).filter(it => it.kind == :stuff)
  for index, stuff in fillings {
    invariant (old pieces).is_prefix_of(pieces)
      and pieces.size > position
      and pieces[position].thing == thing
      and pieces[position].holder == holder

    // The later pieces are filled by the calls that add them, and this one by these two loops.
    invariant are_filled(pieces, position + 1, room) and are_in_place(pieces, room)
    invariant every done in fillings[..index] { has_piece(pieces, done, position) }

    column = places.get(stuff) else frame.part(hollow(thing)).column(index, fillings.size)
    height = max(column.height, plan.side(stuff))
    heap = standing(column.middle_x(), column.bottom(), column.width, height)
    add(edit pieces, room, plan, stuff, heap.within(frame), position)
  }

  solids = contents(room, thing).filter(it => it.kind == :solid)
  for index, solid in solids {
    invariant are_filled(pieces, position + 1, room) and are_in_place(pieces, room)
    invariant every done in fillings { has_piece(pieces, done, position) }
    invariant every done in solids[..index] { has_piece(pieces, done, position) }

    side = plan.side(solid)

    // Something large in a belly sinks, so that it hides less of the face.
    bottom = if thing.is_alive() { max(space.bottom(), space.y + side) } else { space.bottom() }
    place = standing(places[solid].middle_x(), bottom, side, side)
    add(edit pieces, room, plan, solid, place.within(frame), position)
  }
}

// Where a thing's drawing has space for contents, in percents of its frame. A vessel's is wholly
// between its walls, even where they curve in at the bottom.
pub fn hollow(thing: Thing) -> Frame {
  match thing {
    :bed => Frame { x: 10.0, y: 55.0, width: 80.0, height: 31.0 }
    :bath => Frame { x: 11.5, y: 53.0, width: 77.0, height: 32.0 }
    :cup => Frame { x: 15.0, y: 30.0, width: 56.0, height: 54.5 }
    :lamp => Frame { x: 27.0, y: 36.0, width: 46.0, height: 48.0 }
    :you => Frame { x: 39.0, y: 53.0, width: 22.0, height: 22.0 }
    :cat | :host => Frame { x: 35.0, y: 60.0, width: 30.0, height: 28.0 }
    else => Frame { x: 22.0, y: 40.0, width: 56.0, height: 50.0 }
  }
}

// In a squeeze, a vessel's lanes rise a little, to where its walls are further apart.
fn lane_space(thing: Thing, squeeze: F64) -> Frame {
  widest = match thing {
    :bed => Frame { x: 8.5, y: 55.0, width: 83.0, height: 31.0 }
    :bath => Frame { x: 9.0, y: 53.0, width: 82.0, height: 29.0 }
    :cup => Frame { x: 11.0, y: 30.0, width: 64.0, height: 49.0 }
    :lamp => Frame { x: 24.5, y: 36.0, width: 51.0, height: 46.0 }
    else => hollow(thing)
  }

  hollow(thing).toward(widest, squeeze)
}

// Every furnishing is drawn somewhere, since holders never go round in a circle.
pub proof fn is_drawn(thing: Thing, home: Home) {
  require thing != :room and home.room.furnishings.has(thing) and lay_out(home.room) returns _
  decreases depth(home.beliefs.steps, thing)
  claim lay_out(home.room).any(piece => piece.thing == thing)

  furnishing = home.room.furnishings.get(thing) else return
  if is_free_standing(furnishing) { return }
  holder = furnishing.holders[0]
  fact = Fact { subject: thing, relation: :inside, object: holder }
  prove home.room.has_fitting(fact) and home.room.honors(fact)
  holder_is_shallower(home.beliefs, fact)
  is_drawn(holder, home)
}
