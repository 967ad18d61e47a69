// Lays out the picture of the room, as a list of pieces. Each stage has a file of its own:
//
// 1. extents.stet measures each thing, with all that it holds.
// 2. plan.stet draws them in proportion, in the usual rows of rows.stet.
// 3. enlarging.stet plans again if a solid on the floor is too small, and turns to bays.stet when
//    the usual rows can't take it.
// 4. places.stet gives each thing its frame, along its row or in its holder.
//
// This file follows the plan, and proves that every piece is there and in the right holder.
import ../rules/home { Home }
import ../rules/room { Furnishing, Room, depth, holder_is_shallower }
import ../rules/words { Fact, Thing }
import ./enlarging { enlarged }
import ./frame { Frame }
import ./places { places_along, places_in }
import ./plan { Plan, usual_plan }
import ./rows { Row }

// One drawing of a thing. `holder` is the position of the piece that it's in. A thing that has to
// be in several places is built several times, and all but the first are spares.
pub data Piece { thing: Thing, frame: Frame, holder: Size?, is_hanging: Bool, is_spare: Bool }

spec fn holds(room: Room, holder: Thing, held: Thing) -> Bool {
  held != :room and room.furnishings.get(holder) is some(it) and it.contents.has(held)
}

spec fn has_piece(pieces: [Piece], thing: Thing, holder: Size?) -> Bool {
  pieces.any(piece => piece.thing == thing and piece.holder == holder)
}

// Whether each piece from `start` on has a piece of its own for everything that its thing holds.
spec fn are_filled(pieces: [Piece], start: Size, room: Room) -> Bool {
  every position in start..pieces.size {
    every held: Thing {
      not holds(room, pieces[position].thing, held) or has_piece(pieces, held, position)
    }
  }
}

// Whether every piece that has a holder comes after it, and belongs in it.
spec fn are_in_place(pieces: [Piece], room: Room) -> Bool {
  every position, piece in pieces {
    belongs_in(pieces[..position], piece.thing, piece.holder, room)
  }
}

spec fn belongs_in(pieces: [Piece], thing: Thing, holder: Size?, room: Room) -> Bool {
  position = holder else return true
  position < pieces.size and holds(room, pieces[position].thing, thing)
}

pub fn lay_out(room: Room) -> List<Piece> {
  // If A is inside B, then every piece for B has one for A, and no piece is in any other holder.
  claim are_filled(result, 0, room) and are_in_place(result, room)
  claim every _, it in room.furnishings {
    not is_free_standing(it) or has_piece(result, it.thing, none)
  }

  free = free_things(room)
  follow(enlarged(usual_plan(room, free), room, free), room)
}

fn follow(plan: Plan, room: Room) -> List<Piece> {
  claim are_filled(result, 0, room) and are_in_place(result, room)
  claim every row in plan.rows {
    every it in row.things { has_piece(result, it, none) }
  }

  var pieces = List<Piece>()
  for row in plan.rows { add_row(edit pieces, room, plan, row) }
  pieces
}

// Returns the things that stand on the floor or hang from the ceiling.
fn free_things(room: Room) -> List<Thing> {
  room.furnishings.values().filter(is_free_standing).map(furnishing => furnishing.thing)
}

// Stuff that fills the room also gets a piece of its own, to take its hoses, cage and contents.
fn is_free_standing(furnishing: Furnishing) -> Bool {
  furnishing.thing != :room and (furnishing.holders.is_empty() or furnishing.holders.has(:room))
}

fn add_row(edit pieces: List<Piece>, room: Room, plan: Plan, row: Row) {
  proved require are_filled(pieces, 0, room) and are_in_place(pieces, room)
  claim are_filled(pieces, 0, room) and are_in_place(pieces, room)
  claim (old pieces).is_prefix_of(pieces) and every it in row.things { has_piece(pieces, it, none) }

  places = places_along(row, plan)
  for index, thing in row.things { add(edit pieces, room, plan, thing, places[index], none) }
}

// Adds a piece, and then all that's inside it.
fn add(
  edit pieces: List<Piece>,
  room: Room,
  plan: Plan,
  thing: Thing,
  frame: Frame,
  holder: Size?,
) {
  proved require are_in_place(pieces, room) and belongs_in(pieces, thing, holder, room)
  claim (old pieces).is_prefix_of(pieces) and has_piece(pieces, thing, holder)
  claim are_filled(pieces, old pieces.size, room) and are_in_place(pieces, room)

  position = pieces.size
  is_hanging = holder is none and plan.hangs(thing)
  pieces.push(Piece {
    thing,
    frame,
    holder,
    is_hanging,
    is_spare: pieces.any(it => it.thing == thing),
  })

  // Stuff is added first, so that solids are drawn over it.
  places = places_in(thing, frame, room, plan)
  held = room.contents(thing).filter(it => it != :room).sorted_by(it => it.kind == :solid)
  for index, inner in held {
    invariant (old pieces).is_prefix_of(pieces)
      and pieces.size > position
      and pieces[position].thing == thing
      and pieces[position].holder == holder

    // The later pieces are filled by the calls that add them, and this one by this loop.
    invariant are_filled(pieces, position + 1, room) and are_in_place(pieces, room)
    invariant every done in held[..index] { has_piece(pieces, done, position) }

    add(edit pieces, room, plan, inner, places[inner], position)
  }
}

// Every furnishing is drawn somewhere, since holders never go round in a circle.
pub proof fn is_drawn(thing: Thing, home: Home) {
  require thing != :room and home.room.furnishings.has(thing) and lay_out(home.room) returns _
  decreases depth(home.beliefs.steps, thing)
  claim lay_out(home.room).any(piece => piece.thing == thing)

  furnishing = home.room.furnishings.get(thing) else return
  if is_free_standing(furnishing) { return }
  holder = furnishing.holders[0]
  fact = Fact { subject: thing, relation: :inside, object: holder }
  prove home.room.has_fitting(fact) and home.room.honors(fact)
  holder_is_shallower(home.beliefs, fact)
  is_drawn(holder, home)
}
