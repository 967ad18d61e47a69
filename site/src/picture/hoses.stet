// Works out where each hose is plugged in, so that both ends show on their own things.
import ../rules/room { Room }
import ../rules/words { Thing }
import ../story/peoples { People }
import ./frame { Frame, Point, around }
import ./layout { Piece }
import ./shapes { shape_of }
import ./spots { bare_part, held_by }

pub const nozzle_radius = 5.0

// `from` and `to` are the squares of its two nozzles.
pub data Run { supplier: Thing, from: Frame, needy: Thing, to: Frame }

// Every copy of a thing has its own hose from each supplier's first copy.
pub fn run_hoses(room: Room, pieces: [Piece], people: People) -> List<Run> {
  var runs = List<Run>()
  for position, piece in pieces {
    for supplier in room.furnishings.get(piece.thing)?.suppliers else [] {
      source = pieces.find_where(it => it.thing == supplier) else panic("every furnishing is drawn")
      (from, to) = (socket(pieces, source, people), socket(pieces, position, people))
      runs.push(Run { supplier, from, needy: piece.thing, to })
    }
  }

  runs
}

// Returns a nozzle's square, whose middle is on a piece's own drawing and has nothing over it.
pub fn socket(pieces: [Piece], position: Size, people: People) -> Frame {
  Piece { thing, frame, .. } = pieces[position]

  // This is to the right of its motif, and clear of its ripples and round corners.
  if thing.kind == :stuff {
    return nozzle_at(bare_part(pieces, position), Point { x: 70.0, y: 60.0 })
  }

  held = held_by(pieces, position)
  nozzles = shape_of(thing, people).sockets.map(spot => nozzle_at(frame, spot))
  nozzles.first_where(nozzle => not held.any(it => it.frame.overlaps(nozzle)))
    else nozzles[nozzles.size - 1]
}

fn nozzle_at(frame: Frame, percents: Point) -> Frame {
  around(frame.point(percents), nozzle_radius)
}
