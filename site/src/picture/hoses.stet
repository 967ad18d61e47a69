// Works out where each hose is plugged in, so that both ends show on their own things.
import ../rules/room { Room }
import ../rules/words { Thing }
import ../story/peoples { People }
import ./frame { Frame, Point, around }
import ./layout { Piece }
import ./spots { bare_part, held_by }

pub const nozzle_radius = 5.0

// `from` and `to` are the squares of its two nozzles.
pub data Run { supplier: Thing, from: Frame, needy: Thing, to: Frame }

// Every copy of a thing has its own hose from each supplier's first copy.
pub fn run_hoses(room: Room, pieces: [Piece], people: People) -> List<Run> {
  var runs = List<Run>()
  for position, piece in pieces {
    for supplier in room.furnishings.get(piece.thing)?.suppliers else [] {
      source = pieces.find_where(it => it.thing == supplier) else panic("every furnishing is drawn")
      (from, to) = (socket(pieces, source, people), socket(pieces, position, people))
      runs.push(Run { supplier, from, needy: piece.thing, to })
    }
  }

  runs
}

// Returns a nozzle's square, whose middle is on a piece's own drawing and has nothing over it.
pub fn socket(pieces: [Piece], position: Size, people: People) -> Frame {
  Piece { thing, frame, .. } = pieces[position]

  // This is to the right of its motif, and clear of its ripples and round corners.
  if thing.kind == :stuff { return nozzle_at(bare_part(pieces, position), Point { x: 70.0, y: 60.0 }) }
  held = held_by(pieces, position)
  nozzles = sockets_on(thing, people).map(spot => nozzle_at(frame, spot))
  nozzles.first_where(nozzle => not held.any(it => it.frame.overlaps(nozzle)))
    else nozzles[nozzles.size - 1]
}

fn nozzle_at(frame: Frame, percents: Point) -> Frame { around(frame.point(percents), nozzle_radius) }

// Points on a solid's drawing, in percents of its frame, with the best first. Contents never reach
// the last. A vessel's is on its foot, and a living thing's go from its belly to the top of its
// head.
table sockets_on(solid: Thing, people: People) -> List<Point> {
  :you  | _       => [Point { x: 50.0, y: 66.0 }, Point { x: 82.0, y: 28.0 }, Point { x: 50.0, y: 7.0 }]
  :cat  | _       => [Point { x: 50.0, y: 76.0 }, Point { x: 93.0, y: 72.0 }, Point { x: 28.0, y: 11.0 }]
  :host | :ollo   => [Point { x: 85.0, y: 38.0 }, Point { x: 50.0, y: 8.0 }]
  :host | :varrow => [Point { x: 50.0, y: 82.0 }, Point { x: 93.5, y: 60.0 }, Point { x: 52.0, y: 11.0 }]
  :host | :thrum  => [Point { x: 50.0, y: 70.0 }, Point { x: 85.0, y: 44.0 }, Point { x: 32.0, y: 10.0 }]
  :bed  | _       => [Point { x: 4.5, y: 89.0 }]
  :bath | _       => [Point { x: 25.0, y: 93.5 }]
  :cup  | _       => [Point { x: 30.0, y: 94.0 }]
  :lamp | _       => [Point { x: 32.0, y: 92.0 }]
  _     | _       => panic("only a solid has a drawing")
}
