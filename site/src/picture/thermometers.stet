// Works out where each thermometer goes, so that all of them can be read, and none hides much.
import ../rules/room { Room }
import ../rules/words { Thing }
import ../story/peoples { People }
import ./frame { Frame, Point, standing, whole }
import ./hoses { socket }
import ./layout { Piece }

pub const thermometer_width = 48.0
pub const thermometer_height = 22.0

// One that had to move aside has a string to the point `tied_to`.
pub data PlacedThermometer { key thing: Thing, warmth: Int, middle: Point, tied_to: Point? }

pub fn PlacedThermometer.frame(self) -> Frame { frame_at(@middle) }

// The room has no piece, so its thermometer goes on the wall.
const on_the_wall = Point { x: 926.0, y: 150.0 }

// The ways that a thermometer can move, shortest first. Even in a corner, over 60 of them are in
// the picture, and each of the 14 other thermometers can block only four.
const shifts = nearest_shifts(8)

fn nearest_shifts(most_steps: Int) -> List<Point> {
  var found = List<Point>()
  for down in reverse -most_steps..=most_steps {
    for across in -most_steps..=most_steps {
      found.push(Point {
        x: F64(across) * (thermometer_width + 4.0),
        y: F64(down) * (thermometer_height + 4.0),
      })
    }
  }

  found.sort_with((a, b) => a.x.hypot(a.y) < b.x.hypot(b.y))
  found
}

// Each keeps off the `sights` if it can.
pub fn place_thermometers(
  room: Room,
  pieces: [Piece],
  people: People,
  sights: [Frame],
) -> List<PlacedThermometer> {
  var placed = List<PlacedThermometer>()
  for thing, furnishing in room.furnishings {
    if not furnishing.has_thermometer { continue }
    position = pieces.find_where(it => it.thing == thing)
    usual = position.map(it => usual_point(pieces[it])) else on_the_wall
    shift = shifts.first_where(it => is_clear(usual.plus(it), placed, sights))
      else shifts.first_where(it => is_clear(usual.plus(it), placed, []))
      else panic("there are more places than the other thermometers can block")
    middle = usual.plus(shift)
    knot = position.map(it => socket(pieces, it, people).middle())
    tied_to = if middle == usual { none } else { knot }
    placed.push(PlacedThermometer { thing, warmth: furnishing.warmth, middle, tied_to })
  }

  placed
}

fn usual_point(piece: Piece) -> Point {
  frame = piece.frame
  if piece.thing.kind == :stuff {
    return Point { x: frame.x + frame.width * 0.8, y: frame.bottom() + 7.0 }
  }

  Point { x: frame.x + frame.width * 0.3 - thermometer_width / 2.0, y: frame.y - 2.0 }
}

fn frame_at(middle: Point) -> Frame {
  standing(middle.x, middle.y + thermometer_height / 2.0, thermometer_width, thermometer_height)
}

fn is_clear(middle: Point, others: [PlacedThermometer], sights: [Frame]) -> Bool {
  thermometer_width / 2.0 <= middle.x <= whole.width - thermometer_width / 2.0
    and thermometer_height / 2.0 <= middle.y <= whole.height - thermometer_height / 2.0
    and others.all(it => are_apart(it.middle, middle))
    and not sights.any(it => it.overlaps(frame_at(middle)))
}

fn are_apart(one: Point, other: Point) -> Bool {
  (one.x - other.x).abs() > thermometer_width + 1.0
    or (one.y - other.y).abs() > thermometer_height + 1.0
}
