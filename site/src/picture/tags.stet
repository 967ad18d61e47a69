// Works out where each thermometer goes, so that all of them can be read, and none hides much.
import ../rules/room { Room }
import ../rules/words { Thing }
import ../story/peoples { People }
import ./frame { Frame, standing, whole }
import ./hoses { socket }
import ./layout { Piece }

pub const tag_width = 48.0
pub const tag_height = 22.0

// `x` and `y` are its middle. One that had to move aside has a string to the point `tied_to`.
pub data Tag { key thing: Thing, warmth: Int, x: F64, y: F64, tied_to: (F64, F64)? }

// The ways that a tag can move, shortest first. Even in a corner, over 60 of them are in the
// picture, and each of the 14 other tags can block only four.
const shifts = nearest_shifts(8)

fn nearest_shifts(most_steps: Int) -> List<(F64, F64)> {
  var found = List<(F64, F64)>()
  for down in reverse -most_steps..=most_steps {
    for across in -most_steps..=most_steps {
      found.push((F64(across) * (tag_width + 4.0), F64(down) * (tag_height + 4.0)))
    }
  }

  found.sort_with((a, b) => a.0.hypot(a.1) < b.0.hypot(b.1))
  found
}

// Each keeps off the `sights` if it can.
pub fn place_tags(room: Room, pieces: [Piece], people: People, sights: [Frame]) -> List<Tag> {
  var tags = List<Tag>()
  for thing, furnishing in room.furnishings {
    if not furnishing.has_thermometer { continue }
    position = pieces.find_where(it => it.thing == thing)
    (x, y) = usual_point(position.map(it => pieces[it]))
    (right, down) = shifts.first_where(shift => is_clear(x + shift.0, y + shift.1, tags, sights))
      else shifts.first_where(shift => is_clear(x + shift.0, y + shift.1, tags, []))
      else panic("there are more places than the other tags can block")
    knot = position.map(it => socket(pieces, it, people)).map(it => (it.middle_x(), it.middle_y()))
    tied_to = if (right, down) == (0.0, 0.0) { none } else { knot }
    tags.push(Tag { thing, warmth: furnishing.warmth, x: x + right, y: y + down, tied_to })
  }

  tags
}

// The room has no piece, so its thermometer goes on the wall.
fn usual_point(found: Piece?) -> (F64, F64) {
  piece = found else return (926.0, 150.0)
  frame = piece.frame
  if piece.thing.kind == :stuff { return (frame.x + frame.width * 0.8, frame.bottom() + 7.0) }
  (frame.x + frame.width * 0.3 - tag_width / 2.0, frame.y - 2.0)
}

pub fn tag_frame(x: F64, y: F64) -> Frame {
  standing(x, y + tag_height / 2.0, tag_width, tag_height)
}

fn is_clear(x: F64, y: F64, tags: [Tag], sights: [Frame]) -> Bool {
  tag_width / 2.0 <= x <= whole.width - tag_width / 2.0
    and tag_height / 2.0 <= y <= whole.height - tag_height / 2.0
    and tags.all(it => (it.x - x).abs() > tag_width + 1.0 or (it.y - y).abs() > tag_height + 1.0)
    and not sights.any(it => it.overlaps(tag_frame(x, y)))
}
