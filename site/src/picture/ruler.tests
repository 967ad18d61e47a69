import ../rules/words { Thing }
import ../story/peoples { People }
import ./frame { Frame, Point }
import ./layout { Piece }

// Frames are worked out in floating point, so an edge may be off by a rounding error.
const slack = 0.001

pub fn surrounds(outer: Frame, inner: Frame) -> Bool {
  inner.x >= outer.x - slack
    and inner.right() <= outer.right() + slack
    and inner.y >= outer.y - slack
    and inner.bottom() <= outer.bottom() + slack
}

pub fn contains(frame: Frame, point: Point) -> Bool {
  frame.x - slack <= point.x <= frame.right() + slack
    and frame.y - slack <= point.y <= frame.bottom() + slack
}

// Returns the last piece to be drawn whose frame has a point in it.
pub fn top_piece_at(pieces: [Piece], point: Point) -> Piece? {
  pieces.last_where(it => contains(it.frame, point))
}

// Returns the share of `frame` that `other` lies over.
pub fn share_under(frame: Frame, other: Frame) -> F64 {
  width = min(frame.right(), other.right()) - max(frame.x, other.x)
  height = min(frame.bottom(), other.bottom()) - max(frame.y, other.y)
  max(width, 0.0) * max(height, 0.0) / (frame.width * frame.height)
}

// A vessel's walls, on its drawing's grid of 100 by 100. Each curves in to meet the floor, by
// `curve_width` over the last `curve_height`.
pub data Walls { left: F64, right: F64, floor: F64, curve_width: F64, curve_height: F64 }

// These are read off the drawings in solids.stet, and owe nothing to the layout.
pub table walls_of(thing: Thing) -> Walls? {
  :bed  => Walls { left: 8.0, right: 92.0, floor: 87.0, curve_width: 0.0, curve_height: 0.0 }
  :bath => Walls { left: 6.0, right: 94.0, floor: 89.0, curve_width: 18.0, curve_height: 19.0 }
  :cup  => Walls { left: 9.0, right: 77.0, floor: 89.0, curve_width: 20.0, curve_height: 21.0 }
  :lamp => Walls { left: 24.0, right: 76.0, floor: 86.0, curve_width: 7.0, curve_height: 7.0 }
  _     => none
}

// Whether `inner` is above the floor, and between the walls all the way down. It may stick out at
// the top. `vessel` is the square that the walls' drawing fits in.
pub fn Walls.enclose(self, vessel: Frame, inner: Frame) -> Bool {
  unit = vessel.width / 100.0
  clearance = @floor - (inner.bottom() - vessel.y) / unit
  if clearance < 0.0 { return false }

  // The curve is a quadratic one, whose control point is where the wall and the floor would meet.
  along = if clearance < @curve_height { 1.0 - (clearance / @curve_height).sqrt() } else { 0.0 }
  inset = @curve_width * along * along
  inner.x >= vessel.x + (@left + inset) * unit - slack
    and inner.right() <= vessel.x + (@right - inset) * unit + slack
}

// How far down its square a living thing's face goes, in percents, as read off its drawing.
pub table chin_of(thing: Thing, people: People) -> F64? {
  :you                           | _       => 38.0
  :cat                           | _       => 47.0
  :host                          | :ollo   => 49.5
  :host                          | :varrow => 61.5
  :host                          | :thrum  => 50.5
  :bed or :bath or :cup or :lamp | _       => none
  :room or :air or :water or :soup or :fire or :snow or :feathers or :bees | _ => none
}

// Returns the side of the largest square in `frame` that none of `covers` lies over.
pub fn clearing(frame: Frame, covers: [Frame]) -> F64 {
  var largest = 0.0
  for x in [frame.x] + covers.map(it => it.right()) {
    for y in [frame.y] + covers.map(it => it.bottom()) {
      if x < frame.x or y < frame.y { continue }
      ahead = covers.filter(it => it.right() > x + slack and it.bottom() > y + slack)
      to_edge = min(frame.right() - x, frame.bottom() - y)
      to_cover = ahead.map(it => max(it.x - x, it.y - y)).min() else to_edge
      largest = max(largest, min(to_edge, to_cover))
    }
  }

  largest
}
