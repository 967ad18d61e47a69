// Works out which side of a piece the arrow points from.
import ./frame { Frame, Point, around, whole }
import ./layout { Piece }
import ./spots { floating_in, held_by }

// The arrow's tip stops this far short of its piece.
const gap = 8.0

// How far the arrow reaches behind its tip and to each side, with its outline and its bobbing.
const length = 36.0
const half_width = 14.0

// The arrow is drawn pointing down, and turned clockwise by `angle`. It then points along `across`
// and `down`. The earlier sides are preferred.
table Side | angle: Int | across: F64 | down: F64 {
  above    | 0          | 0.0         | 1.0
  left     | 270        | 1.0         | 0.0
  right    | 90         | -1.0        | 0.0
  below    | 180        | 0.0         | -1.0
}

pub data Arrow { tip: Point, angle: Int }

// Above all, the arrow has to be in the picture. Then it has to point at the piece, and not at what
// sticks out of it or floats in it. Last, it keeps off the `sights`.
pub fn aim(pieces: [Piece], position: Size, sights: [Frame]) -> Arrow {
  frame = pieces[position].frame
  floating = floating_in(pieces, pieces[position])
  covers = held_by(pieces, position) + floating
  best = Side.all.min_by(side => {
    (edge, sweep) = (side.point(frame, 0.0), side.sweep(frame))
    (
      not whole.surrounds(sweep),
      covers.any(it => it.frame.overlaps(around(edge, 0.1)))
        or (side == :above and not floating.is_empty()),
      sights.any(it => it.overlaps(sweep)),
      Int(side),
    )
  }) else panic("there are four sides")

  Arrow { tip: best.point(frame, gap), angle: best.angle }
}

// Returns the point that's `distance` out from the middle of this side of a frame.
fn Side.point(self, frame: Frame, distance: F64) -> Point {
  Point {
    x: frame.middle_x() - @across * (frame.width / 2.0 + distance),
    y: frame.middle_y() - @down * (frame.height / 2.0 + distance),
  }
}

// Returns all that the arrow passes over when it's on this side.
fn Side.sweep(self, frame: Frame) -> Frame {
  Point { x, y } = @point(frame, gap + length / 2.0)
  (width, height) = if @down == 0.0 {
    (length, 2.0 * half_width)
  } else {
    (2.0 * half_width, length)
  }

  Frame { x: x - width / 2.0, y: y - height / 2.0, width, height }
}
