// Points and rectangles in the picture, measured from its top left corner.

// An edge may be off by this much, since it's worked out in floating point.
const rounding = 0.001

pub data Point { x: F64, y: F64 }
pub data Frame { x: F64, y: F64, width: F64, height: F64 }

pub const whole = Frame { x: 0.0, y: 0.0, width: 1000.0, height: 660.0 }

pub fn Point.plus(self, shift: Point) -> Point { Point { x: @x + shift.x, y: @y + shift.y } }

// Returns a frame that stands on `bottom`, with its middle at `middle`.
pub fn standing(middle: F64, bottom: F64, width: F64, height: F64) -> Frame {
  Frame { x: middle - width / 2.0, y: bottom - height, width, height }
}

// Returns a square that reaches `radius` from a point in each direction.
pub fn around(point: Point, radius: F64) -> Frame {
  Frame { x: point.x - radius, y: point.y - radius, width: 2.0 * radius, height: 2.0 * radius }
}

pub fn Frame.right(self) -> F64 { @x + @width }
pub fn Frame.bottom(self) -> F64 { @y + @height }
pub fn Frame.middle_x(self) -> F64 { @x + @width / 2.0 }
pub fn Frame.middle_y(self) -> F64 { @y + @height / 2.0 }
pub fn Frame.middle(self) -> Point { Point { x: @middle_x(), y: @middle_y() } }

// Returns the point of this frame that `percents` marks on a grid of 100 by 100.
pub fn Frame.point(self, percents: Point) -> Point {
  Point { x: @x + @width * percents.x / 100.0, y: @y + @height * percents.y / 100.0 }
}

// Returns the part of this frame that `percents` marks on a grid of 100 by 100.
pub fn Frame.part(self, percents: Frame) -> Frame {
  Frame {
    x: @x + @width * percents.x / 100.0,
    y: @y + @height * percents.y / 100.0,
    width: @width * percents.width / 100.0,
    height: @height * percents.height / 100.0,
  }
}

// Frames that only touch don't overlap.
pub fn Frame.overlaps(self, other: Frame) -> Bool {
  min(@right(), other.right()) - max(@x, other.x) > rounding
    and min(@bottom(), other.bottom()) - max(@y, other.y) > rounding
}

pub fn Frame.surrounds(self, inner: Frame) -> Bool {
  min(inner.x - @x, @right() - inner.right()) > -rounding
    and min(inner.y - @y, @bottom() - inner.bottom()) > -rounding
}

// Returns one of `count` equal columns.
pub fn Frame.column(self, index: Int, count: Int) -> Frame {
  width = @width / F64(count)
  Frame { ..self, x: @x + width * F64(index), width }
}

// Moves this frame as little as it takes to be within `outer`, which has to be at least as large.
pub fn Frame.within(self, outer: Frame) -> Frame {
  x = max(outer.x, min(@x, outer.right() - @width))
  y = max(outer.y, min(@y, outer.bottom() - @height))
  Frame { ..self, x, y }
}

// Returns the frame that's `share` of the way from this one to `other`.
pub fn Frame.toward(self, other: Frame, share: F64) -> Frame {
  Frame {
    x: @x + (other.x - @x) * share,
    y: @y + (other.y - @y) * share,
    width: @width + (other.width - @width) * share,
    height: @height + (other.height - @height) * share,
  }
}
