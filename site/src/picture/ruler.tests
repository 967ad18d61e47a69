import ./frame { Frame }

// Frames are worked out in floating point, so an edge may be off by a rounding error.
pub fn surrounds(outer: Frame, inner: Frame) -> Bool {
  slack = 0.001
  inner.x >= outer.x - slack
    and inner.right() <= outer.right() + slack
    and inner.y >= outer.y - slack
    and inner.bottom() <= outer.bottom() + slack
}
