import ./frame { Frame }

// Frames are worked out in floating point, so an edge may be off by a rounding error.
pub fn surrounds(outer: Frame, inner: Frame) -> Bool {
  slack = 0.001
  inner.x >= outer.x - slack
    and inner.right() <= outer.right() + slack
    and inner.y >= outer.y - slack
    and inner.bottom() <= outer.bottom() + slack
}

// Returns the share of `frame` that `other` lies over.
pub fn share_under(frame: Frame, other: Frame) -> F64 {
  width = min(frame.right(), other.right()) - max(frame.x, other.x)
  height = min(frame.bottom(), other.bottom()) - max(frame.y, other.y)
  max(width, 0.0) * max(height, 0.0) / (frame.width * frame.height)
}
