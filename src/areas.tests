// A rectangle, for the tests that judge where things are drawn. It may be just a line or a point.
pub data Area { left: F64, top: F64, right: F64, bottom: F64 }

// The points are opposite corners, in either order.
pub fn spanning(x1: Int, y1: Int, x2: Int, y2: Int) -> Area {
  Area {
    left: F64(min(x1, x2)),
    top: F64(min(y1, y2)),
    right: F64(max(x1, x2)),
    bottom: F64(max(y1, y2)),
  }
}

pub fn Area.holds(self, other: Area) -> Bool {
  @left <= other.left and other.right <= @right and @top <= other.top and other.bottom <= @bottom
}

// Edges that only meet don't overlap.
pub fn Area.overlaps(self, other: Area) -> Bool {
  @left < other.right and other.left < @right and @top < other.bottom and other.top < @bottom
}

// Edges that only meet do touch.
pub fn Area.touches(self, other: Area) -> Bool {
  @left <= other.right and other.left <= @right and @top <= other.bottom and other.top <= @bottom
}

pub fn Area.grown(self, by: F64) -> Area {
  Area { left: @left - by, top: @top - by, right: @right + by, bottom: @bottom + by }
}

pub fn Area.shrunk(self, by: F64) -> Area { @grown(-by) }

pub fn Area.cut_to(self, window: Area?) -> Area {
  limit = window else return self
  Area {
    left: max(@left, limit.left),
    top: max(@top, limit.top),
    right: min(@right, limit.right),
    bottom: min(@bottom, limit.bottom),
  }
}

test "areas whose edges only meet touch, but don't overlap" {
  (distance, overlaps, touches) = each((9, true, true), (10, false, true), (11, false, false))
  (x, y) = each((distance, 0), (-distance, 0), (0, distance), (0, -distance))
  (square, moved) = (spanning(0, 0, 10, 10), spanning(x, y, x + 10, y + 10))
  expect (square.overlaps(moved), square.touches(moved)) == (overlaps, touches)
}
