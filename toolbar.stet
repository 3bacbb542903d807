// Where the application's buttons are, so that the hand that holds the pen can press them.

import ./input { Point }

// An upright rectangle. Its top is the edge that's farthest from the writer.
pub type Toolbar { left: F64, top: F64, right: F64, bottom: F64 }

// Takes any two opposite corners.
pub fn Toolbar.new(corner: Point, opposite: Point) -> Toolbar {
  require corner.is_finite() and opposite.is_finite()

  Toolbar {
    left: min(corner.x, opposite.x),
    top: min(corner.y, opposite.y),
    right: max(corner.x, opposite.x),
    bottom: max(corner.y, opposite.y),
  }
}

pub fn Toolbar.contains(self, at: Point) -> Bool {
  @left <= at.x <= @right and @top <= at.y <= @bottom
}

pub spec fn is_inside(at: Point, toolbar: Toolbar?) -> Bool {
  toolbar is some(area) and area.contains(at)
}

// Whether a point is in the rectangle with these corners. It shares nothing with Toolbar, so that a
// slip there can't pass.
pub spec fn lies_between(at: Point, corner: Point, opposite: Point) -> Bool {
  (corner.x <= at.x <= opposite.x or opposite.x <= at.x <= corner.x)
    and (corner.y <= at.y <= opposite.y or opposite.y <= at.y <= corner.y)
}
