// Where the application's buttons are, so that the hand that holds the pen can press them.

import ./input { Point }

// An upright rectangle. Its top is the edge that's farthest from the writer.
pub type Toolbar { left: F64, top: F64, right: F64, bottom: F64 }

// Takes any two opposite corners.
pub fn Toolbar.new(corner: Point, opposite: Point) -> Toolbar {
  require corner.is_finite() and opposite.is_finite()

  Toolbar {
    left: min(corner.x, opposite.x),
    top: min(corner.y, opposite.y),
    right: max(corner.x, opposite.x),
    bottom: max(corner.y, opposite.y),
  }
}

pub fn Toolbar.contains(self, at: Point) -> Bool {
  @left <= at.x <= @right and @top <= at.y <= @bottom
}
