// What a tablet reports. Lengths are in millimeters, with x to the writer's right and y toward the
// writer, as on a screen.

pub data Point { x: F64, y: F64 }

pub fn Point.is_finite(self) -> Bool { @x.is_finite() and @y.is_finite() }

pub fn Point.distance_to(self, other: Point) -> F64 {
  (across, down) = (other.x - @x, other.y - @y)
  (across * across + down * down).sqrt()
}

// The tablet's number for a contact. It may be used again once that contact has lifted.
pub type ContactId = Int

// One report of something other than the pen on the glass. Its size is its longest diameter, or 0
// if the tablet doesn't measure that.
pub data Contact { id: ContactId, at: Point, size: F64 }

pub fn Contact.is_valid(self) -> Bool { @at.is_finite() and @size.is_finite() and @size >= 0.0 }

pub fn Contact.known_size(self) -> F64? {
  if @size == 0.0 { none } else { @size }
}

// One report of the pen: above the glass, touching it, or out of range.
pub type Pen = hover(Point) | down(Point) | away
