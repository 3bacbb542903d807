import palmrest { Contact, ContactId, Point, StrokeId }

pub const first = StrokeId(0)
pub const second = StrokeId(1)

// A contact that's the size of a fingertip, unless another is given.
pub fn contact(id: ContactId, x: F64, y: F64, size: F64 = 9.0) -> Contact {
  Contact { id, at: Point { x, y }, size }
}
