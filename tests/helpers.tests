import palmrest { Contact, ContactId, Pen, Point, Sorter, StrokeId }

pub const first = StrokeId(0)
pub const second = StrokeId(1)
pub const third = StrokeId(2)

// Where the pen is, unless a test needs it somewhere else.
pub const tip = Point { x: 150.0, y: 90.0 }
pub const pen_down: Pen = :down(tip)
pub const pen_hover: Pen = :hover(tip)

// A contact that's the size of a fingertip, unless another is given.
pub fn contact(id: ContactId, x: F64, y: F64, size: F64 = 9.0) -> Contact {
  Contact { id, at: Point { x, y }, size }
}

pub const knuckle: Contact = contact(1, 190.0, 115.0, 8.0)

// The knuckle has landed at 0 ms.
pub fn with_knuckle(take sorter: Sorter = Sorter()) -> Sorter {
  expect sorter.touch(0ms, knuckle) == [:began(first, knuckle)]
  sorter
}

// It has then lifted at 60 ms.
pub fn with_held_knuckle(take start: Sorter = Sorter()) -> Sorter {
  var sorter = with_knuckle(start)
  expect sorter.lift(1, 60ms) == [:lifted(first)]
  sorter
}

// Whether a patch where a hand would rest is rejected. Its size is too little by itself, but is
// enough beside a hovering pen.
pub fn rejects_patch(take sorter: Sorter, time: Duration) -> Bool {
  sorter.touch(time, contact(1, 190.0, 140.0, 21.0)).is_empty()
}

// A thumb looks like a palm by its size and growth, and slides just enough to be kept. It may lift.
pub fn press_thumb(edit sorter: Sorter, time: Duration, lifts: Bool) {
  _ = sorter.touch(time, contact(1, 190.0, 115.0, 23.8))
  _ = sorter.touch(time + 20ms, contact(1, 200.0, 115.0, 29.0))
  if lifts { expect sorter.lift(1, time + 60ms) is [:released(_)] }
}
