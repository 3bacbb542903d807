const first = StrokeId(0)
const second = StrokeId(1)

fn contact(id: ContactId, x: F64, y: F64, size: F64 = 9.0) -> Contact {
  Contact { id, at: Point { x, y }, size }
}

test "a finger is forwarded as it lands, moves and lifts" {
  var sorter = Sorter()
  expect sorter.touch(contact(7, 10.0, 10.0)) == [:began(first, contact(7, 10.0, 10.0))]
  expect sorter.touch(contact(7, 12.0, 10.0)) == [:moved(first, contact(7, 12.0, 10.0))]
  expect sorter.lift(7) == [:released(first)]
  expect sorter.lift(7) == []
}

test "a contact id that's used again gets a new stroke" {
  var sorter = Sorter()
  _ = sorter.touch(contact(7, 10.0, 10.0))
  _ = sorter.lift(7)
  expect sorter.touch(contact(7, 10.0, 10.0)) == [:began(second, contact(7, 10.0, 10.0))]
}

test "lift_all releases every stroke once" {
  var sorter = Sorter()
  _ = sorter.touch(contact(1, 10.0, 10.0))
  _ = sorter.touch(contact(2, 90.0, 10.0))
  expect sorter.lift_all() == [:released(first), :released(second)]
  expect sorter.lift_all() == []
}

test "the pen is forwarded as it is" (pen: Pen) {
  var sorter = Sorter()
  expect "{sorter.pen(pen)}" == "{[Event.pen(pen)]}"  // As text, since a NaN equals nothing.
}

test "a contact with a bad number is refused, and its stroke carries on" {
  var sorter = Sorter()
  _ = sorter.touch(contact(1, 10.0, 10.0))
  bad = each(0.0 / 0.0, F64.infinity(), -F64.infinity())
  expect sorter.touch(contact(1, bad, 10.0)) fails InvalidContact { id: 1 }
  expect sorter.touch(contact(1, 10.0, bad)) fails InvalidContact { id: 1 }
  expect sorter.touch(contact(1, 10.0, 10.0, bad)) fails InvalidContact { id: 1 }
  expect sorter.touch(contact(2, 10.0, 10.0, -1.0)) fails InvalidContact { id: 2 }
  expect sorter.lift_all() == [:released(first)]
}
