test "the last stroke id is used, and a palm needs none" {
  var sorter = Sorter { ..Sorter(), stroke_count: (1 << 56) - 1 }
  finger = Contact { id: 1, at: Point { x: 0.0, y: 0.0 }, size: 9.0 }
  expect sorter.touch(0s, finger) == [:began(StrokeId((1 << 56) - 1), finger)]
  expect sorter.touch(0s, Contact { id: 2, at: Point { x: 200.0, y: 0.0 }, size: 40.0 }) == []
}
