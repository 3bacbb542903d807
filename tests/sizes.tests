// Reports that give no size, which they say with a size of 0.

import palmrest { Point, Sorter }
import ./helpers { contact, first }

test "a steady thumb is kept if its first report has no size" {
  thumb = contact(1, 50.0, 50.0, 22.0)
  var sorter = Sorter()
  _ = sorter.touch(0s, contact(1, 50.0, 50.0, 0.0))
  expect sorter.touch(10ms, thumb) == [:moved(first, thumb)]
}

test "a tap of three fingers is kept if its first reports have no size" {
  var sorter = Sorter()
  for id in 0..3 { _ = sorter.touch(0s, contact(id, F64(id) * 17.0, 50.0, 0.0)) }
  for id in 0..3 {
    _ = sorter.touch(10ms, contact(id, F64(id) * 17.0, 50.0, 12.0))
  }

  expect sorter.lift_all().count(event => event is :released(_)) == 3
}

test "a steady thumb doesn't teach the hand if its first report has no size" {
  var sorter = Sorter()
  _ = sorter.touch(0s, contact(1, 50.0, 50.0, 0.0))
  _ = sorter.touch(10ms, contact(1, 50.0, 50.0, 22.0))
  for _ in 0..3 {
    _ = sorter.pen(1s, :down(Point { x: 120.0, y: 40.0 }))
    _ = sorter.pen(1s, :away)
  }

  expect sorter.hand() is none
}

test "a patch that spreads once its size is known is still a palm" {
  var sorter = Sorter()
  _ = sorter.touch(0s, contact(1, 50.0, 50.0, 0.0))
  _ = sorter.touch(10ms, contact(1, 50.0, 50.0, 10.0))
  _ = sorter.touch(20ms, contact(1, 50.0, 50.0, 0.0))
  expect sorter.touch(80ms, contact(1, 50.0, 50.0, 24.0)) == [:canceled(first)]
}
