// Reports that give no size, which they say with a size of 0.

import palmrest { Contact, Hand, Point, Sorter }
import random
import ./helpers { contact, first, pen_down }

test "a steady thumb is kept if its first report has no size" {
  thumb = contact(1, 50.0, 50.0, each(22.0, 24.0))
  var sorter = Sorter()
  _ = sorter.touch(0s, contact(1, 50.0, 50.0, 0.0))
  expect sorter.touch(10ms, thumb) == [:moved(first, thumb)]
}

test "a tap of three broad fingers is kept if its first reports have no size" {
  var sorter = Sorter()
  for id in 0..3 { _ = sorter.touch(0s, contact(id, F64(id) * 17.0, 50.0, 0.0)) }

  // Growth only counts over 22 mm. Each of these has 93 points, so growth from 0 would reject it.
  for id in 0..3 {
    _ = sorter.touch(10ms, contact(id, F64(id) * 17.0, 50.0, 23.0))
  }

  expect sorter.lift_all().count(event => event is :released(_)) == 3
}

test "a swipe's movement isn't put down to growth if its first report has no size" {
  var sorter = Sorter()
  _ = sorter.touch(0ms, contact(1, 190.0, 150.0, 0.0))
  _ = sorter.touch(50ms, contact(1, 190.0, 140.0, 12.0))
  expect sorter.pen(100ms, pen_down) == [:pen(pen_down)]
}

test "a steady thumb doesn't teach the hand if its first report has no size" {
  var sorter = Sorter()
  _ = sorter.touch(0s, contact(1, 50.0, 50.0, 0.0))
  _ = sorter.touch(10ms, contact(1, 50.0, 50.0, each(22.0, 24.0)))
  for _ in 0..3 {
    _ = sorter.pen(1s, :down(Point { x: 120.0, y: 40.0 }))
    _ = sorter.pen(1s, :away)
  }

  expect sorter.hand() is none
}

test "a patch that spreads once its size is known is still a palm" {
  var sorter = Sorter()
  _ = sorter.touch(0s, contact(1, 50.0, 50.0, 0.0))
  _ = sorter.touch(10ms, contact(1, 50.0, 50.0, 10.0))
  _ = sorter.touch(20ms, contact(1, 50.0, 50.0, 0.0))
  expect sorter.touch(80ms, contact(1, 50.0, 50.0, 24.0)) == [:canceled(first)]
}

test "growth counts from a first size that isn't 0, however small it is" {
  light = contact(1, 50.0, 50.0, each(1.0, 2.9, 1e-300))
  var sorter = Sorter()
  expect sorter.touch(0ms, light) == [:began(first, light)]
  expect sorter.touch(50ms, contact(1, 50.0, 50.0, 24.0)) == [:canceled(first)]
}

// The contacts never shrink, or a missing size could hide that one had been larger. The pen only
// hovers, so that both Sorters keep the same belief about the hand.
test "leaving out sizes never gets a contact rejected" (seed: u32, hand: Hand?) {
  var rng = random.new(seed), told = Sorter(hand: hand), untold = Sorter(hand: hand)
  var patches = List.filled_by(4, id => {
    contact(id, rng.float() * 80.0, rng.float() * 80.0, 4.0 + rng.float() * 20.0)
  })

  for frame in 0..40 {
    time = frame * 10ms
    if rng.chance(0.02) {
      tip = Point { x: rng.float() * 200.0, y: rng.float() * 200.0 }
      _ = told.pen(time, :hover(tip))
      _ = untold.pen(time, :hover(tip))
    }

    edit patch = patches[rng.below(4)]
    patch.at.x += rng.float()
    patch.size += rng.float() * 0.5
    _ = told.touch(time, patch)
    _ = untold.touch(time, if rng.chance(0.3) { Contact { ..patch, size: 0.0 } } else { patch })
    for id in 0..4 {
      expect untold.verdict(id) != :palm or told.verdict(id) == :palm
    }
  }
}
