// What the other contacts say about one.

import palmrest { Event, Sorter }
import ./helpers { contact, first, press_thumb, second, with_knuckle }

test "a knuckle that lands beside a palm is never forwarded, and a finger farther off is" {
  var sorter = Sorter()
  _ = sorter.touch(0s, contact(1, 100.0, 100.0, 40.0))
  expect sorter.touch(5s, contact(2, 100.0, 60.0)) == []
  expect sorter.touch(5s, contact(3, 30.0, 100.0)) == [:began(first, contact(3, 30.0, 100.0))]
}

test "a knuckle that landed first is taken back when the palm lands" {
  var sorter = Sorter()
  _ = sorter.touch(0s, contact(1, 100.0, 60.0))
  expect sorter.touch(300ms, contact(2, 100.0, 100.0, 40.0)) == [:canceled(first)]
}

// The knuckle slips this far, and a palm then lands beside it.
fn palm_after_slip(slip: F64) -> List<Event> {
  var sorter = with_knuckle(Sorter(hand: :right))
  _ = sorter.touch(40ms, contact(1, 190.0 + slip, 115.0, 8.0))
  sorter.touch(200ms, contact(2, 200.0, 140.0, 45.0))
}

test palm_after_slip {
  3.0  => [:canceled(first)]
  9.0  => [:canceled(first)]
  10.0 => []
}

test "a patch that turns out to be a palm takes its neighbor with it at once" {
  var sorter = Sorter()
  _ = sorter.touch(0s, contact(1, 100.0, 60.0))
  _ = sorter.touch(0s, contact(2, 100.0, 100.0))
  events = sorter.touch(50ms, contact(2, 100.0, 100.0, 40.0))
  expect events == [:canceled(first), :canceled(second)]
}

test "a rejection doesn't spread from one small contact to the next" {
  var sorter = Sorter()
  _ = sorter.touch(0s, contact(1, 100.0, 100.0, 40.0))
  expect sorter.touch(1s, contact(2, 140.0, 100.0)) == []
  expect sorter.touch(1s, contact(3, 170.0, 100.0)) == [:began(first, contact(3, 170.0, 100.0))]
}

test "a palm that has lifted counts against nothing" {
  var sorter = Sorter()
  _ = sorter.touch(0s, contact(1, 100.0, 100.0, 40.0))
  _ = sorter.lift(1)
  expect sorter.touch(0s, contact(2, 100.0, 100.0)) == [:began(first, contact(2, 100.0, 100.0))]
}

test "middling patches are a hand if they land together, and thumbs if they land in turn" {
  pause = each(10ms, 200ms)
  var sorter = Sorter()
  for id in 0..3 {
    _ = sorter.touch(id * pause, contact(id, 100.0, F64(id) * 15.0, 25.0))
  }

  for id in 0..3 { expect (sorter.verdict(id) == :palm) == (pause == 10ms) }
}

test "a gesture may have five fingers close together" {
  var sorter = Sorter()
  for id in 0..5 { _ = sorter.touch(0s, contact(id, F64(id) * 16.0, 50.0, 8.0)) }
  for id in 0..5 {
    _ = sorter.touch(50ms, contact(id, F64(id) * 16.0, 50.0, 16.0))
  }

  expect sorter.lift_all().count(event => event is :released(_)) == 5
}

test "a landing's cancellations come before its own stroke begins" {
  var sorter = Sorter()
  _ = sorter.touch(0s, contact(1, 100.0, 100.0, 28.0))
  finger = contact(2, 100.0, 80.0)
  expect sorter.touch(10ms, finger) == [:canceled(first), :began(second, finger)]
}

test "a contact is weighed against a palm's edge by where it is now" {
  var sorter = Sorter()
  _ = sorter.touch(0s, contact(1, 100.0, 100.0, 40.0))
  _ = sorter.touch(1s, contact(2, 200.0, 100.0, 24.0))
  expect sorter.touch(1.1s, contact(2, 140.0, 100.0, 24.0)) == [:canceled(first)]
}

test "a thumb that has moved on isn't taken back when a palm lands where it began" {
  var sorter = Sorter()
  _ = sorter.touch(0s, contact(1, 140.0, 100.0, 24.0))
  _ = sorter.touch(100ms, contact(1, 200.0, 100.0, 24.0))
  expect sorter.touch(200ms, contact(2, 100.0, 100.0, 40.0)) == []
}

test "a palm that has slid counts against what's near it now" {
  var sorter = Sorter()
  _ = sorter.touch(0s, contact(1, 100.0, 100.0, 40.0))
  _ = sorter.touch(1s, contact(1, 300.0, 100.0, 40.0))
  expect sorter.touch(2s, contact(2, 300.0, 60.0)) == []
  expect sorter.touch(2s, contact(3, 100.0, 60.0)) == [:began(first, contact(3, 100.0, 60.0))]
}

test "a kept thumb that has looked like a palm counts against a finger beside it" {
  var sorter = Sorter()
  _ = sorter.touch(0s, contact(1, 70.0, 100.0, 10.0))
  _ = sorter.touch(80ms, contact(1, 100.0, 100.0, 24.0))
  _ = sorter.touch(900ms, contact(1, 100.0, 100.0, 10.0))
  expect sorter.touch(1s, contact(2, 125.0, 100.0)) == []
  expect sorter.lift(1) == [:released(first)]
}

test "a kept thumb that looks like a palm counts against a finger only until it lifts" {
  lifts = each(true, false)
  var sorter = Sorter()
  press_thumb(edit sorter, 0s, lifts)
  _ = sorter.touch(200ms, contact(2, 220.0, 115.0))
  expect sorter.verdict(2) == if lifts { :provisional(second) } else { :palm }
}
