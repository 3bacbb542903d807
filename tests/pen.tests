// How the pen is forwarded, and what its position says about a contact.

import palmrest { Event, Hand, Pen, Point, Sorter }
import ./helpers { contact, first, pen_down, pen_hover, rejects_patch, tip }

test "the pen is forwarded as it is" (pen: Pen) {
  var sorter = Sorter()
  expect "{sorter.pen(0s, pen)}" == "{[Event.pen(pen)]}"  // As text, since a NaN equals nothing.
}

test "a hand that landed first is taken back when the pen lands, after the pen's own event" {
  var sorter = Sorter()
  _ = sorter.touch(0s, contact(1, each(110.0, 190.0), 140.0))
  expect sorter.pen(200ms, pen_hover) == [:pen(pen_hover)]
  expect sorter.pen(300ms, pen_down) == [:pen(pen_down), :canceled(first)]
}

test "the pen doesn't take back a finger that's going somewhere" {
  var sorter = Sorter()
  _ = sorter.touch(0s, contact(1, 190.0, 160.0))
  _ = sorter.touch(100ms, contact(1, 190.0, 140.0))
  expect sorter.pen(200ms, pen_down) == [:pen(pen_down)]
}

test "a finger works while the pen writes, if it's far off or well beyond the tip" {
  finger = each(contact(1, -20.0, 90.0), contact(1, 150.0, 0.0))
  var sorter = Sorter()
  _ = sorter.pen(0s, pen_down)
  expect sorter.touch(10ms, finger) == [:began(first, finger)]
}

test "a pen position that isn't a number is forwarded, and changes nothing" {
  var sorter = Sorter()
  _ = sorter.pen(0s, pen_hover)
  events = sorter.pen(10ms, :down(Point { x: each(0.0 / 0.0, F64.infinity()), y: 0.0 }))
  expect events is [:pen(:down(_))]
  expect rejects_patch(sorter, 20ms)
}

test "a thumb is weighed against the pen's reach by where it is now" {
  (near, far) = (contact(1, 190.0, 140.0, 24.0), contact(1, 350.0, 140.0, 24.0))
  is_nearing = each(true, false)
  var sorter = Sorter()
  _ = sorter.touch(0s, if is_nearing { far } else { near })
  _ = sorter.touch(100ms, if is_nearing { near } else { far })
  expect sorter.pen(200ms, pen_down).has(:canceled(first)) == is_nearing
}

test "a thumb that crosses the tip is on the side where it is now" {
  hand = each(Hand.all)
  var sorter = Sorter(hand: hand)
  _ = sorter.touch(0s, contact(1, 110.0, 140.0, 21.0))
  _ = sorter.touch(100ms, contact(1, 190.0, 140.0, 21.0))
  expect sorter.pen(200ms, pen_down).has(:canceled(first)) == (hand == :right)
}

test "a pen that's raised no longer counts as down, even on a tablet that can't sense hover" {
  finger = contact(1, 190.0, 140.0)
  var writing = Sorter()
  _ = writing.pen(0s, pen_down)
  var raised = copy writing
  _ = raised.pen(10ms, each(pen_hover, :away))
  expect writing.touch(20ms, finger) == []
  expect raised.touch(20ms, finger) == [:began(first, finger)]
}

test "a pen that's raised isn't down, even if that report's position isn't a number" {
  finger = contact(1, 190.0, 140.0)
  var sorter = Sorter()
  _ = sorter.pen(0s, pen_down)
  _ = sorter.pen(10ms, :hover(Point { x: each(0.0 / 0.0, F64.infinity()), y: tip.y }))
  expect rejects_patch(sorter, 1.5s)  // It still hovers where it was.
  expect sorter.touch(1.5s, finger) == [:began(first, finger)]
}

test "a hand keeps its mark if its stroke is released before the pen gives it away" {
  var untimed = Sorter()
  _ = untimed.touch(0s, contact(1, 190.0, 140.0))
  var held = copy untimed
  expect untimed.lift(1) == [:released(first)]
  expect untimed.pen(100ms, pen_down) == [:pen(pen_down)]
  expect held.lift(1, 60ms) + held.tick(260ms) == [:lifted(first), :released(first)]
  expect held.pen(300ms, pen_down) == [:pen(pen_down)]
}
