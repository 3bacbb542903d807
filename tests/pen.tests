// What the pen's position says about a contact.

import palmrest { Hand, Pen, Point, Sorter }
import ./helpers { contact, first, pen_down, pen_hover, tip }

// Whether a patch where a hand would rest is rejected. Its size is too little by itself, but is
// enough beside a hovering pen.
fn rejects_patch(take sorter: Sorter, time: Duration) -> Bool {
  sorter.touch(time, contact(1, 190.0, 140.0, 21.0)).is_empty()
}

test "a hand that landed first is taken back when the pen lands, after the pen's own event" {
  var sorter = Sorter()
  _ = sorter.touch(0s, contact(1, each(110.0, 190.0), 140.0))
  expect sorter.pen(200ms, pen_hover) == [:pen(pen_hover)]
  expect sorter.pen(300ms, pen_down) == [:pen(pen_down), :canceled(first)]
}

test "the pen doesn't take back a stroke whose grace period is over" {
  var sorter = Sorter()
  _ = sorter.touch(0s, contact(1, 190.0, 140.0))
  expect sorter.pen(500ms, pen_down) == [:pen(pen_down)]
  expect sorter.lift(1) == [:released(first)]
}

test "the pen doesn't take back a finger that's going somewhere" {
  var sorter = Sorter()
  _ = sorter.touch(0s, contact(1, 190.0, 160.0))
  _ = sorter.touch(100ms, contact(1, 190.0, 140.0))
  expect sorter.pen(200ms, pen_down) == [:pen(pen_down)]
}

test "a finger works while the pen writes, if it's far off or well beyond the tip" {
  finger = each(contact(1, -20.0, 90.0), contact(1, 150.0, 0.0))
  var sorter = Sorter()
  _ = sorter.pen(0s, pen_down)
  expect sorter.touch(10ms, finger) == [:began(first, finger)]
}

test "a pen that has left is remembered for half a second, however often that's reported" {
  var sorter = Sorter()
  _ = sorter.pen(0s, pen_down)
  _ = sorter.pen(1s, :away)
  _ = sorter.pen(1.4s, :away)
  expect rejects_patch(sorter, 1499ms)
  expect not rejects_patch(sorter, 1.5s)
}

test "a silent pen is forgotten after two seconds, and isn't brought back by leaving" {
  var sorter = Sorter()
  _ = sorter.pen(0s, pen_hover)
  expect rejects_patch(sorter, 1999ms)
  expect not rejects_patch(sorter, 2s)
  _ = sorter.pen(9s, :away)
  expect not rejects_patch(sorter, 9s)
}

test "a pen report counts if it's stamped just after the contact, and not if it's far ahead" {
  var sorter = Sorter()
  _ = sorter.pen(1h, pen_hover)
  expect rejects_patch(sorter, 1h - 10ms)
  expect not rejects_patch(sorter, 0s)
}

test "a pen position that isn't a number is forwarded, and changes nothing" {
  var sorter = Sorter()
  _ = sorter.pen(0s, pen_hover)
  events = sorter.pen(10ms, :down(Point { x: each(0.0 / 0.0, F64.infinity()), y: 0.0 }))
  expect events is [:pen(:down(_))]
  expect rejects_patch(sorter, 20ms)
}

test "a thumb is weighed against the pen's reach by where it is now" {
  (near, far) = (contact(1, 190.0, 140.0, 24.0), contact(1, 350.0, 140.0, 24.0))
  is_nearing = each(true, false)
  var sorter = Sorter()
  _ = sorter.touch(0s, if is_nearing { far } else { near })
  _ = sorter.touch(100ms, if is_nearing { near } else { far })
  expect sorter.pen(200ms, pen_down).has(:canceled(first)) == is_nearing
}

test "a thumb that crosses the tip is on the side where it is now" {
  hand = each(Hand.all)
  var sorter = Sorter(hand: hand)
  _ = sorter.touch(0s, contact(1, 110.0, 140.0, 21.0))
  _ = sorter.touch(100ms, contact(1, 190.0, 140.0, 21.0))
  expect sorter.pen(200ms, pen_down).has(:canceled(first)) == (hand == :right)
}

test "a pen that's raised no longer counts as down, even on a tablet that can't sense hover" {
  finger = contact(1, 190.0, 140.0)
  var writing = Sorter()
  _ = writing.pen(0s, pen_down)
  var raised = copy writing
  _ = raised.pen(10ms, each(pen_hover, :away))
  expect writing.touch(20ms, finger) == []
  expect raised.touch(20ms, finger) == [:began(first, finger)]
}

test "a pen that has left isn't down, even if the clock was set back as it left" {
  finger = contact(1, 190.0, 140.0)
  var sorter = Sorter()
  _ = sorter.pen(10s, pen_down)
  _ = sorter.pen(0s, :away)
  expect sorter.touch(9s, finger) == [:began(first, finger)]
}

test "a pen that's raised isn't down, even if that report's position isn't a number" {
  finger = contact(1, 190.0, 140.0)
  var sorter = Sorter()
  _ = sorter.pen(0s, pen_down)
  _ = sorter.pen(10ms, :hover(Point { x: each(0.0 / 0.0, F64.infinity()), y: tip.y }))
  expect rejects_patch(sorter, 1.5s)  // It still hovers where it was.
  expect sorter.touch(1.5s, finger) == [:began(first, finger)]
}

test "a pen that's long gone doesn't come back when a clock that was set back comes round" {
  finger = contact(1, 190.0, 140.0)
  var sorter = Sorter(hand: :right)
  _ = sorter.pen(10s, pen_down)
  if each(true, false) { _ = sorter.pen(10s, :away) }
  for tap in 0..13 {
    expect sorter.touch(tap * 1s, finger) is [:began(_, _)]
    _ = sorter.lift(1)
  }
}

test "a silent pen is forgotten after two seconds, even if it was down" {
  finger = contact(1, 190.0, 140.0)
  var early = Sorter()
  _ = early.pen(0s, pen_down)
  var late = copy early
  expect early.touch(1999ms, finger) == []
  expect late.touch(2s, finger) == [:began(first, finger)]
}

test "a hand that lifts before the pen gives it away keeps its mark" {
  var sorter = Sorter()
  _ = sorter.touch(0s, contact(1, 190.0, 140.0))
  expect sorter.lift(1) == [:released(first)]
  expect sorter.pen(100ms, pen_down) == [:pen(pen_down)]
}
