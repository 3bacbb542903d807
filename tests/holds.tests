// Which strokes a timed lift holds, and when they're released.

import palmrest { Event, InvalidContact, Point, Sorter, StrokeId, default_hold }
import sim
import tasks
import ./helpers { contact, first, knuckle, second, with_held_knuckle, with_knuckle }

expect default_hold == 200ms

test "a brief touch is held for the hold period" {
  var sorter = with_knuckle()
  expect sorter.next_due() is none
  expect sorter.lift(1, 60ms) == [:lifted(first)]
  expect sorter.next_due() == 260ms and sorter.verdict(1) is none
  expect sorter.tick(259ms) == []
  expect sorter.tick(260ms) == [:released(first)]
  expect sorter.next_due() is none
  expect sorter.tick(261ms) + sorter.lift_all() == []
}

test "a caller can state the hold period" {
  hold = each(1us, 30ms, 439ms)
  expect with_held_knuckle(Sorter(hold: hold)).next_due() == 60ms + hold
}

test "nothing is held with a hold period of 0, or by a lift with no time" {
  var no_hold = with_knuckle(Sorter(hold: 0s)), no_time = with_knuckle()
  expect no_hold.lift(1, 60ms) == [:released(first)] and no_hold.next_due() is none
  expect no_time.lift(1) == [:released(first)] and no_time.next_due() is none
}

test "a negative hold period is refused, like a negative grace period" {
  period = each(-1us, -1h)
  sim.allow_panics(2)
  expect tasks.isolated(() => Sorter(hold: period).hold) fails tasks.StopReport {
    reason: :panic,
    ..,
  }

  expect tasks.isolated(() => Sorter(grace: period).grace) fails tasks.StopReport {
    reason: :panic,
    ..,
  }
}

test "a stroke isn't held beyond its grace period" {
  var early = with_knuckle(), late = with_knuckle()
  expect early.lift(1, each(400ms, 499ms)) == [:lifted(first)] and early.next_due() == 500ms
  expect late.lift(1, each(500ms, -500ms)) == [:released(first)]
}

// The knuckle slides and spreads, and may slide back, before it lifts.
fn lift_after_slide(x: F64, size: F64, comes_back: Bool) -> List<Event> {
  var sorter = with_knuckle()
  _ = sorter.touch(40ms, contact(1, x, 115.0, size))
  if comes_back { _ = sorter.touch(50ms, knuckle) }
  sorter.lift(1, 60ms)
}

test lift_after_slide {
  200.0, 8.0, false  => [:released(first)]
  199.0, 8.0, false  => [:lifted(first)]
  199.99, 8.0, false => [:lifted(first)]
  200.0, 8.0, true   => [:released(first)]
  200.0, 20.0, false => [:released(first)]
}

test "a contact that looks like a palm and has only slipped is canceled, so it's never held" {
  var sorter = Sorter()
  _ = sorter.touch(0ms, contact(1, 190.0, 115.0, 23.8))
  expect sorter.touch(20ms, contact(1, 199.0, 115.0, 29.0)) == [:canceled(first)]
  expect sorter.lift(1, 60ms) == []
}

test "any timed report releases a stroke that's due, or whose grace period a jump has ended" {
  var sorter = with_held_knuckle()
  expect sorter.tick(-499ms) == []
  time = each(260ms, 1_000_000h, -500ms)
  finger = contact(2, 10.0, 10.0)
  lost = Point { x: F64.infinity(), y: 0.0 }
  match each(0..5) {
    0 if time < 0s => {
      expect sorter.tick(time) == []  // The time alone is never a jump.
      expect sorter.tick(260ms) == [:released(first)]
    }
    0 => expect sorter.tick(time) == [:released(first)]
    1 => expect sorter.lift(7, time) == [:released(first)]
    2 => expect sorter.pen(time, :away) == [:pen(:away), :released(first)]
    3 => expect sorter.pen(time, :down(lost)) == [:pen(:down(lost)), :released(first)]
    else => expect sorter.touch(time, finger) == [:released(first), :began(second, finger)]
  }

  expect sorter.next_due() is none
}

test "an invalid report releases nothing" {
  var sorter = with_held_knuckle()
  expect sorter.touch(300ms, contact(2, 10.0, 10.0, -1.0)) fails InvalidContact { id: 2 }
  expect sorter.tick(260ms) == [:released(first)]
}

test "lifting a held contact's id again doesn't change when it's due" {
  var sorter = with_held_knuckle()
  expect sorter.lift(1) + sorter.lift(1, 30ms) + sorter.lift(1, 100ms) == []
  expect sorter.next_due() == 260ms
  expect sorter.lift(1, 260ms) == [:released(first)]
}

test "held strokes are released in the order of their lifts" {
  var sorter = Sorter()
  finger = contact(1, 50.0, 50.0, 10.0)
  _ = sorter.touch(0ms, finger)
  _ = sorter.touch(10ms, contact(2, 150.0, 50.0, 10.0))
  expect sorter.lift(2, 50ms) + sorter.lift(1, 60ms) == [:lifted(second), :lifted(first)]
  expect sorter.next_due() == 250ms
  var stopped = copy sorter
  expect sorter.touch(300ms, finger)
    == [:released(second), :released(first), :began(StrokeId(2), finger)]
  expect stopped.lift_all() == [:released(second), :released(first)]
  expect stopped.next_due() is none
}

test "held strokes are released as their lifts were reported, however those are stamped" {
  var sorter = Sorter()
  for id, lifted in [70ms, 10ms, 60ms, 50ms] {
    _ = sorter.touch(0s, contact(id, 50.0, 50.0))
    _ = sorter.lift(id, lifted)
  }

  expect sorter.next_due() == 210ms and sorter.tick(210ms) == [:released(second)]
  expect sorter.next_due() == 250ms
  expect sorter.tick(270ms) == [0, 2, 3].map(stroke => Event.released(StrokeId(stroke)))
}

test "a contact's own event comes after the releases of held strokes" {
  var sorter = with_held_knuckle()
  _ = sorter.touch(100ms, knuckle)
  match each(0..4) {
    0 => expect sorter.touch(260ms, knuckle) == [:released(first), :moved(second, knuckle)]
    1 => expect sorter.lift(1, 260ms) == [:released(first), :lifted(second)]
    2 => expect sorter.lift(1, 600ms) == [:released(first), :released(second)]
    else => expect sorter.lift_all() == [:released(first), :released(second)]
  }
}
