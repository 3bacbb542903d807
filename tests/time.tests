// The grace period and the clock.

import palmrest { Contact, Event, Point, Sorter, default_grace }
import ./helpers { contact, first, pen_down, pen_hover, rejects_patch, second, with_knuckle }

// The reports that only say that time has passed.
type Way = tick | lift_of_no_contact | lift_of_palm

// A palm rests far from everything else.
fn with_far_palm() -> Sorter {
  var sorter = Sorter()
  _ = sorter.touch(0s, contact(9, 900.0, 900.0, 40.0))
  sorter
}

fn pass_time(edit sorter: Sorter, way: Way, time: Duration) -> List<Event> {
  match way {
    :tick => sorter.tick(time)
    :lift_of_no_contact => sorter.lift(8, time)
    :lift_of_palm => sorter.lift(9, time)
  }
}

// When the grace period ends.

expect default_grace == 500ms

test "a stroke can be taken back until its grace period ends, and not from then on" {
  grace = each(default_grace, 50ms, 1h)
  palm = contact(1, 10.0, 10.0, 40.0)
  var early = Sorter(grace)
  _ = early.touch(7s, contact(1, 10.0, 10.0))
  var late = copy early
  expect early.touch(7s + grace - 1us, palm) == [:canceled(first)]
  expect late.touch(7s + grace, palm) == [:moved(first, palm)]
  expect late.verdict(1) == :finger(first)
  expect late.lift(1) == [:released(first)]
}

test "with no grace period, nothing is taken back" {
  var sorter = Sorter(grace: 0s)
  palm = contact(1, 10.0, 10.0, 40.0)
  _ = sorter.touch(0s, contact(1, 10.0, 10.0))
  expect sorter.touch(0s, palm) == [:moved(first, palm)]
}

test "the pen doesn't take back a stroke whose grace period is over" {
  var sorter = Sorter()
  _ = sorter.touch(0s, contact(1, 190.0, 140.0))
  expect sorter.pen(500ms, pen_down) == [:pen(pen_down)]
  expect sorter.lift(1) == [:released(first)]
}

test "a palm doesn't take back a stroke whose grace period is over" {
  var sorter = Sorter()
  _ = sorter.touch(0s, contact(1, 100.0, 60.0))
  expect sorter.touch(500ms, contact(2, 100.0, 100.0, 40.0)) == []
  expect sorter.lift(1) == [:released(first)]
}

test "a tick or a timed lift ends a grace period, and only the lift by a jump of the clock" {
  way = each(Way.all)
  palm = contact(1, 10.0, 10.0, 40.0)
  var early = with_far_palm()
  _ = early.touch(0s, contact(1, 10.0, 10.0))
  var late = copy early
  sign = each(1, -1)
  expect pass_time(edit early, way, sign * 499ms) == []
  expect pass_time(edit late, way, sign * 500ms) == []
  is_over = sign == 1 or way != :tick
  expect early.verdict(1) == :provisional(first)
  expect late.verdict(1) == if is_over { :finger(first) } else { :provisional(first) }
  expect early.touch(490ms, palm) == [:canceled(first)]
  expect late.touch(490ms, palm) == [if is_over { :moved(first, palm) } else { :canceled(first) }]
}

test "a late report doesn't reopen the grace period" {
  var sorter = Sorter()
  palm = contact(1, 10.0, 10.0, 40.0)
  _ = sorter.touch(0s, contact(1, 10.0, 10.0))
  _ = sorter.pen(505ms, :away)
  expect sorter.touch(495ms, palm) == [:moved(first, palm)]
}

test "a late lift doesn't reopen the grace period" {
  var sorter = with_knuckle()
  _ = sorter.tick(500ms)
  expect sorter.lift(1, 490ms) == [:released(first)]
}

// When the pen is forgotten.

test "a pen that has left is remembered for half a second, however often that's reported" {
  var sorter = Sorter()
  _ = sorter.pen(0s, pen_down)
  _ = sorter.pen(1s, :away)
  _ = sorter.pen(1.4s, :away)
  expect rejects_patch(sorter, 1499ms)
  expect not rejects_patch(sorter, 1.5s)
}

test "a silent pen is forgotten after two seconds, and isn't brought back by leaving" {
  var sorter = Sorter()
  _ = sorter.pen(0s, pen_hover)
  expect rejects_patch(sorter, 1999ms)
  expect not rejects_patch(sorter, 2s)
  _ = sorter.pen(9s, :away)
  expect not rejects_patch(sorter, 9s)
}

test "a silent pen is forgotten after two seconds, even if it was down" {
  finger = contact(1, 190.0, 140.0)
  var early = Sorter()
  _ = early.pen(0s, pen_down)
  var late = copy early
  expect early.touch(1999ms, finger) == []
  expect late.touch(2s, finger) == [:began(first, finger)]
}

test "a tick or a timed lift has a stale pen forgotten" {
  way = each(Way.all)
  finger = contact(1, 10.0, 10.0)
  var early = with_far_palm()
  _ = early.pen(0s, :down(Point { x: 0.0, y: 0.0 }))
  var late = copy early
  expect pass_time(edit early, way, 1999ms) == []
  expect pass_time(edit late, way, 2s) == []
  expect early.touch(1s, finger) == []
  expect late.touch(1s, finger) == [:began(first, finger)]
}

// A clock that jumps or lags.

test "a clock that jumps keeps the strokes in progress, and doesn't spoil later ones" {
  var sorter = Sorter()
  palm = contact(1, 10.0, 10.0, 40.0)
  _ = sorter.touch(1h, contact(1, 10.0, 10.0))
  expect sorter.touch(each(0s, 1_000_000h), palm) == [:moved(first, palm)]
  _ = sorter.touch(2h, contact(2, 200.0, 10.0))
  expect sorter.touch(2h + 10ms, contact(2, 200.0, 10.0, 40.0)) == [:canceled(second)]
}

test "a pen report that lags a landing by a whole grace period ends that period" {
  palm = contact(1, 10.0, 10.0, 40.0)
  var nearly = Sorter(grace: 50ms)
  _ = nearly.touch(1s, contact(1, 10.0, 10.0))
  var wholly = copy nearly
  _ = nearly.pen(1s - 50ms + 1us, :away)
  _ = wholly.pen(1s - 50ms, :away)
  expect nearly.touch(1.01s, palm) == [:canceled(first)]
  expect wholly.touch(1.01s, palm) == [:moved(first, palm)]
}

test "a pen report counts if it's stamped just after the contact, and not if it's far ahead" {
  var sorter = Sorter()
  _ = sorter.pen(1h, pen_hover)
  expect rejects_patch(sorter, 1h - 10ms)
  expect not rejects_patch(sorter, 0s)
}

test "a pen that has left isn't down, even if the clock was set back as it left" {
  finger = contact(1, 190.0, 140.0)
  var sorter = Sorter()
  _ = sorter.pen(10s, pen_down)
  _ = sorter.pen(0s, :away)
  expect sorter.touch(9s, finger) == [:began(first, finger)]
}

test "a pen that's long gone doesn't come back when a clock that was set back comes round" {
  finger = contact(1, 190.0, 140.0)
  var sorter = Sorter(hand: :right)
  _ = sorter.pen(10s, pen_down)
  if each(true, false) { _ = sorter.pen(10s, :away) }
  for tap in 0..13 {
    expect sorter.touch(tap * 1s, finger) is [:began(_, _)]
    _ = sorter.lift(1)
  }
}

// A timer that fires late.

const heel: Contact = contact(2, 200.0, 140.0, 10.0)

// A tap was due at 260 ms, but the application stalled, and a hand has landed since.
fn after_stall() -> Sorter {
  var sorter = Sorter(hand: :right)
  _ = sorter.touch(0ms, contact(1, 50.0, 50.0, 10.0)) + sorter.lift(1, 60ms)
  expect sorter.touch(760ms, heel) == [:released(first), :began(second, heel)]
  sorter
}

test "a late timer doesn't let a palm draw" {
  var sorter = after_stall()
  expect sorter.tick(260ms) == [] and sorter.verdict(2) == :provisional(second)
  expect sorter.touch(780ms, Contact { ..heel, size: 40.0 }) == [:canceled(second)]
}

test "a late timer doesn't release a later stroke" {
  var sorter = after_stall()
  expect sorter.lift(2, 800ms) == [:lifted(second)]
  expect sorter.tick(260ms) == []
  expect sorter.pen(850ms, pen_down) == [:pen(pen_down), :canceled(second)]
}

test "a late timer doesn't have the pen forgotten, though a lift with its time does" {
  way = each(Way.tick, :lift_of_no_contact)
  patch = Contact { ..heel, id: 1 }
  var sorter = Sorter(hand: :right)
  _ = sorter.pen(700ms, pen_down) + sorter.pen(760ms, :away)
  expect pass_time(edit sorter, way, 260ms) == []
  expect sorter.touch(780ms, patch) == if way == :tick { [] } else { [:began(first, patch)] }
}
