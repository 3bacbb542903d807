// What a report of the time alone does, and a timed lift of any id.

import palmrest { Contact, Event, Pen, Point, Sorter }
import ./helpers { contact, first, pen_down, second }

type Way = tick | lift_of_no_contact | lift_of_palm

// A palm rests far from everything else.
fn with_far_palm() -> Sorter {
  var sorter = Sorter()
  _ = sorter.touch(0s, contact(9, 900.0, 900.0, 40.0))
  sorter
}

fn pass_time(edit sorter: Sorter, way: Way, time: Duration) -> List<Event> {
  match way {
    :tick => sorter.tick(time)
    :lift_of_no_contact => sorter.lift(8, time)
    :lift_of_palm => sorter.lift(9, time)
  }
}

test "a tick or a timed lift ends a grace period, and only the lift by a jump of the clock" {
  way = each(Way.all)
  palm = contact(1, 10.0, 10.0, 40.0)
  var early = with_far_palm()
  _ = early.touch(0s, contact(1, 10.0, 10.0))
  var late = copy early
  sign = each(1, -1)
  expect pass_time(edit early, way, sign * 499ms) == []
  expect pass_time(edit late, way, sign * 500ms) == []
  is_over = sign == 1 or way != :tick
  expect early.verdict(1) == :provisional(first)
  expect late.verdict(1) == if is_over { :finger(first) } else { :provisional(first) }
  expect early.touch(490ms, palm) == [:canceled(first)]
  expect late.touch(490ms, palm) == [if is_over { :moved(first, palm) } else { :canceled(first) }]
}

test "a tick or a timed lift has a stale pen forgotten" {
  way = each(Way.all)
  finger = contact(1, 10.0, 10.0)
  var early = with_far_palm()
  _ = early.pen(0s, :down(Point { x: 0.0, y: 0.0 }))
  var late = copy early
  expect pass_time(edit early, way, 1999ms) == []
  expect pass_time(edit late, way, 2s) == []
  expect early.touch(1s, finger) == []
  expect late.touch(1s, finger) == [:began(first, finger)]
}

const heel: Contact = contact(2, 200.0, 140.0, 10.0)

// A tap was due at 260 ms, but the application stalled, and a hand has landed since.
fn after_stall() -> Sorter {
  var sorter = Sorter(hand: :right)
  _ = sorter.touch(0ms, contact(1, 50.0, 50.0, 10.0)) + sorter.lift(1, 60ms)
  expect sorter.touch(760ms, heel) == [:released(first), :began(second, heel)]
  sorter
}

test "a late timer doesn't let a palm draw" {
  var sorter = after_stall()
  expect sorter.tick(260ms) == [] and sorter.verdict(2) == :provisional(second)
  expect sorter.touch(780ms, Contact { ..heel, size: 40.0 }) == [:canceled(second)]
}

test "a late timer doesn't release a later stroke" {
  var sorter = after_stall()
  expect sorter.lift(2, 800ms) == [:lifted(second)]
  expect sorter.tick(260ms) == []
  expect sorter.pen(850ms, pen_down) == [:pen(pen_down), :canceled(second)]
}

test "a late timer doesn't have the pen forgotten, though a lift with its time does" {
  way = each(Way.tick, :lift_of_no_contact)
  patch = Contact { ..heel, id: 1 }
  var sorter = Sorter(hand: :right)
  _ = sorter.pen(700ms, pen_down) + sorter.pen(760ms, :away)
  expect pass_time(edit sorter, way, 260ms) == []
  expect sorter.touch(780ms, patch) == if way == :tick { [] } else { [:began(first, patch)] }
}
