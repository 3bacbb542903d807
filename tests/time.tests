// What a report of the time alone does, and a timed lift of any id.

import palmrest { Event, Point, Sorter }
import ./helpers { contact, first }

type Way = tick | lift_of_no_contact | lift_of_palm

// A palm rests far from everything else.
fn with_far_palm() -> Sorter {
  var sorter = Sorter()
  _ = sorter.touch(0s, contact(9, 900.0, 900.0, 40.0))
  sorter
}

fn pass_time(edit sorter: Sorter, way: Way, time: Duration) -> List<Event> {
  match way {
    :tick => sorter.tick(time)
    :lift_of_no_contact => sorter.lift(8, time)
    :lift_of_palm => sorter.lift(9, time)
  }
}

test "a tick or a timed lift ends a grace period, even by a jump of the clock" {
  way = each(Way.all)
  palm = contact(1, 10.0, 10.0, 40.0)
  var early = with_far_palm()
  _ = early.touch(0s, contact(1, 10.0, 10.0))
  var late = copy early
  sign = each(1, -1)
  expect pass_time(edit early, way, sign * 499ms) == []
  expect pass_time(edit late, way, sign * 500ms) == []
  expect early.verdict(1) == :provisional(first) and late.verdict(1) == :finger(first)
  expect early.touch(490ms, palm) == [:canceled(first)]
  expect late.touch(490ms, palm) == [:moved(first, palm)]
}

test "a tick or a timed lift has a stale pen forgotten" {
  way = each(Way.all)
  finger = contact(1, 10.0, 10.0)
  var early = with_far_palm()
  _ = early.pen(0s, :down(Point { x: 0.0, y: 0.0 }))
  var late = copy early
  expect pass_time(edit early, way, 1999ms) == []
  expect pass_time(edit late, way, 2s) == []
  expect early.touch(1s, finger) == []
  expect late.touch(1s, finger) == [:began(first, finger)]
}
