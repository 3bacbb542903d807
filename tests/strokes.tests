// How strokes begin and end.

import palmrest { Event, InvalidContact, Pen, Sorter, default_grace }
import ./helpers { contact, first, pen_down, second }

test "a finger is forwarded as it lands, moves and lifts" {
  var sorter = Sorter()
  expect sorter.touch(0s, contact(7, 10.0, 10.0)) == [:began(first, contact(7, 10.0, 10.0))]
  expect sorter.touch(0s, contact(7, 12.0, 10.0)) == [:moved(first, contact(7, 12.0, 10.0))]
  expect sorter.lift(7) == [:released(first)]
  expect sorter.lift(7) == []
}

test "a contact id that's used again gets a new stroke" {
  var sorter = Sorter()
  _ = sorter.touch(0s, contact(7, 10.0, 10.0))
  _ = sorter.lift(7)
  expect sorter.touch(0s, contact(7, 10.0, 10.0)) == [:began(second, contact(7, 10.0, 10.0))]
}

test "a report that follows its contact's lift begins a stroke, which is open until the next lift" {
  finger = contact(1, 50.0, 50.0, 10.0)
  var sorter = Sorter(hand: :right)
  _ = sorter.touch(0ms, finger)
  expect sorter.lift(1, 60ms) == [:lifted(first)]
  expect sorter.touch(50ms, finger) == [:began(second, finger)]
  expect sorter.tick(260ms) == [:released(first)] and sorter.next_due() is none
  expect sorter.tick(10s) == []
  expect sorter.lift(1, 10s) == [:released(second)]
}

test "lift_all releases every stroke once" {
  var sorter = Sorter()
  _ = sorter.touch(0s, contact(1, 10.0, 10.0))
  _ = sorter.touch(0s, contact(2, 90.0, 10.0))
  expect sorter.lift_all() == [:released(first), :released(second)]
  expect sorter.lift_all() == []
}

test "lift_all leaves the pen down, unless it's reported as away" {
  patch = contact(1, 200.0, 140.0, 10.0)
  var writing = Sorter(hand: :right)
  _ = writing.pen(0ms, pen_down) + writing.lift_all()
  var away = copy writing
  _ = away.pen(10ms, :away)
  expect writing.touch(510ms, patch) == []
  expect away.touch(510ms, patch) == [:began(first, patch)]
}

test "a palm that stays on the glass through lift_all is judged afresh" {
  eased = contact(1, 200.0, 140.0, 20.0)
  var resting = Sorter(hand: :right)
  expect resting.touch(0ms, contact(1, 200.0, 140.0, 40.0)) == []
  var lifted = copy resting
  expect lifted.lift_all() == []
  expect lifted.touch(20ms, eased) == [:began(first, eased)]
  expect resting.touch(20ms, eased) == []
}

test "the pen is forwarded as it is" (pen: Pen) {
  var sorter = Sorter()
  expect "{sorter.pen(0s, pen)}" == "{[Event.pen(pen)]}"  // As text, since a NaN equals nothing.
}

test "a contact with a bad number is refused, and its stroke carries on" {
  var sorter = Sorter()
  _ = sorter.touch(0s, contact(1, 10.0, 10.0))
  bad = each(0.0 / 0.0, F64.infinity(), -F64.infinity())
  expect sorter.touch(0s, contact(1, bad, 10.0)) fails InvalidContact { id: 1 }
  expect sorter.touch(0s, contact(1, 10.0, bad)) fails InvalidContact { id: 1 }
  expect sorter.touch(0s, contact(1, 10.0, 10.0, bad)) fails InvalidContact { id: 1 }
  expect sorter.touch(0s, contact(2, 10.0, 10.0, -1.0)) fails InvalidContact { id: 2 }
  expect sorter.lift_all() == [:released(first)]
}

test "a contact's refusal says what it needs" {
  var sorter = Sorter(hand: :right)
  answer = ("{sorter.touch(0s, contact(7, 10.0, 10.0, -1.0))}") catch refusal { "{refusal}" }
  expect answer == "contact 7 needs a finite position and a finite size of 0 or more"
}

test "a contact that lands as large as a palm is never forwarded" {
  var sorter = Sorter()
  expect sorter.touch(0s, contact(1, 10.0, 10.0, 30.0)) == []
  expect sorter.verdict(1) == :palm
  expect sorter.lift(1) == []
  expect sorter.verdict(1) is none
}

test "a canceled contact stays rejected until it lifts, however it looks later" {
  var sorter = Sorter()
  _ = sorter.touch(0s, contact(1, 10.0, 10.0))
  expect sorter.touch(20ms, contact(1, 10.0, 10.0, 40.0)) == [:canceled(first)]
  expect sorter.touch(each(40ms, 1h), contact(1, 90.0, 10.0)) == []
  expect sorter.lift(1) == []
  expect sorter.touch(2h, contact(1, 90.0, 10.0)) == [:began(second, contact(1, 90.0, 10.0))]
}

test "a stroke can be taken back until its grace period ends, and not from then on" {
  grace = each(default_grace, 50ms, 1h)
  palm = contact(1, 10.0, 10.0, 40.0)
  var early = Sorter(grace)
  _ = early.touch(7s, contact(1, 10.0, 10.0))
  var late = copy early
  expect early.touch(7s + grace - 1us, palm) == [:canceled(first)]
  expect late.touch(7s + grace, palm) == [:moved(first, palm)]
  expect late.verdict(1) == :finger(first)
  expect late.lift(1) == [:released(first)]
}

expect default_grace == 500ms

test "with no grace period, nothing is taken back" {
  var sorter = Sorter(grace: 0s)
  palm = contact(1, 10.0, 10.0, 40.0)
  _ = sorter.touch(0s, contact(1, 10.0, 10.0))
  expect sorter.touch(0s, palm) == [:moved(first, palm)]
}

test "a late report doesn't reopen the grace period" {
  var sorter = Sorter()
  palm = contact(1, 10.0, 10.0, 40.0)
  _ = sorter.touch(0s, contact(1, 10.0, 10.0))
  _ = sorter.pen(505ms, :away)
  expect sorter.touch(495ms, palm) == [:moved(first, palm)]
}

test "a clock that jumps keeps the strokes in progress, and doesn't spoil later ones" {
  var sorter = Sorter()
  palm = contact(1, 10.0, 10.0, 40.0)
  _ = sorter.touch(1h, contact(1, 10.0, 10.0))
  expect sorter.touch(each(0s, 1_000_000h), palm) == [:moved(first, palm)]
  _ = sorter.touch(2h, contact(2, 200.0, 10.0))
  expect sorter.touch(2h + 10ms, contact(2, 200.0, 10.0, 40.0)) == [:canceled(second)]
}

test "a pen report that lags a landing by a whole grace period ends that period" {
  palm = contact(1, 10.0, 10.0, 40.0)
  var nearly = Sorter(grace: 50ms)
  _ = nearly.touch(1s, contact(1, 10.0, 10.0))
  var wholly = copy nearly
  _ = nearly.pen(1s - 50ms + 1us, :away)
  _ = wholly.pen(1s - 50ms, :away)
  expect nearly.touch(1.01s, palm) == [:canceled(first)]
  expect wholly.touch(1.01s, palm) == [:moved(first, palm)]
}
