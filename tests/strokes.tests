// How strokes begin and end.

import palmrest { InvalidContact, Sorter }
import ./helpers { contact, first, pen_down, second }

test "a finger is forwarded as it lands, moves and lifts" {
  var sorter = Sorter()
  expect sorter.touch(0s, contact(7, 10.0, 10.0)) == [:began(first, contact(7, 10.0, 10.0))]
  expect sorter.touch(0s, contact(7, 12.0, 10.0)) == [:moved(first, contact(7, 12.0, 10.0))]
  expect sorter.lift(7) == [:released(first)]
  expect sorter.lift(7) == []
}

test "a contact id that's used again gets a new stroke" {
  var sorter = Sorter()
  _ = sorter.touch(0s, contact(7, 10.0, 10.0))
  _ = sorter.lift(7)
  expect sorter.touch(0s, contact(7, 10.0, 10.0)) == [:began(second, contact(7, 10.0, 10.0))]
}

test "a report that follows its contact's lift begins a stroke, which is open until the next lift" {
  finger = contact(1, 50.0, 50.0, 10.0)
  var sorter = Sorter(hand: :right)
  _ = sorter.touch(0ms, finger)
  expect sorter.lift(1, 60ms) == [:lifted(first)]
  expect sorter.touch(50ms, finger) == [:began(second, finger)]
  expect sorter.tick(260ms) == [:released(first)] and sorter.next_due() is none
  expect sorter.tick(10s) == []
  expect sorter.lift(1, 10s) == [:released(second)]
}

test "lift_all releases every stroke once" {
  var sorter = Sorter()
  _ = sorter.touch(0s, contact(1, 10.0, 10.0))
  _ = sorter.touch(0s, contact(2, 90.0, 10.0))
  expect sorter.lift_all() == [:released(first), :released(second)]
  expect sorter.lift_all() == []
}

test "lift_all leaves the pen down, unless it's reported as away" {
  patch = contact(1, 200.0, 140.0, 10.0)
  var writing = Sorter(hand: :right)
  _ = writing.pen(0ms, pen_down) + writing.lift_all()
  var away = copy writing
  _ = away.pen(10ms, :away)
  expect writing.touch(510ms, patch) == []
  expect away.touch(510ms, patch) == [:began(first, patch)]
}

test "a palm that stays on the glass through lift_all is judged afresh" {
  eased = contact(1, 200.0, 140.0, 20.0)
  var resting = Sorter(hand: :right)
  expect resting.touch(0ms, contact(1, 200.0, 140.0, 40.0)) == []
  var lifted = copy resting
  expect lifted.lift_all() == []
  expect lifted.touch(20ms, eased) == [:began(first, eased)]
  expect resting.touch(20ms, eased) == []
}

test "a contact with a bad number is refused, and its stroke carries on" {
  var sorter = Sorter()
  _ = sorter.touch(0s, contact(1, 10.0, 10.0))
  bad = each(0.0 / 0.0, F64.infinity(), -F64.infinity())
  expect sorter.touch(0s, contact(1, bad, 10.0)) fails InvalidContact { id: 1 }
  expect sorter.touch(0s, contact(1, 10.0, bad)) fails InvalidContact { id: 1 }
  expect sorter.touch(0s, contact(1, 10.0, 10.0, bad)) fails InvalidContact { id: 1 }
  expect sorter.touch(0s, contact(2, 10.0, 10.0, -1.0)) fails InvalidContact { id: 2 }
  expect sorter.lift_all() == [:released(first)]
}

test "a contact's refusal says what it needs" {
  var sorter = Sorter(hand: :right)
  answer = ("{sorter.touch(0s, contact(7, 10.0, 10.0, -1.0))}") catch refusal { "{refusal}" }
  expect answer == "contact 7 needs a finite position and a finite size of 0 or more"
}

test "a contact that lands as large as a palm is never forwarded" {
  var sorter = Sorter()
  expect sorter.touch(0s, contact(1, 10.0, 10.0, 30.0)) == []
  expect sorter.verdict(1) == :palm
  expect sorter.lift(1) == []
  expect sorter.verdict(1) is none
}

test "a canceled contact stays rejected until it lifts, however it looks later" {
  var sorter = Sorter()
  _ = sorter.touch(0s, contact(1, 10.0, 10.0))
  expect sorter.touch(20ms, contact(1, 10.0, 10.0, 40.0)) == [:canceled(first)]
  expect sorter.touch(each(40ms, 1h), contact(1, 90.0, 10.0)) == []
  expect sorter.lift(1) == []
  expect sorter.touch(2h, contact(1, 90.0, 10.0)) == [:began(second, contact(1, 90.0, 10.0))]
}
