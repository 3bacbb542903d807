// Finger-sized contacts, which have never been over 22 mm, and the gestures that they make.

import palmrest { Contact, ContactId, Event, Pen, Point, Sorter, StrokeId }
import ./helpers { contact, first, pen_down, second, third }

const three_released: List<Event> = [:released(first), :released(second), :released(third)]
const three_canceled: List<Event> = [:canceled(first), :canceled(second), :canceled(third)]

fn one_of_three(id: ContactId, size: F64) -> Contact {
  contact(id, 83.0 + F64(id) * 17.0, 100.0, size)
}

// Three fingers land lightly and spread. Each report has to be forwarded.
fn press_three(edit sorter: Sorter, landed: Duration = 0ms) {
  for id in 1..=3 {
    finger = one_of_three(id, 3.0)
    expect sorter.touch(landed, finger) == [:began(StrokeId(id - 1), finger)]
  }

  for id in 1..=3 {
    finger = one_of_three(id, 15.0)
    expect sorter.touch(landed + 50ms, finger) == [:moved(StrokeId(id - 1), finger)]
  }
}

fn lift_three(edit sorter: Sorter) -> List<Event> {
  sorter.lift(1) + sorter.lift(2) + sorter.lift(3)
}

test "three fingers that spread as they press are kept" {
  var sorter = Sorter()
  press_three(edit sorter)
  expect lift_three(edit sorter) == three_released
}

test "three fingers that spread are kept while the pen hovers far off" {
  var sorter = Sorter()
  _ = sorter.pen(0ms, :hover(Point { x: 500.0, y: 100.0 }))
  press_three(edit sorter)
  expect lift_three(edit sorter) == three_released
}

test "three fingers that spread are kept while a palm rests far off" {
  var sorter = Sorter()
  expect sorter.touch(0ms, contact(4, 400.0, 100.0, 40.0)) == []
  press_three(edit sorter)
  expect lift_three(edit sorter) == three_released
}

test "a tap of three fingertips is kept, even at the edge of the pen's reach" {
  var sorter = Sorter()

  // A finger can only be rejected if something is near, such as this pen at its reach's edge.
  if each(false, true) { _ = sorter.pen(0s, :hover(Point { x: 17.0, y: -100.0 })) }
  for id in 0..3 { _ = sorter.touch(0s, contact(id, F64(id) * 17.0, 50.0, 0.0)) }
  for id in 0..3 {
    _ = sorter.touch(10ms, contact(id, F64(id) * 17.0, 50.0, 12.0))
  }

  expect sorter.lift_all().count(event => event is :released(_)) == 3
}

test "three finger-sized patches are taken back if the pen comes down near them in time" {
  pen = Pen.down(Point { x: 60.0, y: 60.0 })
  var early = Sorter()
  press_three(edit early)
  var late = copy early
  expect early.pen(200ms, pen) == [Event.pen(pen)] + three_canceled
  expect late.pen(500ms, pen) == [:pen(pen)]
  expect lift_three(edit late) == three_released
}

test "three finger-sized patches are taken back when one of them becomes a palm" {
  var sorter = Sorter()
  press_three(edit sorter)
  expect sorter.touch(100ms, one_of_three(2, 30.0)) == three_canceled
}

// A thumb, which is contact 1, and then a finger have landed.
fn begin_pinch() -> Sorter {
  (thumb, finger) = (contact(1, 110.0, 120.0, 9.0), contact(2, 130.0, 100.0, 11.0))
  var sorter = Sorter()
  expect sorter.touch(0ms, thumb) == [:began(first, thumb)]
  expect sorter.touch(20ms, finger) == [:began(second, finger)]
  sorter
}

test "a pinch is kept if its thumb spreads to 22 mm or less" {
  thumb = contact(1, 110.0, 120.0, each(20.0, 22.0))
  var sorter = begin_pinch()
  expect sorter.touch(70ms, thumb) == [:moved(first, thumb)]
  expect sorter.lift(1) + sorter.lift(2) == [:released(first), :released(second)]
}

test "a pinch is taken back at the report in which its thumb spreads past 22 mm" {
  thumb = contact(1, 110.0, 120.0, each(22.001, 22.5))
  var sorter = begin_pinch()
  expect sorter.touch(70ms, thumb) == [:canceled(first), :canceled(second)]
  expect sorter.lift(1) + sorter.lift(2) == []
}

test "a thumb that spreads to 22 mm neither counts against a finger nor teaches the hand" {
  (light, pressed) = (contact(1, 50.0, 50.0, 8.0), contact(1, 50.0, 50.0, 22.0))
  finger = contact(2, 75.0, 50.0, 10.0)
  var sorter = Sorter()
  expect sorter.touch(0ms, light) == [:began(first, light)]
  expect sorter.touch(50ms, pressed) == [:moved(first, pressed)]
  expect sorter.touch(1s, finger) == [:began(second, finger)]
  expect sorter.lift(2) == [:released(second)]
  for time in [2s, 2.1s, 2.2s] {
    _ = sorter.pen(time, :down(Point { x: 120.0, y: 40.0 }))
    _ = sorter.pen(time + 50ms, :away)
  }

  expect sorter.hand() is none
  expect sorter.lift(1) == [:released(first)]
}

// Whether a thumb at the origin is kept as it spreads from 8 to 22 mm, which is worth 46 points.
fn keeps_thumb(take sorter: Sorter) -> Bool {
  _ = sorter.touch(1s, contact(1, 0.0, 0.0, 8.0))
  _ = sorter.touch(1.05s, contact(1, 0.0, 0.0, 22.0))
  sorter.lift(1) is [:released(_)]
}

fn keeps_thumb_with_pen_at(x: F64, y: F64) -> Bool {
  var sorter = Sorter()
  _ = sorter.pen(1s, :down(Point { x, y }))
  keeps_thumb(sorter)
}

// It takes 54 points from the pen, or from a palm, to make up the rest.
test keeps_thumb_with_pen_at {
  160.0, 0.0 => true
  159.9, 0.0 => true
  133.6, 0.0 => true
  133.4, 0.0 => false
  0.0, 80.0  => true
  0.0, 79.5  => true
  0.0, 58.5  => true
  0.0, 58.3  => false
}

fn keeps_thumb_off_palm(gap: F64) -> Bool {
  var sorter = Sorter()
  _ = sorter.touch(0s, contact(2, 20.0 + gap, 0.0, 40.0))
  keeps_thumb(sorter)
}

test keeps_thumb_off_palm {
  55.0 => true
  54.9 => true
  39.2 => true
  39.0 => false
}

test "a thumb isn't taken back for a pen that was near it before it spread" {
  var sorter = Sorter()
  _ = sorter.pen(0ms, :hover(Point { x: 50.0, y: 0.0 }))
  _ = sorter.touch(0ms, contact(1, 0.0, 0.0, 8.0))
  _ = sorter.pen(20ms, :hover(Point { x: 200.0, y: 0.0 }))
  _ = sorter.touch(50ms, contact(1, 0.0, 0.0, 22.0))
  expect sorter.lift(1) == [:released(first)]
}

test "a thumb that's over 22 mm but isn't a palm doesn't get spreading fingers rejected" {
  thumb = contact(4, 117.0, 125.0, 24.0)
  var sorter = Sorter()
  _ = sorter.touch(0s, thumb)
  for id in 1..=3 { _ = sorter.touch(1s, one_of_three(id, 3.0)) }
  for id in 1..=3 { _ = sorter.touch(1.05s, one_of_three(id, 15.0)) }
  expect sorter.lift_all().count(event => event is :released(_)) == 4
}

test "a gesture may have ten fingers" {
  var sorter = Sorter()
  for id in 0..10 {
    finger = contact(id, F64(id) * 20.0, 100.0, 10.0)
    expect sorter.touch(0ms, finger) == [:began(StrokeId(id), finger)]
  }

  for id in 0..10 { expect sorter.lift(id) == [:released(StrokeId(id))] }
}

test "the free hand's finger may spread to 22 mm while the pen writes, and no further" {
  var sorter = Sorter(hand: :right)
  _ = sorter.pen(0ms, pen_down)
  light = contact(1, 60.0, 100.0, 3.0)
  expect sorter.touch(400ms, light) == [:began(first, light)]
  for (time, size) in [(450ms, 15.0), (460ms, 22.0)] {
    pressed = Contact { ..light, size }
    expect sorter.touch(time, pressed) == [:moved(first, pressed)]
  }

  expect sorter.touch(470ms, Contact { ..light, size: 23.0 }) == [:canceled(first)]
}

test "three of the free hand's fingers may spread just after the pen leaves" {
  var sorter = Sorter(hand: :right)
  _ = sorter.pen(0ms, :down(Point { x: 250.0, y: 100.0 })) + sorter.pen(10ms, :away)
  press_three(edit sorter, 400ms)
  expect lift_three(edit sorter) == three_released
}
