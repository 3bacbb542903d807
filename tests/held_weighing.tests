// How a held stroke is weighed, and what it no longer counts for.

import palmrest { Event, Pen, Point, Sorter, StrokeId }
import ./helpers {
  contact, first, knuckle, pen_down, pen_hover, second, third, with_held_knuckle, with_knuckle,
}

const to_its_right: Pen = :down(Point { x: 230.0, y: 90.0 })

test "the pen cancels a held stroke, but not once it's due" {
  var early = with_held_knuckle(), late = with_held_knuckle()
  expect early.pen(each(130ms, 259ms), pen_down) == [:pen(pen_down), :canceled(first)]
  expect early.next_due() is none and early.tick(260ms) == []
  expect late.pen(each(260ms, -500ms), pen_down) == [:pen(pen_down), :released(first)]
}

test "the pen cancels a held stroke, but not once its grace period is over" {
  var early = with_knuckle()
  expect early.lift(1, 400ms) == [:lifted(first)]
  var late = copy early
  expect early.pen(499ms, pen_down) == [:pen(pen_down), :canceled(first)]
  expect late.pen(500ms, pen_down) == [:pen(pen_down), :released(first)]
}

test "a held stroke on the free side of the pen is kept, once the hand is known" {
  var unknown = with_held_knuckle(), known = with_held_knuckle(Sorter(hand: :right))
  expect unknown.pen(130ms, to_its_right) == [:pen(to_its_right), :canceled(first)]
  expect known.pen(130ms, to_its_right) == [:pen(to_its_right)]
  expect known.tick(260ms) == [:released(first)]
}

test "a contact that spreads into a palm cancels a held stroke, even if it has the same id" {
  var sorter = with_held_knuckle()
  id = each(1, 2)
  heel = contact(id, 200.0, 140.0, 10.0)
  expect sorter.touch(100ms, heel) == [:began(second, heel)]
  expect sorter.touch(160ms, contact(id, 200.0, 140.0, 30.0))
    == [:canceled(first), :canceled(second)]
  expect sorter.lift(id, 900ms) == []
}

test "a contact that lands as a palm cancels a held stroke, but not once that's due" {
  var early = with_held_knuckle(), late = with_held_knuckle()
  palm = contact(each(1, 2), 200.0, 140.0, 30.0)
  expect early.touch(259ms, palm) == [:canceled(first)]
  expect late.touch(260ms, palm) == [:released(first)]
}

test "a new contact with the same id counts as one that landed with the held one" {
  var sorter = with_held_knuckle()
  _ = sorter.touch(70ms, contact(1, 165.0, 115.0))
  _ = sorter.touch(70ms, contact(2, 215.0, 115.0))
  expect sorter.pen(80ms, pen_hover) == [:pen(pen_hover), :canceled(first)]
}

test "held contacts give no points to each other, or to one on the glass" {
  hover: Pen = :hover(Point { x: 60.0, y: 60.0 })
  var lifted = Sorter()
  _ = lifted.touch(0ms, contact(1, 100.0, 100.0, 10.0))
  _ = lifted.touch(0ms, contact(2, 117.0, 100.0, 10.0))
  var resting = copy lifted
  _ = lifted.lift(1, 50ms) + lifted.lift(2, 50ms)
  _ = lifted.touch(100ms, contact(3, 110.0, 115.0, 10.0))
  _ = resting.touch(100ms, contact(3, 110.0, 115.0, 10.0))
  expect lifted.pen(120ms, hover) == [:pen(hover)]
  expect lifted.tick(250ms) == [:released(first), :released(second)]
  expect resting.pen(120ms, hover)
    == [:pen(hover), :canceled(first), :canceled(second), :canceled(third)]
}

test "a double tap beside a hovering pen is kept" {
  var sorter = with_held_knuckle()
  expect sorter.pen(70ms, pen_hover) == [:pen(pen_hover)]
  expect sorter.touch(120ms, knuckle) == [:began(second, knuckle)]
  expect sorter.lift(1, 180ms) == [:lifted(second)]
  expect sorter.tick(380ms) == [:released(first), :released(second)]
}

test "a held stroke is weighed where it was last reported" {
  // It lands 115 mm from where the pen will, which is too far, and slides to 110 mm.
  pen: Pen = :down(Point { x: 305.0, y: 115.0 })
  var still = with_held_knuckle(), slid = with_knuckle()
  _ = slid.touch(40ms, contact(1, 195.0, 115.0, 11.0))
  _ = slid.lift(1, 60ms)
  expect still.pen(130ms, pen) == [:pen(pen)]
  expect slid.pen(130ms, pen) == [:pen(pen), :canceled(first)]
}

test "held strokes are released, and then canceled, before any on the glass is canceled" {
  var sorter = Sorter()
  for id in 0..4 { _ = sorter.touch(0ms, contact(id, 190.0, 115.0)) }
  _ = sorter.lift(2, 90ms) + sorter.lift(1, 80ms) + sorter.lift(3, 10ms)
  canceled = [2, 1, 0].map(stroke => Event.canceled(StrokeId(stroke)))
  expect sorter.pen(210ms, pen_down) == [Event.pen(pen_down), :released(StrokeId(3))] + canceled
}

test "the pen cancels a held knuckle that slipped" {
  var sorter = with_knuckle()
  _ = sorter.touch(40ms, contact(1, 193.0, 115.0, 8.0))
  expect sorter.lift(1, 60ms) == [:lifted(first)]
  expect sorter.pen(130ms, pen_down) == [:pen(pen_down), :canceled(first)]
}
