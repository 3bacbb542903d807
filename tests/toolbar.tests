// The pen hand's fingers on a toolbar.

import palmrest { Contact, InvalidToolbar, Pen, Point, Sorter }
import random
import ./helpers { contact, first, pen_down, pen_hover, second, tip }

const top_left = Point { x: 190.0, y: 50.0 }
const top_right = Point { x: 230.0, y: 50.0 }
const bottom_left = Point { x: 190.0, y: 80.0 }
const bottom_right = Point { x: 230.0, y: 80.0 }

const finger: Contact = contact(1, 200.0, 70.0, 10.0)

fn with_toolbar(corner: Point = top_left, opposite: Point = bottom_right) -> Sorter {
  var sorter = Sorter(hand: :right)
  sorter.set_toolbar(corner, opposite)
  sorter
}

// The finger has landed on the toolbar at 0 ms, and been kept as the pen landed at 100 ms.
fn with_finger_and_pen() -> Sorter {
  var sorter = with_toolbar()
  expect sorter.touch(0ms, finger) == [:began(first, finger)]
  expect sorter.pen(100ms, pen_down) == [:pen(pen_down)]
  sorter
}

// The finger has tapped from 0 to 60 ms, and only then has the toolbar been put under it.
fn with_held_tap() -> Sorter {
  var sorter = Sorter(hand: :right)
  _ = sorter.touch(0ms, finger)
  expect sorter.lift(1, 60ms) == [:lifted(first)]
  sorter.set_toolbar(top_left, bottom_right)
  sorter
}

test "a toolbar's edges are inside it, whichever corners are given" {
  (corner, opposite) = each(
    (top_left, bottom_right),
    (bottom_right, top_left),
    (top_right, bottom_left),
    (bottom_left, top_right),
  )
  (x, y, is_inside) = each(
    (190.0, 80.0, true),
    (189.0, 80.0, false),
    (190.0, 81.0, false),
    (230.0, 50.0, true),
    (230.001, 50.0, false),
    (230.0, 49.999, false),
  )

  var sorter = with_toolbar(corner, opposite)
  _ = sorter.pen(0ms, pen_down)
  landing = contact(1, x, y, 10.0)
  expect sorter.touch(50ms, landing) == if is_inside { [:began(first, landing)] } else { [] }
}

test "a toolbar may be a point, or as large as a number can be" {
  far = F64.max_value()
  (corner, opposite) =
    each((finger.at, finger.at), (Point { x: far, y: -far }, Point { x: -far, y: far }))
  var sorter = with_toolbar(corner, opposite)
  _ = sorter.pen(0ms, pen_down)
  expect sorter.touch(50ms, finger) == [:began(first, finger)]
}

test "a toolbar may be a line" {
  var hit = with_toolbar(Point { x: 190.0, y: 70.0 }, Point { x: 230.0, y: 70.0 })
  _ = hit.pen(0ms, pen_down)
  var missed = copy hit
  expect hit.touch(50ms, finger) == [:began(first, finger)]
  expect hit.lift(1, 100ms) == [:released(first)]
  expect missed.touch(50ms, contact(1, 200.0, 71.0, 10.0)) == []
  expect missed.lift(1, 100ms) == []
}

test "a finger that slides off the toolbar is weighed against the pen" {
  var sorter = with_toolbar()
  landing = contact(1, 200.0, 78.0, 10.0)
  expect sorter.touch(0ms, landing) == [:began(first, landing)]
  expect sorter.pen(100ms, pen_down) == [:pen(pen_down)]
  expect sorter.touch(150ms, contact(1, 200.0, 81.0, 10.0)) == [:canceled(first)]
}

test "a contact that rests on the toolbar through its grace period can slide off and draw" {
  (landing, slid) = (contact(1, 200.0, 78.0, 10.0), contact(1, 200.0, 81.0, 10.0))
  var early = with_toolbar()
  _ = early.pen(0ms, pen_down)
  expect early.touch(100ms, landing) == [:began(first, landing)]
  var late = copy early
  expect early.touch(599ms, slid) == [:canceled(first)]
  expect late.touch(600ms, slid) == [:moved(first, slid)]
}

test "a contact on the toolbar is weighed against the pen once it passes 22 mm" {
  var sorter = with_toolbar()
  _ = sorter.pen(0ms, pen_down)
  landing = Contact { ..finger, size: each(22.0, 0.0) }
  expect sorter.touch(50ms, landing) == [:began(first, landing)]
  expect sorter.touch(100ms, Contact { ..finger, size: 23.0 }) == [:canceled(first)]
}

test "a knuckle on the toolbar gets the pen's points if a palm gives it even one" {
  // The last two palms' edges are 54.9 and 55 mm away.
  (x, y, is_clear) =
    each((210.0, 120.0, false), (210.0, 160.0, true), (200.0, 144.9, false), (200.0, 145.0, true))

  var sorter = with_toolbar()
  _ = sorter.touch(0ms, contact(2, x, y, 40.0)) + sorter.pen(50ms, pen_down)
  expect sorter.touch(100ms, finger) == if is_clear { [:began(first, finger)] } else { [] }
}

test "a large neighbor that doesn't look like a palm doesn't let the pen count" {
  var sorter = with_toolbar()
  _ = sorter.touch(0ms, contact(2, 210.0, 90.0, 29.0))
  expect sorter.pen(50ms, pen_down) == [:pen(pen_down), :canceled(first)]
  expect sorter.touch(100ms, finger) == [:began(second, finger)]
}

test "fingers that land together and spread on the toolbar are kept, whatever the pen does" {
  var sorter = with_toolbar()
  _ = sorter.pen(0ms, pen_down)
    + sorter.pen(10ms, each(pen_down, pen_hover, :away, :down(finger.at)))
  for size in [8.0, 22.0] {
    for id in 0..3 {
      _ = sorter.touch(50ms, contact(id, 195.0 + 15.0 * F64(id), 70.0, size))
    }
  }

  for id in 0..3 { expect sorter.verdict(id) is some(:provisional(_)) }
}

test "removing or moving the toolbar counts from the next report" {
  var sorter = with_finger_and_pen()
  if each(true, false) { sorter.remove_toolbar() } else { sorter.set_toolbar(top_left, tip) }
  expect sorter.verdict(1) == :provisional(first)
  expect sorter.pen(110ms, pen_down) == [:pen(pen_down), :canceled(first)]
}

test "a corner that isn't finite is refused, and the toolbar stays" {
  var sorter = with_finger_and_pen()
  number = each(0.0 / 0.0, F64.infinity(), -F64.infinity())
  bad = each(Point { x: number, y: 0.0 }, Point { x: 0.0, y: number })
  good = Point { x: 10.0, y: 10.0 }
  (corner, opposite) = each((bad, good), (good, bad))
  expect sorter.set_toolbar(corner, opposite) fails InvalidToolbar {}
  expect sorter.pen(110ms, pen_down) == [:pen(pen_down)]
}

test "a toolbar's refusal says what it needs" {
  var sorter = Sorter(hand: :right), message = ""
  sorter.set_toolbar(top_left, Point { x: F64.infinity(), y: 80.0 }) catch refusal {
    message = "{refusal}"
  }

  expect message == "a toolbar needs finite corners"
}

test "a toolbar that's put under a held stroke keeps it until it's due" {
  var sorter = with_held_tap()
  expect sorter.pen(130ms, pen_down) == [:pen(pen_down)]
  expect sorter.next_due() == 260ms and sorter.tick(260ms) == [:released(first)]
}

test "a stroke held on the toolbar is canceled by a palm of any id, or once the toolbar goes" {
  var beside_palm = with_held_tap(), removed = with_held_tap()
  _ = beside_palm.pen(100ms, pen_down)
  expect beside_palm.touch(130ms, contact(each(1, 2), 210.0, 120.0, 40.0)) == [:canceled(first)]
  removed.remove_toolbar()
  expect removed.pen(130ms, pen_down) == [:pen(pen_down), :canceled(first)]
}

test "a rejected contact stays rejected on the toolbar, until it lifts" {
  var sorter = with_toolbar()
  outside = contact(1, 200.0, 85.0, 10.0)
  _ = sorter.pen(0ms, pen_down)
  expect sorter.touch(50ms, outside) == []
  expect sorter.touch(60ms, finger) == []
  sorter.set_toolbar(top_left, outside.at)
  expect sorter.touch(70ms, outside) == [] and sorter.lift(1, 80ms) == []
  expect sorter.touch(90ms, outside) == [:began(first, outside)]
}

test "a tap just after a word is released as it lifts, and gives nothing with no toolbar" {
  var sorter = with_toolbar(), plain = Sorter(hand: :right)
  _ = sorter.pen(0ms, pen_down) + sorter.pen(300ms, :away)
  _ = plain.pen(0ms, pen_down) + plain.pen(300ms, :away)
  expect sorter.touch(600ms, finger) == [:began(first, finger)]
  expect sorter.lift(1, 700ms) == [:released(first)] and sorter.next_due() is none
  expect plain.touch(600ms, finger) == [] and plain.lift(1, 700ms) == []
}

test "a lift goes by where the contact was last reported, and the largest that it has been" {
  (from_y, from_size, to_y, is_held) =
    each((81.0, 22.0, 80.0, false), (80.0, 22.0, 81.0, true), (80.0, 22.001, 80.0, true))

  var sorter = with_toolbar()
  _ = sorter.touch(0ms, contact(1, 200.0, from_y, from_size))
  _ = sorter.touch(30ms, contact(1, 200.0, to_y, 10.0))
  expect sorter.lift(1, 60ms) == if is_held { [:lifted(first)] } else { [:released(first)] }
}

test "a lift goes by the toolbar as it is at that moment" {
  var popped_up = Sorter(), removed = with_toolbar()
  _ = popped_up.touch(0ms, finger) + removed.touch(0ms, finger)
  popped_up.set_toolbar(top_left, bottom_right)
  removed.remove_toolbar()
  expect popped_up.lift(1, 60ms) == [:released(first)]
  expect removed.lift(1, 60ms) == [:lifted(first)]
}

// A 40 mm palm has landed at 0 ms, and then the finger at 100 ms.
fn with_palm_at(x: F64, y: F64) -> Sorter {
  var sorter = with_toolbar()
  expect sorter.touch(0ms, contact(2, x, y, 40.0)) == []
  expect sorter.touch(100ms, finger) == [:began(first, finger)]
  sorter
}

test "a knuckle on the toolbar is held if a palm gives it points" {
  var sorter = with_palm_at(210.0, 120.0)
  expect sorter.lift(1, 160ms) == [:lifted(first)] and sorter.next_due() == 360ms
  var no_pen = copy sorter
  expect sorter.pen(200ms, pen_down) == [:pen(pen_down), :canceled(first)]
  expect no_pen.tick(360ms) == [:released(first)]
}

test "a finger on the toolbar is released at once if a palm is too far off to give it points" {
  // The last two palms' edges are 55 and 54.9 mm away.
  (x, y, is_held) = each((210.0, 160.0, false), (200.0, 145.0, false), (200.0, 144.9, true))
  var sorter = with_palm_at(x, y)
  expect sorter.lift(1, 160ms) == if is_held { [:lifted(first)] } else { [:released(first)] }
}

test "a finger on the toolbar isn't held for a lifted palm, for a thumb, or by an untimed lift" {
  var gone = with_palm_at(210.0, 120.0), no_time = with_palm_at(210.0, 120.0)
  expect gone.lift(2, 150ms) + gone.lift(1, 160ms) == [:released(first)]
  expect no_time.lift(1) == [:released(first)]

  var beside_thumb = with_toolbar()
  _ = beside_thumb.touch(0ms, contact(2, 210.0, 120.0, 29.0)) + beside_thumb.touch(100ms, finger)
  expect beside_thumb.lift(1, 160ms) == [:released(second)]
}

test "once the palm has lifted, the pen alone doesn't cancel a stroke that's held on the toolbar" {
  var sorter = with_palm_at(210.0, 120.0)
  expect sorter.lift(1, 160ms) + sorter.lift(2, 170ms) == [:lifted(first)]
  expect sorter.pen(200ms, pen_down) == [:pen(pen_down)]
  expect sorter.tick(360ms) == [:released(first)]
}

test "within 55 mm of a palm's edge, a touch on the toolbar fares as with no toolbar" (seed: u32) {
  var rng = random.new(seed)
  hold = [0s, 50ms, 200ms, 1h][rng.below(4)]
  var plain = Sorter(hand: :right, hold: hold), sorter = Sorter(hand: :right, hold: hold)
  sorter.set_toolbar(top_left, bottom_right)

  // The finger may slide far enough for a flick, and lift after its grace period.
  gap = 20.0 + rng.float() * 34.9
  palm = contact(2, finger.at.x, finger.at.y + gap + 20.0, 40.0)
  slid = contact(1, finger.at.x, finger.at.y + F64(rng.below(11)), 10.0)
  for (time, patch) in [(0ms, palm), (100ms, finger), (110ms, slid)] {
    expect sorter.touch(time, patch) == plain.touch(time, patch)
  }

  lifted = 10ms * rng.between(11, 65)
  expect sorter.lift(1, lifted) == plain.lift(1, lifted)
  expect sorter.next_due() == plain.next_due()
  written = lifted + 10ms * rng.below(25)
  expect sorter.pen(written, pen_down) == plain.pen(written, pen_down)
}
