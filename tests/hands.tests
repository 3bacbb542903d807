// Learning which hand writes, and what that changes.

import palmrest { Contact, Hand, Point, Sorter }
import ./helpers { contact, first, pen_down, pen_hover, press_thumb, tip }

fn other(hand: Hand) -> Hand {
  if hand == :left { :right } else { :left }
}

fn on_side(side: Hand, size: F64, id: Int = 1) -> Contact {
  contact(id, if side == :left { 105.0 } else { 195.0 }, 140.0, size)
}

// Writes some strokes with these contacts resting, and lifts them.
fn write(edit sorter: Sorter, resting: [Contact], strokes: Int) {
  for patch in resting { _ = sorter.touch(0s, patch) }
  for _ in 0..strokes {
    for _ in 0..20 { _ = sorter.pen(0s, pen_down) }
    _ = sorter.pen(0s, pen_hover)
  }

  _ = sorter.lift_all()
}

test "the hand is learned in three strokes" {
  hand = each(Hand.all)
  var sorter = Sorter()
  write(edit sorter, [on_side(hand, 40.0)], strokes: 2)
  expect sorter.hand() is none
  write(edit sorter, [on_side(hand, 40.0)], strokes: 1)
  expect sorter.hand() == hand
}

test "a new writer's hand is learned in eight strokes, however long the last one wrote" {
  hand = each(Hand.all)
  var sorter = Sorter()
  write(edit sorter, [on_side(hand, 40.0)], strokes: 100)
  write(edit sorter, [on_side(other(hand), 40.0)], strokes: 2)
  expect sorter.hand() == hand
  write(edit sorter, [on_side(other(hand), 40.0)], strokes: 5)
  expect sorter.hand() is none
  write(edit sorter, [on_side(other(hand), 40.0)], strokes: 1)
  expect sorter.hand() == other(hand)
}

test "a hand that's given at the start can be unlearned" {
  var sorter = Sorter(hand: :left)
  expect sorter.hand() == :left
  write(edit sorter, [on_side(:right, 40.0)], strokes: 8)
  expect sorter.hand() == :right
}

test "a fingertip, a distant palm or one straight below the tip teaches nothing" {
  patch = each(on_side(:left, 9.0), contact(1, -20.0, 140.0, 40.0), contact(1, 155.0, 140.0, 40.0))
  var sorter = Sorter()
  write(edit sorter, [patch], strokes: 10)
  expect sorter.hand() is none
}

test "with both hands resting, even the nearer one teaches nothing" {
  var sorter = Sorter()
  write(edit sorter, [contact(2, 60.0, 140.0, 60.0), on_side(:right, 40.0)], strokes: 3)
  expect sorter.hand() is none
}

test "a palm beside the tip teaches unless one straight below it is nearer" {
  (y, hand) = each((150.0, none), (160.0, some(Hand.right)))
  var sorter = Sorter()
  write(edit sorter, [contact(2, tip.x, y, 60.0), on_side(:right, 40.0)], strokes: 3)
  expect sorter.hand() == hand
}

test "a palm that lands partway through a pen stroke teaches the hand" {
  var sorter = Sorter()
  for _ in 0..3 {
    _ = sorter.pen(0s, pen_down)
    write(edit sorter, [on_side(:left, 40.0)], strokes: 1)
  }

  expect sorter.hand() == :left
}

test "once the hand is learned, hovering is enough to reject a small patch on its side" {
  hand = each(Hand.all)
  var sorter = Sorter()
  write(edit sorter, [on_side(hand, 40.0)], strokes: 3)
  expect sorter.touch(10ms, on_side(hand, 9.0)) == []
}

test "once the hand is learned, the other hand's finger works beside a pen that's writing" {
  hand = each(Hand.all)
  var sorter = Sorter()
  write(edit sorter, [on_side(hand, 40.0)], strokes: 3)
  _ = sorter.pen(0s, pen_down)
  expect sorter.touch(10ms, on_side(other(hand), 9.0)) is [:began(_, _)]
}

test "a small patch just to the free side of the tip can draw, if the hand is known" {
  var known = Sorter(hand: :right), unknown = Sorter()
  _ = known.pen(0ms, pen_down) + unknown.pen(0ms, pen_down)
  var in_line = copy known
  patch = contact(1, 149.0, 130.0, 10.0)
  expect known.touch(50ms, patch) == [:began(first, patch)]
  expect in_line.touch(50ms, contact(1, 150.0, 130.0, 10.0)) == []
  expect unknown.touch(50ms, patch) == []
}

test "a broad finger of the free hand needs the belief's fifth step, however lightly it lands" {
  strokes = each(4, 5)
  var sorter = Sorter()
  write(edit sorter, [on_side(:right, 40.0)], strokes)
  _ = sorter.pen(0s, pen_down)
  for size in [each(3.0, 21.3), 21.3] { _ = sorter.touch(10ms, on_side(:left, size)) }
  expect (sorter.verdict(1) == :palm) == (strokes == 4)
}

// What a palm teaches when it rests this far to the right of the tip, and toward the writer.
fn taught_by_palm(across: F64, down: F64) -> Hand? {
  var sorter = Sorter()
  write(edit sorter, [contact(1, tip.x + across, tip.y + down, 40.0)], strokes: 3)
  sorter.hand()
}

test taught_by_palm {
  10.0, 50.0  => :right
  9.9, 50.0   => none
  -9.9, 50.0  => none
  -10.0, 50.0 => :left
  110.0, 0.0  => :right
  110.1, 0.0  => none
  -66.0, 88.0 => :left
  -66.0, 88.1 => none
  50.0, -40.0 => :right
  50.0, -40.1 => none
}

test "a palm that has slid teaches the side where it is now" {
  var sorter = Sorter()
  write(edit sorter, [on_side(:left, 40.0), on_side(:right, 40.0)], strokes: 3)
  expect sorter.hand() == :right
}

test "a hovering pen teaches nothing" {
  var sorter = Sorter()
  _ = sorter.touch(0s, on_side(:right, 40.0))
  for _ in 0..10 {
    _ = sorter.pen(0s, pen_hover)
    _ = sorter.pen(0s, :away)
  }

  expect sorter.hand() is none
}

test "a kept contact that has looked like a palm teaches the hand" {
  var sorter = Sorter()
  _ = sorter.touch(-2s, on_side(:left, 10.0))
  _ = sorter.touch(-1s, on_side(:left, 24.0))
  expect sorter.verdict(1) is some(:finger(_))
  write(edit sorter, [], strokes: 3)
  expect sorter.hand() == :left
}

test "a kept thumb that looks like a palm teaches the hand only until it lifts" {
  lifts = each(true, false)
  var sorter = Sorter()
  for time in [0s, 1s, 2s] {
    press_thumb(edit sorter, time, lifts)
    _ = sorter.pen(time + 100ms, pen_down) + sorter.pen(time + 200ms, :away)
  }

  expect sorter.hand() == if lifts { none } else { :right }
}

test "a palm that has no size, or a steady one under 30 mm, teaches nothing" {
  var sorter = Sorter()
  write(edit sorter, [on_side(:left, each(0.0, 29.9))], strokes: 10)
  expect sorter.hand() is none
}

// The hand after each of eight strokes, with a 45 mm palm at (x, y), and a steady contact of this
// size to the right of the pen.
fn hands_with(hand: Hand?, x: F64, y: F64, size: F64) -> List<Hand?> {
  var sorter = Sorter(hand: hand), hands = List<Hand?>()
  _ = sorter.touch(0ms, contact(1, x, y, 45.0)) + sorter.touch(0ms, contact(2, 200.0, 140.0, size))
  for stroke in 1..=8 {
    _ = sorter.pen(stroke * 200ms - 100ms, pen_down) + sorter.pen(stroke * 200ms, pen_hover)
    hands.push(sorter.hand())
  }

  hands
}

test "a palm that steadies the tablet teaches nothing while the writing hand rests too" {
  expect hands_with(:right, 70.0, 120.0, each(28.0, 22.001)).all(hand => hand == :right)
  expect hands_with(none, 70.0, 120.0, 45.0).all(hand => hand is none)
}

test "a palm teaches the hand despite a contact that's finger-sized, or on the same side" {
  expect hands_with(:right, 70.0, 120.0, 22.0)[7] == :left
  expect hands_with(none, 220.0, 150.0, 28.0)[2] == :right
}

// What a palm on the left teaches, with a 28 mm contact this far to the right of the tip, and
// toward the writer.
fn taught_despite_other_hand(across: F64, down: F64) -> Hand? {
  var sorter = Sorter()
  resting = [on_side(:left, 40.0), contact(2, tip.x + across, tip.y + down, 28.0)]
  write(edit sorter, resting, strokes: 3)
  sorter.hand()
}

test taught_despite_other_hand {
  10.0, 50.0  => none
  9.9, 50.0   => :left
  110.0, 0.0  => none
  110.1, 0.0  => :left
  50.0, -40.0 => none
  50.0, -40.1 => :left
}

test "a stroke teaches once the other hand lifts, whether partway through it or just before" {
  is_held = each(false, true)
  var sorter = Sorter()
  _ = sorter.touch(0s, on_side(:right, 40.0))
  for time in [0s, 1s, 2s] {
    _ = sorter.touch(time, on_side(:left, 23.0, id: 2))
    if not is_held { _ = sorter.pen(time, pen_down) }
    expect (sorter.lift(2, time) is [:lifted(_)]) == is_held
    _ = sorter.pen(time, pen_down) + sorter.pen(time, :away)
  }

  expect sorter.hand() == :right
}
