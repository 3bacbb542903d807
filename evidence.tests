// The points of each sign in README.md's table: outside both ends of its range, at them, just
// inside them and halfway. Lengths are in millimeters.

import ./input { Contact, ContactId }

const origin = Point { x: 0.0, y: 0.0 }

fn patch(id: ContactId, x: F64, y: F64, size: F64 = 9.0) -> Contact {
  Contact { id, at: Point { x, y }, size }
}

// A contact that lands at the origin, and then spreads and slides.
fn spread(from_size: F64, to_size: F64, slide: F64 = 0.0) -> Trace {
  var trace = Trace(0s, patch(1, 0.0, 0.0, from_size))
  trace.follow(patch(1, 0.0, slide, to_size))
  trace
}

test "a ramp rises evenly, and is flat outside its ends" {
  ramp = Ramp { low: 10.0, high: 20.0 }
  expect [0.0, 10.0, 15.0, 20.0, F64.infinity()].map(x => ramp.at(x)) == [0, 0, 50, 100, 100]
}

fn points_for_size(size: F64) -> Int { size_points(spread(size, size)) }

test points_for_size {
  0.0  => 0
  15.0 => 0
  15.2 => 1
  22.5 => 50
  29.9 => 99
  30.0 => 100
  80.0 => 100
}

fn points_for_growth(growth: F64) -> Int { growth_points(spread(23.0, 23.0 + growth)) }

test points_for_growth {
  -5.0 => 0
  4.0  => 0
  4.2  => 1
  8.0  => 30
  11.9 => 58
  12.0 => 60
  40.0 => 60
}

test "growth gives no points up to 22 mm, and past that all of it counts" {
  expect growth_points(spread(3.0, 22.0)) == 0 and growth_points(spread(3.0, 22.001)) == 60
}

fn points_for_movement(slide: F64, growth: F64) -> Int {
  movement_points(spread(8.0, 8.0 + growth, slide))
}

test points_for_movement {
  0.0, 0.0  => 0
  2.0, 0.0  => 0
  2.2, 0.0  => 0
  6.0, 0.0  => 0
  9.9, 0.0  => 0
  10.0, 0.0 => -60
  90.0, 0.0 => -60
  9.0, 7.0  => 0
  13.0, 7.0 => -30
  17.0, 7.0 => -60
  10.0, 8.0 => 0
  10.2, 8.0 => -1
  17.9, 8.0 => -58
}

// A fingertip that lands long after a 40 mm palm, this far off its edge.
fn points_for_gap(gap: F64) -> Int {
  edge_points(Trace(1h, patch(2, 20.0 + gap, 0.0)), [spread(40.0, 40.0)])
}

test points_for_gap {
  -20.0 => 100
  25.0  => 100
  25.4  => 99
  40.0  => 50
  54.9  => 1
  55.0  => 0
  200.0 => 0
}

test "a contact is palm-shaped from 100 points for its size and growth" {
  expect is_palm_shaped(spread(30.0, 30.0)) and not is_palm_shaped(spread(29.9, 29.9))
  expect is_palm_shaped(spread(14.6, 24.0)) and not is_palm_shaped(spread(14.7, 24.0))
}

test "a finger-sized contact is never palm-shaped" {
  expect is_palm_shaped(spread(8.0, 22.001)) and not is_palm_shaped(spread(8.0, 22.0))
}

test "of two palms, the nearer gives a contact its points" {
  palms = [Trace(0s, patch(1, 60.0, 0.0, 40.0)), Trace(0s, patch(2, -67.5, 0.0, 40.0))]
  finger = Trace(1h, patch(3, 0.0, 0.0))
  expect edge_points(finger, palms) == 50 and edge_points(finger, palms.reversed()) == 50
}

// A fingertip, and some others that land this far from it and this long after it.
fn points_for_companions(count: Size, distance: F64, delay: Duration) -> Int {
  finger = Trace(0s, patch(-1, 0.0, 0.0))
  others = List.filled_by(count, id => Trace(delay, patch(id, distance, 0.0)))
  cluster_points(finger, others + [finger])
}

test points_for_companions {
  0, 0.0, 0ms      => 0
  1, 0.0, 0ms      => 20
  2, 0.0, 0ms      => 40
  3, 0.0, 0ms      => 40
  1, 35.0, 150ms   => 20
  1, 35.0, -150ms  => 20
  1, 35.1, 0ms     => 0
  1, 0.0, 150.1ms  => 0
  1, 0.0, -150.1ms => 0
}

// A fingertip this far to the right of the tip, and this far toward the writer.
fn points_for_pen(across: F64, down: F64, is_down: Bool, lean: Lean) -> Int {
  pen_points(Trace(0s, patch(1, across, down)), Tip { at: origin, is_down }, lean)
}

fn points_for_distance(distance: F64, is_down: Bool) -> Int {
  points_for_pen(0.0, distance, is_down, lean: 0)
}

test points_for_distance {
  0.0, true    => 100
  110.0, true  => 100
  110.6, true  => 99
  135.0, true  => 50
  159.9, true  => 1
  160.0, true  => 0
  400.0, true  => 0
  110.0, false => 70
  135.0, false => 35
  160.0, false => 0
}

fn points_for_beyond_tip(beyond: F64) -> Int {
  points_for_pen(0.0, -beyond, is_down: true, lean: 0)
}

test points_for_beyond_tip {
  40.0  => 100
  40.1  => 99
  60.0  => 50
  79.5  => 1
  80.0  => 0
  100.0 => 0
}

test "the pen's fade with distance and its fade beyond the tip multiply" {
  expect points_for_pen(120.0, -50.0, is_down: true, lean: 0) == 45  // 60% at 130 mm, times 75%.
}

fn points_for_side(across: F64, lean: Lean) -> Int {
  points_for_pen(across, 0.0, is_down: true, lean) - 100
}

test points_for_side {
  -90.0, 5  => -50
  -20.0, 5  => -50
  -19.5, 5  => -49
  -10.0, 5  => -25
  0.0, 5    => 0
  10.0, 5   => 25
  19.9, 5   => 49
  20.0, 5   => 50
  90.0, 5   => 50
  20.0, 1   => 10
  20.0, 0   => 0
  20.0, -5  => -50
  -20.0, -5 => 50
}

test "the signs add up, and a palm has 100 points" {
  // Beside a hovering pen there are 70 points, and 19.5 mm makes up the rest.
  scene = Scene { traces: [], tip: Tip { at: origin, is_down: false }, lean: 0, toolbar: none }
  expect scene.is_palm(spread(19.5, 19.5)) and not scene.is_palm(spread(19.4, 19.4))
}
