// Weighs the signs that a contact is part of a resting hand, by the table in README.md. It only
// advises: track.stet decides whether a contact can still be rejected. Lengths are in millimeters.

part laws/still_contacts

import ./handedness { Lean }
import ./input { Point }
import ./pen_memory { Tip }
import ./terms/distances { is_at_edge_of, is_clear_of, is_clear_of_pen, is_under_pen_hand, length }
import ./toolbar as toolbars { Toolbar, is_inside }
import ./trace as tracing { Trace }

const palm_points = 100
const palm_size = 30.0  // No finger or thumb is this large.

// Two contacts have landed together if they're this close in time and place.
const cluster_time = 150ms
const cluster_distance = 35.0

// The hand that holds the pen rests to the side of the tip or nearer the writer, and only a little
// beyond it, even if it's hooked.
const reach = 110.0
const reach_beyond_tip = 40.0

const size_ramp = Ramp { low: 15.0, high: palm_size }
const growth_ramp = Ramp { low: 4.0, high: 12.0 }
const movement_ramp = Ramp { low: 2.0, high: 10.0 }
const palm_gap_ramp = Ramp { low: 25.0, high: 55.0 }
const tip_distance_ramp = Ramp { low: reach, high: 160.0 }
const toward_writer_ramp = Ramp { low: -80.0, high: -reach_beyond_tip }
const rightward_ramp = Ramp { low: -20.0, high: 20.0 }

type Percent = Int where 0 <= it <= 100

// Rises evenly from 0 at `low` to 100 at `high`, and is flat outside them.
type Ramp { low: F64, high: F64 }

fn Ramp.at(self, value: F64) -> Percent {
  if value <= @low { return 0 }
  if value >= @high { return 100 }
  ((value - @low) / (@high - @low) * 100.0).to_int_clamped(0, 100)
}

fn size_points(trace: Trace) -> Int { size_ramp.at(trace.largest_size) }

// A hand spreads as it settles. So does a finger that lands lightly, so growth only counts once a
// contact is larger than that.
fn growth_points(trace: Trace) -> Int {
  if trace.is_finger_sized() { 0 } else { 60 * growth_ramp.at(trace.growth()) / 100 }
}

// A finger goes somewhere, and a resting hand only slips. The middle of a patch shifts as the patch
// spreads, so that much of its movement doesn't count.
fn movement_points(trace: Trace) -> Int {
  if trace.has_stayed_put() {
    0
  } else {
    -60 * movement_ramp.at(trace.farthest - trace.growth()) / 100
  }
}

fn shape_points(trace: Trace) -> Int { size_points(trace) + growth_points(trace) }

// Whether it looks like a palm by itself. Only such a contact counts against those near it, so that
// one wrong guess can't spread from finger to finger.
pub fn is_palm_shaped(trace: Trace) -> Bool {
  not trace.is_finger_sized() and shape_points(trace) >= palm_points
}

// Knuckles and the little finger rest close to the edge of the palm.
fn points_from_palm(trace: Trace, other: Trace) -> Int {
  if not is_palm_shaped(other) { return 0 }
  gap = trace.at.distance_to(other.at) - other.largest_size / 2.0
  100 - palm_gap_ramp.at(gap)
}

pub fn edge_points(trace: Trace, traces: [Trace]) -> Int {
  claim 0 <= result <= 100
  claim (result > 0) == any other in traces { gets_points_from(trace, other) }
  claim if every other in traces { is_clear_of(trace, other) } { result == 0 }
  claim if any other in traces { is_at_edge_of(trace, other) } { result == 100 }

  var most = 0
  for other in traces {
    if trace.is_other_than(other) { most = max(most, points_from_palm(trace, other)) }
  }

  most
}

fn landed_together(trace: Trace, other: Trace) -> Bool {
  (trace.landed - other.landed).abs() <= cluster_time
    and trace.start.distance_to(other.start) <= cluster_distance
}

// The side of a hand often lands as several patches at once. So do the fingers of a gesture, which
// is why no crowd is enough by itself.
fn cluster_points(trace: Trace, traces: [Trace]) -> Int {
  20 * min(traces.count(other => trace.is_other_than(other) and landed_together(trace, other)), 2)
}

pub fn is_in_full_reach(at: Point, tip: Point) -> Bool {
  tip.distance_to(at) <= reach and at.y - tip.y >= -reach_beyond_tip
}

// How far a point is within the pen hand's reach, which fades outside its full reach.
fn within_reach(at: Point, tip: Point) -> Percent {
  nearness = 100 - tip_distance_ramp.at(tip.distance_to(at))
  nearness * toward_writer_ramp.at(at.y - tip.y) / 100
}

// With the hand unknown, a contact within reach is suspect while the pen hovers, and a palm while
// it writes. As the hand is learned, hovering becomes enough on its side, and the other
// side is freed for the other hand's fingers.
fn pen_points(trace: Trace, tip: Tip, lean: Lean) -> Int {
  claim if is_under_pen_hand(trace, tip, lean) { result >= 100 }

  rightward = 2 * rightward_ramp.at(trace.at.x - tip.at.x) - 100
  points = (if tip.is_down { 100 } else { 70 }) + 10 * lean * rightward / 100
  points * within_reach(trace.at, tip.at) / 100
}

// All that a contact is judged against. The traces are those on the glass, which may include its
// own.
pub data Scene { traces: List<Trace>, tip: Tip?, lean: Lean, toolbar: Toolbar? }

pub fn Scene.is_palm(self, trace: Trace) -> Bool {
  claim never panics
  claim terminates

  // The two plain cases: a contact of 30 mm is a palm, and a finger in the clear isn't.
  claim if trace.largest_size >= 30.0 { result }
  claim if trace.largest_size <= 22.0
      and (is_clear_of_pen(trace, @tip) or is_inside(trace.at, @toolbar))
      and every other in @traces { is_clear_of(trace, other) } {
    not result
  }

  from_palms = edge_points(trace, @traces)

  // The hand that holds the pen taps the toolbar too, so the pen alone says nothing there.
  pen_counts = from_palms > 0 or not trace.is_finger_on(@toolbar)
  from_pen = if pen_counts and @tip is some(tip) { pen_points(trace, tip, @lean) } else { 0 }

  // The fingers of a gesture can look just like the side of a hand, so whatever the weights, it
  // takes a pen or a palm nearby to reject one.
  can_be_rejected = not trace.is_finger_sized() or from_palms + from_pen > 0
  can_be_rejected and @adds_up_to_palm(trace, from_palms + from_pen)
}

// Whether the rest of the signs make a palm of a contact that has these points from what's nearby.
fn Scene.adds_up_to_palm(self, trace: Trace, nearby: Int) -> Bool {
  points = nearby + shape_points(trace) + movement_points(trace) + cluster_points(trace, @traces)
  trace.largest_size >= palm_size or points >= palm_points
}

// The other contact is a palm that gives this one points. Those are whole numbers, so only the code
// can say just where they end.
pub spec fn gets_points_from(trace: Trace, other: Trace) -> Bool {
  claim if is_clear_of(trace, other) { not result }
  claim if other.id != trace.id
      and other.largest_size >= 30.0
      and length(trace.at, other.at) - other.largest_size / 2.0 <= 54.9 {
    result
  }

  trace.is_other_than(other) and points_from_palm(trace, other) > 0
}
