// Weighs the signs that a contact is part of a resting hand. It only advises: track.stet decides
// whether a contact can still be rejected.
//
// Each sign is worth some points, and a contact that reaches palm_points is a palm. Lengths are in
// millimeters.

import ./input { Contact, Point }

const palm_points = 100

const fingertip_size = 15.0
const palm_size = 30.0  // No finger or thumb is this large.

type Percent = Int where 0 <= it <= 100

// Rises evenly from 0 at `low` to 100 at `high`, and is flat outside them.
fn ramp(value: F64, low: F64, high: F64) -> Percent {
  if value <= low { return 0 }
  if value >= high { return 100 }
  ((value - low) / (high - low) * 100.0).to_int_clamped(0, 100)
}

expect [0.0, 10.0, 15.0, 20.0, F64.infinity()].map(x => ramp(x, 10.0, 20.0)) == [0, 0, 50, 100, 100]

// What's been measured of a contact since it landed.
pub type Trace {
  pub readonly landed: Duration,
  start: Point,
  first_size: F64,
  largest_size: F64,
  farthest: F64,  // The farthest that it has been from its start.
}

pub fn Trace.new(time: Duration, contact: Contact) -> Trace {
  Trace {
    landed: time,
    start: contact.at,
    first_size: contact.size,
    largest_size: contact.size,
    farthest: 0.0,
  }
}

pub fn Trace.follow(edit self, contact: Contact) {
  if contact.size > @largest_size { @largest_size = contact.size }
  distance = @start.distance_to(contact.at)
  if distance > @farthest { @farthest = distance }
}

fn Trace.growth(self) -> F64 { @largest_size - @first_size }

fn Trace.size_points(self) -> Int { ramp(@largest_size, fingertip_size, palm_size) }

// A fingertip spreads by a few millimeters as it presses, and a hand by far more as it settles.
fn Trace.growth_points(self) -> Int { 60 * ramp(@growth(), 4.0, 12.0) / 100 }

// A finger goes somewhere, and a resting hand doesn't. The middle of a patch shifts as the patch
// spreads, so that much of its movement doesn't count.
fn Trace.movement_points(self) -> Int { -60 * ramp(@farthest - @growth(), 2.0, 10.0) / 100 }

pub fn is_palm(trace: Trace) -> Bool {
  points = trace.size_points() + trace.growth_points() + trace.movement_points()
  trace.largest_size >= palm_size or points >= palm_points
}
