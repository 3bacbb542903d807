// Weighs the signs that a contact is part of a resting hand. It only advises: track.stet decides
// whether a contact can still be rejected.

import ./input { Contact }

// No finger or thumb is this large, in millimeters.
const palm_size = 30.0

// What's been measured of a contact since it landed.
pub type Trace { pub readonly landed: Duration, largest_size: F64 }

pub fn Trace.new(time: Duration, contact: Contact) -> Trace {
  Trace { landed: time, largest_size: contact.size }
}

pub fn Trace.follow(edit self, contact: Contact) {
  if contact.size > @largest_size { @largest_size = contact.size }
}

pub fn is_palm(trace: Trace) -> Bool { trace.largest_size >= palm_size }
