// Measures a contact from its reports. Lengths are in millimeters.

import ./input { Contact, ContactId, Point }
import ./stamp as stamps { Stamp }
import ./toolbar as toolbars { Toolbar }

const finger_size = 22.0  // A finger or thumb may spread this far as it presses.
const slip_limit = 10.0   // A tap or a resting hand slips less than this.

// What's been measured of a contact since it landed.
pub type Trace {
  pub readonly id: ContactId,
  pub readonly landed: Duration,
  pub readonly start: Point,
  pub readonly at: Point,
  first_size: F64?,  // The first that the tablet gave, which may be after the landing.
  pub readonly largest_size: F64,
  pub readonly farthest: F64,  // The farthest that it has been from its start.
  pub readonly has_lifted: Bool = false,
}
  claim @largest_size >= 0.0

  // Any size but 0 is a measurement, however small.
  claim (@first_size is none) == (@largest_size == 0.0)

pub fn Trace.new(time: Duration, contact: Contact) -> Trace {
  require contact.is_valid()

  Trace {
    id: contact.id,
    landed: time,
    start: contact.at,
    at: contact.at,
    first_size: contact.known_size(),
    largest_size: contact.size,
    farthest: 0.0,
  }
}

pub fn Trace.follow(edit self, contact: Contact) {
  require contact.is_valid()

  @at = contact.at
  if @first_size is none { @first_size = contact.known_size() }
  if contact.size > @largest_size { @largest_size = contact.size }
  distance = @start.distance_to(contact.at)
  if distance > @farthest { @farthest = distance }
}

pub fn Trace.lifted(self) -> Trace { Trace { ..self, has_lifted: true } }

// Whether a contact on the glass is some other than this one, whose id is free once it has lifted.
pub fn Trace.is_other_than(self, other: Trace) -> Bool { other.id != @id or @has_lifted }

pub fn Trace.is_past_grace(self, stamp: Stamp, grace: Duration) -> Bool {
  stamp.ends(grace, @landed)
}

// Whether it has stayed near where it landed, as a tap or a knuckle does and a flick doesn't.
pub fn Trace.has_stayed_put(self) -> Bool { @farthest < slip_limit }

pub fn Trace.growth(self) -> F64 {
  first = @first_size else return 0.0
  @largest_size - first
}

pub fn Trace.is_finger_sized(self) -> Bool { @largest_size <= finger_size }

pub fn Trace.is_finger_on(self, toolbar: Toolbar?) -> Bool {
  toolbar is some(area) and area.contains(@at) and @is_finger_sized()
}

// The laws about still contacts use these two, which are here since they build a Trace.

pub spec fn Trace.as_if_unmoved(self) -> Trace { Trace { ..self, farthest: 0.0 } }

// Whether it differs from another only in having landed at its full size.
pub spec fn Trace.is_full_landing_of(self, light: Trace) -> Bool {
  identical(@first_size, some(@largest_size))
    and identical(@largest_size, light.largest_size)
    and identical(self, Trace { ..light, first_size: @first_size })
}
