// Terms for how far a contact is from the pen and from other contacts. They have README.md's
// lengths written out, so that a slip in the code's constants can't pass.

import ../handedness { Hand, Lean }
import ../input { Point }
import ../pen_memory { Tip }
import ../trace as tracing { Trace }

pub spec fn length(from: Point, to: Point) -> F64 {
  (across, down) = (to.x - from.x, to.y - from.y)
  (across * across + down * down).sqrt()
}

// Whether a point is beside the tip on that side, which is where a palm has to be to teach the
// hand.
pub spec fn rests_beside(at: Point, tip: Point, side: Hand) -> Bool {
  (across, down) = (at.x - tip.x, at.y - tip.y)
  length(tip, at) <= 110.0 and down >= -40.0 and match side {
    :left => across <= -10.0
    :right => across >= 10.0
  }
}

// There's no pen about, or it's too far away to count against the contact.
pub spec fn is_clear_of_pen(trace: Trace, tip: Tip?) -> Bool {
  pen = tip else return true
  length(pen.at, trace.at) >= 160.0 or trace.at.y - pen.at.y <= -80.0
}

// The pen is down, and the contact is beside its tip, on a side that the belief doesn't lean from.
pub spec fn is_under_pen_hand(trace: Trace, tip: Tip?, lean: Lean) -> Bool {
  pen = tip else return false
  pen.is_down
    and ((lean >= 0 and rests_beside(trace.at, pen.at, :right))
      or (lean <= 0 and rests_beside(trace.at, pen.at, :left)))
}

// The other contact is too small, or too far away, to count against this one as a palm.
pub spec fn is_clear_of(trace: Trace, other: Trace) -> Bool {
  other.largest_size <= 22.0 or length(trace.at, other.at) - other.largest_size / 2.0 >= 55.0
}

// The other contact is a plain palm, and this one is within 25 mm of its edge.
pub spec fn is_at_edge_of(trace: Trace, other: Trace) -> Bool {
  (other.id != trace.id or trace.has_lifted)
    and other.largest_size >= 30.0
    and length(trace.at, other.at) - other.largest_size / 2.0 <= 25.0
}
