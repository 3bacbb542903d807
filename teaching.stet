// Finds the side of the pen that the writing hand rests on, which is what teaches a Handedness.

import ./evidence { is_in_full_reach, is_palm_shaped }
import ./handedness { Hand }
import ./input { Point }
import ./terms/distances { rests_beside }
import ./trace as tracing { Trace }

// A palm that's fewer millimeters than this to the side of the tip could be either hand's.
const least_side_offset = 10.0

// The side of the tip that the nearest palm is on, or none if that's in doubt. It goes by shape
// alone, since a contact that was rejected for its side would only confirm what's already believed.
pub fn palm_side(traces: [Trace], tip: Point) -> Hand? {
  // Something over 22 mm rests on that side, and there's a side where nothing that large does.
  claim if result is some(side) {
    any trace in traces {
      trace.largest_size > 22.0 and rests_beside(trace.at, tip, side)
    }
  }

  claim if result is not none {
    any side: Hand {
      every trace in traces {
        trace.largest_size <= 22.0 or not rests_beside(trace.at, tip, side)
      }
    }
  }

  // A plain palm's side is found if there are only fingers elsewhere.
  claim every side: Hand {
    if (any trace in traces {
      trace.largest_size >= 30.0 and rests_beside(trace.at, tip, side)
    })
        and every trace in traces {
          trace.largest_size <= 22.0 or rests_beside(trace.at, tip, side)
        } {
      result == side
    }
  }

  // The hand that steadies the tablet may look more like a palm than the one that writes.
  if may_have_hand_on(:left, traces, tip) and may_have_hand_on(:right, traces, tip) { return none }

  palms = traces.filter(trace => is_palm_shaped(trace) and is_in_full_reach(trace.at, tip))
  nearest = try palms.min_by(palm => tip.distance_to(palm.at))
  side_of_tip(nearest.at, tip)
}

fn may_have_hand_on(side: Hand, traces: [Trace], tip: Point) -> Bool {
  traces.any(trace => not trace.is_finger_sized() and side_of_tip(trace.at, tip) == side)
}

// The side of the tip that a point is on, or none if it isn't beside the tip.
fn side_of_tip(at: Point, tip: Point) -> Hand? {
  if not is_in_full_reach(at, tip) { return none }
  across = at.x - tip.x
  if across >= least_side_offset { return :right }
  if across <= -least_side_offset { :left } else { none }
}
