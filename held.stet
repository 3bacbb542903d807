// A brief touch that has left the glass, and whose stroke can still be taken back.

import ./stamp as stamps { Stamp }
import ./trace as tracing { Trace }

pub type Held { pub readonly trace: Trace, pub readonly due: Duration }

pub fn Held.new(trace: Trace, lifted: Duration, hold: Duration, grace: Duration) -> Held {
  Held { trace: trace.lifted(), due: min(lifted + hold, trace.landed + grace) }
}

// Whether a report releases the stroke. A jump of the clock can end the grace period at a time
// that's before the due one.
pub fn Held.is_due(self, stamp: Stamp, grace: Duration) -> Bool {
  stamp.time() >= @due or @trace.is_past_grace(stamp, grace)
}
