// The life of one contact. A verdict changes only here, and only while it's provisional.

import ./stamp as stamps { Stamp }
import ./trace as tracing { Trace }

// Names the marks of one forwarded contact. Unlike a ContactId, a Sorter never uses one twice, so
// taking back a stroke's marks can't erase those of an earlier one.
pub type StrokeId = distinct Int

pub type Verdict =
  | provisional(StrokeId)  // It's forwarded as a finger, but may still be taken back.
  | finger(StrokeId)       // Its grace period is over, so it's forwarded until it lifts.
  | palm                   // It's ignored until it lifts.

// The stroke that the contact is drawing, unless it's been rejected.
pub fn Verdict.stroke(self) -> StrokeId? {
  claim (result is none) == (self is :palm)
  claim if result is some(stroke) { self == :provisional(stroke) or self == :finger(stroke) }

  match self {
    :provisional(stroke) | :finger(stroke) => stroke
    :palm => none
  }
}

pub type Track { pub trace: Trace, pub readonly verdict: Verdict }

pub fn Track.forwarded(trace: Trace, stroke: StrokeId) -> Track {
  Track { trace, verdict: :provisional(stroke) }
}

pub fn Track.rejected(trace: Trace) -> Track { Track { trace, verdict: :palm } }

// Ends the grace period if its time is up. That's recorded, so that a report that comes late can't
// reopen it.
pub fn Track.end_grace_if_over(edit self, stamp: Stamp, grace: Duration) {
  if @verdict is :provisional(stroke) and @trace.is_past_grace(stamp, grace) {
    @verdict = :finger(stroke)
  }
}

// Rejects the contact unless its verdict is final, and returns the stroke to take back.
pub fn Track.reject(edit self) -> StrokeId? {
  :provisional(stroke) = @verdict else return none
  @verdict = :palm
  stroke
}

// Whether its stroke is worth holding as it lifts, in case it was a hand's.
pub fn Track.is_worth_holding(self) -> Bool {
  @verdict is :provisional(_) and @trace.has_stayed_put()
}
