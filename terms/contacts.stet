// Terms for the contacts on the glass, and what a report does to them.

part of palmrest

// This doesn't call Contact.is_valid, or a slip there could refuse every contact and still pass.
internal spec fn is_well_formed(contact: Contact) -> Bool {
  contact.at.x.is_finite() and contact.at.y.is_finite() and 0.0 <= contact.size < F64.infinity()
}

internal spec fn Sorter.trace(self, id: ContactId) -> Trace? { @tracks.get(id)?.trace }

// When a contact landed, if it's on the glass.
internal spec fn Sorter.landed(self, id: ContactId) -> Duration? { @tracks.get(id)?.trace.landed }

// The stroke that a contact is drawing, unless it's rejected or isn't on the glass.
internal spec fn Sorter.stroke_of(self, id: ContactId) -> StrokeId? {
  if @verdict(id) is some(:provisional(stroke) | :finger(stroke)) { stroke } else { none }
}

// A contact is where it was last reported, and is as large as its largest report. A report says
// nothing about any other contact.
internal spec fn Sorter.has_measured(self, before: Sorter, contact: Contact) -> Bool {
  trace = @trace(contact.id) else return false
  earlier = before.trace(contact.id)?.largest_size else contact.size
  identical(trace.at, contact.at)
    and trace.largest_size == (if earlier > contact.size { earlier } else { contact.size })
    and every id: ContactId { id == contact.id or identical(@trace(id), before.trace(id)) }
}

// What a timed report does to a verdict, given whether it finds the contact to be a palm. Only a
// provisional verdict changes, and it becomes a finger exactly when the grace period is over.
spec fn verdict_after(track: Track, stamp: Stamp, grace: Duration, is_palm: Bool) -> Verdict {
  :provisional(stroke) = track.verdict else return track.verdict
  if is_over(grace, track.trace.landed, stamp) { return :finger(stroke) }
  if is_palm { :palm } else { track.verdict }
}

// A contact has that verdict, and the same trace. Without a scene, nothing is found to be a palm.
spec fn is_judged(
  after: Track?,
  before: Track?,
  stamp: Stamp,
  grace: Duration,
  scene: Scene?,
) -> Bool {
  earlier = before else return after is none
  track = after else return false
  is_palm = scene is some(seen) and seen.is_palm(earlier.trace)
  identical(track.trace, earlier.trace)
    and track.verdict == verdict_after(earlier, stamp, grace, is_palm)
}

// A touch or the pen has left a contact with that verdict, whichever way the weighing went.
internal spec fn Sorter.has_allowed_verdict(
  self,
  before: Sorter,
  id: ContactId,
  time: Duration,
) -> Bool {
  earlier = before.tracks.get(id) else return @verdict(id) is none
  as_finger = verdict_after(earlier, :tablet(time), before.grace, is_palm: false)
  as_palm = verdict_after(earlier, :tablet(time), before.grace, is_palm: true)
  @landed(id) == before.landed(id) and (@verdict(id) == as_finger or @verdict(id) == as_palm)
}

// What a lift or a tick does to a contact that it doesn't lift. With a time it may end the grace
// period, but it rejects nothing.
internal spec fn Sorter.has_aged(self, before: Sorter, id: ContactId, stamp: Stamp?) -> Bool {
  now = stamp else return identical(@tracks.get(id), before.tracks.get(id))
  is_judged(@tracks.get(id), before.tracks.get(id), now, before.grace, none)
}

// Whether an event cancels a stroke that's still in its grace period, and whose contact has just
// been rejected.
internal spec fn Sorter.cancels_in_grace(
  self,
  before: Sorter,
  event: Event,
  time: Duration,
) -> Bool {
  event is :canceled(stroke) and any id: ContactId {
    before.verdict(id) == :provisional(stroke)
      and @verdict(id) == :palm
      and before.landed(id) is some(landed)
      and not is_over(before.grace, landed, :tablet(time))
  }
}

// Whether an event cancels the stroke of a palm that's still in its grace period.
spec fn cancels_palm(
  tracks: Tracks,
  event: Event,
  time: Duration,
  grace: Duration,
  scene: Scene,
) -> Bool {
  event is :canceled(stroke) and any id: ContactId {
    tracks.get(id) is some(track)
      and track.verdict == :provisional(stroke)
      and not is_over(grace, track.trace.landed, :tablet(time))
      and scene.is_palm(track.trace)
  }
}
