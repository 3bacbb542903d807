// The terms that Sorter's claims are written in. None of this is compiled.

part of palmrest

// This doesn't call Contact.is_valid, or a slip there could refuse every contact and still pass.
internal spec fn is_well_formed(contact: Contact) -> Bool {
  contact.at.x.is_finite() and contact.at.y.is_finite() and 0.0 <= contact.size < F64.infinity()
}

internal spec fn Sorter.has_issued(self, stroke: StrokeId) -> Bool {
  0 <= Int(stroke) < @stroke_count
}

internal spec fn Sorter.strokes_begun(self) -> Int { @stroke_count }

// The stroke that a contact is drawing, unless it's rejected or isn't on the glass.
internal spec fn Sorter.stroke_of(self, id: ContactId) -> StrokeId? {
  if @verdict(id) is some(:provisional(stroke) | :finger(stroke)) { stroke } else { none }
}

// When a contact landed, if it's on the glass.
internal spec fn Sorter.landed(self, id: ContactId) -> Duration? { @tracks.get(id)?.trace.landed }

internal spec fn Sorter.trace(self, id: ContactId) -> Trace? { @tracks.get(id)?.trace }

internal spec fn Sorter.presence(self) -> Presence { @pen_memory.presence() }

internal spec fn Sorter.has_toolbar_at(self, at: Point) -> Bool { is_inside(at, @toolbar) }

// A contact is where it was last reported, and is as large as its largest report. A report says
// nothing about any other contact.
internal spec fn Sorter.has_measured(self, before: Sorter, contact: Contact) -> Bool {
  trace = @trace(contact.id) else return false
  earlier = before.trace(contact.id)?.largest_size else contact.size
  identical(trace.at, contact.at)
    and trace.largest_size == (if earlier > contact.size { earlier } else { contact.size })
    and every id: ContactId { id == contact.id or identical(@trace(id), before.trace(id)) }
}

// Whether an event cancels a stroke that's still in its grace period, and whose contact has just
// been rejected.
internal spec fn Sorter.cancels_in_grace(
  self,
  before: Sorter,
  event: Event,
  time: Duration,
) -> Bool {
  event is :canceled(stroke) and any id: ContactId {
    before.verdict(id) == :provisional(stroke)
      and @verdict(id) == :palm
      and before.landed(id) is some(landed)
      and not is_over(before.grace, landed, :tablet(time))
  }
}

internal spec fn Sorter.holds_nothing(self) -> Bool { @held.is_empty() }

// When a stroke is due, if it's held.
internal spec fn Sorter.due(self, stroke: StrokeId) -> Duration? { @held.get(stroke)?.due }

internal proof fn nothing_is_due(sorter: Sorter) {
  require every stroke: StrokeId { sorter.due(stroke) is none }

  claim sorter.holds_nothing()
}

// When a stroke's contact landed, if it's held.
internal spec fn Sorter.landing_of_held(self, stroke: StrokeId) -> Duration? {
  @held.get(stroke)?.trace.landed
}

// Whether a stroke is held, and a report with this stamp has to release it.
internal spec fn Sorter.is_due(self, stroke: StrokeId, stamp: Stamp) -> Bool {
  held = @held.get(stroke) else return false
  stamp.time() >= held.due or is_over(@grace, held.trace.landed, stamp)
}

internal spec fn Sorter.is_due_release(self, event: Event, stamp: Stamp) -> Bool {
  event is :released(stroke) and @is_due(stroke, stamp)
}

// How a report may end a stroke. A held one is released if it's due, and only canceled if it isn't.
internal spec fn Sorter.is_allowed_ending(
  self,
  before: Sorter,
  event: Event,
  time: Duration,
) -> Bool {
  before.is_due_release(event, :tablet(time))
    or @cancels_in_grace(before, event, time)
    or event is :canceled(stroke)
      and before.held.has(stroke)
      and not before.is_due(stroke, :tablet(time))
      and not @held.has(stroke)
}

// A stroke that was due is no longer held, and any other is as it was.
internal spec fn Sorter.holds_until_due(
  self,
  before: Sorter,
  stroke: StrokeId,
  stamp: Stamp?,
) -> Bool {
  if stamp is some(now) and before.is_due(stroke, now) {
    not @held.has(stroke)
  } else {
    identical(@held.get(stroke), before.held.get(stroke))
  }
}

// Whatever is held was held before, and wasn't due.
internal spec fn Sorter.holds_nothing_new_or_due(self, before: Sorter, time: Duration) -> Bool {
  every stroke: StrokeId {
    not @held.has(stroke) or @holds_until_due(before, stroke, :tablet(time))
  }
}

internal spec fn stamp_of_lift(time: Duration?) -> Stamp? { :tablet(try time) }

spec fn Sorter.has_palm_giving_points_to(self, trace: Trace) -> Bool {
  any id: ContactId { @trace(id) is some(other) and gets_points_from(trace, other) }
}

// When the stroke of a contact that lifts at this time will be due, or none if it isn't to be held.
internal spec fn Sorter.due_after_lift(self, id: ContactId, time: Duration?) -> Duration? {
  now = try time
  trace = try @trace(id)
  is_in_grace =
    @verdict(id) is some(:provisional(_)) and not is_over(@grace, trace.landed, :tablet(now))
  if not is_in_grace or @hold == 0s or not (trace.farthest < 10.0) { return none }
  if trace.largest_size <= 22.0
      and @has_toolbar_at(trace.at)
      and not @has_palm_giving_points_to(trace) {
    return none
  }

  min(now + @hold, trace.landed + @grace)
}

// A lift releases the held strokes that are due, and last of all holds or releases its own.
internal spec fn Sorter.has_lifted(
  self,
  before: Sorter,
  id: ContactId,
  time: Duration?,
  events: [Event],
) -> Bool {
  own = before.stroke_of(id)
  if own is some(stroke) {
    due = before.due_after_lift(id, time)
    last: Event = if due is none { :released(stroke) } else { :lifted(stroke) }
    if @due(stroke) != due or events.last() != last { return false }
    if @held.get(stroke) is some(held)
        and before.trace(id) is some(trace)
        and not identical(held.trace, trace.lifted()) {
      return false
    }
  }

  (every stroke: StrokeId {
    own == stroke or @holds_until_due(before, stroke, stamp_of_lift(time))
  })
    and every at, event in events {
      (own is not none and at == events.size - 1)
        or (time is some(now) and before.is_due_release(event, :tablet(now)))
    }
}

// What a timed report does to a verdict, given whether it finds the contact to be a palm. Only a
// provisional verdict changes, and it becomes a finger exactly when the grace period is over.
spec fn verdict_after(track: Track, stamp: Stamp, grace: Duration, is_palm: Bool) -> Verdict {
  :provisional(stroke) = track.verdict else return track.verdict
  if is_over(grace, track.trace.landed, stamp) { return :finger(stroke) }
  if is_palm { :palm } else { track.verdict }
}

// A contact has that verdict, and the same trace. Without a scene, nothing is found to be a palm.
spec fn is_judged(
  after: Track?,
  before: Track?,
  stamp: Stamp,
  grace: Duration,
  scene: Scene?,
) -> Bool {
  earlier = before else return after is none
  track = after else return false
  is_palm = scene is some(seen) and seen.is_palm(earlier.trace)
  identical(track.trace, earlier.trace)
    and track.verdict == verdict_after(earlier, stamp, grace, is_palm)
}

// A touch or the pen has left a contact with that verdict, whichever way the weighing went.
internal spec fn Sorter.has_allowed_verdict(
  self,
  before: Sorter,
  id: ContactId,
  time: Duration,
) -> Bool {
  earlier = before.tracks.get(id) else return @verdict(id) is none
  as_finger = verdict_after(earlier, :tablet(time), before.grace, is_palm: false)
  as_palm = verdict_after(earlier, :tablet(time), before.grace, is_palm: true)
  @landed(id) == before.landed(id) and (@verdict(id) == as_finger or @verdict(id) == as_palm)
}

// What a lift or a tick does to a contact that it doesn't lift. With a time it may end the grace
// period, but it rejects nothing.
internal spec fn Sorter.has_aged(self, before: Sorter, id: ContactId, stamp: Stamp?) -> Bool {
  now = stamp else return identical(@tracks.get(id), before.tracks.get(id))
  is_judged(@tracks.get(id), before.tracks.get(id), now, before.grace, none)
}

// What a lift or a tick does apart from the strokes. With a time it has a stale pen forgotten.
internal spec fn Sorter.has_only_waited(self, before: Sorter, stamp: Stamp?) -> Bool {
  now = stamp else return identical(self, Sorter { ..before, tracks: @tracks, held: @held })
  identical(self, Sorter { ..before, tracks: @tracks, held: @held, pen_memory: @pen_memory })
    and @presence() == presence_at(before.presence(), now)
    and (@presence() == :unseen or identical(@pen_memory, before.pen_memory))
}

// A held stroke that isn't due is canceled exactly if the scene makes it a palm's.
spec fn Sorter.has_weighed_held(self, before: Sorter, time: Duration, scene: Scene) -> Bool {
  every stroke: StrokeId {
    if before.held.get(stroke) is some(held) and not before.is_due(stroke, :tablet(time)) {
      @held.has(stroke) != scene.is_palm(held.trace)
    }
  }
}

// A contact as large as a palm is rejected unless it's past its grace period, and a finger in the
// clear isn't. The sizes are written out, so that a slip in the code's constants can't pass.
internal spec fn Sorter.gets_plain_cases_right(self, before: Sorter, contact: Contact) -> Bool {
  (if contact.size >= 30.0 { @verdict(contact.id) is some(:palm | :finger(_)) })
    and @spares_clear_fingers(before)
}

// No finger in the clear has just been rejected.
internal spec fn Sorter.spares_clear_fingers(self, before: Sorter) -> Bool {
  every id: ContactId {
    if @is_clear_finger(id) and before.verdict(id) != :palm { @verdict(id) != :palm }
  }
}

// Whether a contact is finger-sized, with nothing larger near it, and is either on the toolbar or
// away from the pen.
internal spec fn Sorter.is_clear_finger(self, id: ContactId) -> Bool {
  @trace(id) is some(trace) and @is_in_the_clear(trace)
}

internal spec fn Sorter.is_in_the_clear(self, trace: Trace) -> Bool {
  opaque
  trace.largest_size <= 22.0
    and (is_clear_of_pen(trace, @pen_memory.tip()) or @has_toolbar_at(trace.at))
    and every other_id: ContactId {
      if @trace(other_id) is some(other) { is_clear_of(trace, other) }
    }
}

// A held finger that's in the clear stays held until it's due.
internal spec fn Sorter.spares_clear_taps(self, before: Sorter, time: Duration) -> Bool {
  every stroke: StrokeId {
    if before.held.get(stroke) is some(held) and @is_in_the_clear(held.trace) {
      @held.has(stroke) or before.is_due(stroke, :tablet(time))
    }
  }
}

// A scene of the Sorter's own pen, contacts and toolbar judges the two plain cases as they should
// be.
proof fn plain_cases_in(sorter: Sorter, scene: Scene) {
  require every other in scene.traces { identical(sorter.trace(other.id), some(other)) }
  require identical(scene.tip, sorter.pen_memory.tip()) and identical(scene.toolbar, sorter.toolbar)

  claim every trace: Trace {
    if sorter.is_in_the_clear(trace) {
      not scene.is_palm(trace)
    } else if trace.largest_size >= 30.0 {
      scene.is_palm(trace)
    }
  }
}

// Everything that's on the glass or held is finger-sized, and none of it is rejected.
internal spec fn Sorter.has_only_fingers(self) -> Bool {
  (every id: ContactId {
    if @trace(id) is some(trace) { trace.largest_size <= 22.0 and @verdict(id) != :palm }
  })
    and every stroke: StrokeId {
      if @held.get(stroke) is some(held) { held.trace.largest_size <= 22.0 }
    }
}

// Among fingers, and with no pen about, everything is in the clear, so a touch cancels nothing.
internal proof fn keeps_fingers(
  before: Sorter,
  after: Sorter,
  time: Duration,
  contact: Contact,
  events: [Event],
) {
  require before.has_only_fingers() and contact.size <= 22.0 and after.presence() == :unseen
  require after.has_measured(before, contact) and after.holds_nothing_new_or_due(before, time)
  require after.spares_clear_fingers(before) and after.spares_clear_taps(before, time)

  claim after.has_only_fingers()
  claim if before.holds_nothing() { after.holds_nothing() }
  claim every event in events {
    if after.is_allowed_ending(before, event, time) {
      event is :released(_) and not before.holds_nothing()
    }
  }

  prove every id: ContactId {
    if after.trace(id) is some(trace) { trace.largest_size <= 22.0 }
  }
}

// Nothing is held, and everything on the glass is a finger on the toolbar that isn't rejected.
internal spec fn Sorter.has_only_toolbar_fingers(self) -> Bool {
  @holds_nothing() and every id: ContactId {
    if @trace(id) is some(trace) {
      trace.largest_size <= 22.0 and @has_toolbar_at(trace.at) and @verdict(id) != :palm
    }
  }
}

internal spec fn Sorter.has_toolbar_of(self, other: Sorter) -> Bool {
  identical(@toolbar, other.toolbar)
}

// What the report of a contact does, whatever the evidence says.
internal spec fn Sorter.has_taken(
  self,
  before: Sorter,
  time: Duration,
  contact: Contact,
  events: [Event],
) -> Bool {
  is_landing = before.verdict(contact.id) is none
  if @stroke_of(contact.id) is some(stroke) {
    forwarded: Event = if is_landing { :began(stroke, contact) } else { :moved(stroke, contact) }
    if not identical(events.last(), some(forwarded)) { return false }
  }

  fresh = StrokeId(before.stroke_count)
  if @grace != before.grace or @stroke_count < before.stroke_count { return false }
  if not identical(@handedness, before.handedness) { return false }
  if @hold != before.hold or not @holds_nothing_new_or_due(before, time) { return false }

  (if is_landing {
    @landed(contact.id) == time
      and (@verdict(contact.id) == :palm or @verdict(contact.id) == :provisional(fresh))
  })
    and (every id: ContactId {
      (is_landing and id == contact.id) or @has_allowed_verdict(before, id, time)
    })
    and every at, event in events {
      match event {
        :began(stroke, source) | :moved(stroke, source) =>
          at == events.size - 1 and identical(source, contact) and @stroke_of(contact.id) == stroke
        else => @is_allowed_ending(before, event, time)
      }
    }
}

// How many steps the belief about the hand has taken toward one side.
internal spec fn Sorter.belief_in(self, side: Hand) -> Int {
  if side is :right { @handedness.lean } else { -@handedness.lean }
}

// Whether something that isn't finger-sized rests on that side of the tip.
internal spec fn Sorter.may_have_palm_on(self, side: Hand, tip: Point) -> Bool {
  any id: ContactId {
    @trace(id) is some(trace) and trace.largest_size > 22.0 and rests_beside(trace.at, tip, side)
  }
}

// Whether a plain palm rests on that side of the tip, with nothing but fingers anywhere else.
internal spec fn Sorter.has_plain_palm_only_on(self, side: Hand, tip: Point) -> Bool {
  (any id: ContactId {
    @trace(id) is some(trace) and trace.largest_size >= 30.0 and rests_beside(trace.at, tip, side)
  })
    and every id: ContactId {
      if @trace(id) is some(trace) {
        trace.largest_size <= 22.0 or rests_beside(trace.at, tip, side)
      }
    }
}

internal spec fn Sorter.has_both_hands_beside(self, tip: Point) -> Bool {
  @may_have_palm_on(:left, tip) and @may_have_palm_on(:right, tip)
}

// The belief only moves toward a side where a palm may be, and it does move toward a plain one,
// once in each stroke. With a hand on each side it stays, and the stroke can still count later.
internal spec fn Sorter.has_learned(self, before: Sorter, pen: Pen, side: Hand) -> Bool {
  :down(tip) = pen
    else return @belief_in(side) == before.belief_in(side) and not @handedness.has_counted_stroke

  if before.has_both_hands_beside(tip) and not identical(@handedness, before.handedness) {
    return false
  }

  (if @belief_in(side) > before.belief_in(side) { before.may_have_palm_on(side, tip) })
    and if before.has_plain_palm_only_on(side, tip) and not before.handedness.has_counted_stroke {
      @belief_in(side) == min(before.belief_in(side) + 1, 5)
    }
}

// The same contacts have been measured the same, whatever their verdicts. They're in the same order
// too, since that settles a tie between two palms.
spec fn have_same_traces(one: Tracks, other: Tracks) -> Bool {
  are_same_traces(one.entry_list(), other.entry_list())
}

spec fn are_same_traces(
  one: [MapEntry<ContactId, Track>],
  other: [MapEntry<ContactId, Track>],
) -> Bool {
  one.size == other.size and every at, entry in one {
    entry.key == other[at].key and identical(entry.value.trace, other[at].value.trace)
  }
}

// Both have the same belief about the hand, and the same contacts to learn from.
internal spec fn learn_alike(one: Glass, other: Glass) -> Bool {
  identical(one.handedness, other.handedness) and have_same_traces(one.tracks, other.tracks)
}

// Nothing is on the glass, and the pen's next stroke will count.
internal spec fn Sorter.is_between_strokes(self) -> Bool {
  @tracks.is_empty() and not @handedness.has_counted_stroke
}

// The belief about the hand is as it was, or the present pen stroke has had its one step.
internal spec fn Sorter.is_within_a_stroke_of(self, before: Sorter) -> Bool {
  change = (@handedness.lean - before.handedness.lean).abs()
  change == 0 or (change == 1 and @handedness.has_counted_stroke)
}

// How far a stroke has got, in an application's eyes. It's broken if an event came out of turn.
internal spec type Phase = unused | open | held | ended | broken

internal spec fn next_phase(phase: Phase, event: Event, stroke: StrokeId) -> Phase {
  match event {
    :began(s, _) if s == stroke => if phase is :unused { :open } else { :broken }
    :moved(s, _) if s == stroke => if phase is :open { :open } else { :broken }
    :lifted(s) if s == stroke => if phase is :open { :held } else { :broken }
    :released(s) | :canceled(s) if s == stroke => if phase is :open | :held {
      :ended
    } else {
      :broken
    }
    else => phase
  }
}

internal spec fn phase_after(start: Phase, events: [Event], stroke: StrokeId) -> Phase {
  last = events.last() else return start
  next_phase(phase_after(start, events[..events.size - 1], stroke), last, stroke)
}

internal spec fn Sorter.drawers(self, stroke: StrokeId) -> Int { drawers_in(@tracks, stroke) }

spec fn drawers_in(tracks: Tracks, stroke: StrokeId) -> Int {
  tracks.values().count(track => track.verdict.stroke() == stroke)
}

// Whether an event cancels the stroke of a palm that's still in its grace period.
spec fn cancels_palm(
  tracks: Tracks,
  event: Event,
  time: Duration,
  grace: Duration,
  scene: Scene,
) -> Bool {
  event is :canceled(stroke) and any id: ContactId {
    tracks.get(id) is some(track)
      and track.verdict == :provisional(stroke)
      and not is_over(grace, track.trace.landed, :tablet(time))
      and scene.is_palm(track.trace)
  }
}

// The events end a stroke if it's no longer drawn, and otherwise leave it be.
spec fn cancels_if_dropped(
  tracks: Tracks,
  before: Tracks,
  events: [Event],
  stroke: StrokeId,
) -> Bool {
  if drawers_in(before, stroke) > 1 { return true }  // A Sorter has no such stroke.
  if drawers_in(tracks, stroke) == drawers_in(before, stroke) {
    every start: Phase { phase_after(start, events, stroke) == start }
  } else {
    drawers_in(tracks, stroke) == 0 and phase_after(:open, events, stroke) == :ended
  }
}

internal spec fn Sorter.phase(self, stroke: StrokeId) -> Phase {
  if not @has_issued(stroke) { return :unused }
  if @drawers(stroke) > 0 { :open } else if @held.has(stroke) { :held } else { :ended }
}

proof fn drawn_is_open(sorter: Sorter, id: ContactId) {
  claim if sorter.stroke_of(id) is some(stroke) { sorter.phase(stroke) == :open }
}

// Whether the events take an application from each stroke's earlier phase to its present one.
internal spec fn Sorter.is_told_by(self, before: Sorter, events: [Event]) -> Bool {
  every stroke: StrokeId {
    phase_after(before.phase(stroke), events, stroke) == @phase(stroke)
  }
}

internal proof fn phases_join(first: [Event], second: [Event]) {
  claim every start: Phase, stroke: StrokeId {
    phase_after(start, first + second, stroke)
      == phase_after(phase_after(start, first, stroke), second, stroke)
  }

  if second.size > 0 { phases_join(first, second[..second.size - 1]) }
}
