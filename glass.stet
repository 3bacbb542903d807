// A Sorter without its hold, and what each report does to that. It's only here for the proofs:
// Sorter's methods claim to agree with it, so the hold can't change anything that's in it.

part of palmrest

internal data Glass {
  grace: Grace,
  tracks: Map<ContactId, Track>,
  stroke_count: Size,
  pen_memory: PenMemory,
  handedness: Handedness,
  toolbar: Toolbar?,
}

internal fn Sorter.glass(self) -> Glass {
  Glass {
    grace: @grace,
    tracks: @tracks,
    stroke_count: @stroke_count,
    pen_memory: @pen_memory,
    handedness: @handedness,
    toolbar: @toolbar,
  }
}

internal fn Glass.after_pen(take self, time: Duration, pen: Pen) -> Glass {
  claim never panics
  claim terminates

  @pen_memory.see(time, pen)
  after = @taught(pen)
  after.judged(time, after.scene())
}

fn Glass.taught(take self, pen: Pen) -> Glass {
  match pen {
    :down(tip) => if palm_side(@scene().traces, tip) is some(side) { @handedness.see_palm(side) }
    :hover(_) | :away => @handedness.end_stroke()
  }

  self
}

internal fn Glass.after_touch(take self, time: Duration, contact: Contact) -> Glass {
  claim never panics
  claim terminates

  if not contact.is_valid() { return self }
  now = @without_stale_pen(time)
  if @tracks.has(contact.id) {
    now.after_move(time, contact)
  } else {
    now.after_landing(time, contact)
  }
}

fn Glass.without_stale_pen(take self, time: Duration) -> Glass {
  @pen_memory.forget_if_stale(:tablet(time))
  self
}

fn Glass.after_landing(self, time: Duration, contact: Contact) -> Glass {
  require contact.is_valid()

  trace = Trace(time, contact)
  var scene = @scene()
  scene.traces.push(trace)
  var after = @judged(time, scene)
  if scene.is_palm(trace) {
    after.tracks[contact.id] = Track.rejected(trace)
  } else {
    after.tracks[contact.id] = Track.forwarded(trace, StrokeId(@stroke_count))
    after.stroke_count = Size.of(@stroke_count + 1) else return after  // A Sorter panics here.
  }

  after
}

fn Glass.after_move(self, time: Duration, contact: Contact) -> Glass {
  require contact.is_valid() and @tracks.has(contact.id)

  after = @measured(contact)
  after.judged(time, after.scene())
}

fn Glass.measured(take self, contact: Contact) -> Glass {
  require contact.is_valid() and @tracks.has(contact.id)

  @tracks[contact.id].trace.follow(contact)
  self
}

internal fn Glass.after_time(take self, stamp: Stamp) -> Glass {
  @pen_memory.forget_if_stale(stamp)
  end_grace_periods(edit @tracks, stamp, @grace)
  self
}

internal fn Glass.after_lift(self, id: ContactId, time: Duration?) -> Glass {
  var after = if time is some(now) { @after_time(:tablet(now)) } else { self }
  after.tracks.swap_remove(id)
  after
}

internal spec fn Glass.after_lifts(self, ids: [ContactId]) -> Glass {
  last = ids.last() else return self
  @after_lifts(ids[..ids.size - 1]).after_lift(last, none)
}

fn Glass.judged(take self, time: Duration, scene: Scene) -> Glass {
  _ = reject_palms(edit @tracks, time, @grace, scene)
  self
}

fn Glass.scene(self) -> Scene {
  Scene {
    traces: traces_of(@tracks),
    tip: @pen_memory.tip(),
    lean: @handedness.lean,
    toolbar: @toolbar,
  }
}

// The lemmas below show that if two Glasses learn alike, they still do after the same step,
// whatever their toolbars and verdicts.

proof fn positions_agree(one: Tracks, other: Tracks, id: ContactId) {
  require have_same_traces(one, other)

  claim one.position(id) == other.position(id)
  claim identical(one.get(id)?.trace, other.get(id)?.trace)
}

proof fn removals_agree(one: Tracks, other: Tracks, id: ContactId) {
  require have_same_traces(one, other)

  claim are_same_traces(
    map_without_key(one.entry_list(), id),
    map_without_key(other.entry_list(), id),
  )
}

internal proof fn lifts_agree(one: Glass, other: Glass, id: ContactId, time: Duration?) {
  require learn_alike(one, other)

  claim learn_alike(one.after_lift(id, time), other.after_lift(id, time))

  // A lift is a removal, before which its time passes if it has one.
  if time is some(now) {
    removals_agree(one.after_time(:tablet(now)).tracks, other.after_time(:tablet(now)).tracks, id)
  } else {
    removals_agree(one.tracks, other.tracks, id)
  }
}

proof fn landings_agree(one: Glass, other: Glass, time: Duration, contact: Contact) {
  require learn_alike(one, other) and contact.is_valid()
  require not one.tracks.has(contact.id) and not other.tracks.has(contact.id)

  claim learn_alike(one.after_landing(time, contact), other.after_landing(time, contact))
}

proof fn measures_agree(one: Glass, other: Glass, contact: Contact) {
  require learn_alike(one, other) and contact.is_valid()
  require one.tracks.has(contact.id) and other.tracks.has(contact.id)

  claim learn_alike(one.measured(contact), other.measured(contact))
}

internal proof fn touches_agree(one: Glass, other: Glass, time: Duration, contact: Contact) {
  require learn_alike(one, other)

  claim learn_alike(one.after_touch(time, contact), other.after_touch(time, contact))

  if not contact.is_valid() { return }
  positions_agree(one.tracks, other.tracks, contact.id)
  if one.tracks.has(contact.id) {
    measures_agree(one.without_stale_pen(time), other.without_stale_pen(time), contact)
  } else {
    landings_agree(one.without_stale_pen(time), other.without_stale_pen(time), time, contact)
  }
}

internal proof fn pens_agree(one: Glass, other: Glass, time: Duration, pen: Pen) {
  require learn_alike(one, other)

  claim learn_alike(one.after_pen(time, pen), other.after_pen(time, pen))

  // The hand is learned from the traces alone.
  prove identical(traces_of(one.tracks), traces_of(other.tracks))
}
