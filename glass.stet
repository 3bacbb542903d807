// A Sorter without its hold, and what each report does to that. It's only here for the proofs:
// Sorter's methods claim to agree with it, so the hold can't change anything that's in it.

part of palmrest

internal data Glass {
  grace: Grace,
  tracks: Map<ContactId, Track>,
  stroke_count: Size,
  pen_memory: PenMemory,
  handedness: Handedness,
  toolbar: Toolbar?,
}

internal fn Sorter.glass(self) -> Glass {
  Glass {
    grace: @grace,
    tracks: @tracks,
    stroke_count: @stroke_count,
    pen_memory: @pen_memory,
    handedness: @handedness,
    toolbar: @toolbar,
  }
}

internal fn Glass.after_pen(take self, time: Duration, pen: Pen) -> Glass {
  claim never panics
  claim terminates

  @pen_memory.see(time, pen)
  after = @taught(pen)
  after.judged(time, after.scene())
}

fn Glass.taught(take self, pen: Pen) -> Glass {
  match pen {
    :down(tip) => if palm_side(@scene().traces, tip) is some(side) { @handedness.see_palm(side) }
    :hover(_) | :away => @handedness.end_stroke()
  }

  self
}

internal fn Glass.after_touch(take self, time: Duration, contact: Contact) -> Glass {
  claim never panics
  claim terminates

  if not contact.is_valid() { return self }
  now = @without_stale_pen(time)
  if @tracks.has(contact.id) {
    now.after_move(time, contact)
  } else {
    now.after_landing(time, contact)
  }
}

fn Glass.without_stale_pen(take self, time: Duration) -> Glass {
  @pen_memory.forget_if_stale(:tablet(time))
  self
}

fn Glass.after_landing(self, time: Duration, contact: Contact) -> Glass {
  require contact.is_valid()

  trace = Trace(time, contact)
  var scene = @scene()
  scene.traces.push(trace)
  var after = @judged(time, scene)
  if scene.is_palm(trace) {
    after.tracks[contact.id] = Track.rejected(trace)
  } else {
    after.tracks[contact.id] = Track.forwarded(trace, StrokeId(@stroke_count))
    after.stroke_count = Size.of(@stroke_count + 1) else return after  // A Sorter panics here.
  }

  after
}

fn Glass.after_move(self, time: Duration, contact: Contact) -> Glass {
  require contact.is_valid() and @tracks.has(contact.id)

  after = @measured(contact)
  after.judged(time, after.scene())
}

fn Glass.measured(take self, contact: Contact) -> Glass {
  require contact.is_valid() and @tracks.has(contact.id)

  @tracks[contact.id].trace.follow(contact)
  self
}

internal fn Glass.after_time(take self, stamp: Stamp) -> Glass {
  @pen_memory.forget_if_stale(stamp)
  end_grace_periods(edit @tracks, stamp, @grace)
  self
}

internal fn Glass.after_lift(self, id: ContactId, time: Duration?) -> Glass {
  var after = if time is some(now) { @after_time(:tablet(now)) } else { self }
  after.tracks.swap_remove(id)
  after
}

internal spec fn Glass.after_lifts(self, ids: [ContactId]) -> Glass {
  last = ids.last() else return self
  @after_lifts(ids[..ids.size - 1]).after_lift(last, none)
}

fn Glass.judged(take self, time: Duration, scene: Scene) -> Glass {
  _ = reject_palms(edit @tracks, time, @grace, scene)
  self
}

fn Glass.scene(self) -> Scene {
  Scene {
    traces: traces_of(@tracks),
    tip: @pen_memory.tip(),
    lean: @handedness.lean,
    toolbar: @toolbar,
  }
}
