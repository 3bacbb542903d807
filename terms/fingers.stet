// Terms for the fingers that have to be kept. One is *in the clear* if nothing may get it rejected.

part of palmrest

internal spec fn Sorter.has_toolbar_at(self, at: Point) -> Bool { is_inside(at, @toolbar) }

internal spec fn Sorter.has_toolbar_of(self, other: Sorter) -> Bool {
  identical(@toolbar, other.toolbar)
}

// Whether a contact is finger-sized, with nothing larger near it, and is either on the toolbar or
// away from the pen.
internal spec fn Sorter.is_clear_finger(self, id: ContactId) -> Bool {
  @trace(id) is some(trace) and @is_in_the_clear(trace)
}

internal spec fn Sorter.is_in_the_clear(self, trace: Trace) -> Bool {
  opaque
  trace.largest_size <= 22.0
    and (is_clear_of_pen(trace, @pen_memory.tip()) or @has_toolbar_at(trace.at))
    and every other_id: ContactId {
      if @trace(other_id) is some(other) { is_clear_of(trace, other) }
    }
}

// No finger in the clear has just been rejected.
internal spec fn Sorter.spares_clear_fingers(self, before: Sorter) -> Bool {
  every id: ContactId {
    if @is_clear_finger(id) and before.verdict(id) != :palm { @verdict(id) != :palm }
  }
}

// A held finger that's in the clear stays held until it's due.
internal spec fn Sorter.spares_clear_taps(self, before: Sorter, time: Duration) -> Bool {
  every stroke: StrokeId {
    if before.held.get(stroke) is some(held) and @is_in_the_clear(held.trace) {
      @held.has(stroke) or before.is_due(stroke, :tablet(time))
    }
  }
}

// A contact as large as a palm is rejected unless it's past its grace period, and a finger in the
// clear isn't. The sizes are written out, so that a slip in the code's constants can't pass.
internal spec fn Sorter.gets_plain_cases_right(self, before: Sorter, contact: Contact) -> Bool {
  (if contact.size >= 30.0 { @verdict(contact.id) is some(:palm | :finger(_)) })
    and @spares_clear_fingers(before)
}

// Everything that's on the glass or held is finger-sized, and none of it is rejected.
internal spec fn Sorter.has_only_fingers(self) -> Bool {
  (every id: ContactId {
    if @trace(id) is some(trace) { trace.largest_size <= 22.0 and @verdict(id) != :palm }
  })
    and every stroke: StrokeId {
      if @held.get(stroke) is some(held) { held.trace.largest_size <= 22.0 }
    }
}

// Nothing is held, and everything on the glass is a finger on the toolbar that isn't rejected.
internal spec fn Sorter.has_only_toolbar_fingers(self) -> Bool {
  @holds_nothing() and every id: ContactId {
    if @trace(id) is some(trace) {
      trace.largest_size <= 22.0 and @has_toolbar_at(trace.at) and @verdict(id) != :palm
    }
  }
}

// Lemmas.

// A scene of the Sorter's own pen, contacts and toolbar judges the two plain cases as they should
// be.
proof fn plain_cases_in(sorter: Sorter, scene: Scene) {
  require every other in scene.traces { identical(sorter.trace(other.id), some(other)) }
  require identical(scene.tip, sorter.pen_memory.tip()) and identical(scene.toolbar, sorter.toolbar)

  claim every trace: Trace {
    if sorter.is_in_the_clear(trace) {
      not scene.is_palm(trace)
    } else if trace.largest_size >= 30.0 {
      scene.is_palm(trace)
    }
  }
}

// Among fingers, and with no pen about, everything is in the clear, so a touch cancels nothing.
internal proof fn keeps_fingers(
  before: Sorter,
  after: Sorter,
  time: Duration,
  contact: Contact,
  events: [Event],
) {
  require before.has_only_fingers() and contact.size <= 22.0 and after.presence() == :unseen
  require after.has_measured(before, contact) and after.holds_nothing_new_or_due(before, time)
  require after.spares_clear_fingers(before) and after.spares_clear_taps(before, time)

  claim after.has_only_fingers()
  claim if before.holds_nothing() { after.holds_nothing() }
  claim every event in events {
    if after.is_allowed_ending(before, event, time) {
      event is :released(_) and not before.holds_nothing()
    }
  }

  prove every id: ContactId {
    if after.trace(id) is some(trace) { trace.largest_size <= 22.0 }
  }
}
