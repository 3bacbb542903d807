// Terms for all that one call does, which put those of the other files together.

part of palmrest

internal spec fn Sorter.presence(self) -> Presence { @pen_memory.presence() }

// The pen is about for as long as this report of it says, and is down only if it says so.
internal spec fn Sorter.has_seen_pen(self, before: Sorter, time: Duration, pen: Pen) -> Bool {
  @presence() == presence_after(before.presence(), time, pen)
    and if @pen_memory.is_down() { pen is :down(_) }
}

// The pen is forgotten if it's stale, and is otherwise remembered as it was.
internal spec fn Sorter.has_aged_pen(self, before: Sorter, stamp: Stamp) -> Bool {
  @presence() == presence_at(before.presence(), stamp)
    and (@presence() == :unseen or identical(@pen_memory, before.pen_memory))
}

// How a report may end a stroke. A held one is released if it's due, and only canceled if it isn't.
internal spec fn Sorter.is_allowed_ending(
  self,
  before: Sorter,
  event: Event,
  time: Duration,
) -> Bool {
  before.is_due_release(event, :tablet(time))
    or @cancels_in_grace(before, event, time)
    or event is :canceled(stroke)
      and before.held.has(stroke)
      and not before.is_due(stroke, :tablet(time))
      and not @held.has(stroke)
}

// What the report of a contact does to the contacts and the strokes, whether it lands or moves.
internal spec fn Sorter.has_taken(
  self,
  before: Sorter,
  time: Duration,
  contact: Contact,
  events: [Event],
) -> Bool {
  @has_tracked(before, time, contact, events)
    and @has_measured(before, contact)
    and @gets_plain_cases_right(before, contact)
    and @spares_clear_taps(before, time)
    and @is_told_by(before, events)
}

// The part of that which doesn't depend on the evidence. The report is forwarded, last of all,
// unless its contact is rejected, and any other event is an allowed ending.
internal spec fn Sorter.has_tracked(
  self,
  before: Sorter,
  time: Duration,
  contact: Contact,
  events: [Event],
) -> Bool {
  is_landing = before.verdict(contact.id) is none
  if @stroke_of(contact.id) is some(stroke) {
    forwarded: Event = if is_landing { :began(stroke, contact) } else { :moved(stroke, contact) }
    if not identical(events.last(), some(forwarded)) { return false }
  }

  fresh = StrokeId(before.stroke_count)
  if @grace != before.grace or @stroke_count < before.stroke_count { return false }
  if not identical(@handedness, before.handedness) { return false }
  if @hold != before.hold or not @holds_nothing_new_or_due(before, time) { return false }

  (if is_landing {
    @landed(contact.id) == time
      and (@verdict(contact.id) == :palm or @verdict(contact.id) == :provisional(fresh))
  })
    and (every id: ContactId {
      (is_landing and id == contact.id) or @has_allowed_verdict(before, id, time)
    })
    and every at, event in events {
      match event {
        :began(stroke, source) | :moved(stroke, source) =>
          at == events.size - 1 and identical(source, contact) and @stroke_of(contact.id) == stroke
        else => @is_allowed_ending(before, event, time)
      }
    }
}

internal spec fn stamp_of_lift(time: Duration?) -> Stamp? { :tablet(try time) }

// A lift releases the held strokes that are due, and last of all holds or releases its own.
internal spec fn Sorter.has_lifted(
  self,
  before: Sorter,
  id: ContactId,
  time: Duration?,
  events: [Event],
) -> Bool {
  own = before.stroke_of(id)
  if own is some(stroke) {
    due = before.due_after_lift(id, time)
    last: Event = if due is none { :released(stroke) } else { :lifted(stroke) }
    if @due(stroke) != due or events.last() != last { return false }
    if @held.get(stroke) is some(held)
        and before.trace(id) is some(trace)
        and not identical(held.trace, trace.lifted()) {
      return false
    }
  }

  (every stroke: StrokeId {
    own == stroke or @holds_until_due(before, stroke, stamp_of_lift(time))
  })
    and every at, event in events {
      (own is not none and at == events.size - 1)
        or (time is some(now) and before.is_due_release(event, :tablet(now)))
    }
}

// What a lift or a tick does apart from the strokes. With a time it has a stale pen forgotten.
internal spec fn Sorter.has_only_waited(self, before: Sorter, stamp: Stamp?) -> Bool {
  now = stamp else return identical(self, Sorter { ..before, tracks: @tracks, held: @held })
  identical(self, Sorter { ..before, tracks: @tracks, held: @held, pen_memory: @pen_memory })
    and @has_aged_pen(before, now)
}

// What time does as it passes. It releases the held strokes that are due, ends the grace periods
// that are over and has a stale pen forgotten, but rejects nothing.
internal spec fn Sorter.has_passed_time(
  self,
  before: Sorter,
  stamp: Stamp,
  events: [Event],
) -> Bool {
  (every event in events { before.is_due_release(event, stamp) })
    and (every stroke: StrokeId { @holds_until_due(before, stroke, stamp) })
    and (every id: ContactId { @has_aged(before, id, stamp) })
    and @is_told_by(before, events)
    and @has_only_waited(before, stamp)
}
