// Terms for held strokes. One is *due* once a report has to release it.

part of palmrest

internal spec fn Sorter.holds_nothing(self) -> Bool { @held.is_empty() }

// When a stroke is due, if it's held.
internal spec fn Sorter.due(self, stroke: StrokeId) -> Duration? { @held.get(stroke)?.due }

// When a stroke's contact landed, if it's held.
internal spec fn Sorter.landing_of_held(self, stroke: StrokeId) -> Duration? {
  @held.get(stroke)?.trace.landed
}

// When the stroke of a contact that lifts at this time will be due, or none if it isn't to be held.
internal spec fn Sorter.due_after_lift(self, id: ContactId, time: Duration?) -> Duration? {
  now = try time
  trace = try @trace(id)
  is_in_grace =
    @verdict(id) is some(:provisional(_)) and not is_over(@grace, trace.landed, :tablet(now))
  if not is_in_grace or @hold == 0s or not (trace.farthest < 10.0) { return none }
  if trace.largest_size <= 22.0
      and @has_toolbar_at(trace.at)
      and not @has_palm_giving_points_to(trace) {
    return none
  }

  min(now + @hold, trace.landed + @grace)
}

spec fn Sorter.has_palm_giving_points_to(self, trace: Trace) -> Bool {
  any id: ContactId { @trace(id) is some(other) and gets_points_from(trace, other) }
}

// Whether a stroke is held, and a report with this stamp has to release it.
internal spec fn Sorter.is_due(self, stroke: StrokeId, stamp: Stamp) -> Bool {
  held = @held.get(stroke) else return false
  stamp.time() >= held.due or is_over(@grace, held.trace.landed, stamp)
}

internal spec fn Sorter.is_due_release(self, event: Event, stamp: Stamp) -> Bool {
  event is :released(stroke) and @is_due(stroke, stamp)
}

// A stroke that was due is no longer held, and any other is as it was.
internal spec fn Sorter.holds_until_due(
  self,
  before: Sorter,
  stroke: StrokeId,
  stamp: Stamp?,
) -> Bool {
  if stamp is some(now) and before.is_due(stroke, now) {
    not @held.has(stroke)
  } else {
    identical(@held.get(stroke), before.held.get(stroke))
  }
}

// Whatever is held was held before, and wasn't due.
internal spec fn Sorter.holds_nothing_new_or_due(self, before: Sorter, time: Duration) -> Bool {
  every stroke: StrokeId {
    not @held.has(stroke) or @holds_until_due(before, stroke, :tablet(time))
  }
}

// A held stroke that isn't due is canceled exactly if the scene makes it a palm's.
spec fn Sorter.has_weighed_held(self, before: Sorter, time: Duration, scene: Scene) -> Bool {
  every stroke: StrokeId {
    if before.held.get(stroke) is some(held) and not before.is_due(stroke, :tablet(time)) {
      @held.has(stroke) != scene.is_palm(held.trace)
    }
  }
}

// Lemmas.

internal proof fn nothing_is_due(sorter: Sorter) {
  require every stroke: StrokeId { sorter.due(stroke) is none }

  claim sorter.holds_nothing()
}
