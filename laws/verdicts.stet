// Laws about how long a verdict lasts, and when the grace period makes one final.

part of proved

// A palm draws nothing until it lifts, whatever is reported.
pub fn rest_palm(edit sorter: Sorter, id: ContactId, reports: [Report]) -> List<Event> {
  require sorter.verdict(id) == :palm
  require every report in reports { not lifts(report, id) }

  claim sorter.verdict(id) == :palm
  claim every event in result { not draws_with(event, id) }

  var events = List<Event>()
  for report in reports { events.append(play_with_palm(edit sorter, report, id)) }

  events
}

// Lands a contact, plays the `early` reports, and returns the contact's stroke and the events of
// the `late` ones. If the first of those is past the grace period, none of them takes the stroke
// back, even if it's stamped earlier.
pub fn outlast_grace(
  edit sorter: Sorter,
  landed: Duration,
  contact: Contact,
  early: [Report],
  late: [Report],
) -> (StrokeId, List<Event>)? {
  require sorter.verdict(contact.id) is none

  claim if late.size > 0 and is_past_grace(late[0], landed, old sorter.grace) {
    if result is some((stroke, events)) { not events.has(:canceled(stroke)) }
  }

  spec is_late = late.size > 0 and is_past_grace(late[0], landed, sorter.grace)
  :began(stroke, _) = try play(edit sorter, :touch(landed, contact)).last() else return none
  for report in early {
    invariant sorter.grace == old sorter.grace and sorter.has_issued(stroke)
    invariant dates_from(sorter, stroke, landed)

    _ = play_after_landing(edit sorter, report, stroke, landed)
  }

  var events = List<Event>()
  for at, report in late {
    invariant if is_late and at > 0 { is_settled(sorter, stroke) }

    events.append(play_after_landing(edit sorter, report, stroke, landed))
  }

  (stroke, events)
}

// However late a timer fires, its report ends nothing that isn't over by the time that it gives.
pub fn report_time(edit sorter: Sorter, time: Duration) {
  claim every id: ContactId {
    if (old sorter).landed(id) is some(landed) and time - landed < sorter.grace {
      sorter.verdict(id) == (old sorter).verdict(id)
    }
  }

  claim every stroke: StrokeId {
    if (old sorter).due(stroke) is some(due) and time < due { sorter.due(stroke) == due }
  }

  claim sorter.presence() == match (old sorter).presence() {
    :in_range(seen) if time - seen >= 2s => :unseen
    :left(left) if time - left >= 500ms => :unseen
    else => (old sorter).presence()
  }

  _ = sorter.tick(time)
}

spec fn draws_with(event: Event, id: ContactId) -> Bool {
  event is :began(_, contact) | :moved(_, contact) and contact.id == id
}

fn lifts(report: Report, id: ContactId) -> Bool {
  report is :lift_all or report is :lift(lifted, _) and lifted == id
}

fn play_with_palm(edit sorter: Sorter, report: Report, id: ContactId) -> List<Event> {
  proved require sorter.verdict(id) == :palm and not lifts(report, id)

  claim sorter.verdict(id) == :palm
  claim every event in result { not draws_with(event, id) }

  play(edit sorter, report)
}

// Whether a report ends the grace period of a landing, by its time or as a jump of the clock.
spec fn is_past_grace(report: Report, landed: Duration, grace: Duration) -> Bool {
  stamp_of(report) is some(stamp) and is_over(grace, landed, stamp)
}

// If the stroke can still be taken back, this is when its contact landed.
spec fn dates_from(sorter: Sorter, stroke: StrokeId, landed: Duration) -> Bool {
  (if sorter.landing_of_held(stroke) is some(time) { time == landed }) and every id: ContactId {
    if sorter.verdict(id) == :provisional(stroke) { sorter.landed(id) == landed }
  }
}

// Whether a stroke is neither provisional nor held.
spec fn is_settled(sorter: Sorter, stroke: StrokeId) -> Bool {
  sorter.due(stroke) is none and every id: ContactId { sorter.verdict(id) != :provisional(stroke) }
}

fn play_after_landing(
  edit sorter: Sorter,
  report: Report,
  stroke: StrokeId,
  landed: Duration,
) -> List<Event> {
  proved require sorter.has_issued(stroke) and dates_from(sorter, stroke, landed)

  claim sorter.grace == old sorter.grace and sorter.has_issued(stroke)
  claim dates_from(sorter, stroke, landed)
  claim if is_settled(old sorter, stroke) or is_past_grace(report, landed, sorter.grace) {
    is_settled(sorter, stroke) and not result.has(:canceled(stroke))
  }

  play_in_grace(edit sorter, report)
}

// A stroke that can still be taken back, or just was, is in the grace period that it was in before.
fn play_in_grace(edit sorter: Sorter, report: Report) -> List<Event> {
  claim sorter.grace == old sorter.grace and sorter.strokes_begun() >= (old sorter).strokes_begun()
  claim every id: ContactId {
    if sorter.verdict(id) is some(:provisional(stroke)) and (old sorter).has_issued(stroke) {
      (old sorter).verdict(id) == :provisional(stroke)
        and sorter.landed(id) is some(landed)
        and (old sorter).landed(id) == landed
        and not is_past_grace(report, landed, sorter.grace)
    }
  }

  claim every stroke: StrokeId {
    if sorter.landing_of_held(stroke) is some(landed) {
      not is_past_grace(report, landed, sorter.grace)
        and ((old sorter).landing_of_held(stroke) == landed
          or (report is :lift(id, _)
            and (old sorter).verdict(id) == :provisional(stroke)
            and (old sorter).landed(id) == landed))
    }
  }

  claim every event in result {
    if event is :canceled(_) {
      stamp_of(report) is some(:tablet(time)) and sorter.is_allowed_ending(old sorter, event, time)
    }
  }

  play(edit sorter, report)
}
