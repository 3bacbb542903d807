// Laws about held strokes.

part of proved

// Lifts a contact, and if its stroke is held, returns that and the events of the later reports.
// They end the stroke once at most, and have ended it if the last is stamped at or after its due
// time.
pub fn outlast_hold(
  edit sorter: Sorter,
  id: ContactId,
  lifted: Duration,
  later: [Report],
) -> (StrokeId, List<Event>)? {
  claim if result is some((stroke, events)) { events.count(event => ends(event, stroke)) <= 1 }
  claim if result is some((stroke, events))
      and (old sorter).landed(id) is some(landed)
      and stops_at_or_after(later, min(lifted + old sorter.hold, landed + old sorter.grace)) {
    events.count(event => ends(event, stroke)) == 1
  }

  spec due = min(lifted + sorter.hold, (sorter.landed(id) else lifted) + sorter.grace)
  :lifted(stroke) = try sorter.lift(id, lifted).last() else return none
  var events = List<Event>()
  for at, report in later {
    invariant phase_after(:held, events, stroke) == sorter.phase(stroke)
    invariant is_ended_or_due_at(sorter, stroke, due)
    invariant if stops_at_or_after(later[..at], due) { sorter.phase(stroke) == :ended }

    events.append(play_after_lift(edit sorter, report, stroke))
  }

  proof held_counts(events, stroke)
  (stroke, events)
}

// A caller who gives no lift a time never hears of a held stroke, and gets releases only from
// lifts.
pub fn play_without_holding(edit sorter: Sorter, report: Report) -> List<Event> {
  proved require sorter.holds_nothing() and report is not :lift(_, some(_))

  claim sorter.holds_nothing()
  claim every event in result { event is not :lifted(_) }
  claim every event in result {
    if event is :released(_) { report is :lift(_, _) | :lift_all }
  }

  events = play(edit sorter, report)
  proof nothing_is_due(sorter)
  events
}

spec fn stops_at_or_after(reports: [Report], due: Duration) -> Bool {
  reports.last() is some(last) and stamp_of(last) is some(stamp) and stamp.time() >= due
}

spec fn is_ended_or_due_at(sorter: Sorter, stroke: StrokeId, due: Duration) -> Bool {
  sorter.phase(stroke) == :ended or sorter.phase(stroke) == :held and sorter.due(stroke) == due
}

fn play_after_lift(edit sorter: Sorter, report: Report, stroke: StrokeId) -> List<Event> {
  proved require sorter.phase(stroke) is :held | :ended

  claim sorter.is_told_by(old sorter, result)
  claim sorter.phase(stroke) == :ended
    or ((old sorter).phase(stroke) == :held and sorter.phase(stroke) == :held)
  claim if sorter.due(stroke) is some(due) {
    (old sorter).due(stroke) == due and if stamp_of(report) is some(stamp) { stamp.time() < due }
  }

  prove every id: ContactId { sorter.stroke_of(id) != stroke }
  events = play(edit sorter, report)
  proof held_counts(events, stroke)
  events
}

proof fn held_counts(events: [Event], stroke: StrokeId) {
  claim phase_after(:ended, events, stroke) is :ended | :broken
  claim match phase_after(:held, events, stroke) {
    :held => events.count(event => ends(event, stroke)) == 0
    :ended => events.count(event => ends(event, stroke)) == 1
    :unused | :open => false
    :broken => true
  }

  if events.size > 0 { held_counts(events[..events.size - 1], stroke) }
}
