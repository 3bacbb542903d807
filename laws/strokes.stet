// Laws about how strokes begin and end.

part of proved

// Plays a whole session. Each stroke's events are a beginning, any number of moves, perhaps a
// `:lifted`, and then one release or cancellation.
pub fn whole_session(grace: Grace, hand: Hand?, hold: Hold, reports: [Report]) -> List<Event> {
  claim every stroke: StrokeId { phase_after(:unused, result, stroke) is :unused | :ended }
  claim every stroke: StrokeId {
    result.count(event => begins(event, stroke)) <= 1
      and result.count(event => ends(event, stroke)) == result.count(event => begins(event, stroke))
  }

  var sorter = Sorter(grace, hand, hold), events = List<Event>()
  for report in reports {
    invariant every stroke: StrokeId {
      phase_after(:unused, events, stroke) == sorter.phase(stroke)
    }

    events.append(play(edit sorter, report))
  }

  last = sorter.lift_all()
  proof phases_join(events, last)
  events.append(last)
  prove every stroke: StrokeId { counts_agree(events, stroke) } by { phase_counts(events, stroke) }
  events
}

// No call panics until a Sorter has used up its stroke ids, and a call uses one at most.
pub fn play_with_ids_left(edit sorter: Sorter, report: Report) {
  proved require sorter.strokes_begun() < 1 << 56

  claim never panics
  claim terminates
  claim sorter.strokes_begun() <= (old sorter).strokes_begun() + 1

  _ = play(edit sorter, report)
}

spec fn begins(event: Event, stroke: StrokeId) -> Bool { event is :began(s, _) and s == stroke }

spec fn ends(event: Event, stroke: StrokeId) -> Bool {
  event == :released(stroke) or event == :canceled(stroke)
}

spec fn counts_agree(events: [Event], stroke: StrokeId) -> Bool {
  beginnings = events.count(event => begins(event, stroke))
  endings = events.count(event => ends(event, stroke))
  match phase_after(:unused, events, stroke) {
    :unused => beginnings == 0 and endings == 0
    :open | :held => beginnings == 1 and endings == 0
    :ended => beginnings == 1 and endings == 1
    :broken => true
  }
}

proof fn phase_counts(events: [Event], stroke: StrokeId) {
  claim counts_agree(events, stroke)

  if events.size > 0 { phase_counts(events[..events.size - 1], stroke) }
}
