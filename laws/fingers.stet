// Laws about the fingers that always work: those with no pen about, and those on the toolbar.

part of proved

// After any session, a finger lands with no pen about, and then moves and lifts, whatever the
// clock does. The application hears of one stroke, with every report in it, and keeps it.
pub fn draw_with_finger(
  grace: Grace,
  hand: Hand?,
  hold: Hold,
  earlier: [Report],
  id: ContactId,
  touches: [(Duration, Contact)],
) -> List<Event> {
  proved require touches.size > 0 and not is_pen_about(presence_in(earlier), :tablet(touches[0].0))
  proved require every (_, contact) in touches { contact.id == id and is_finger(contact) }

  claim result.size == touches.size + 1
  claim result[touches.size] is :released(stroke) and draws(result[..touches.size], stroke, touches)

  var sorter = after_session(grace, hand, hold, earlier), events = List<Event>()
  for at, (time, contact) in touches {
    // The landing has the pen forgotten, so the later reports' times don't matter.
    invariant sorter.presence() == if at == 0 { presence_in(earlier) } else { :unseen }
    invariant events.size == at and sorter.has_only_fingers() and sorter.holds_nothing()
    invariant if at == 0 { sorter.verdict(id) is none }
    invariant if at > 0 {
      sorter.stroke_of(id) is some(stroke) and draws(events, stroke, touches[..at])
    }

    events.append(touch_among_fingers(edit sorter, time, contact))
  }

  events + sorter.lift(id)
}

// After any session, any number of fingers land, spread, move and lift, with no pen about as the
// first lands. It returns each report's events: every touch is forwarded, and nothing is canceled.
pub fn make_gesture(
  grace: Grace,
  hand: Hand?,
  hold: Hold,
  earlier: [Report],
  gesture: [Report],
) -> List<List<Event>> {
  proved require gesture.first() is some(:touch(time, _))
    and not is_pen_about(presence_in(earlier), :tablet(time))

  proved require every report in gesture { is_of_fingers(report) }

  claim result.size == gesture.size
  claim every at, report in gesture { is_passed_on(report, result[at]) }

  var sorter = after_session(grace, hand, hold, earlier), answers = List<List<Event>>()
  for at, report in gesture {
    // The first landing has the pen forgotten, and nothing in a gesture brings it back.
    invariant sorter.presence() == if at == 0 { presence_in(earlier) } else { :unseen }
    invariant answers.size == at and sorter.has_only_fingers()

    answers.push(
      if report is :touch(time, contact) {
        touch_among_fingers(edit sorter, time, contact)
      } else {
        wait_among_fingers(edit sorter, report)
      }
    )
  }

  answers
}

// After any session, a toolbar is set. Any number of fingers then land, move and lift inside it,
// while the pen does anything. Every touch is forwarded, and nothing is canceled or held.
pub fn press_buttons(
  grace: Grace,
  hand: Hand?,
  hold: Hold,
  earlier: [Report],
  corner: Point,
  opposite: Point,
  reports: [Report],
) -> List<List<Event>> {
  proved require corner.is_finite() and opposite.is_finite()
  proved require every report in reports { report is not :set_toolbar(_, _) | :remove_toolbar }
  proved require every report in reports {
    if report is :touch(_, contact) {
      is_finger(contact) and lies_between(contact.at, corner, opposite)
    }
  }

  claim succeeds and result.size == reports.size
  claim succeeds and every at, report in reports { is_unhindered(report, result[at]) }

  var sorter = after_session(grace, hand, hold, earlier), answers = List<List<Event>>()
  sorter.set_toolbar(corner, opposite)
  spec start = sorter
  for at, report in reports {
    invariant answers.size == at
      and sorter.has_only_toolbar_fingers()
      and sorter.has_toolbar_of(start)

    answers.push(play_on_toolbar(edit sorter, report))
  }

  answers
}

spec fn is_finger(contact: Contact) -> Bool { is_well_formed(contact) and contact.size <= 22.0 }

spec fn is_of_fingers(report: Report) -> Bool {
  match report {
    :touch(_, contact) => is_finger(contact)
    :lift(_, _) | :tick(_) | :lift_all | :set_toolbar(_, _) | :remove_toolbar => true
    :pen(_, _) => false
  }
}

// Whether the events are just these reports, as one stroke.
spec fn draws(events: [Event], stroke: StrokeId, touches: [(Duration, Contact)]) -> Bool {
  events.size == touches.size and every at, (_, contact) in touches {
    identical(events[at], if at == 0 { :began(stroke, contact) } else { :moved(stroke, contact) })
  }
}

// Whether the last event forwards this contact, unchanged.
spec fn forwards(events: [Event], contact: Contact) -> Bool {
  events.last() is some(:began(_, sent) | :moved(_, sent)) and identical(sent, contact)
}

// A gesture's report is forwarded if it's a touch, and otherwise only holds or releases strokes.
spec fn is_passed_on(report: Report, events: [Event]) -> Bool {
  if report is :touch(_, contact) {
    forwards(events, contact) and every event in events[..events.size - 1] { event is :released(_) }
  } else {
    every event in events { event is :lifted(_) | :released(_) }
  }
}

// On the toolbar a touch is forwarded too, and no stroke is canceled or even held.
spec fn is_unhindered(report: Report, events: [Event]) -> Bool {
  (every event in events { event is not :canceled(_) | :lifted(_) })
    and if report is :touch(_, contact) { forwards(events, contact) }
}

fn touch_among_fingers(edit sorter: Sorter, time: Duration, contact: Contact) -> List<Event> {
  proved require is_finger(contact) and sorter.has_only_fingers()
  proved require not is_pen_about(sorter.presence(), :tablet(time))

  claim sorter.presence() == :unseen and sorter.has_only_fingers()
  claim is_passed_on(:touch(time, contact), result)
  claim if (old sorter).holds_nothing() { result.size == 1 and sorter.holds_nothing() }
  claim sorter.stroke_of(contact.id) is some(stroke)
    and if (old sorter).verdict(contact.id) is none {
      identical(result.last(), some(:began(stroke, contact)))
    } else {
      identical(result.last(), some(:moved(stroke, contact)))
        and (old sorter).stroke_of(contact.id) == stroke
    }

  events = sorter.touch(time, contact) catch _ { [] }
  proof keeps_fingers(old sorter, sorter, time, contact, events)
  prove if (old sorter).holds_nothing() { events[0] is :began(_, _) | :moved(_, _) }
  events
}

fn wait_among_fingers(edit sorter: Sorter, report: Report) -> List<Event> {
  proved require report is not :touch(_, _) | :pen(_, _)
  proved require sorter.presence() == :unseen and sorter.has_only_fingers()

  claim sorter.presence() == :unseen and sorter.has_only_fingers()
  claim is_passed_on(report, result)

  play(edit sorter, report)
}

fn play_on_toolbar(edit sorter: Sorter, report: Report) -> List<Event> {
  proved require sorter.has_only_toolbar_fingers()
  proved require report is not :set_toolbar(_, _) | :remove_toolbar
  proved require if report is :touch(_, contact) {
    is_finger(contact) and sorter.has_toolbar_at(contact.at)
  }

  claim sorter.has_only_toolbar_fingers() and sorter.has_toolbar_of(old sorter)
  claim is_unhindered(report, result)

  events = play(edit sorter, report)

  // Everything on the glass is still a finger on the toolbar, so it's in the clear.
  prove every id: ContactId {
    if sorter.trace(id) is some(trace) {
      trace.largest_size <= 22.0 and sorter.has_toolbar_at(trace.at)
    }
  }

  prove every id: ContactId {
    if sorter.trace(id) is not none { sorter.is_clear_finger(id) }
  }

  proof nothing_is_due(sorter)
  events
}
