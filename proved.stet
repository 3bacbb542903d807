// Laws about whole sessions, each stated as a function that makes the calls. This file is only here
// for its proofs, and the package's users can't import it.

import ./palmrest {
  Contact, ContactId, Event, Pen, Point, Sorter, StrokeId, Glass, Grace, Hand, Hold, is_well_formed,
  keeps_fingers, learn_alike, lifts_agree, nothing_is_due, pens_agree, phase_after, phases_join,
  touches_agree,
}
import ./pen_memory { Presence, is_pen_about, presence_after, presence_at }
import ./terms/distances { rests_beside }
import ./toolbar { lies_between }

// Any call that changes a Sorter.
pub type Report =
  | touch(Duration, Contact)
  | pen(Duration, Pen)
  | lift(ContactId, Duration?)
  | tick(Duration)
  | lift_all
  | set_toolbar(Point, Point)
  | remove_toolbar

// When a report is stamped, unless it has no time or is refused.
spec fn time_of(report: Report) -> Duration? {
  match report {
    :touch(time, contact) => if is_well_formed(contact) { time } else { none }
    :pen(time, _) | :tick(time) => time
    :lift(_, time) => time
    :lift_all | :set_toolbar(_, _) | :remove_toolbar => none
  }
}

fn play(edit sorter: Sorter, report: Report) -> List<Event> {
  claim sorter.is_told_by(old sorter, result)

  match report {
    :touch(time, contact) => sorter.touch(time, contact) catch _ { [] }  // A refusal has no events.
    :pen(time, pen) => sorter.pen(time, pen)
    :lift(id, time) => sorter.lift(id, time)
    :tick(time) => sorter.tick(time)
    :lift_all => sorter.lift_all()
    :set_toolbar(corner, opposite) => {
      sorter.set_toolbar(corner, opposite) catch _ {}
      []
    }
    :remove_toolbar => {
      sorter.remove_toolbar()
      []
    }
  }
}

// Plays a whole session. Each stroke's events are a beginning, any number of moves, perhaps a
// `:lifted`, and then one release or cancellation.
pub fn whole_session(grace: Grace, hand: Hand?, hold: Hold, reports: [Report]) -> List<Event> {
  claim every stroke: StrokeId { phase_after(:unused, result, stroke) is :unused | :ended }
  claim every stroke: StrokeId {
    result.count(event => begins(event, stroke)) <= 1
      and result.count(event => ends(event, stroke)) == result.count(event => begins(event, stroke))
  }

  var sorter = Sorter(grace, hand, hold), events = List<Event>()
  for report in reports {
    invariant every stroke: StrokeId {
      phase_after(:unused, events, stroke) == sorter.phase(stroke)
    }

    events.append(play(edit sorter, report))
  }

  last = sorter.lift_all()
  proof phases_join(events, last)
  events.append(last)
  prove every stroke: StrokeId { counts_agree(events, stroke) } by { phase_counts(events, stroke) }
  events
}

// No call panics until a Sorter has used up its stroke ids, and a call uses one at most.
pub fn play_with_ids_left(edit sorter: Sorter, report: Report) {
  proved require sorter.strokes_begun() < 1 << 56

  claim never panics
  claim terminates
  claim sorter.strokes_begun() <= (old sorter).strokes_begun() + 1

  _ = play(edit sorter, report)
}

spec fn begins(event: Event, stroke: StrokeId) -> Bool { event is :began(s, _) and s == stroke }

spec fn ends(event: Event, stroke: StrokeId) -> Bool {
  event == :released(stroke) or event == :canceled(stroke)
}

spec fn counts_agree(events: [Event], stroke: StrokeId) -> Bool {
  beginnings = events.count(event => begins(event, stroke))
  endings = events.count(event => ends(event, stroke))
  match phase_after(:unused, events, stroke) {
    :unused => beginnings == 0 and endings == 0
    :open | :held => beginnings == 1 and endings == 0
    :ended => beginnings == 1 and endings == 1
    :broken => true
  }
}

proof fn phase_counts(events: [Event], stroke: StrokeId) {
  claim counts_agree(events, stroke)

  if events.size > 0 { phase_counts(events[..events.size - 1], stroke) }
}

spec fn draws_with(event: Event, id: ContactId) -> Bool {
  event is :began(_, contact) | :moved(_, contact) and contact.id == id
}

fn lifts(report: Report, id: ContactId) -> Bool {
  report is :lift_all or report is :lift(lifted, _) and lifted == id
}

// A palm draws nothing until it lifts, whatever is reported.
pub fn rest_palm(edit sorter: Sorter, id: ContactId, reports: [Report]) -> List<Event> {
  require sorter.verdict(id) == :palm
  require every report in reports { not lifts(report, id) }

  claim sorter.verdict(id) == :palm
  claim every event in result { not draws_with(event, id) }

  var events = List<Event>()
  for report in reports {
    invariant sorter.verdict(id) == :palm
    invariant every event in events { not draws_with(event, id) }

    events.append(play(edit sorter, report))
  }

  events
}

// Whether a report is stamped a whole grace period or more after a landing.
spec fn is_past_grace(report: Report, landed: Duration, grace: Duration) -> Bool {
  time_of(report) is some(time) and time - landed >= grace
}

// Lands a contact, plays the `early` reports, and returns the contact's stroke and the events of
// the `late` ones. If the first of those is past the grace period, none of them takes the stroke
// back, even if it's stamped earlier.
pub fn outlast_grace(
  edit sorter: Sorter,
  landed: Duration,
  contact: Contact,
  early: [Report],
  late: [Report],
) -> (StrokeId, List<Event>)? {
  require sorter.verdict(contact.id) is none

  claim if late.size > 0 and is_past_grace(late[0], landed, old sorter.grace) {
    if result is some((stroke, events)) { not events.has(:canceled(stroke)) }
  }

  spec is_late = late.size > 0 and is_past_grace(late[0], landed, sorter.grace)
  :began(stroke, _) = try play(edit sorter, :touch(landed, contact)).last() else return none
  for report in early {
    invariant sorter.grace == old sorter.grace and sorter.has_issued(stroke)
    invariant dates_from(sorter, stroke, landed)

    _ = play_after_landing(edit sorter, report, stroke, landed)
  }

  var events = List<Event>()
  for at, report in late {
    invariant if is_late and at > 0 { is_settled(sorter, stroke) }

    events.append(play_after_landing(edit sorter, report, stroke, landed))
  }

  (stroke, events)
}

// If the stroke can still be taken back, this is when its contact landed.
spec fn dates_from(sorter: Sorter, stroke: StrokeId, landed: Duration) -> Bool {
  (if sorter.landing_of_held(stroke) is some(time) { time == landed }) and every id: ContactId {
    if sorter.verdict(id) == :provisional(stroke) { sorter.landed(id) == landed }
  }
}

// Whether a stroke is neither provisional nor held.
spec fn is_settled(sorter: Sorter, stroke: StrokeId) -> Bool {
  sorter.due(stroke) is none and every id: ContactId { sorter.verdict(id) != :provisional(stroke) }
}

fn play_after_landing(
  edit sorter: Sorter,
  report: Report,
  stroke: StrokeId,
  landed: Duration,
) -> List<Event> {
  proved require sorter.has_issued(stroke) and dates_from(sorter, stroke, landed)

  claim sorter.grace == old sorter.grace and sorter.has_issued(stroke)
  claim dates_from(sorter, stroke, landed)
  claim if is_settled(old sorter, stroke) or is_past_grace(report, landed, sorter.grace) {
    is_settled(sorter, stroke) and not result.has(:canceled(stroke))
  }

  events = play(edit sorter, report)

  // A stroke that's provisional was so before, and is still in its grace period.
  prove every id: ContactId {
    if sorter.verdict(id) == :provisional(stroke) {
      (old sorter).verdict(id) == :provisional(stroke)
        and not is_past_grace(report, landed, old sorter.grace)
    }
  }

  events
}

// Lifts a contact, and if its stroke is held, returns that and the events of the later reports.
// They end the stroke once at most, and have ended it if the last is stamped at or after its due
// time.
pub fn outlast_hold(
  edit sorter: Sorter,
  id: ContactId,
  lifted: Duration,
  later: [Report],
) -> (StrokeId, List<Event>)? {
  claim if result is some((stroke, events)) { events.count(event => ends(event, stroke)) <= 1 }
  claim if result is some((stroke, events))
      and (old sorter).landed(id) is some(landed)
      and stops_at_or_after(later, min(lifted + old sorter.hold, landed + old sorter.grace)) {
    events.count(event => ends(event, stroke)) == 1
  }

  spec due = min(lifted + sorter.hold, (sorter.landed(id) else lifted) + sorter.grace)
  :lifted(stroke) = try sorter.lift(id, lifted).last() else return none
  var events = List<Event>()
  for at, report in later {
    invariant phase_after(:held, events, stroke) == sorter.phase(stroke)
    invariant is_ended_or_due_at(sorter, stroke, due)
    invariant if stops_at_or_after(later[..at], due) { sorter.phase(stroke) == :ended }

    events.append(play_after_lift(edit sorter, report, stroke))
  }

  proof held_counts(events, stroke)
  (stroke, events)
}

spec fn stops_at_or_after(reports: [Report], due: Duration) -> Bool {
  reports.last() is some(last) and time_of(last) is some(time) and time >= due
}

spec fn is_ended_or_due_at(sorter: Sorter, stroke: StrokeId, due: Duration) -> Bool {
  sorter.phase(stroke) == :ended or sorter.phase(stroke) == :held and sorter.due(stroke) == due
}

fn play_after_lift(edit sorter: Sorter, report: Report, stroke: StrokeId) -> List<Event> {
  proved require sorter.phase(stroke) is :held | :ended

  claim sorter.is_told_by(old sorter, result)
  claim sorter.phase(stroke) == :ended
    or ((old sorter).phase(stroke) == :held and sorter.phase(stroke) == :held)
  claim if sorter.due(stroke) is some(due) {
    (old sorter).due(stroke) == due and if time_of(report) is some(time) { time < due }
  }

  prove every id: ContactId { sorter.stroke_of(id) != stroke }
  events = play(edit sorter, report)
  proof held_counts(events, stroke)
  events
}

proof fn held_counts(events: [Event], stroke: StrokeId) {
  claim phase_after(:ended, events, stroke) is :ended | :broken
  claim match phase_after(:held, events, stroke) {
    :held => events.count(event => ends(event, stroke)) == 0
    :ended => events.count(event => ends(event, stroke)) == 1
    :unused | :open => false
    :broken => true
  }

  if events.size > 0 { held_counts(events[..events.size - 1], stroke) }
}

// A caller who gives no lift a time never hears of a held stroke, and gets releases only from
// lifts.
pub fn play_without_holding(edit sorter: Sorter, report: Report) -> List<Event> {
  proved require sorter.holds_nothing() and report is not :lift(_, some(_))

  claim sorter.holds_nothing()
  claim every event in result { event is not :lifted(_) }
  claim every event in result {
    if event is :released(_) { report is :lift(_, _) | :lift_all }
  }

  events = play(edit sorter, report)
  proof nothing_is_due(sorter)
  events
}

// However late a timer fires, its report ends nothing that isn't over by the time that it gives.
pub fn report_time(edit sorter: Sorter, time: Duration) {
  claim every id: ContactId {
    if (old sorter).landed(id) is some(landed) and time - landed < sorter.grace {
      sorter.verdict(id) == (old sorter).verdict(id)
    }
  }

  claim every stroke: StrokeId {
    if (old sorter).due(stroke) is some(due) and time < due { sorter.due(stroke) == due }
  }

  claim sorter.presence() == match (old sorter).presence() {
    :in_range(seen) if time - seen >= 2s => :unseen
    :left(left) if time - left >= 500ms => :unseen
    else => (old sorter).presence()
  }

  _ = sorter.tick(time)
}

// What a session's reports say about the pen.
spec fn presence_in(reports: [Report]) -> Presence {
  last = reports.last() else return :unseen
  before = presence_in(reports[..reports.size - 1])
  time = time_of(last) else return before
  match last {
    :pen(_, pen) => presence_after(before, time, pen)
    :tick(_) => presence_at(before, :timer(time))
    else => presence_at(before, :tablet(time))
  }
}

// A Sorter that has been through any session, and has nothing on its glass or held.
fn after_session(grace: Grace, hand: Hand?, hold: Hold, reports: [Report]) -> Sorter {
  claim result.presence() == presence_in(reports)
  claim every id: ContactId { result.verdict(id) is none }
  claim result.holds_nothing() and result.has_only_fingers()
  claim if hand is none and reports.is_empty() { result.belief_in(:right) == 0 }

  var sorter = Sorter(grace, hand, hold)
  for at, report in reports {
    invariant sorter.presence() == presence_in(reports[..at])
    invariant if hand is none and at == 0 { sorter.belief_in(:right) == 0 }

    _ = play(edit sorter, report)
  }

  _ = sorter.lift_all()
  sorter
}

// After any session, a finger lands with no pen about, and then moves and lifts, whatever the
// clock does. The application hears of one stroke, with every report in it, and keeps it.
pub fn draw_with_finger(
  grace: Grace,
  hand: Hand?,
  hold: Hold,
  earlier: [Report],
  id: ContactId,
  touches: [(Duration, Contact)],
) -> List<Event> {
  proved require touches.size > 0 and not is_pen_about(presence_in(earlier), :tablet(touches[0].0))
  proved require every (_, contact) in touches { contact.id == id and is_finger(contact) }

  claim result.size == touches.size + 1
  claim result[touches.size] is :released(stroke) and draws(result[..touches.size], stroke, touches)

  var sorter = after_session(grace, hand, hold, earlier), events = List<Event>()
  for at, (time, contact) in touches {
    // The landing has the pen forgotten, so the later reports' times don't matter.
    invariant sorter.presence() == if at == 0 { presence_in(earlier) } else { :unseen }
    invariant events.size == at and sorter.has_only_fingers() and sorter.holds_nothing()
    invariant if at == 0 { sorter.verdict(id) is none }
    invariant if at > 0 {
      sorter.stroke_of(id) is some(stroke) and draws(events, stroke, touches[..at])
    }

    events.append(touch_among_fingers(edit sorter, time, contact))
  }

  events + sorter.lift(id)
}

// After any session, any number of fingers land, spread, move and lift, with no pen about as the
// first lands. It returns each report's events: every touch is forwarded, and nothing is canceled.
pub fn make_gesture(
  grace: Grace,
  hand: Hand?,
  hold: Hold,
  earlier: [Report],
  gesture: [Report],
) -> List<List<Event>> {
  proved require gesture.first() is some(:touch(time, _))
    and not is_pen_about(presence_in(earlier), :tablet(time))

  proved require every report in gesture { is_of_fingers(report) }

  claim result.size == gesture.size
  claim every at, report in gesture { is_passed_on(report, result[at]) }

  var sorter = after_session(grace, hand, hold, earlier), answers = List<List<Event>>()
  for at, report in gesture {
    // The first landing has the pen forgotten, and nothing in a gesture brings it back.
    invariant sorter.presence() == if at == 0 { presence_in(earlier) } else { :unseen }
    invariant answers.size == at and sorter.has_only_fingers()

    answers.push(
      if report is :touch(time, contact) {
        touch_among_fingers(edit sorter, time, contact)
      } else {
        wait_among_fingers(edit sorter, report)
      }
    )
  }

  answers
}

spec fn is_of_fingers(report: Report) -> Bool {
  match report {
    :touch(_, contact) => is_finger(contact)
    :lift(_, _) | :tick(_) | :lift_all | :set_toolbar(_, _) | :remove_toolbar => true
    :pen(_, _) => false
  }
}

spec fn is_passed_on(report: Report, events: [Event]) -> Bool {
  if report is :touch(_, contact) {
    events.last() is some(:began(_, sent) | :moved(_, sent))
      and identical(sent, contact)
      and every event in events[..events.size - 1] { event is :released(_) }
  } else {
    every event in events { event is :lifted(_) | :released(_) }
  }
}

fn touch_among_fingers(edit sorter: Sorter, time: Duration, contact: Contact) -> List<Event> {
  proved require is_finger(contact) and sorter.has_only_fingers()
  proved require not is_pen_about(sorter.presence(), :tablet(time))

  claim sorter.presence() == :unseen and sorter.has_only_fingers()
  claim is_passed_on(:touch(time, contact), result)
  claim if (old sorter).holds_nothing() { result.size == 1 and sorter.holds_nothing() }
  claim sorter.stroke_of(contact.id) is some(stroke)
    and if (old sorter).verdict(contact.id) is none {
      identical(result.last(), some(:began(stroke, contact)))
    } else {
      identical(result.last(), some(:moved(stroke, contact)))
        and (old sorter).stroke_of(contact.id) == stroke
    }

  events = sorter.touch(time, contact) catch _ { [] }
  proof keeps_fingers(old sorter, sorter, time, contact, events)
  prove if (old sorter).holds_nothing() { events[0] is :began(_, _) | :moved(_, _) }
  events
}

fn wait_among_fingers(edit sorter: Sorter, report: Report) -> List<Event> {
  proved require report is not :touch(_, _) | :pen(_, _)
  proved require sorter.presence() == :unseen and sorter.has_only_fingers()

  claim sorter.presence() == :unseen and sorter.has_only_fingers()
  claim is_passed_on(report, result)

  play(edit sorter, report)
}

spec fn is_finger(contact: Contact) -> Bool { is_well_formed(contact) and contact.size <= 22.0 }

// Whether the events are just these reports, as one stroke.
spec fn draws(events: [Event], stroke: StrokeId, touches: [(Duration, Contact)]) -> Bool {
  events.size == touches.size and every at, (_, contact) in touches {
    identical(events[at], if at == 0 { :began(stroke, contact) } else { :moved(stroke, contact) })
  }
}

// After any session, a toolbar is set. Any number of fingers then land, move and lift inside it,
// while the pen does anything. Every touch is forwarded, and nothing is canceled or held.
pub fn press_buttons(
  grace: Grace,
  hand: Hand?,
  hold: Hold,
  earlier: [Report],
  corner: Point,
  opposite: Point,
  reports: [Report],
) -> List<List<Event>> {
  proved require corner.is_finite() and opposite.is_finite()
  proved require every report in reports { report is not :set_toolbar(_, _) | :remove_toolbar }
  proved require every report in reports {
    if report is :touch(_, contact) {
      is_finger(contact) and lies_between(contact.at, corner, opposite)
    }
  }

  claim succeeds and result.size == reports.size
  claim succeeds and every at, report in reports { is_unhindered(report, result[at]) }

  var sorter = after_session(grace, hand, hold, earlier), answers = List<List<Event>>()
  sorter.set_toolbar(corner, opposite)
  spec start = sorter
  for at, report in reports {
    invariant answers.size == at
      and sorter.has_only_toolbar_fingers()
      and sorter.has_toolbar_of(start)

    answers.push(play_on_toolbar(edit sorter, report))
  }

  answers
}

spec fn is_unhindered(report: Report, events: [Event]) -> Bool {
  (every event in events { event is not :canceled(_) | :lifted(_) })
    and if report is :touch(_, contact) {
      events.last() is some(:began(_, sent) | :moved(_, sent)) and identical(sent, contact)
    }
}

fn play_on_toolbar(edit sorter: Sorter, report: Report) -> List<Event> {
  proved require sorter.has_only_toolbar_fingers()
  proved require report is not :set_toolbar(_, _) | :remove_toolbar
  proved require if report is :touch(_, contact) {
    is_finger(contact) and sorter.has_toolbar_at(contact.at)
  }

  claim sorter.has_only_toolbar_fingers() and sorter.has_toolbar_of(old sorter)
  claim is_unhindered(report, result)

  events = play(edit sorter, report)

  // Everything on the glass is still a finger on the toolbar, so it's in the clear.
  prove every id: ContactId {
    if sorter.trace(id) is some(trace) {
      trace.largest_size <= 22.0 and sorter.has_toolbar_at(trace.at)
    }
  }

  prove every id: ContactId {
    if sorter.trace(id) is not none { sorter.is_clear_finger(id) }
  }

  proof nothing_is_due(sorter)
  events
}

// Whatever happens while the pen stays down, a writer isn't taken for one of the other hand.
pub fn write_one_stroke(edit sorter: Sorter, reports: [Report]) {
  require every report in reports { report is not :pen(_, :hover(_) | :away) }

  claim if (old sorter).hand() is some(before) and sorter.hand() is some(after) { after == before }

  for report in reports {
    invariant sorter.is_within_a_stroke_of(old sorter)

    _ = play(edit sorter, report)
  }
}

// No report moves the belief toward a side, unless the pen is down and something that has been over
// 22 mm rests on that side of it. So a finger teaches nothing, and a palm on the right never counts
// for the left hand. Nor does the belief move while both hands rest beside the pen.
pub fn learn_from(edit sorter: Sorter, report: Report) {
  claim every side: Hand {
    if sorter.belief_in(side) > (old sorter).belief_in(side) {
      report is :pen(_, :down(tip)) and (old sorter).may_have_palm_on(side, tip)
    }
  }

  claim if report is :pen(_, :down(tip)) and (old sorter).has_both_hands_beside(tip) {
    every side: Hand { sorter.belief_in(side) == (old sorter).belief_in(side) }
  }

  _ = play(edit sorter, report)
}

pub proof fn hand_follows_belief(sorter: Sorter, side: Hand) {
  claim (sorter.hand() == side) == (sorter.belief_in(side) >= 3)
}

// A palm lands, the pen touches down and is raised, and the palm lifts.
pub data Dot { time: Duration, palm: Contact, tip: Point, raised: Pen }

spec fn is_made_with(dot: Dot, side: Hand) -> Bool {
  is_well_formed(dot.palm)
    and dot.palm.size >= 30.0
    and rests_beside(dot.palm.at, dot.tip, side)
    and dot.raised is :hover(_) | :away
}

// A writer's hand is learned in eight strokes after any session, and in three from scratch.
pub fn learn_hand(
  grace: Grace,
  hand: Hand?,
  hold: Hold,
  earlier: [Report],
  side: Hand,
  dots: [Dot],
) -> Hand? {
  proved require every dot in dots { is_made_with(dot, side) }

  claim if dots.size >= 8 { result == side }
  claim if dots.size >= 3 and hand is none and earlier.is_empty() { result == side }

  var sorter = after_session(grace, hand, hold, earlier)
  _ = sorter.pen(0s, :away)  // The earlier session may have stopped partway through a stroke.
  spec start = sorter.belief_in(side)
  for at, dot in dots {
    invariant sorter.is_between_strokes() and sorter.belief_in(side) == min(start + at, 5)

    make_dot(edit sorter, dot, side)
  }

  sorter.hand()
}

fn make_dot(edit sorter: Sorter, dot: Dot, side: Hand) {
  proved require sorter.is_between_strokes() and is_made_with(dot, side)

  claim sorter.is_between_strokes()
  claim sorter.belief_in(side) == min((old sorter).belief_in(side) + 1, 5)

  _ = play(edit sorter, :touch(dot.time, dot.palm))
  _ = sorter.pen(dot.time, :down(dot.tip))
  _ = sorter.pen(dot.time, dot.raised)
  _ = sorter.lift_all()
}

// Plays one session with two hold periods. Each contact on the glass has the same verdict and the
// same stroke in both, and the pen and the hand are the same too.
pub fn compare_holds(
  grace: Grace,
  hand: Hand?,
  holds: (Hold, Hold),
  reports: [Report],
) -> (Sorter, Sorter) {
  claim identical(result.0.glass(), result.1.glass())
  claim every id: ContactId { result.0.verdict(id) == result.1.verdict(id) }
  claim result.0.hand() == result.1.hand()

  var one = Sorter(grace, hand, holds.0), other = Sorter(grace, hand, holds.1)
  for report in reports {
    invariant identical(one.glass(), other.glass())

    play_to_both(edit one, edit other, report)
  }

  (one, other)
}

// Glass's steps for a touch and for the pen could run out of memory. They're run here, so that
// they're known to have returned.
fn play_to_both(edit one: Sorter, edit other: Sorter, report: Report) {
  proved require identical(one.glass(), other.glass())

  claim identical(one.glass(), other.glass())

  match report {
    :touch(time, contact) => {
      after = one.glass().after_touch(time, contact)
      _ = one.touch(time, contact) catch _ { [] }
      prove identical(one.glass(), after)
      _ = other.touch(time, contact) catch _ { [] }
    }
    :pen(time, pen) => {
      _ = one.glass().after_pen(time, pen)
      _ = one.pen(time, pen)
      _ = other.pen(time, pen)
    }
    :lift(id, time) => _ = (one.lift(id, time), other.lift(id, time))
    :tick(time) => _ = (one.tick(time), other.tick(time))
    :lift_all => _ = (one.lift_all(), other.lift_all())
    :set_toolbar(_, _) | :remove_toolbar => _ = (play(edit one, report), play(edit other, report))
  }
}

// Plays one session with its toolbars and without any. The same hand is learned in both.
pub fn compare_toolbars(
  grace: Grace,
  hand: Hand?,
  hold: Hold,
  reports: [Report],
) -> (Sorter, Sorter) {
  claim result.0.hand() == result.1.hand()
  claim every side: Hand { result.0.belief_in(side) == result.1.belief_in(side) }

  var one = Sorter(grace, hand, hold), other = Sorter(grace, hand, hold)
  for report in reports {
    // A toolbar changes only verdicts, and the hand is learned without those.
    invariant learn_alike(one.glass(), other.glass())

    teach_both(edit one, edit other, report)
  }

  (one, other)
}

// Only the first is told of toolbars.
fn teach_both(edit one: Sorter, edit other: Sorter, report: Report) {
  proved require learn_alike(one.glass(), other.glass())

  claim learn_alike(one.glass(), other.glass())

  match report {
    :touch(time, contact) => touch_both(edit one, edit other, time, contact)
    :pen(time, pen) => pen_both(edit one, edit other, time, pen)
    :lift(id, time) => lift_both(edit one, edit other, id, time)
    :tick(time) => _ = (one.tick(time), other.tick(time))
    :lift_all => _ = (one.lift_all(), other.lift_all())
    :set_toolbar(_, _) | :remove_toolbar => _ = play(edit one, report)
  }
}

fn touch_both(edit one: Sorter, edit other: Sorter, time: Duration, contact: Contact) {
  proved require learn_alike(one.glass(), other.glass())

  claim learn_alike(one.glass(), other.glass())

  _ = (one.glass().after_touch(time, contact), other.glass().after_touch(time, contact))
  proof touches_agree(one.glass(), other.glass(), time, contact)
  _ = one.touch(time, contact) catch _ { [] }
  _ = other.touch(time, contact) catch _ { [] }
}

fn pen_both(edit one: Sorter, edit other: Sorter, time: Duration, pen: Pen) {
  proved require learn_alike(one.glass(), other.glass())

  claim learn_alike(one.glass(), other.glass())

  _ = (one.glass().after_pen(time, pen), other.glass().after_pen(time, pen))
  proof pens_agree(one.glass(), other.glass(), time, pen)
  _ = (one.pen(time, pen), other.pen(time, pen))
}

fn lift_both(edit one: Sorter, edit other: Sorter, id: ContactId, time: Duration?) {
  proved require learn_alike(one.glass(), other.glass())

  claim learn_alike(one.glass(), other.glass())

  proof lifts_agree(one.glass(), other.glass(), id, time)
  _ = (one.lift(id, time), other.lift(id, time))
}
