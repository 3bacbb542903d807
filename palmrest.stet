// Sorts what touches a pen tablet into writing, deliberate fingers and a resting hand.
//
// Give a Sorter each of the tablet's reports, and act on the events that it returns.

pub module

// The private steps of the calls below, and the copy of them that the proofs compare with.
part steps, glass

// The terms that the claims are written in, by subject. None of these is compiled. Each call's
// promises to its caller come first, and the claims that only serve proved.stet's laws come last.
part terms/contacts, terms/strokes, terms/holds, terms/fingers, terms/hands, terms/calls
part terms/learning_alike

must only panic explicitly

import ./evidence { Scene, edge_points, gets_points_from }
import ./handedness { Handedness }
import ./held as holding { Held }
import ./input
import ./pen_memory { PenMemory, Presence, presence_after, presence_at }
import ./stamp as stamps { Stamp, is_over }
import ./teaching { palm_side }
import ./terms/distances { is_clear_of, is_clear_of_pen, rests_beside }
import ./toolbar as toolbars { Toolbar, is_inside, lies_between }
import ./trace as tracing { Trace }
import ./track as tracking { Track }

pub type Point = input.Point
pub type ContactId = input.ContactId
pub type Contact = input.Contact
pub type Pen = input.Pen
pub type Hand = handedness.Hand
pub type StrokeId = tracking.StrokeId
pub type Verdict = tracking.Verdict

pub type Event =
  | pen(Pen)
  | began(StrokeId, Contact)
  | moved(StrokeId, Contact)
  | lifted(StrokeId)    // The contact has left the glass, but its stroke is held and hasn't ended.
  | released(StrokeId)  // The stroke is finished, and its marks stay.
  | canceled(StrokeId)  // The stroke was made by a resting hand, so take its marks back.

// A contact's position or size wasn't a finite number, or its size was negative.
pub data InvalidContact { id: ContactId }

InvalidContact is Shown {
  fn text(self) -> Text {
    "contact {@id} needs a finite position and a finite size of 0 or more"
  }
}

// A corner of a toolbar wasn't finite.
pub data InvalidToolbar {}

InvalidToolbar is Shown {
  fn text(self) -> Text { "a toolbar needs finite corners" }
}

// How long after a contact lands its stroke may still be taken back.
pub type Grace = Duration where it >= 0s

pub const default_grace: Grace = 500ms

// How long after a brief touch lifts its stroke is held, so that it can still be taken back.
pub type Hold = Duration where it >= 0s

pub const default_hold: Hold = 200ms

type Tracks = Map<ContactId, Track>

// Sorts one tablet's reports. Each `time` is when the report was made, counted from any fixed start
// on a clock that the pen and the contacts share.
pub type Sorter {
  pub readonly grace: Grace,
  pub readonly hold: Hold,
  tracks: Tracks,
  held: Map<StrokeId, Held>,  // In the order that their lifts were reported.
  stroke_count: Size,
  pen_memory: PenMemory,
  handedness: Handedness,
  toolbar: Toolbar?,
}
  claim every _, track in @tracks {
    if track.verdict.stroke() is some(stroke) { @has_issued(stroke) }
  }

  claim every id, track in @tracks { track.trace.id == id }

  // No two contacts draw the same stroke.
  claim every stroke: StrokeId { @drawers(stroke) <= 1 }

  claim every stroke, _ in @held { @has_issued(stroke) and @drawers(stroke) == 0 }
  claim every _, held in @held { held.due <= held.trace.landed + @grace }

// Pass `hand` to start from a user's setting, or from what an earlier Sorter learned.
pub fn Sorter.new(
  grace: Grace = default_grace,
  hand: Hand? = none,
  hold: Hold = default_hold,
) -> Sorter {
  claim result.grace == grace and result.hand() == hand and result.is_between_strokes()
  claim result.presence() == :unseen and result.stroke_count == 0
  claim result.hold == hold and result.holds_nothing() and result.toolbar is none

  Sorter {
    grace,
    hold,
    tracks: Map(),
    held: Map(),
    stroke_count: 0,
    pen_memory: PenMemory(),
    handedness: Handedness(hand),
    toolbar: none,
  }
}

// Takes a report of the pen. The first event is always that report. End each pen stroke with :hover
// or :away, since the hand is learned a stroke at a time.
pub fn Sorter.pen(edit self, time: Duration, pen: Pen) -> List<Event> {
  claim never panics
  claim terminates

  // The report comes back first, and any other event ends a stroke that may end now.
  claim result.size > 0 and identical(result[0], :pen(pen))
  claim every event in result[1..] { @is_allowed_ending(old self, event, time) }
  claim @is_told_by(old self, result) and @holds_nothing_new_or_due(old self, time)

  // A contact is only rejected in its grace period, and never if it's a finger in the clear.
  claim every id: ContactId { @has_allowed_verdict(old self, id, time) }
  claim @spares_clear_fingers(old self) and @spares_clear_taps(old self, time)

  // The pen is remembered, and may teach the hand.
  claim @has_seen_pen(old self, time, pen) and @has_learned(old self, pen)

  // For the laws' proofs.
  claim @grace == old @grace and @hold == old @hold and @stroke_count == old @stroke_count
  claim every id: ContactId { identical(@trace(id), (old self).trace(id)) }
  claim identical(@glass(), (old self).glass().after_pen(time, pen))

  @pen_memory.see(time, pen)
  @learn(pen)
  scene = @scene()
  endings = @weigh_all(time, scene)
  proof plain_cases_in(self, scene)
  prove every start: Phase, stroke: StrokeId { phase_after(start, [:pen(pen)], stroke) == start }
  proof phases_join([:pen(pen)], endings)
  [:pen(pen)] + endings
}

// Takes a report of a contact, which has just landed unless its id is already on the glass.
pub fn Sorter.touch(edit self, time: Duration, contact: Contact) -> List<Event>
    fails InvalidContact {
  claim never panics except [out_of_stroke_ids]
  claim terminates

  // Only a report with a bad number is refused, and that changes nothing.
  claim succeeds == is_well_formed(contact)
  claim if fails { identical(self, old self) }

  // Any other is forwarded unless it's a palm's, and has the contacts weighed again.
  claim if succeeds {
    @has_taken(old self, time, contact, result) and @has_aged_pen(old self, :tablet(time))
  }

  // For the laws' proofs.
  claim identical(@glass(), (old self).glass().after_touch(time, contact))

  if not contact.is_valid() { fail InvalidContact { id: contact.id } }
  @pen_memory.forget_if_stale(:tablet(time))
  if @tracks.has(contact.id) { @follow(time, contact) } else { @land(time, contact) }
}

// Takes the report that a contact has left the glass. With no time, its stroke is released at once.
// With one, a brief touch's stroke is held, unless it's a finger's on the toolbar with no palm
// near, and the call first releases the held strokes that are due, even if the id isn't on the
// glass.
pub fn Sorter.lift(edit self, id: ContactId, time: Duration? = none) -> List<Event> {
  claim never panics
  claim terminates

  // The contact is gone, and its stroke is held or released. With no time, that's all that happens.
  claim @verdict(id) is none
  claim @has_lifted(old self, id, time, result)
  claim @is_told_by(old self, result)
  claim if time is none { identical(@held, old @held) }
  claim if time is none {
    result == if (old self).stroke_of(id) is some(stroke) { [:released(stroke)] } else { [] }
  }

  // For the other contacts and the pen, only time passes.
  claim @has_only_waited(old self, stamp_of_lift(time))
  claim every other: ContactId {
    other == id or @has_aged(old self, other, stamp_of_lift(time))
  }

  // For the laws' proofs.
  claim identical(@glass(), (old self).glass().after_lift(id, time))

  var events = if time is some(now) { @pass_time(:tablet(now)) } else { List<Event>() }
  track = @tracks.swap_remove(id) else return events
  stroke = track.verdict.stroke() else return events
  if time is some(now)
      and @hold > 0s
      and track.is_worth_holding()
      and not @is_button_press(track.trace) {
    @held[stroke] = Held(track.trace, now, @hold, @grace)
    events.push(:lifted(stroke))
  } else {
    events.push(:released(stroke))
  }

  events
}

// Takes a report of the time alone, as from a timer that's set for `next_due`. It releases the held
// strokes that are due, and never cancels one. A time that's long past isn't a jump of the clock.
pub fn Sorter.tick(edit self, time: Duration) -> List<Event> {
  claim never panics
  claim terminates
  claim @has_passed_time(old self, :timer(time), result)

  // For the laws' proofs.
  claim identical(@glass(), (old self).glass().after_time(:timer(time)))

  @pass_time(:timer(time))
}

// Releases every held stroke, and lifts every contact. Call it when reports stop coming, as when
// the window loses the focus.
pub fn Sorter.lift_all(edit self) -> List<Event> {
  claim never panics
  claim terminates

  // Every stroke is released, and the pen and the hand are left alone.
  claim @tracks.is_empty() and @held.is_empty()
  claim every event in result { event is :released(_) }
  claim @is_told_by(old self, result)
  claim identical(self, Sorter { ..old self, tracks: @tracks, held: @held })

  // For the laws' proofs.
  claim identical(@glass(), (old self).glass().after_lifts((old @tracks).keys()))

  var events = @end_held(:release, _ => true)
  ids = @tracks.keys()
  for at, id in ids {
    invariant identical(@glass(), (old self).glass().after_lifts(ids[..at]))
    invariant @is_told_by(old self, events)
    invariant every other: ContactId {
      if @tracks.has(other) { ids[at..].has(other) }
    }

    events.append(@lift(id))
  }

  events
}

// Says where the toolbar is, by any two opposite corners, in place of any earlier one. From the
// next report, the pen alone gets no finger there rejected.
pub fn Sorter.set_toolbar(edit self, corner: Point, opposite: Point) fails InvalidToolbar {
  claim never panics
  claim succeeds == [corner.x, corner.y, opposite.x, opposite.y].all(number => number.is_finite())
  claim if fails { identical(self, old self) }
  claim if succeeds {
    every at: Point { @has_toolbar_at(at) == lies_between(at, corner, opposite) }
  }

  claim identical(self, Sorter { ..old self, toolbar: @toolbar })

  if not (corner.is_finite() and opposite.is_finite()) { fail InvalidToolbar {} }
  @toolbar = Toolbar(corner, opposite)
}

// Says that there's no toolbar, from the next report.
pub fn Sorter.remove_toolbar(edit self) {
  claim identical(self, Sorter { ..old self, toolbar: none })

  @toolbar = none
}

// The earliest time at which a held stroke is due, or none if nothing is held.
pub fn Sorter.next_due(self) -> Duration? {
  claim (result is none) == @holds_nothing()
  claim every _, held in @held { result is some(due) and due <= held.due }
  claim if result is some(due) {
    any _, held in @held { held.due == due }
  }

  @held.map((_, held) => held.due).min()
}

// What a contact is taken to be as of the last report, or none if it isn't on the glass.
pub fn Sorter.verdict(self, id: ContactId) -> Verdict? { @tracks.get(id)?.verdict }

// The hand that's writing, or none while that's unclear.
pub fn Sorter.hand(self) -> Hand? { @handedness.hand() }
