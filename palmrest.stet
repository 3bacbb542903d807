// Sorts what touches a pen tablet into writing, deliberate fingers and a resting hand.
//
// Give a Sorter each of the tablet's reports, and act on the events that it returns.

pub module

part terms

must only panic explicitly

import ./evidence { Scene, Trace, is_clear_of, is_clear_of_pen, rests_beside }
import ./handedness { Handedness }
import ./held as holding { Held }
import ./input
import ./pen_memory { PenMemory, Presence, presence_after, presence_at }
import ./track as tracking { Track }

pub type Point = input.Point
pub type ContactId = input.ContactId
pub type Contact = input.Contact
pub type Pen = input.Pen
pub type Hand = handedness.Hand
pub type StrokeId = tracking.StrokeId
pub type Verdict = tracking.Verdict

pub type Event =
  | pen(Pen)
  | began(StrokeId, Contact)
  | moved(StrokeId, Contact)
  | lifted(StrokeId)    // The contact has left the glass, but its stroke is held and hasn't ended.
  | released(StrokeId)  // The stroke is finished, and its marks stay.
  | canceled(StrokeId)  // The stroke was made by a resting hand, so take its marks back.

// A contact's position or size wasn't a finite number, or its size was negative.
pub data InvalidContact { id: ContactId }

InvalidContact is Shown {
  fn text(self) -> Text {
    "contact {@id} needs a finite position and a finite size of 0 or more"
  }
}

// How long after a contact lands its stroke may still be taken back.
pub type Grace = Duration where it >= 0s

pub const default_grace: Grace = 500ms

// How long after a brief touch lifts its stroke is held, so that it can still be taken back.
pub type Hold = Duration where it >= 0s

pub const default_hold: Hold = 200ms

// Sorts one tablet's reports. Each `time` is when the report was made, counted from any fixed start
// on a clock that the pen and the contacts share.
pub type Sorter {
  pub readonly grace: Grace,
  pub readonly hold: Hold,
  tracks: Map<ContactId, Track>,
  held: Map<StrokeId, Held>,  // In the order that their lifts were reported.
  stroke_count: Size,
  pen_memory: PenMemory,
  handedness: Handedness,
}
  claim every _, track in @tracks {
    if track.verdict.stroke() is some(stroke) { @has_issued(stroke) }
  }

  claim every id, track in @tracks { track.trace.id == id }

  // No two contacts draw the same stroke.
  claim every stroke: StrokeId { @drawers(stroke) <= 1 }

  claim every stroke, _ in @held { @has_issued(stroke) and @drawers(stroke) == 0 }

// Pass `hand` to start from a user's setting, or from what an earlier Sorter learned.
pub fn Sorter.new(
  grace: Grace = default_grace,
  hand: Hand? = none,
  hold: Hold = default_hold,
) -> Sorter {
  claim result.grace == grace and result.hand() == hand and result.is_between_strokes()
  claim result.presence() == :unseen and result.stroke_count == 0
  claim result.hold == hold and result.holds_nothing()

  Sorter {
    grace,
    hold,
    tracks: Map(),
    held: Map(),
    stroke_count: 0,
    pen_memory: PenMemory(),
    handedness: Handedness(hand),
  }
}

// What a contact is taken to be as of the last report, or none if it isn't on the glass.
pub fn Sorter.verdict(self, id: ContactId) -> Verdict? { @tracks.get(id)?.verdict }

// The hand that's writing, or none while that's unclear.
pub fn Sorter.hand(self) -> Hand? { @handedness.hand() }

// The earliest time at which a held stroke is due, or none if nothing is held.
pub fn Sorter.next_due(self) -> Duration? {
  claim (result is none) == @holds_nothing()
  claim every _, held in @held { result is some(due) and due <= held.due }
  claim if result is some(due) {
    any _, held in @held { held.due == due }
  }

  @held.map((_, held) => held.due).min()
}

// Takes a report of the pen. The first event is always that report. End each pen stroke with :hover
// or :away, since the hand is learned a stroke at a time.
pub fn Sorter.pen(edit self, time: Duration, pen: Pen) -> List<Event> {
  claim never panics
  claim terminates
  claim result.size > 0 and identical(result[0], :pen(pen))
  claim every event in result[1..] { @is_due_ending(old self, event, time) }
  claim every id: ContactId { @is_reviewed(old self, id, time) }
  claim @has_reviewed_held(old self, time)
  claim @is_told_by(old self, result)
  claim @grace == old @grace and @hold == old @hold and @stroke_count == old @stroke_count
  claim @presence() == presence_after((old self).presence(), time, pen)
  claim if @pen_memory.is_down() { pen is :down(_) }
  claim @spares_clear_fingers(old self)

  // One pen stroke moves the belief about the hand by a step at most.
  claim (@handedness.lean - old @handedness.lean).abs() <= 1
  claim if @handedness.lean != old @handedness.lean {
    @handedness.has_counted_stroke and not old @handedness.has_counted_stroke
  }

  claim if pen is :down(_) and old @handedness.has_counted_stroke { @handedness.has_counted_stroke }
  claim every side: Hand { @has_learned(old self, pen, side) }
  claim every id: ContactId { identical(@trace(id), (old self).trace(id)) }

  @pen_memory.see(time, pen)
  @learn(pen)
  endings = @review(time, @scene())
  proof phases_join([:pen(pen)], endings)
  [:pen(pen)] + endings
}

// Takes a report of a contact, which has just landed unless its id is already on the glass.
pub fn Sorter.touch(edit self, time: Duration, contact: Contact) -> List<Event>
    fails InvalidContact {
  claim never panics except [out_of_stroke_ids]
  claim terminates
  claim succeeds == is_well_formed(contact)
  claim if fails { identical(self, old self) }
  claim if succeeds { @presence() == presence_at((old self).presence(), time) }
  claim @presence() == :unseen or identical(@pen_memory, old @pen_memory)
  claim if succeeds { @has_measured(old self, contact) }
  claim if succeeds { @gets_plain_cases_right(old self, contact) }
  claim if succeeds {
    @has_taken(old self, time, contact, result) and @is_told_by(old self, result)
  }

  if not contact.is_valid() { fail InvalidContact { id: contact.id } }
  @pen_memory.forget_if_stale(time)
  if @tracks.has(contact.id) { @follow(time, contact) } else { @land(time, contact) }
}

// Takes the report that a contact has left the glass. With no time, its stroke is released at once.
// With one, a brief touch's stroke is held, and the call first does all that `tick` does, even if
// the id isn't on the glass.
pub fn Sorter.lift(edit self, id: ContactId, time: Duration? = none) -> List<Event> {
  claim never panics
  claim terminates
  claim if time is none {
    result == if (old self).stroke_of(id) is some(stroke) { [:released(stroke)] } else { [] }
  }

  claim if time is none { identical(@held, old @held) }
  claim @has_lifted(old self, id, time, result)
  claim @verdict(id) is none
  claim every other: ContactId { other == id or @has_aged(old self, other, time) }
  claim @is_told_by(old self, result)
  claim @has_only_waited(old self, time)

  var events = if time is some(now) { @tick(now) } else { List<Event>() }
  track = @tracks.swap_remove(id) else return events
  stroke = track.verdict.stroke() else return events
  if time is some(now) and @hold > 0s and track.is_brief_touch() {
    @held[stroke] = Held(track.trace, now, @hold, @grace)
    events.push(:lifted(stroke))
  } else {
    events.push(:released(stroke))
  }

  events
}

// Takes a report of the time alone, as from a timer that's set for `next_due`. It releases the held
// strokes that are due, and never cancels one.
pub fn Sorter.tick(edit self, time: Duration) -> List<Event> {
  claim never panics
  claim terminates
  claim every event in result { (old self).is_due_release(event, time) }
  claim every stroke: StrokeId { @holds_until_due(old self, stroke, time) }
  claim every id: ContactId { @has_aged(old self, id, time) }
  claim @is_told_by(old self, result)
  claim @has_only_waited(old self, time)

  @pen_memory.forget_if_stale(time)
  for _, edit track in @tracks { track.settle(time, @grace) }
  @release_due(time)
}

// Releases every held stroke, and lifts every contact. Call it when reports stop coming, as when
// the window loses the focus.
pub fn Sorter.lift_all(edit self) -> List<Event> {
  claim never panics
  claim terminates
  claim @tracks.is_empty() and @held.is_empty()
  claim every event in result { event is :released(_) }
  claim @is_told_by(old self, result)
  claim identical(self, Sorter { ..old self, tracks: @tracks, held: @held })

  var events = @held.map((stroke, _) => Event.released(stroke))
  @held.clear()
  for id in @tracks.keys() { events.append(@lift(id)) }
  events
}

fn Sorter.release_due(edit self, time: Duration) -> List<Event> {
  var events = List<Event>()
  @held.retain((stroke, held) => {
    is_due = held.is_due(time, @grace)
    if is_due { events.push(:released(stroke)) }
    not is_due
  })

  events
}

fn Sorter.cancel_held_palms(edit self, scene: Scene) -> List<Event> {
  var events = List<Event>()
  @held.retain((stroke, held) => {
    is_palm = scene.is_palm(held.trace)
    if is_palm { events.push(:canceled(stroke)) }
    not is_palm
  })

  events
}

fn Sorter.learn(edit self, pen: Pen) {
  claim every side: Hand { @has_learned(old self, pen, side) }

  match pen {
    :down(tip) => if @scene().palm_side(tip) is some(side) { @handedness.see_palm(side) }
    :hover(_) | :away => @handedness.end_stroke()
  }
}

fn Sorter.land(edit self, time: Duration, contact: Contact) -> List<Event> {
  require contact.is_valid() and not @tracks.has(contact.id)
  claim @has_taken(old self, time, contact, result)
  claim @has_measured(old self, contact) and identical(@pen_memory, old @pen_memory)
  claim @gets_plain_cases_right(old self, contact)
  claim @is_told_by(old self, result)

  trace = Trace(time, contact)
  var scene = @scene()
  scene.traces.push(trace)
  var events = @review(time, scene)
  if scene.is_palm(trace) {
    @tracks[contact.id] = Track.rejected(trace)
  } else {
    stroke = StrokeId(@stroke_count)
    @stroke_count = Size.of(@stroke_count + 1) else out_of_stroke_ids()
    @tracks[contact.id] = Track.forwarded(trace, stroke)
    events.push(:began(stroke, contact))
  }

  prove every other in scene.traces { identical(@trace(other.id), some(other)) }
  prove every id: ContactId {
    if @is_clear_finger(id) { not scene.is_palm(@tracks[id].trace) }
  }

  events
}

// Using an id again would let one stroke's cancellation erase another's marks.
fn out_of_stroke_ids() -> never { panic("a Sorter has begun 2^56 strokes") }

fn Sorter.follow(edit self, time: Duration, contact: Contact) -> List<Event> {
  require contact.is_valid() and @tracks.has(contact.id)
  claim @has_taken(old self, time, contact, result)
  claim @has_measured(old self, contact) and identical(@pen_memory, old @pen_memory)
  claim @gets_plain_cases_right(old self, contact)
  claim @is_told_by(old self, result)

  // The review comes before the move, so that a report that gives a palm away draws nothing.
  @tracks[contact.id].trace.follow(contact)
  prove @is_told_by(old self, [])
  scene = @scene()
  prove if contact.size >= 30.0 { scene.is_palm(@tracks[contact.id].trace) }
  var events = @review(time, scene)
  prove @is_told_by(old self, events)
  prove every id: ContactId {
    if @is_clear_finger(id) { not scene.is_palm(@tracks[id].trace) }
  }

  if @tracks[contact.id].verdict.stroke() is some(stroke) { events.push(:moved(stroke, contact)) }
  events
}

// Releases the held strokes that are due. Then judges each held or provisional contact again, and
// cancels the strokes of those that are palms.
fn Sorter.review(edit self, time: Duration, scene: Scene) -> List<Event> {
  claim every event in result { @is_due_ending(old self, event, time) }
  claim @has_reviewed_held(old self, time)
  claim every id: ContactId { identical(@trace(id), (old self).trace(id)) }
  claim every id: ContactId {
    @is_reviewed(old self, id, time) and @heeds(old self, id, scene)
  }

  claim @is_told_by(old self, result)
  claim identical(self, Sorter { ..old self, tracks: @tracks, held: @held })

  var events = @release_due(time)
  events.append(@cancel_held_palms(scene))
  for _, edit track in @tracks {
    invariant @is_told_by(old self, events)
    invariant every event in events { @is_due_ending(old self, event, time) }
    invariant every id: ContactId { identical(@trace(id), (old self).trace(id)) }
    invariant every id: ContactId {
      if _rest.has(id) {
        identical(@tracks.get(id), (old @tracks).get(id))
      } else {
        @is_reviewed(old self, id, time) and @heeds(old self, id, scene)
      }
    }

    track.settle(time, @grace)
    if track.verdict is :provisional(_) and scene.is_palm(track.trace) {
      if track.reject() is some(stroke) { events.push(:canceled(stroke)) }
    }
  }

  events
}

fn Sorter.scene(self) -> Scene {
  claim every trace in result.traces { identical(@trace(trace.id), some(trace)) }
  claim every _, track in @tracks {
    any trace in result.traces { identical(trace, track.trace) }
  }

  Scene {
    traces: @tracks.map((_, track) => track.trace),
    tip: @pen_memory.tip(),
    lean: @handedness.lean,
  }
}
