// Sorts what touches a pen tablet into writing, deliberate fingers and a resting hand.
//
// Give a Sorter each of the tablet's reports, and act on the events that it returns.

pub module

part glass, terms

must only panic explicitly

import ./evidence { Scene, edge_points, gets_points_from }
import ./handedness { Handedness }
import ./held as holding { Held }
import ./input
import ./pen_memory { PenMemory, Presence, presence_after, presence_at }
import ./stamp as stamps { Stamp, is_over }
import ./teaching { palm_side }
import ./terms/distances { is_clear_of, is_clear_of_pen, rests_beside }
import ./toolbar as toolbars { Toolbar, is_inside, lies_between }
import ./trace as tracing { Trace }
import ./track as tracking { Track }

pub type Point = input.Point
pub type ContactId = input.ContactId
pub type Contact = input.Contact
pub type Pen = input.Pen
pub type Hand = handedness.Hand
pub type StrokeId = tracking.StrokeId
pub type Verdict = tracking.Verdict

pub type Event =
  | pen(Pen)
  | began(StrokeId, Contact)
  | moved(StrokeId, Contact)
  | lifted(StrokeId)    // The contact has left the glass, but its stroke is held and hasn't ended.
  | released(StrokeId)  // The stroke is finished, and its marks stay.
  | canceled(StrokeId)  // The stroke was made by a resting hand, so take its marks back.

// A contact's position or size wasn't a finite number, or its size was negative.
pub data InvalidContact { id: ContactId }

InvalidContact is Shown {
  fn text(self) -> Text {
    "contact {@id} needs a finite position and a finite size of 0 or more"
  }
}

// A corner of a toolbar wasn't finite.
pub data InvalidToolbar {}

InvalidToolbar is Shown {
  fn text(self) -> Text { "a toolbar needs finite corners" }
}

// How long after a contact lands its stroke may still be taken back.
pub type Grace = Duration where it >= 0s

pub const default_grace: Grace = 500ms

// How long after a brief touch lifts its stroke is held, so that it can still be taken back.
pub type Hold = Duration where it >= 0s

pub const default_hold: Hold = 200ms

type Tracks = Map<ContactId, Track>

// Sorts one tablet's reports. Each `time` is when the report was made, counted from any fixed start
// on a clock that the pen and the contacts share.
pub type Sorter {
  pub readonly grace: Grace,
  pub readonly hold: Hold,
  tracks: Tracks,
  held: Map<StrokeId, Held>,  // In the order that their lifts were reported.
  stroke_count: Size,
  pen_memory: PenMemory,
  handedness: Handedness,
  toolbar: Toolbar?,
}
  claim every _, track in @tracks {
    if track.verdict.stroke() is some(stroke) { @has_issued(stroke) }
  }

  claim every id, track in @tracks { track.trace.id == id }

  // No two contacts draw the same stroke.
  claim every stroke: StrokeId { @drawers(stroke) <= 1 }

  claim every stroke, _ in @held { @has_issued(stroke) and @drawers(stroke) == 0 }
  claim every _, held in @held { held.due <= held.trace.landed + @grace }

// Pass `hand` to start from a user's setting, or from what an earlier Sorter learned.
pub fn Sorter.new(
  grace: Grace = default_grace,
  hand: Hand? = none,
  hold: Hold = default_hold,
) -> Sorter {
  claim result.grace == grace and result.hand() == hand and result.is_between_strokes()
  claim result.presence() == :unseen and result.stroke_count == 0
  claim result.hold == hold and result.holds_nothing() and result.toolbar is none

  Sorter {
    grace,
    hold,
    tracks: Map(),
    held: Map(),
    stroke_count: 0,
    pen_memory: PenMemory(),
    handedness: Handedness(hand),
    toolbar: none,
  }
}

// What a contact is taken to be as of the last report, or none if it isn't on the glass.
pub fn Sorter.verdict(self, id: ContactId) -> Verdict? { @tracks.get(id)?.verdict }

// The hand that's writing, or none while that's unclear.
pub fn Sorter.hand(self) -> Hand? { @handedness.hand() }

// The earliest time at which a held stroke is due, or none if nothing is held.
pub fn Sorter.next_due(self) -> Duration? {
  claim (result is none) == @holds_nothing()
  claim every _, held in @held { result is some(due) and due <= held.due }
  claim if result is some(due) {
    any _, held in @held { held.due == due }
  }

  @held.map((_, held) => held.due).min()
}

// Says where the toolbar is, by any two opposite corners, in place of any earlier one. From the
// next report, the pen alone gets no finger there rejected.
pub fn Sorter.set_toolbar(edit self, corner: Point, opposite: Point) fails InvalidToolbar {
  claim never panics
  claim succeeds == [corner.x, corner.y, opposite.x, opposite.y].all(number => number.is_finite())
  claim if fails { identical(self, old self) }
  claim if succeeds {
    every at: Point { @has_toolbar_at(at) == lies_between(at, corner, opposite) }
  }

  claim identical(self, Sorter { ..old self, toolbar: @toolbar })

  if not (corner.is_finite() and opposite.is_finite()) { fail InvalidToolbar {} }
  @toolbar = Toolbar(corner, opposite)
}

// Says that there's no toolbar, from the next report.
pub fn Sorter.remove_toolbar(edit self) {
  claim identical(self, Sorter { ..old self, toolbar: none })

  @toolbar = none
}

// Takes a report of the pen. The first event is always that report. End each pen stroke with :hover
// or :away, since the hand is learned a stroke at a time.
pub fn Sorter.pen(edit self, time: Duration, pen: Pen) -> List<Event> {
  claim never panics
  claim terminates
  claim result.size > 0 and identical(result[0], :pen(pen))
  claim every event in result[1..] { @is_due_ending(old self, event, time) }
  claim every id: ContactId { @is_reviewed(old self, id, time) }
  claim @has_reviewed_held(old self, time)
  claim @is_told_by(old self, result)
  claim @grace == old @grace and @hold == old @hold and @stroke_count == old @stroke_count
  claim @presence() == presence_after((old self).presence(), time, pen)
  claim if @pen_memory.is_down() { pen is :down(_) }
  claim @spares_clear_fingers(old self) and @spares_clear_taps(old self, time)

  // One pen stroke moves the belief about the hand by a step at most.
  claim (@handedness.lean - old @handedness.lean).abs() <= 1
  claim if @handedness.lean != old @handedness.lean {
    @handedness.has_counted_stroke and not old @handedness.has_counted_stroke
  }

  claim if pen is :down(_) and old @handedness.has_counted_stroke { @handedness.has_counted_stroke }
  claim every side: Hand { @has_learned(old self, pen, side) }
  claim every id: ContactId { identical(@trace(id), (old self).trace(id)) }
  claim identical(@glass(), (old self).glass().after_pen(time, pen))

  @pen_memory.see(time, pen)
  @learn(pen)
  prove (@handedness.lean - old @handedness.lean).abs() <= 1
  scene = @scene()
  endings = @review(time, scene)
  proof plain_cases_in(self, scene)
  prove @is_told_by(old self, endings)
  prove every start: Phase, stroke: StrokeId { phase_after(start, [:pen(pen)], stroke) == start }
  proof phases_join([:pen(pen)], endings)
  [:pen(pen)] + endings
}

// Takes a report of a contact, which has just landed unless its id is already on the glass.
pub fn Sorter.touch(edit self, time: Duration, contact: Contact) -> List<Event>
    fails InvalidContact {
  claim never panics except [out_of_stroke_ids]
  claim terminates
  claim succeeds == is_well_formed(contact)
  claim if fails { identical(self, old self) }
  claim if succeeds {
    @presence() == presence_at((old self).presence(), :tablet(time))
  }

  claim @presence() == :unseen or identical(@pen_memory, old @pen_memory)
  claim if succeeds { @has_measured(old self, contact) }
  claim if succeeds {
    @gets_plain_cases_right(old self, contact) and @spares_clear_taps(old self, time)
  }

  claim if succeeds {
    @has_taken(old self, time, contact, result) and @is_told_by(old self, result)
  }

  claim identical(@glass(), (old self).glass().after_touch(time, contact))

  if not contact.is_valid() { fail InvalidContact { id: contact.id } }
  @pen_memory.forget_if_stale(:tablet(time))
  if @tracks.has(contact.id) { @follow(time, contact) } else { @land(time, contact) }
}

// Takes the report that a contact has left the glass. With no time, its stroke is released at once.
// With one, a brief touch's stroke is held, unless it's a finger's on the toolbar with no palm
// near, and the call first releases the held strokes that are due, even if the id isn't on the
// glass.
pub fn Sorter.lift(edit self, id: ContactId, time: Duration? = none) -> List<Event> {
  claim never panics
  claim terminates
  claim if time is none {
    result == if (old self).stroke_of(id) is some(stroke) { [:released(stroke)] } else { [] }
  }

  claim if time is none { identical(@held, old @held) }
  claim @has_lifted(old self, id, time, result)
  claim @verdict(id) is none
  claim every other: ContactId {
    other == id or @has_aged(old self, other, stamp_of_lift(time))
  }

  claim @is_told_by(old self, result)
  claim @has_only_waited(old self, stamp_of_lift(time))
  claim identical(@glass(), (old self).glass().after_lift(id, time))

  var events = if time is some(now) { @pass_time(:tablet(now)) } else { List<Event>() }
  track = @tracks.swap_remove(id) else return events
  stroke = track.verdict.stroke() else return events
  if time is some(now)
      and @hold > 0s
      and track.is_worth_holding()
      and not @is_button_press(track.trace) {
    @held[stroke] = Held(track.trace, now, @hold, @grace)
    events.push(:lifted(stroke))
  } else {
    events.push(:released(stroke))
  }

  events
}

// A finger on the toolbar isn't held, since the button would lag. But beside a palm it may well be
// a knuckle.
fn Sorter.is_button_press(self, trace: Trace) -> Bool {
  claim result == (trace.is_finger_on(@toolbar) and not @has_palm_beside(trace))

  trace.is_finger_on(@toolbar) and edge_points(trace, @scene().traces) == 0
}

// Takes a report of the time alone, as from a timer that's set for `next_due`. It releases the held
// strokes that are due, and never cancels one. A time that's long past isn't a jump of the clock.
pub fn Sorter.tick(edit self, time: Duration) -> List<Event> {
  claim never panics
  claim terminates
  claim every event in result { (old self).is_due_release(event, :timer(time)) }
  claim every stroke: StrokeId { @holds_until_due(old self, stroke, :timer(time)) }
  claim every id: ContactId { @has_aged(old self, id, :timer(time)) }
  claim @is_told_by(old self, result)
  claim @has_only_waited(old self, :timer(time))
  claim identical(@glass(), (old self).glass().after_time(:timer(time)))

  @pass_time(:timer(time))
}

fn Sorter.pass_time(edit self, stamp: Stamp) -> List<Event> {
  claim every event in result { (old self).is_due_release(event, stamp) }
  claim every stroke: StrokeId { @holds_until_due(old self, stroke, stamp) }
  claim every id: ContactId { @has_aged(old self, id, stamp) }
  claim @is_told_by(old self, result)
  claim @has_only_waited(old self, stamp)
  claim identical(@glass(), (old self).glass().after_time(stamp))

  @pen_memory.forget_if_stale(stamp)
  settle_all(edit @tracks, stamp, @grace)
  @release_due(stamp)
}

// Releases every held stroke, and lifts every contact. Call it when reports stop coming, as when
// the window loses the focus.
pub fn Sorter.lift_all(edit self) -> List<Event> {
  claim never panics
  claim terminates
  claim @tracks.is_empty() and @held.is_empty()
  claim every event in result { event is :released(_) }
  claim @is_told_by(old self, result)
  claim identical(self, Sorter { ..old self, tracks: @tracks, held: @held })
  claim identical(@glass(), (old self).glass().after_lifts((old @tracks).keys()))

  var events = @end_held(:release, _ => true)
  ids = @tracks.keys()
  for at, id in ids {
    invariant identical(@glass(), (old self).glass().after_lifts(ids[..at]))
    invariant @is_told_by(old self, events)
    invariant every other: ContactId {
      if @tracks.has(other) { ids[at..].has(other) }
    }

    events.append(@lift(id))
  }

  events
}

fn Sorter.release_due(edit self, stamp: Stamp) -> List<Event> {
  claim every event in result { (old self).is_due_release(event, stamp) }
  claim every stroke: StrokeId { @holds_until_due(old self, stroke, stamp) }
  claim @is_told_by(old self, result)
  claim identical(self, Sorter { ..old self, held: @held })

  grace = @grace
  @end_held(:release, held => held.is_due(stamp, grace))
}

type Ending = release | cancellation

table event_for(ending: Ending, stroke: StrokeId) -> Event {
  :release      | _ => :released(stroke)
  :cancellation | _ => :canceled(stroke)
}

// Ends the chosen held strokes, in the order of their lifts.
fn Sorter.end_held(edit self, ending: Ending, is_chosen: pure fn(Held) -> Bool) -> List<Event> {
  claim every event in result {
    event is :released(stroke) | :canceled(stroke)
      and event == event_for(ending, stroke)
      and (old @held).has(stroke)
      and not @held.has(stroke)
  }

  claim every stroke: StrokeId {
    if (old @held).get(stroke) is some(held) and is_chosen(held) {
      not @held.has(stroke)
    } else {
      identical(@held.get(stroke), (old @held).get(stroke))
    }
  }

  claim @is_told_by(old self, result)
  claim identical(self, Sorter { ..old self, held: @held })

  var events = List<Event>()
  for stroke, held in @held {
    invariant every event in events {
      event is :released(ended) | :canceled(ended)
        and event == event_for(ending, ended)
        and @held.has(ended)
        and is_chosen(@held[ended])
    }

    invariant every other: StrokeId {
      has_ended = @held.has(other) and not _rest.has(other) and is_chosen(@held[other])
      phase_after(@phase(other), events, other) == if has_ended { :ended } else { @phase(other) }
    }

    if is_chosen(held) { events.push(event_for(ending, stroke)) }
  }

  if not events.is_empty() { @held.retain((_, held) => not is_chosen(held)) }
  events
}

fn Sorter.learn(edit self, pen: Pen) {
  claim every side: Hand { @has_learned(old self, pen, side) }
  claim @is_within_a_stroke_of(old self)
  claim if old @handedness.has_counted_stroke {
    @handedness.lean == old @handedness.lean and @handedness.has_counted_stroke == (pen is :down(_))
  }

  claim identical(self, Sorter { ..old self, handedness: @handedness })
  claim identical(@glass(), (old self).glass().taught(pen))

  match pen {
    :down(tip) => if palm_side(@scene().traces, tip) is some(side) { @handedness.see_palm(side) }
    :hover(_) | :away => @handedness.end_stroke()
  }
}

fn Sorter.land(edit self, time: Duration, contact: Contact) -> List<Event> {
  require contact.is_valid() and not @tracks.has(contact.id)
  claim @has_taken(old self, time, contact, result)
  claim @has_measured(old self, contact) and identical(@pen_memory, old @pen_memory)
  claim @gets_plain_cases_right(old self, contact) and @spares_clear_taps(old self, time)
  claim @is_told_by(old self, result)
  claim identical(@glass(), (old self).glass().after_landing(time, contact))

  trace = Trace(time, contact)
  var scene = @scene()
  scene.traces.push(trace)
  var events = @review(time, scene)
  if scene.is_palm(trace) {
    @tracks[contact.id] = Track.rejected(trace)
  } else {
    stroke = StrokeId(@stroke_count)
    @stroke_count = Size.of(@stroke_count + 1) else out_of_stroke_ids()
    @tracks[contact.id] = Track.forwarded(trace, stroke)
    events.push(:began(stroke, contact))
  }

  prove every other in scene.traces { identical(@trace(other.id), some(other)) }
  proof plain_cases_in(self, scene)
  prove @spares_clear_fingers(old self)
  events
}

// Using an id again would let one stroke's cancellation erase another's marks.
fn out_of_stroke_ids() -> never { panic("a Sorter has begun 2^56 strokes") }

fn Sorter.follow(edit self, time: Duration, contact: Contact) -> List<Event> {
  require contact.is_valid() and @tracks.has(contact.id)
  claim @has_taken(old self, time, contact, result)
  claim @has_measured(old self, contact) and identical(@pen_memory, old @pen_memory)
  claim @gets_plain_cases_right(old self, contact) and @spares_clear_taps(old self, time)
  claim @is_told_by(old self, result)
  claim identical(@glass(), (old self).glass().after_move(time, contact))

  // The review comes before the move, so that a report that gives a palm away draws nothing.
  @measure(contact)
  scene = @scene()
  var events = @review(time, scene)
  proof plain_cases_in(self, scene)
  prove @spares_clear_fingers(old self)
  proof drawn_is_open(self, contact.id)
  if @tracks[contact.id].verdict.stroke() is some(stroke) { events.push(:moved(stroke, contact)) }
  events
}

fn Sorter.measure(edit self, contact: Contact) {
  require contact.is_valid() and @tracks.has(contact.id)
  claim @has_measured(old self, contact)
  claim if contact.size >= 30.0 {
    @trace(contact.id) is some(trace) and trace.largest_size >= 30.0
  }

  claim every id: ContactId {
    @verdict(id) == (old self).verdict(id) and @landed(id) == (old self).landed(id)
  }

  claim every stroke: StrokeId { @phase(stroke) == (old self).phase(stroke) }
  claim identical(self, Sorter { ..old self, tracks: @tracks })
  claim identical(@glass(), (old self).glass().measured(contact))

  @tracks[contact.id].trace.follow(contact)
}

// Releases the held strokes that are due. Then judges each held or provisional contact again, and
// cancels the strokes of those that are palms.
fn Sorter.review(edit self, time: Duration, scene: Scene) -> List<Event> {
  claim every event in result { @is_due_ending(old self, event, time) }
  claim @has_reviewed_held(old self, time) and @heeds_for_held(old self, time, scene)
  claim every id: ContactId { identical(@trace(id), (old self).trace(id)) }
  claim every id: ContactId {
    @is_reviewed(old self, id, time) and @heeds(old self, id, scene)
  }

  claim identical(@glass(), (old self).glass().judged(time, scene))
  claim every id: ContactId {
    if @trace(id) is some(trace) and trace.largest_size >= 30.0 {
      @verdict(id) is some(:palm | :finger(_))
    }
  }

  claim @is_told_by(old self, result)
  claim identical(self, Sorter { ..old self, tracks: @tracks, held: @held })

  // Without this step, `stet add` runs out of search for the claim about large contacts.
  prove every trace: Trace {
    if trace.largest_size >= 30.0 { scene.is_palm(trace) }
  }

  var events = @review_held(time, scene)
  canceled = @review_glass(time, scene)
  proof phases_join(events, canceled)
  events.append(canceled)
  events
}

fn Sorter.review_held(edit self, time: Duration, scene: Scene) -> List<Event> {
  claim every event in result { @is_due_ending(old self, event, time) }
  claim @has_reviewed_held(old self, time) and @heeds_for_held(old self, time, scene)
  claim @is_told_by(old self, result)
  claim identical(self, Sorter { ..old self, held: @held })

  released = @release_due(:tablet(time))
  canceled = @end_held(:cancellation, held => scene.is_palm(held.trace))
  released + canceled
}

fn Sorter.review_glass(edit self, time: Duration, scene: Scene) -> List<Event> {
  claim every event in result { @is_due_cancellation(old self, event, time) }
  claim every id: ContactId { identical(@trace(id), (old self).trace(id)) }
  claim every id: ContactId {
    @is_reviewed(old self, id, time) and @heeds(old self, id, scene)
  }

  claim identical(@glass(), (old self).glass().judged(time, scene))
  claim @is_told_by(old self, result)
  claim identical(self, Sorter { ..old self, tracks: @tracks })

  judge_all(edit @tracks, time, @grace, scene)
}

// Ends the grace periods that are over. This and judge_all take just the tracks, so that nothing
// that's held can affect them.
fn settle_all(edit tracks: Tracks, stamp: Stamp, grace: Grace) {
  claim every id: ContactId {
    is_judged(tracks.get(id), (old tracks).get(id), stamp, grace, none)
  }

  claim every stroke: StrokeId { drawers_in(tracks, stroke) == drawers_in(old tracks, stroke) }
  claim have_same_traces(tracks, old tracks)

  for _, edit track in tracks {
    invariant every id: ContactId {
      if _rest.has(id) {
        identical(tracks.get(id), (old tracks).get(id))
      } else {
        is_judged(tracks.get(id), (old tracks).get(id), stamp, grace, none)
      }
    }

    track.settle(stamp, grace)
  }
}

// Ends those too, and rejects each contact that's still provisional and is a palm.
fn judge_all(edit tracks: Tracks, time: Duration, grace: Grace, scene: Scene) -> List<Event> {
  claim never panics
  claim terminates
  claim every id: ContactId {
    is_judged(tracks.get(id), (old tracks).get(id), :tablet(time), grace, scene)
  }

  claim every event in result { cancels_palm(old tracks, event, time, grace, scene) }
  claim every stroke: StrokeId { cancels_if_dropped(tracks, old tracks, result, stroke) }
  claim have_same_traces(tracks, old tracks)

  var events = List<Event>()
  for _, edit track in tracks {
    invariant every event in events { cancels_palm(old tracks, event, time, grace, scene) }
    invariant every stroke: StrokeId { cancels_if_dropped(tracks, old tracks, events, stroke) }
    invariant every id: ContactId {
      if _rest.has(id) {
        identical(tracks.get(id), (old tracks).get(id))
      } else {
        is_judged(tracks.get(id), (old tracks).get(id), :tablet(time), grace, scene)
      }
    }

    track.settle(:tablet(time), grace)
    if track.verdict is :provisional(_) and scene.is_palm(track.trace) {
      if track.reject() is some(stroke) { events.push(:canceled(stroke)) }
    }
  }

  events
}

fn Sorter.scene(self) -> Scene {
  claim identical(result, @glass().scene())
  claim every trace in result.traces { identical(@trace(trace.id), some(trace)) }
  claim every _, track in @tracks {
    any trace in result.traces { identical(trace, track.trace) }
  }

  Scene {
    traces: traces_of(@tracks),
    tip: @pen_memory.tip(),
    lean: @handedness.lean,
    toolbar: @toolbar,
  }
}

fn traces_of(tracks: Tracks) -> List<Trace> { tracks.map((_, track) => track.trace) }
