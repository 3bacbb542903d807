// The private steps of Sorter's calls. Their claims are only here to prove those in palmrest.stet.

part of palmrest

// What each kind of report does.

fn Sorter.learn(edit self, pen: Pen) {
  claim @has_learned(old self, pen)
  claim identical(self, Sorter { ..old self, handedness: @handedness })
  claim identical(@glass(), (old self).glass().taught(pen))

  match pen {
    :down(tip) => if palm_side(@scene().traces, tip) is some(side) { @handedness.see_palm(side) }
    :hover(_) | :away => @handedness.end_stroke()
  }
}

fn Sorter.land(edit self, time: Duration, contact: Contact) -> List<Event> {
  require contact.is_valid() and not @tracks.has(contact.id)
  claim @has_taken(old self, time, contact, result) and identical(@pen_memory, old @pen_memory)
  claim identical(@glass(), (old self).glass().after_landing(time, contact))

  trace = Trace(time, contact)
  var scene = @scene()
  scene.traces.push(trace)
  var events = @weigh_all(time, scene)
  if scene.is_palm(trace) {
    @tracks[contact.id] = Track.rejected(trace)
  } else {
    stroke = StrokeId(@stroke_count)
    @stroke_count = Size.of(@stroke_count + 1) else out_of_stroke_ids()
    @tracks[contact.id] = Track.forwarded(trace, stroke)
    events.push(:began(stroke, contact))
  }

  prove every other in scene.traces { identical(@trace(other.id), some(other)) }
  proof plain_cases_in(self, scene)
  prove @spares_clear_fingers(old self)
  events
}

// Using an id again would let one stroke's cancellation erase another's marks.
fn out_of_stroke_ids() -> never { panic("a Sorter has begun 2^56 strokes") }

fn Sorter.follow(edit self, time: Duration, contact: Contact) -> List<Event> {
  require contact.is_valid() and @tracks.has(contact.id)
  claim @has_taken(old self, time, contact, result) and identical(@pen_memory, old @pen_memory)
  claim identical(@glass(), (old self).glass().after_move(time, contact))

  // The weighing comes before the move, so that a report that gives a palm away draws nothing.
  @measure(contact)
  scene = @scene()
  var events = @weigh_all(time, scene)
  proof plain_cases_in(self, scene)
  prove @spares_clear_fingers(old self)
  proof drawn_is_open(self, contact.id)
  if @tracks[contact.id].verdict.stroke() is some(stroke) { events.push(:moved(stroke, contact)) }
  events
}

fn Sorter.measure(edit self, contact: Contact) {
  require contact.is_valid() and @tracks.has(contact.id)
  claim @has_measured(old self, contact)
  claim if contact.size >= 30.0 {
    @trace(contact.id) is some(trace) and trace.largest_size >= 30.0
  }

  claim every id: ContactId {
    @verdict(id) == (old self).verdict(id) and @landed(id) == (old self).landed(id)
  }

  claim every stroke: StrokeId { @phase(stroke) == (old self).phase(stroke) }
  claim identical(self, Sorter { ..old self, tracks: @tracks })
  claim identical(@glass(), (old self).glass().measured(contact))

  @tracks[contact.id].trace.follow(contact)
}

// A finger on the toolbar isn't held, since the button would lag. But near a palm it may well be a
// knuckle.
fn Sorter.is_button_press(self, trace: Trace) -> Bool {
  claim result == (trace.is_finger_on(@toolbar) and not @has_palm_giving_points_to(trace))

  trace.is_finger_on(@toolbar) and edge_points(trace, @scene().traces) == 0
}

fn Sorter.pass_time(edit self, stamp: Stamp) -> List<Event> {
  claim @has_passed_time(old self, stamp, result)
  claim identical(@glass(), (old self).glass().after_time(stamp))

  @pen_memory.forget_if_stale(stamp)
  end_grace_periods(edit @tracks, stamp, @grace)
  @release_due(stamp)
}

// Weighing the contacts.

fn Sorter.scene(self) -> Scene {
  claim identical(result, @glass().scene())
  claim every trace in result.traces { identical(@trace(trace.id), some(trace)) }
  claim every _, track in @tracks {
    any trace in result.traces { identical(trace, track.trace) }
  }

  Scene {
    traces: traces_of(@tracks),
    tip: @pen_memory.tip(),
    lean: @handedness.lean,
    toolbar: @toolbar,
  }
}

fn traces_of(tracks: Tracks) -> List<Trace> { tracks.map((_, track) => track.trace) }

// Releases the held strokes that are due. Then weighs each held or provisional contact again, and
// cancels the strokes of those that are palms.
fn Sorter.weigh_all(edit self, time: Duration, scene: Scene) -> List<Event> {
  claim every event in result { @is_allowed_ending(old self, event, time) }
  claim @holds_nothing_new_or_due(old self, time) and @has_weighed_held(old self, time, scene)
  claim every id: ContactId {
    is_judged(@tracks.get(id), (old @tracks).get(id), :tablet(time), @grace, scene)
  }

  claim identical(@glass(), (old self).glass().judged(time, scene))
  claim every id: ContactId {
    if @trace(id) is some(trace) and trace.largest_size >= 30.0 {
      @verdict(id) is some(:palm | :finger(_))
    }
  }

  claim @is_told_by(old self, result)
  claim identical(self, Sorter { ..old self, tracks: @tracks, held: @held })

  // Without this step, `stet add` runs out of search for the claim about large contacts.
  prove every trace: Trace {
    if trace.largest_size >= 30.0 { scene.is_palm(trace) }
  }

  var events = @release_or_cancel_held(time, scene)
  canceled = reject_palms(edit @tracks, time, @grace, scene)
  proof phases_join(events, canceled)
  events.append(canceled)
  events
}

// Ends the grace periods that are over. This and reject_palms take just the tracks, so that nothing
// that's held can affect them.
fn end_grace_periods(edit tracks: Tracks, stamp: Stamp, grace: Grace) {
  claim every id: ContactId {
    is_judged(tracks.get(id), (old tracks).get(id), stamp, grace, none)
  }

  claim every stroke: StrokeId { drawers_in(tracks, stroke) == drawers_in(old tracks, stroke) }
  claim have_same_traces(tracks, old tracks)

  for _, edit track in tracks {
    invariant every id: ContactId {
      if _rest.has(id) {
        identical(tracks.get(id), (old tracks).get(id))
      } else {
        is_judged(tracks.get(id), (old tracks).get(id), stamp, grace, none)
      }
    }

    track.end_grace_if_over(stamp, grace)
  }
}

// Rejects each contact on the glass that's a palm, and cancels its stroke, unless its grace period
// is over, in which case it ends that.
fn reject_palms(edit tracks: Tracks, time: Duration, grace: Grace, scene: Scene) -> List<Event> {
  claim never panics
  claim terminates
  claim every id: ContactId {
    is_judged(tracks.get(id), (old tracks).get(id), :tablet(time), grace, scene)
  }

  claim every event in result { cancels_palm(old tracks, event, time, grace, scene) }
  claim every stroke: StrokeId { cancels_if_dropped(tracks, old tracks, result, stroke) }
  claim have_same_traces(tracks, old tracks)

  var events = List<Event>()
  for _, edit track in tracks {
    invariant every event in events { cancels_palm(old tracks, event, time, grace, scene) }
    invariant every stroke: StrokeId { cancels_if_dropped(tracks, old tracks, events, stroke) }
    invariant every id: ContactId {
      if _rest.has(id) {
        identical(tracks.get(id), (old tracks).get(id))
      } else {
        is_judged(tracks.get(id), (old tracks).get(id), :tablet(time), grace, scene)
      }
    }

    track.end_grace_if_over(:tablet(time), grace)
    if track.verdict is :provisional(_) and scene.is_palm(track.trace) {
      if track.reject() is some(stroke) { events.push(:canceled(stroke)) }
    }
  }

  events
}

// Ending held strokes.

fn Sorter.release_or_cancel_held(edit self, time: Duration, scene: Scene) -> List<Event> {
  claim every event in result { @is_allowed_ending(old self, event, time) }
  claim @holds_nothing_new_or_due(old self, time) and @has_weighed_held(old self, time, scene)
  claim @is_told_by(old self, result)
  claim identical(self, Sorter { ..old self, held: @held })

  released = @release_due(:tablet(time))
  canceled = @end_held(:cancellation, held => scene.is_palm(held.trace))
  released + canceled
}

fn Sorter.release_due(edit self, stamp: Stamp) -> List<Event> {
  claim every event in result { (old self).is_due_release(event, stamp) }
  claim every stroke: StrokeId { @holds_until_due(old self, stroke, stamp) }
  claim @is_told_by(old self, result)
  claim identical(self, Sorter { ..old self, held: @held })

  grace = @grace
  @end_held(:release, held => held.is_due(stamp, grace))
}

type Ending = release | cancellation

table event_for(ending: Ending, stroke: StrokeId) -> Event {
  :release      | _ => :released(stroke)
  :cancellation | _ => :canceled(stroke)
}

// Ends the chosen held strokes, in the order of their lifts.
fn Sorter.end_held(edit self, ending: Ending, is_chosen: pure fn(Held) -> Bool) -> List<Event> {
  claim every event in result {
    event is :released(stroke) | :canceled(stroke)
      and event == event_for(ending, stroke)
      and (old @held).has(stroke)
      and not @held.has(stroke)
  }

  claim every stroke: StrokeId {
    if (old @held).get(stroke) is some(held) and is_chosen(held) {
      not @held.has(stroke)
    } else {
      identical(@held.get(stroke), (old @held).get(stroke))
    }
  }

  claim @is_told_by(old self, result)
  claim identical(self, Sorter { ..old self, held: @held })

  var events = List<Event>()
  for stroke, held in @held {
    invariant every event in events {
      event is :released(ended) | :canceled(ended)
        and event == event_for(ending, ended)
        and @held.has(ended)
        and is_chosen(@held[ended])
    }

    invariant every other: StrokeId {
      has_ended = @held.has(other) and not _rest.has(other) and is_chosen(@held[other])
      phase_after(@phase(other), events, other) == if has_ended { :ended } else { @phase(other) }
    }

    if is_chosen(held) { events.push(event_for(ending, stroke)) }
  }

  if not events.is_empty() { @held.retain((_, held) => not is_chosen(held)) }
  events
}
