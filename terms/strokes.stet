// Terms for the life of a stroke, as an application follows it through the events.

part of palmrest

internal spec fn Sorter.strokes_begun(self) -> Int { @stroke_count }

internal spec fn Sorter.has_issued(self, stroke: StrokeId) -> Bool {
  0 <= Int(stroke) < @stroke_count
}

internal spec fn Sorter.drawers(self, stroke: StrokeId) -> Int { drawers_in(@tracks, stroke) }

spec fn drawers_in(tracks: Tracks, stroke: StrokeId) -> Int {
  tracks.values().count(track => track.verdict.stroke() == stroke)
}

// How far a stroke has got, in an application's eyes. It's broken if an event came out of turn.
internal spec type Phase = unused | open | held | ended | broken

internal spec fn Sorter.phase(self, stroke: StrokeId) -> Phase {
  if not @has_issued(stroke) { return :unused }
  if @drawers(stroke) > 0 { :open } else if @held.has(stroke) { :held } else { :ended }
}

internal spec fn next_phase(phase: Phase, event: Event, stroke: StrokeId) -> Phase {
  match event {
    :began(s, _) if s == stroke => if phase is :unused { :open } else { :broken }
    :moved(s, _) if s == stroke => if phase is :open { :open } else { :broken }
    :lifted(s) if s == stroke => if phase is :open { :held } else { :broken }
    :released(s) | :canceled(s) if s == stroke => if phase is :open | :held {
      :ended
    } else {
      :broken
    }
    else => phase
  }
}

internal spec fn phase_after(start: Phase, events: [Event], stroke: StrokeId) -> Phase {
  last = events.last() else return start
  next_phase(phase_after(start, events[..events.size - 1], stroke), last, stroke)
}

// Whether the events take an application from each stroke's earlier phase to its present one.
internal spec fn Sorter.is_told_by(self, before: Sorter, events: [Event]) -> Bool {
  every stroke: StrokeId {
    phase_after(before.phase(stroke), events, stroke) == @phase(stroke)
  }
}

// The events end a stroke if it's no longer drawn, and otherwise leave it be.
spec fn cancels_if_dropped(
  tracks: Tracks,
  before: Tracks,
  events: [Event],
  stroke: StrokeId,
) -> Bool {
  if drawers_in(before, stroke) > 1 { return true }  // A Sorter has no such stroke.
  if drawers_in(tracks, stroke) == drawers_in(before, stroke) {
    every start: Phase { phase_after(start, events, stroke) == start }
  } else {
    drawers_in(tracks, stroke) == 0 and phase_after(:open, events, stroke) == :ended
  }
}

// Lemmas.

proof fn drawn_is_open(sorter: Sorter, id: ContactId) {
  claim if sorter.stroke_of(id) is some(stroke) { sorter.phase(stroke) == :open }
}

internal proof fn phases_join(first: [Event], second: [Event]) {
  claim every start: Phase, stroke: StrokeId {
    phase_after(start, first + second, stroke)
      == phase_after(phase_after(start, first, stroke), second, stroke)
  }

  if second.size > 0 { phases_join(first, second[..second.size - 1]) }
}
