// Remembers where the pen is, for as long as that says where the writing hand is.

import ./input { Pen, Point }
import ./stamp as stamps { Stamp, is_over }

// The hand stays put while the pen is raised between strokes, which is out of range on a tablet
// that can't sense hover.
const memory_after_leaving = 500ms

// A pen that's held still may send no reports. But the report that it left can be lost too, and
// then its last position mustn't keep fingers out for good.
const memory_in_range = 2s

pub data Tip { at: Point, is_down: Bool }

type Sighting { tip: Tip, time: Duration, is_in_range: Bool }
  claim @is_in_range or not @tip.is_down

pub type PenMemory { last: Sighting? = none }

pub fn PenMemory.new() -> PenMemory { PenMemory {} }

pub fn PenMemory.see(edit self, time: Duration, pen: Pen) {
  claim @presence() == presence_after((old self).presence(), time, pen)
  claim if @is_down() { pen is :down(_) }

  @forget_if_stale(:tablet(time))
  match pen {
    :hover(at) | :down(at) => {
      // A position that isn't a number says nothing about where the hand is, but the report still
      // says if the pen has been raised.
      if at.is_finite() {
        @last = Sighting { tip: Tip { at, is_down: pen is :down(_) }, time, is_in_range: true }
      } else if pen is :hover(_) and edit @last is some(last) {
        last.tip.is_down = false
      }
    }
    :away => {
      if @last is some(last) and last.is_in_range {
        @last = Sighting { tip: Tip { at: last.tip.at, is_down: false }, time, is_in_range: false }
      }
    }
  }
}

// Takes the time of any report. A stale position is dropped, or a clock that was set back would
// come round to it again.
pub fn PenMemory.forget_if_stale(edit self, stamp: Stamp) {
  claim @presence() == presence_at((old self).presence(), stamp)
  claim @presence() == :unseen or identical(self, old self)

  if @last is some(last) and last.is_stale(stamp) { @last = none }
}

// Where the pen is or just was as of the last report, or none if it hasn't been seen lately.
pub fn PenMemory.tip(self) -> Tip? {
  claim (result is none) == (@presence() == :unseen)
  claim if result is some(tip) and @presence() is :left(_) { not tip.is_down }
  claim if result is some(tip) { tip.is_down == @is_down() }

  @last?.tip
}

fn Sighting.is_stale(self, stamp: Stamp) -> Bool {
  stamp.ends(if @is_in_range { memory_in_range } else { memory_after_leaving }, @time)
}

// What the pen's reports say about whether it's about: when it was last seen in range, or when it
// left. The times below are written out, so that a slip in the code's constants can't pass.
pub spec type Presence = unseen | in_range(Duration) | left(Duration)

// Once any report has found no pen about, only the pen can say that it's back.
pub spec fn presence_at(before: Presence, stamp: Stamp) -> Presence {
  if is_pen_about(before, stamp) { before } else { :unseen }
}

pub spec fn presence_after(before: Presence, time: Duration, pen: Pen) -> Presence {
  now = presence_at(before, :tablet(time))
  match pen {
    :hover(at) | :down(at) => if at.x.is_finite() and at.y.is_finite() {
      :in_range(time)
    } else {
      now
    }
    :away => if now is :in_range(_) { :left(time) } else { now }
  }
}

pub spec fn is_pen_about(presence: Presence, stamp: Stamp) -> Bool {
  match presence {
    :unseen => false
    :in_range(seen) => not is_over(2s, seen, stamp)
    :left(left) => not is_over(500ms, left, stamp)
  }
}

pub spec fn PenMemory.is_down(self) -> Bool { @last is some(last) and last.tip.is_down }

pub spec fn PenMemory.presence(self) -> Presence {
  last = @last else return :unseen
  if last.is_in_range { :in_range(last.time) } else { :left(last.time) }
}
