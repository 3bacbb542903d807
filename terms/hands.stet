// Terms for learning which hand writes, from what rests *beside* the pen's tip.

part of palmrest

// How many steps the belief about the hand has taken toward one side.
internal spec fn Sorter.belief_in(self, side: Hand) -> Int {
  if side is :right { @handedness.lean } else { -@handedness.lean }
}

// Whether something that isn't finger-sized rests on that side of the tip.
internal spec fn Sorter.may_have_palm_on(self, side: Hand, tip: Point) -> Bool {
  any id: ContactId {
    @trace(id) is some(trace) and trace.largest_size > 22.0 and rests_beside(trace.at, tip, side)
  }
}

internal spec fn Sorter.has_both_hands_beside(self, tip: Point) -> Bool {
  @may_have_palm_on(:left, tip) and @may_have_palm_on(:right, tip)
}

// Whether a plain palm rests on that side of the tip, with nothing but fingers anywhere else.
internal spec fn Sorter.has_plain_palm_only_on(self, side: Hand, tip: Point) -> Bool {
  (any id: ContactId {
    @trace(id) is some(trace) and trace.largest_size >= 30.0 and rests_beside(trace.at, tip, side)
  })
    and every id: ContactId {
      if @trace(id) is some(trace) {
        trace.largest_size <= 22.0 or rests_beside(trace.at, tip, side)
      }
    }
}

// Nothing is on the glass, and the pen's next stroke will count.
internal spec fn Sorter.is_between_strokes(self) -> Bool {
  @tracks.is_empty() and not @handedness.has_counted_stroke
}

// The belief about the hand is as it was, or the present pen stroke has had its one step.
internal spec fn Sorter.is_within_a_stroke_of(self, before: Sorter) -> Bool {
  change = (@handedness.lean - before.handedness.lean).abs()
  change == 0 or (change == 1 and @handedness.has_counted_stroke)
}

// What a pen report does to the belief. Raising the pen ends its stroke, and a stroke moves the
// belief by one step at most. That's only toward a side where a palm may be, and always toward a
// plain one. With a hand on each side the belief stays, and the stroke can still count later.
internal spec fn Sorter.has_learned(self, before: Sorter, pen: Pen) -> Bool {
  :down(tip) = pen
    else return @handedness.lean == before.handedness.lean and not @handedness.has_counted_stroke

  if before.handedness.has_counted_stroke or before.has_both_hands_beside(tip) {
    return identical(@handedness, before.handedness)
  }

  @is_within_a_stroke_of(before) and every side: Hand {
    (if @belief_in(side) > before.belief_in(side) { before.may_have_palm_on(side, tip) })
      and if before.has_plain_palm_only_on(side, tip) {
        @belief_in(side) == min(before.belief_in(side) + 1, 5)
      }
  }
}
