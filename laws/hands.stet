// Laws about learning which hand writes.

part of proved

// Whatever happens while the pen stays down, a writer isn't taken for one of the other hand.
pub fn write_one_stroke(edit sorter: Sorter, reports: [Report]) {
  require every report in reports { report is not :pen(_, :hover(_) | :away) }

  claim if (old sorter).hand() is some(before) and sorter.hand() is some(after) { after == before }

  for report in reports {
    invariant sorter.is_within_a_stroke_of(old sorter)

    _ = play(edit sorter, report)
  }
}

// No report moves the belief toward a side, unless the pen is down and something that has been over
// 22 mm rests on that side of it. So a finger teaches nothing, and a palm on the right never counts
// for the left hand. Nor does the belief move while both hands rest beside the pen.
pub fn learn_from(edit sorter: Sorter, report: Report) {
  claim every side: Hand {
    if sorter.belief_in(side) > (old sorter).belief_in(side) {
      report is :pen(_, :down(tip)) and (old sorter).may_have_palm_on(side, tip)
    }
  }

  claim if report is :pen(_, :down(tip)) and (old sorter).has_both_hands_beside(tip) {
    every side: Hand { sorter.belief_in(side) == (old sorter).belief_in(side) }
  }

  _ = play(edit sorter, report)
}

pub proof fn hand_follows_belief(sorter: Sorter, side: Hand) {
  claim (sorter.hand() == side) == (sorter.belief_in(side) >= 3)
}

// A palm lands, the pen touches down and is raised, and the palm lifts.
pub data Dot { time: Duration, palm: Contact, tip: Point, raised: Pen }

// A writer's hand is learned in eight strokes after any session, and in three from scratch.
pub fn learn_hand(
  grace: Grace,
  hand: Hand?,
  hold: Hold,
  earlier: [Report],
  side: Hand,
  dots: [Dot],
) -> Hand? {
  proved require every dot in dots { is_made_with(dot, side) }

  claim if dots.size >= 8 { result == side }
  claim if dots.size >= 3 and hand is none and earlier.is_empty() { result == side }

  var sorter = after_session(grace, hand, hold, earlier)
  _ = sorter.pen(0s, :away)  // The earlier session may have stopped partway through a stroke.
  spec start = sorter.belief_in(side)
  for at, dot in dots {
    invariant sorter.is_between_strokes() and sorter.belief_in(side) == min(start + at, 5)

    make_dot(edit sorter, dot, side)
  }

  sorter.hand()
}

spec fn is_made_with(dot: Dot, side: Hand) -> Bool {
  is_well_formed(dot.palm)
    and dot.palm.size >= 30.0
    and rests_beside(dot.palm.at, dot.tip, side)
    and dot.raised is :hover(_) | :away
}

fn make_dot(edit sorter: Sorter, dot: Dot, side: Hand) {
  proved require sorter.is_between_strokes() and is_made_with(dot, side)

  claim sorter.is_between_strokes()
  claim sorter.belief_in(side) == min((old sorter).belief_in(side) + 1, 5)

  _ = play(edit sorter, :touch(dot.time, dot.palm))
  _ = sorter.pen(dot.time, :down(dot.tip))
  _ = sorter.pen(dot.time, dot.raised)
  _ = sorter.lift_all()
}
