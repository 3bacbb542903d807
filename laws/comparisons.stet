// Laws that play one session to two Sorters, to show what a setting leaves alone.

part of proved

// Plays one session with two hold periods. Each contact on the glass has the same verdict and the
// same stroke in both, and the pen and the hand are the same too.
pub fn compare_holds(
  grace: Grace,
  hand: Hand?,
  holds: (Hold, Hold),
  reports: [Report],
) -> (Sorter, Sorter) {
  claim identical(result.0.glass(), result.1.glass())
  claim every id: ContactId { result.0.verdict(id) == result.1.verdict(id) }
  claim result.0.hand() == result.1.hand()

  var one = Sorter(grace, hand, holds.0), other = Sorter(grace, hand, holds.1)
  for report in reports {
    invariant identical(one.glass(), other.glass())

    play_with_both_holds(edit one, edit other, report)
  }

  (one, other)
}

// Plays one session with its toolbars and without any. The same hand is learned in both.
pub fn compare_toolbars(
  grace: Grace,
  hand: Hand?,
  hold: Hold,
  reports: [Report],
) -> (Sorter, Sorter) {
  claim result.0.hand() == result.1.hand()
  claim every side: Hand { result.0.belief_in(side) == result.1.belief_in(side) }

  var one = Sorter(grace, hand, hold), other = Sorter(grace, hand, hold)
  for report in reports {
    // A toolbar changes only verdicts, and the hand is learned without those.
    invariant learn_alike(one.glass(), other.glass())

    play_with_and_without_toolbar(edit one, edit other, report)
  }

  (one, other)
}

fn play_with_both_holds(edit one: Sorter, edit other: Sorter, report: Report) {
  proved require identical(one.glass(), other.glass())

  claim identical(one.glass(), other.glass())

  play_with_glass(edit one, report)
  play_with_glass(edit other, report)
}

fn play_with_and_without_toolbar(edit one: Sorter, edit other: Sorter, report: Report) {
  proved require learn_alike(one.glass(), other.glass())

  claim learn_alike(one.glass(), other.glass())

  proof {
    if report is :touch(time, contact) { touches_agree(one.glass(), other.glass(), time, contact) }
    if report is :pen(time, pen) { pens_agree(one.glass(), other.glass(), time, pen) }
    if report is :lift(id, time) { lifts_agree(one.glass(), other.glass(), id, time) }
  }

  play_with_glass(edit one, report)
  if report is not :set_toolbar(_, _) | :remove_toolbar { play_with_glass(edit other, report) }
}

// Each call claims to agree with a step of Glass, but a proof can only use a step that's known to
// return, and those for a touch and for the pen could run out of memory. So they're run here, and
// their results are thrown away.
fn play_with_glass(edit sorter: Sorter, report: Report) {
  if report is :touch(time, contact) { _ = sorter.glass().after_touch(time, contact) }
  if report is :pen(time, pen) { _ = sorter.glass().after_pen(time, pen) }
  _ = play(edit sorter, report)
}
