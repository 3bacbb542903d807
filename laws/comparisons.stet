// Laws that play one session to two Sorters, to show what a setting leaves alone.

part of proved

// Plays one session with two hold periods. Each contact on the glass has the same verdict and the
// same stroke in both, and the pen and the hand are the same too.
pub fn compare_holds(
  grace: Grace,
  hand: Hand?,
  holds: (Hold, Hold),
  reports: [Report],
) -> (Sorter, Sorter) {
  claim identical(result.0.glass(), result.1.glass())
  claim every id: ContactId { result.0.verdict(id) == result.1.verdict(id) }
  claim result.0.hand() == result.1.hand()

  var one = Sorter(grace, hand, holds.0), other = Sorter(grace, hand, holds.1)
  for report in reports {
    invariant identical(one.glass(), other.glass())

    play_to_both(edit one, edit other, report)
  }

  (one, other)
}

// Plays one session with its toolbars and without any. The same hand is learned in both.
pub fn compare_toolbars(
  grace: Grace,
  hand: Hand?,
  hold: Hold,
  reports: [Report],
) -> (Sorter, Sorter) {
  claim result.0.hand() == result.1.hand()
  claim every side: Hand { result.0.belief_in(side) == result.1.belief_in(side) }

  var one = Sorter(grace, hand, hold), other = Sorter(grace, hand, hold)
  for report in reports {
    // A toolbar changes only verdicts, and the hand is learned without those.
    invariant learn_alike(one.glass(), other.glass())

    teach_both(edit one, edit other, report)
  }

  (one, other)
}

// Glass's steps for a touch and for the pen could run out of memory. They're run here, so that
// they're known to have returned.
fn play_to_both(edit one: Sorter, edit other: Sorter, report: Report) {
  proved require identical(one.glass(), other.glass())

  claim identical(one.glass(), other.glass())

  match report {
    :touch(time, contact) => {
      after = one.glass().after_touch(time, contact)
      _ = one.touch(time, contact) catch _ { [] }
      prove identical(one.glass(), after)
      _ = other.touch(time, contact) catch _ { [] }
    }
    :pen(time, pen) => {
      _ = one.glass().after_pen(time, pen)
      _ = one.pen(time, pen)
      _ = other.pen(time, pen)
    }
    :lift(id, time) => _ = (one.lift(id, time), other.lift(id, time))
    :tick(time) => _ = (one.tick(time), other.tick(time))
    :lift_all => _ = (one.lift_all(), other.lift_all())
    :set_toolbar(_, _) | :remove_toolbar => _ = (play(edit one, report), play(edit other, report))
  }
}

// Only the first is told of toolbars.
fn teach_both(edit one: Sorter, edit other: Sorter, report: Report) {
  proved require learn_alike(one.glass(), other.glass())

  claim learn_alike(one.glass(), other.glass())

  match report {
    :touch(time, contact) => touch_both(edit one, edit other, time, contact)
    :pen(time, pen) => pen_both(edit one, edit other, time, pen)
    :lift(id, time) => lift_both(edit one, edit other, id, time)
    :tick(time) => _ = (one.tick(time), other.tick(time))
    :lift_all => _ = (one.lift_all(), other.lift_all())
    :set_toolbar(_, _) | :remove_toolbar => _ = play(edit one, report)
  }
}

fn touch_both(edit one: Sorter, edit other: Sorter, time: Duration, contact: Contact) {
  proved require learn_alike(one.glass(), other.glass())

  claim learn_alike(one.glass(), other.glass())

  _ = (one.glass().after_touch(time, contact), other.glass().after_touch(time, contact))
  proof touches_agree(one.glass(), other.glass(), time, contact)
  _ = one.touch(time, contact) catch _ { [] }
  _ = other.touch(time, contact) catch _ { [] }
}

fn pen_both(edit one: Sorter, edit other: Sorter, time: Duration, pen: Pen) {
  proved require learn_alike(one.glass(), other.glass())

  claim learn_alike(one.glass(), other.glass())

  _ = (one.glass().after_pen(time, pen), other.glass().after_pen(time, pen))
  proof pens_agree(one.glass(), other.glass(), time, pen)
  _ = (one.pen(time, pen), other.pen(time, pen))
}

fn lift_both(edit one: Sorter, edit other: Sorter, id: ContactId, time: Duration?) {
  proved require learn_alike(one.glass(), other.glass())

  claim learn_alike(one.glass(), other.glass())

  proof lifts_agree(one.glass(), other.glass(), id, time)
  _ = (one.lift(id, time), other.lift(id, time))
}
