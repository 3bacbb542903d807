// Laws about whole sessions, each stated as a function that makes the calls. They're only here for
// their proofs, and the package's users can't import them. This file has what the laws share. Each
// file in laws/ has its laws first, and then their terms and steps.
//
// These keep NOTES.md's rules:
//
// | Rule                                   | Law or claim                | File                |
// |----------------------------------------|-----------------------------|---------------------|
// |  1 The pen comes through at once       | Sorter.pen                  | palmrest            |
// |  2 A stroke ends exactly once          | whole_session               | laws/strokes        |
// |    A held one ends when it's due       | outlast_hold                | laws/holds          |
// |  3 A palm draws nothing until it lifts | rest_palm                   | laws/verdicts       |
// |  4 Nothing is taken back too late      | outlast_grace               | laws/verdicts       |
// |  5 A finger works with no pen about    | draw_with_finger            | laws/fingers        |
// |    So does a gesture                   | make_gesture                | laws/fingers        |
// |  6 A plain palm leaves no mark         | Sorter.touch                | palmrest            |
// |  7 One stroke doesn't turn the hand    | write_one_stroke            | laws/hands          |
// |  8 Only a hand on one side teaches     | learn_from                  | laws/hands          |
// |  9 The hold leaves the glass alone     | compare_holds               | laws/comparisons    |
// | 10 The pen spares the toolbar          | press_buttons               | laws/fingers        |
// | 11 The toolbar leaves the hand alone   | compare_toolbars            | laws/comparisons    |
// | 12 A light landing costs nothing       | light_landing_costs_nothing | laws/still_contacts |
// | 13 A late timer ends nothing early     | report_time                 | laws/verdicts       |
//
// The other laws keep promises in README.md. laws/still_contacts.stet is a part of evidence.stet,
// since it reads that module's private signs.

part laws/strokes, laws/holds, laws/verdicts, laws/fingers, laws/hands, laws/comparisons

import ./palmrest {
  Contact, ContactId, Event, Pen, Point, Sorter, StrokeId, Glass, Grace, Hand, Hold, is_well_formed,
  keeps_fingers, learn_alike, lifts_agree, nothing_is_due, pens_agree, phase_after, phases_join,
  touches_agree,
}
import ./pen_memory { Presence, is_pen_about, presence_after, presence_at }
import ./stamp as stamps { Stamp, is_over }
import ./terms/distances { rests_beside }
import ./toolbar { lies_between }

// Any call that changes a Sorter.
pub type Report =
  | touch(Duration, Contact)
  | pen(Duration, Pen)
  | lift(ContactId, Duration?)
  | tick(Duration)
  | lift_all
  | set_toolbar(Point, Point)
  | remove_toolbar

// How a report is stamped, unless it has no time or is refused.
spec fn stamp_of(report: Report) -> Stamp? {
  match report {
    :touch(time, contact) => if is_well_formed(contact) { :tablet(time) } else { none }
    :pen(time, _) => :tablet(time)
    :lift(_, time) => :tablet(try time)
    :tick(time) => :timer(time)
    :lift_all | :set_toolbar(_, _) | :remove_toolbar => none
  }
}

fn play(edit sorter: Sorter, report: Report) -> List<Event> {
  claim sorter.is_told_by(old sorter, result)

  match report {
    :touch(time, contact) => sorter.touch(time, contact) catch _ { [] }  // A refusal has no events.
    :pen(time, pen) => sorter.pen(time, pen)
    :lift(id, time) => sorter.lift(id, time)
    :tick(time) => sorter.tick(time)
    :lift_all => sorter.lift_all()
    :set_toolbar(corner, opposite) => {
      sorter.set_toolbar(corner, opposite) catch _ {}
      []
    }
    :remove_toolbar => {
      sorter.remove_toolbar()
      []
    }
  }
}

// What a session's reports say about the pen.
spec fn presence_in(reports: [Report]) -> Presence {
  last = reports.last() else return :unseen
  before = presence_in(reports[..reports.size - 1])
  if last is :pen(time, pen) { return presence_after(before, time, pen) }
  stamp = stamp_of(last) else return before
  presence_at(before, stamp)
}

// A Sorter that has been through any session, and has nothing on its glass or held.
fn after_session(grace: Grace, hand: Hand?, hold: Hold, reports: [Report]) -> Sorter {
  claim result.presence() == presence_in(reports)
  claim every id: ContactId { result.verdict(id) is none }
  claim result.holds_nothing() and result.has_only_fingers()
  claim if hand is none and reports.is_empty() { result.belief_in(:right) == 0 }

  var sorter = Sorter(grace, hand, hold)
  for at, report in reports {
    invariant sorter.presence() == presence_in(reports[..at])
    invariant if hand is none and at == 0 { sorter.belief_in(:right) == 0 }

    _ = play(edit sorter, report)
  }

  _ = sorter.lift_all()
  sorter
}
