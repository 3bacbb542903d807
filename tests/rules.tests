// Plays random sessions, and checks the rules in NOTES.md from the events alone, as an application
// would see them.

import palmrest { Contact, ContactId, Event, Pen, Point, Sorter, StrokeId }
import random

type Report = touch(Contact) | lift(ContactId) | lift_all | pen(Pen)

// A contact on the glass. It has no stroke if it was never forwarded or has been canceled.
type Watched { landed: Duration, stroke: StrokeId?, is_past_grace: Bool = false }

type Watcher {
  grace: Duration,
  on_glass: Map<ContactId, Watched> = Map(),
  begun: Set<StrokeId> = Set(),
  releases: Int = 0,
  cancellations: Int = 0,
}

// Ends a stroke that has to be open, and returns its contact's id.
fn Watcher.end(edit self, stroke: StrokeId) -> ContactId {
  id = @on_glass.keys().first_where(id => @on_glass[id].stroke == stroke)
    else panic("a stroke ended that wasn't open")

  @on_glass[id].stroke = none
  id
}

fn Watcher.see(edit self, report: Report, is_landing: Bool, event: Event) {
  match event {
    :pen(pen) => expect report == :pen(pen)
    :began(stroke, contact) => {
      expect is_landing and report == :touch(contact) and not @begun.has(stroke)
      expect @on_glass[contact.id].stroke is none
      @begun.add(stroke)
      @on_glass[contact.id].stroke = stroke
    }
    :moved(stroke, contact) => {
      expect report == :touch(contact) and @on_glass[contact.id].stroke == stroke
    }
    :lifted(_) => panic("a lift with no time held a stroke")
    :released(stroke) => {
      id = @end(stroke)
      expect report == :lift(id) or report == :lift_all
      @releases += 1
    }
    :canceled(stroke) => {
      id = @end(stroke)
      expect not @on_glass[id].is_past_grace
      @cancellations += 1
    }
  }
}

fn Watcher.play(edit self, edit sorter: Sorter, time: Duration, report: Report) {
  is_landing = report is :touch(contact) and not @on_glass.has(contact.id)
  if report is :touch(contact) and is_landing {
    @on_glass[contact.id] = Watched { landed: time, stroke: none }
  }

  if report is :touch(_) | :pen(_) {
    for _, edit watched in @on_glass {
      if time - watched.landed >= @grace { watched.is_past_grace = true }
    }
  }

  events = match report {
    :touch(contact) => sorter.touch(time, contact)
    :lift(id) => sorter.lift(id)
    :lift_all => sorter.lift_all()
    :pen(pen) => sorter.pen(time, pen)
  }

  for event in events { @see(report, is_landing, event) }

  match report {
    :pen(pen) => expect events.first() == :pen(pen) and events.count(e => e is :pen(_)) == 1
    :touch(contact) => {
      if @on_glass[contact.id].stroke is some(stroke) {
        expect events.count(e => e == :began(stroke, contact) or e == :moved(stroke, contact)) == 1
      }
    }
    :lift(id) => expect @on_glass.swap_remove(id)?.stroke is none
    :lift_all => {
      expect @on_glass.all((_, watched) => watched.stroke is none)
      @on_glass.clear()
    }
  }
}

fn random_report(edit rng: random.Rng) -> Report {
  at = Point { x: rng.float() * 250.0, y: rng.float() * 150.0 }
  id = rng.below(5)
  match rng.below(40) {
    0 => :lift_all
    1..=9 => :lift(id)
    10..=11 => :pen(:hover(at))
    12..=13 => :pen(:down(at))
    14 => :pen(:away)
    else => :touch(Contact { id, at, size: rng.float() * rng.float() * 45.0 })
  }
}

test "the rules hold in a random session, whose clock sometimes steps back" (seed: u32) {
  var rng = random.new(seed)
  grace = rng.choice([0s, 100ms, 500ms, 5s]) else panic("the list isn't empty")
  var sorter = Sorter(grace), watcher = Watcher { grace }, time = 0s
  for _ in 0..600 {
    time += rng.between(-10, 80) * 1ms
    watcher.play(edit sorter, time, random_report(edit rng))
  }

  watcher.play(edit sorter, time, :lift_all)
  expect watcher.releases + watcher.cancellations == watcher.begun.size

  // A session that ended no stroke in one of the two ways would have shown little.
  expect watcher.releases > 0
  expect if grace == 0s {
    watcher.cancellations == 0
  } else {
    grace < 5s or watcher.cancellations > 0
  }
}
