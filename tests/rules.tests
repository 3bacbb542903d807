// Plays random sessions, and checks the rules in NOTES.md from the events alone, as an application
// would see them.

import palmrest { Contact, ContactId, Event, Pen, Point, Sorter, StrokeId }
import random

type Report = touch(Contact) | lift(ContactId) | timed_lift(ContactId) | tick | lift_all | pen(Pen)

// A contact on the glass. It has no stroke if it was never forwarded or has been canceled.
type Watched { landed: Duration, stroke: StrokeId?, is_past_grace: Bool = false }

type Watcher {
  grace: Duration,
  hold: Duration,
  on_glass: Map<ContactId, Watched> = Map(),
  due_times: Map<StrokeId, Duration> = Map(),
  begun: Set<StrokeId> = Set(),
  releases: Int = 0,
  cancellations: Int = 0,
}

// Parts a stroke that has to be open from its contact, and returns that contact's id.
fn Watcher.end(edit self, stroke: StrokeId) -> ContactId {
  id = @on_glass.keys().first_where(id => @on_glass[id].stroke == stroke)
    else panic("a stroke ended that wasn't open")

  @on_glass[id].stroke = none
  id
}

fn Watcher.see(edit self, time: Duration, report: Report, is_landing: Bool, event: Event) {
  match event {
    :pen(pen) => expect report == :pen(pen)
    :began(stroke, contact) => {
      expect is_landing and report == :touch(contact) and not @begun.has(stroke)
      expect @on_glass[contact.id].stroke is none
      @begun.add(stroke)
      @on_glass[contact.id].stroke = stroke
    }
    :moved(stroke, contact) => {
      expect report == :touch(contact) and @on_glass[contact.id].stroke == stroke
    }
    :lifted(stroke) => {
      id = @end(stroke)
      expect report == :timed_lift(id) and not @on_glass[id].is_past_grace
      @due_times[stroke] = min(time + @hold, @on_glass[id].landed + @grace)
    }
    :released(stroke) if @due_times.has(stroke) => {
      @due_times.swap_remove(stroke)
      @releases += 1
    }
    :canceled(stroke) if @due_times.has(stroke) => {
      expect report is :touch(_) | :pen(_) and time < @due_times[stroke]
      @due_times.swap_remove(stroke)
      @cancellations += 1
    }
    :released(stroke) => {
      id = @end(stroke)
      expect report == :lift(id) or report == :timed_lift(id) or report == :lift_all
      @releases += 1
    }
    :canceled(stroke) => {
      id = @end(stroke)
      expect report is :touch(_) | :pen(_) and not @on_glass[id].is_past_grace
      @cancellations += 1
    }
  }
}

fn send(edit sorter: Sorter, time: Duration, report: Report) -> List<Event> {
  match report {
    :touch(contact) => sorter.touch(time, contact)
    :lift(id) => sorter.lift(id)
    :timed_lift(id) => sorter.lift(id, time)
    :tick => sorter.tick(time)
    :lift_all => sorter.lift_all()
    :pen(pen) => sorter.pen(time, pen)
  }
}

fn Watcher.play(edit self, edit sorter: Sorter, time: Duration, report: Report) {
  is_landing = report is :touch(contact) and not @on_glass.has(contact.id)
  if report is :touch(contact) and is_landing {
    @on_glass[contact.id] = Watched { landed: time, stroke: none }
  }

  is_timed = report is :touch(_) | :pen(_) | :timed_lift(_) | :tick
  if is_timed {
    for _, edit watched in @on_glass {
      if time - watched.landed >= @grace { watched.is_past_grace = true }
    }
  }

  events = send(edit sorter, time, report)
  for event in events { @see(time, report, is_landing, event) }
  if is_timed { expect @due_times.all((_, due) => time < due) }

  match report {
    :pen(pen) => expect events.first() == :pen(pen) and events.count(e => e is :pen(_)) == 1
    :touch(contact) => {
      if @on_glass[contact.id].stroke is some(stroke) {
        expect events.count(e => e == :began(stroke, contact) or e == :moved(stroke, contact)) == 1
      }
    }
    :lift(id) | :timed_lift(id) => expect @on_glass.swap_remove(id)?.stroke is none
    :tick => {}
    :lift_all => {
      expect @on_glass.all((_, watched) => watched.stroke is none) and @due_times.is_empty()
      @on_glass.clear()
    }
  }
}

fn random_point(edit rng: random.Rng) -> Point {
  Point { x: rng.float() * 250.0, y: rng.float() * 150.0 }
}

fn maybe_change_toolbar(edit rng: random.Rng, edit sorter: Sorter) {
  match rng.below(40) {
    0 => sorter.remove_toolbar()
    1..=3 => sorter.set_toolbar(random_point(edit rng), random_point(edit rng))
    else => {}
  }
}

fn random_report(edit rng: random.Rng) -> Report {
  at = random_point(edit rng)
  id = rng.below(5)
  match rng.below(42) {
    0 => :lift_all
    1..=3 => :lift(id)
    4..=9 => :timed_lift(id)
    10..=11 => :pen(:hover(at))
    12..=13 => :pen(:down(at))
    14 => :pen(:away)
    15..=16 => :tick
    else => :touch(Contact { id, at, size: rng.float() * rng.float() * 45.0 })
  }
}

test "the rules hold in a random session, whose clock sometimes steps back" (seed: u32) {
  has_toolbars = each(false, true)
  var rng = random.new(seed)
  grace = rng.choice([0s, 100ms, 500ms, 5s]) else panic("the list isn't empty")
  hold = rng.choice([0s, 50ms, 200ms, 1h]) else panic("the list isn't empty")
  var sorter = Sorter(grace, hold: hold), watcher = Watcher { grace, hold }, time = 0s
  for _ in 0..600 {
    if has_toolbars { maybe_change_toolbar(edit rng, edit sorter) }
    time += rng.between(-10, 80) * 1ms
    watcher.play(edit sorter, time, random_report(edit rng))
  }

  watcher.play(edit sorter, time, :lift_all)
  expect watcher.releases + watcher.cancellations == watcher.begun.size

  // A session that ended no stroke in one of the two ways would have shown little.
  expect watcher.releases > 0
  expect if grace == 0s {
    watcher.cancellations == 0
  } else {
    grace < 5s or watcher.cancellations > 0
  }
}

// The events as they'd be if each held stroke had been released as it lifted.
fn without_holding(edit lifted: Set<StrokeId>, events: [Event]) -> List<Event> {
  var plain = List<Event>()
  for event in events {
    match event {
      :lifted(stroke) => {
        lifted.add(stroke)
        plain.push(:released(stroke))
      }
      :released(stroke) | :canceled(stroke) if lifted.has(stroke) => {}
      else => plain.push(event)
    }
  }

  plain
}

test "the hold period changes nothing but how a held stroke ends" (seed: u32) {
  var rng = random.new(seed), time = 0s, lifted = Set<StrokeId>()
  var plain = Sorter(grace: 5s, hold: 0s)
  var holding = Sorter(grace: 5s, hold: rng.between(1, 900) * 1ms)
  for _ in 0..1000 {
    time += rng.between(-10, 80) * 1ms
    report = random_report(edit rng)
    events = send(edit holding, time, report)
    expect without_holding(edit lifted, events) == send(edit plain, time, report)
    expect holding.hand() == plain.hand()
    for id in 0..5 { expect holding.verdict(id) == plain.verdict(id) }
  }

  expect not lifted.is_empty()
}

test "wherever the toolbar is, the same hand is learned" (seed: u32) {
  var rng = random.new(seed), time = 0s, plain = Sorter(), with_toolbars = Sorter()
  for _ in 0..1000 {
    maybe_change_toolbar(edit rng, edit with_toolbars)
    time += rng.between(-10, 80) * 1ms
    report = random_report(edit rng)
    _ = send(edit plain, time, report) + send(edit with_toolbars, time, report)
    expect with_toolbars.hand() == plain.hand()
  }
}
