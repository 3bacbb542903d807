// Compares a Sorter with a slow, plain model of README.md's table and NOTES.md's rules. The model
// keeps every report and works each sign out afresh. It shares no code or constant with the
// package.

import palmrest {
  Contact, ContactId, Event, Hand, InvalidToolbar, Pen, Point, Sorter, StrokeId, Verdict,
}
import random

type Kind = provisional | finger | palm

// A contact, with all of its reports. It has a stroke if it was ever forwarded.
type Patch {
  landed: Duration,
  reports: List<Contact>,
  kind: Kind = :provisional,
  stroke: StrokeId? = none,
}

type Lifted { stroke: StrokeId, patch: Patch, time: Duration }

// Any report but the pen's has only its time here.
type Timed { time: Duration, pen: Pen? = none, is_time_alone: Bool = false }

// Whether it's stamped a whole period after a start, or is a jump of the clock to as long before.
fn Timed.is_outside(self, start: Duration, period: Duration) -> Bool {
  @time >= start + period or (@time <= start - period and not @is_time_alone)
}

type Model {
  hold: Duration,
  belief: Int,  // Steps toward the right hand.
  has_stroke_taught: Bool = false,
  patches: Map<ContactId, Patch> = Map(),
  held: List<Lifted> = [],
  strokes: Int = 0,
  corners: (Point, Point)? = none,  // The toolbar's, as they were given.
  reports: List<Timed> = [],
}

fn distance(a: Point, b: Point) -> F64 {
  ((a.x - b.x) * (a.x - b.x) + (a.y - b.y) * (a.y - b.y)).sqrt()
}

// The whole percent of the way that a value has gone from `from` to `to`.
fn percent(value: F64, from: F64, to: F64) -> Int {
  ((value - from) / (to - from) * 100.0).to_int_clamped(0, 100)
}

fn Patch.start(self) -> Point { @reports[0].at }

fn Patch.at(self) -> Point { @reports[@reports.size - 1].at }

fn Patch.size(self) -> F64 {
  @reports.map(report => report.size).max() else panic("it has landed")
}

// The sizes that the tablet has given, in order.
fn Patch.known_sizes(self) -> List<F64> {
  @reports.map(report => report.size).filter(size => size != 0.0)
}

fn Patch.growth(self) -> F64 {
  first = @known_sizes().first() else return 0.0
  @size() - first
}

fn Patch.shape(self) -> Int {
  for_growth = if @size() > 22.0 { 60 * percent(@growth(), 4.0, 12.0) / 100 } else { 0 }
  percent(@size(), 15.0, 30.0) + for_growth
}

fn Patch.is_palm_by_shape(self) -> Bool { @size() > 22.0 and @shape() >= 100 }

fn Patch.movement(self) -> Int {
  farthest = @reports.map(report => distance(@start(), report.at)).max() else panic("it has landed")
  if farthest < 10.0 { return 0 }
  -60 * percent(farthest - @growth(), 2.0, 10.0) / 100
}

fn position(pen: Pen?) -> Point? {
  :hover(at) | :down(at) = try pen else return none
  if at.x.is_finite() and at.y.is_finite() { at } else { none }
}

// The pen's last position and whether it's down, if that has counted at every report since.
fn Model.tip(self) -> (Point, Bool)? {
  index = try @reports.find_last_where(report => position(report.pen) is not none)
  seen = @reports[index]
  at = position(seen.pen) else panic("it has a position")
  var left: Duration? = none, is_down = true
  for report in @reports[index..] {
    limit = if left is none { 2s } else { 500ms }
    if report.is_outside(left else seen.time, limit) { return none }
    if report.pen is some(:hover(_) | :away) { is_down = false }
    if report.pen is some(:away) and left is none { left = report.time }
  }

  (at, is_down)
}

fn Model.pen_points(self, at: Point) -> Int {
  (tip, is_down) = @tip() else return 0
  nearness = 100 - percent(distance(at, tip), 110.0, 160.0)
  reach = nearness * percent(at.y - tip.y, -80.0, -40.0) / 100
  side = @belief * 10 * (2 * percent(at.x - tip.x, -20.0, 20.0) - 100) / 100
  ((if is_down { 100 } else { 70 }) + side) * reach / 100
}

fn is_between(value: F64, a: F64, b: F64) -> Bool { a <= value <= b or b <= value <= a }

fn Model.is_toolbar_finger(self, patch: Patch) -> Bool {
  (a, b) = @corners else return false
  patch.size() <= 22.0 and is_between(patch.at().x, a.x, b.x) and is_between(patch.at().y, a.y, b.y)
}

fn Patch.palm_points(self, others: [Patch]) -> Int {
  palms = others.filter(other => other.is_palm_by_shape())
  gap = palms.map(palm => distance(@at(), palm.at()) - palm.size() / 2.0).min()
  gap.map(nearest => 100 - percent(nearest, 25.0, 55.0)) else 0
}

fn Model.is_palm(self, patch: Patch, others: [Patch]) -> Bool {
  beside_palm = patch.palm_points(others)
  if @is_toolbar_finger(patch) and beside_palm == 0 { return false }
  companions = others.count(other => {
    (other.landed - patch.landed).abs() <= 150ms and distance(other.start(), patch.start()) <= 35.0
  })

  near_pen = @pen_points(patch.at())
  points = patch.shape() + patch.movement() + beside_palm + 20 * min(companions, 2) + near_pen
  can_be_rejected = patch.size() > 22.0 or near_pen > 0 or beside_palm > 0
  can_be_rejected and (patch.size() >= 30.0 or points >= 100)
}

fn Model.is_due(self, lifted: Lifted, report: Timed) -> Bool {
  report.time - lifted.time >= @hold or report.is_outside(lifted.patch.landed, 500ms)
}

// What every timed report does first.
fn Model.pass(edit self, report: Timed) -> List<Event> {
  @reports.push(report)
  for _, edit patch in @patches {
    if patch.kind == :provisional and report.is_outside(patch.landed, 500ms) {
      patch.kind = :finger
    }
  }

  due = @held.filter(lifted => @is_due(lifted, report))
  @held = @held.filter(lifted => not @is_due(lifted, report))
  due.map(lifted => Event.released(lifted.stroke))
}

fn Model.judge(edit self) -> List<Event> {
  palms = @held.filter(lifted => @is_palm(lifted.patch, @patches.values()))
  @held = @held.filter(lifted => not @is_palm(lifted.patch, @patches.values()))
  var events = palms.map(lifted => Event.canceled(lifted.stroke))
  for id in @patches.keys() {
    if @patches[id].kind != :provisional { continue }
    others = @patches.keys().filter(other => other != id).map(other => @patches[other])
    if @is_palm(@patches[id], others) {
      @patches[id].kind = :palm
      if @patches[id].stroke is some(stroke) { events.push(:canceled(stroke)) }
    }
  }

  events
}

fn Model.touch(edit self, time: Duration, contact: Contact) -> List<Event> {
  var events = @pass(Timed { time })
  @patches.get_or_insert(contact.id, Patch { landed: time, reports: [] }).reports.push(contact)
  events.append(@judge())
  edit patch = @patches[contact.id]
  if patch.kind == :palm { return events }
  if patch.stroke is some(stroke) { return events + [:moved(stroke, contact)] }
  stroke = StrokeId(@strokes)
  @strokes += 1
  patch.stroke = stroke
  events + [:began(stroke, contact)]
}

fn Model.lift(edit self, id: ContactId, time: Duration?) -> List<Event> {
  events = if time is some(now) { @pass(Timed { time: now }) } else { List<Event>() }
  patch = @patches.swap_remove(id) else return events
  if patch.kind == :palm { return events }
  stroke = patch.stroke else panic("it was forwarded")
  if @is_toolbar_finger(patch) and patch.palm_points(@patches.values()) == 0 {
    return events + [:released(stroke)]
  }

  is_flick = patch.reports.any(report => distance(patch.start(), report.at) >= 10.0)
  if time is some(now) and patch.kind == :provisional and @hold != 0s and not is_flick {
    @held.push(Lifted { stroke, patch, time: now })
    return events + [:lifted(stroke)]
  }

  events + [:released(stroke)]
}

fn Model.next_due(self) -> Duration? {
  (
    @held.map(lifted => lifted.time + @hold) + @held.map(lifted => lifted.patch.landed + 500ms)
  ).min()
}

fn Model.learn(edit self, tip: Point) {
  large = @patches.values().filter(patch => {
    patch.size() > 22.0 and distance(patch.at(), tip) <= 110.0 and tip.y - patch.at().y <= 40.0
  })

  offsets = large.map(patch => patch.at().x - tip.x)
  if offsets.any(offset => offset <= -10.0) and offsets.any(offset => offset >= 10.0) { return }
  palms = large.filter(patch => patch.is_palm_by_shape())
  nearest = palms.min_by(palm => distance(palm.at(), tip)) else return
  across = nearest.at().x - tip.x
  if across.abs() < 10.0 or @has_stroke_taught { return }
  @has_stroke_taught = true
  @belief = if across > 0.0 { min(@belief + 1, 5) } else { max(@belief - 1, -5) }
}

fn Model.pen(edit self, time: Duration, pen: Pen) -> List<Event> {
  released = @pass(Timed { time, pen })
  if pen is :down(tip) { @learn(tip) } else { @has_stroke_taught = false }
  [Event.pen(pen)] + released + @judge()
}

fn Model.hand(self) -> Hand? {
  if @belief.abs() < 3 { none } else if @belief > 0 { :right } else { :left }
}

table kind_of(verdict: Verdict) -> Kind {
  :provisional(_) => :provisional
  :finger(_)      => :finger
  :palm           => :palm
}

fn near(edit rng: random.Rng, at: Point, spread: F64) -> Point {
  Point {
    x: at.x + (rng.float() * 2.0 - 1.0) * spread,
    y: at.y + (rng.float() * 2.0 - 1.0) * spread,
  }
}

// A contact usually shifts and spreads a little, so that several signs are partway at once.
fn next_report(edit rng: random.Rng, model: Model, id: ContactId, spread: F64) -> Contact {
  patch = model.patches.get(id)
  at = if patch is some(landed) {
    near(edit rng, landed.at(), if rng.chance(0.2) { 60.0 } else { 6.0 })
  } else {
    near(edit rng, middle, spread)
  }

  if rng.chance(0.1) { return Contact { id, at, size: 0.0 } }
  last = patch?.known_sizes().last() else return Contact { id, at, size: rng.float() * 28.0 }
  Contact { id, at, size: max(last + rng.float() * 10.0 - 3.0, 0.0) }
}

const middle = Point { x: 200.0, y: 150.0 }
const nowhere = Point { x: 0.0 / 0.0, y: 150.0 }

fn change_toolbar(edit rng: random.Rng, edit sorter: Sorter, edit model: Model, spread: F64) {
  (corner, opposite) = (near(edit rng, middle, 2.0 * spread), near(edit rng, middle, 2.0 * spread))
  match rng.below(5) {
    0 => {
      sorter.remove_toolbar()
      model.corners = none
    }
    1 => expect sorter.set_toolbar(corner, nowhere) fails InvalidToolbar {}
    else => {
      sorter.set_toolbar(corner, opposite)
      model.corners = (corner, opposite)
    }
  }
}

test "the events, verdicts, due time and hand agree with the model after each report" (seed: u32) {
  has_toolbars = each(false, true)
  var rng = random.new(seed)
  start = rng.below(3)
  hold = [0s, 50ms, 200ms, 1h][rng.below(4)]
  var sorter = Sorter(hand: [some(Hand.left), none, some(Hand.right)][start], hold: hold)
  var model = Model { hold, belief: [-5, 0, 5][start] }, time = 0s
  spread = [30.0, 70.0, 120.0][rng.below(3)]
  id_count = if rng.chance(0.25) { 12 } else { 4 }
  for _ in 0..500 {
    if has_toolbars and rng.chance(0.1) {
      change_toolbar(edit rng, edit sorter, edit model, spread)
    }

    // Times are whole tens of milliseconds, so that they often fall exactly on a limit.
    time += 10ms * if rng.chance(0.03) { rng.between(-250, 250) } else { rng.between(-1, 6) }
    id = rng.below(id_count)
    match rng.below(11) {
      0..=1 => {
        stamp = if rng.chance(0.8) { some(time) } else { none }
        expect sorter.lift(id, stamp) == model.lift(id, stamp)
      }
      2..=3 => {
        at = if rng.chance(0.1) { nowhere } else { near(edit rng, middle, spread) }
        pen = [Pen.hover(at), :down(at), :away][rng.below(3)]

        // As text, since a NaN equals nothing.
        expect "{sorter.pen(time, pen)}" == "{model.pen(time, pen)}"
      }
      4 => {
        // A timer's report may be long overdue.
        due = if rng.chance(0.3) { time - 10ms * rng.below(250) } else { time }
        expect sorter.tick(due) == model.pass(Timed { time: due, is_time_alone: true })
      }
      else => {
        contact = next_report(edit rng, model, id, spread)
        expect sorter.touch(time, contact) == model.touch(time, contact)
      }
    }

    expect sorter.hand() == model.hand() and sorter.next_due() == model.next_due()
    for each_id in 0..id_count {
      expect sorter.verdict(each_id).map(kind_of) == model.patches.get(each_id)?.kind
    }
  }
}
