# palmrest
palmrest is a Stet package that ignores the hand that a writer rests on a pen tablet. You give it each report of the pen and of the contacts on the glass. It forwards the pen and deliberate fingers at once, and tells you which strokes to take back when an early guess turns out wrong.

**Its weights haven't been tried on a real tablet.** How well it tells a hand from a finger is only tested on simulated writers, so try it on yours, and read its [limits](#limits). It's [proved](#whats-proved) that the pen is never rejected or delayed, that every stroke ends exactly once, that a palm stays rejected until it lifts, and that no stroke is taken back after a short grace period.

## Getting started
In your program's folder, run `stet add PATH/TO/palmrest local/palmrest`. Then make a Sorter, pass it the tablet's reports, and act on the events that it returns.

```stet
import local/palmrest { Contact, Event, Point, Sorter }

fn show(events: [Event]) {
  for event in events {
    match event {
      :pen(pen) => if pen is :down(at) { Console.print("ink at {at.x}, {at.y}") }
      :began(stroke, _) => Console.print("start stroke {Int(stroke)}")
      :moved(stroke, _) => Console.print("extend stroke {Int(stroke)}")
      :lifted(stroke) => Console.print("hold stroke {Int(stroke)}")
      :released(stroke) => Console.print("keep stroke {Int(stroke)}")
      :canceled(stroke) => Console.print("erase stroke {Int(stroke)}")
    }
  }
}

fn main() {
  var sorter = Sorter()

  // The edge of a hand lands, and looks like a fingertip.
  edge = Contact { id: 1, at: Point { x: 190.0, y: 140.0 }, size: 10.0 }
  show(sorter.touch(0ms, edge))

  // The pen lands beside it.
  show(sorter.pen(150ms, :down(Point { x: 150.0, y: 90.0 })))

  show(sorter.pen(400ms, :away))
  show(sorter.lift(1, 450ms))
}
```
With that in src/main.stet, `stet run` prints:
```text
start stroke 0
ink at 150, 90
erase stroke 0
```
demo/main.stet is a longer example, a notepad that keeps and erases marks.

## What every caller needs to know
- **Lengths are in millimeters,** with x to the writer's right and y toward the writer. A contact's size is its longest diameter, or 0 if the tablet doesn't say. If yours uses another scale, convert it so that a fingertip is about 10 mm.
- **Times are Durations** from any fixed start, on one clock for the pen, the contacts and your timer.
- **Keep each contact's reports and its lift in order, and the pen's too.** Only the order between them may be a little off. A report that follows its contact's lift begins a new stroke, which stays open until that id lifts again.
- **Keep marks by stroke,** and not by contact. A tablet reuses its contact ids, but a Sorter never uses a `StrokeId` twice. Every Sorter numbers its strokes from 0, so keep each one's marks apart.
- **A stroke can be taken back only in its grace period,** which is 500 ms from its landing unless you pass another.
- **You need a timer if you give lifts a time,** since [a brief touch is then held](#holding-a-brief-touch).

| Call | What it does |
|-|-|
| `Sorter(grace: 500ms, hand: none, hold: 200ms)` | Starts sorting one tablet. Each argument is optional, and `hand` may be `:left` or `:right`. A negative period panics. |
| `touch(time, contact)` | Reports a contact that has landed or moved. It fails with `InvalidContact` if a number isn't finite or the size is negative. |
| `pen(time, pen)` | Reports the pen as `:hover(point)`, `:down(point)` or `:away`. End each pen stroke with `:hover` or `:away`. |
| `lift(id, time)` | Reports that a contact has left the glass. Leave out the time to release its stroke at once. |
| `tick(time)` | Reports the time alone, which releases the held strokes that are due. |
| `lift_all()` | Releases every held stroke and lifts every contact. Call it when reports stop, as when the window loses the focus. It leaves the pen alone, so report that as `:away` too. |
| `set_toolbar(corner, opposite)` | Says where the toolbar is, in place of any earlier one. It fails with `InvalidToolbar` if a corner isn't finite. |
| `remove_toolbar()` | Says that there's no toolbar, as at first. |
| `next_due()` | Gives the earliest time at which a held stroke is due, or none if nothing is held. |
| `verdict(id)` | Says whether a contact is `:provisional`, a `:finger` for good, or a `:palm`. |
| `hand()` | Says which hand is writing, or none until that's learned. |

## Holding a brief touch
A knuckle often brushes the glass and lifts just before the palm or the pen lands. So a lift with a time holds the stroke, if its grace period isn't over and its contact is *still*, which means that it has never been 10 mm or more from where it landed. You get `:lifted` at once, which tells a double tap from two fingers, and `:released` or `:canceled` later. Wait for the release before you press a button. A finger on the toolbar isn't held unless a palm gives it [points](#how-it-decides), and nothing is if `hold` is 0.

A held stroke is due a hold period after its lift, or at the end of its grace period if that's earlier. The first report that's stamped then or later releases it. Until then it's weighed, as it was last reported, against the pen and the contacts on the glass. It counts for nothing itself, and its contact's id is free.

The tablet may send nothing after a tap. So after each call, set a timer for `next_due()`, or stop it if that's none. When it fires, pass on any reports that are waiting, however late they're stamped, and then call `tick` with the due time.

```stet
import local/palmrest { Contact, Point, Sorter }
import tasks

fn main() {
  start = Clock.monotonic()
  var sorter = Sorter()

  _ = sorter.touch(0ms, Contact { id: 1, at: Point { x: 50.0, y: 50.0 }, size: 9.0 })
  Console.print("{sorter.lift(1, 60ms)}")

  // A real application waits for the timer or the tablet's next report, whichever comes first.
  while sorter.next_due() is some(due) {
    _ = tasks.sleep(start + due - Clock.monotonic())
    Console.print("{sorter.tick(due)} at {due}")
  }
}
```
It prints:
```text
[lifted(0)]
[released(0)] at 260ms
```

## The toolbar
A writer finishes a word and taps Undo with a finger of the pen hand, just where a resting hand would be. Say where your toolbar is, and that finger works. The toolbar is an upright rectangle, given by any two opposite corners. Its edges count as inside, so it may be a line or a point.

```stet
import local/palmrest { Contact, Point, Sorter }

fn main() {
  var sorter = Sorter(hand: :right)
  sorter.set_toolbar(Point { x: 190.0, y: 50.0 }, Point { x: 230.0, y: 80.0 })

  _ = sorter.pen(0ms, :down(Point { x: 150.0, y: 90.0 }))
  _ = sorter.pen(300ms, :away)

  _ = sorter.touch(600ms, Contact { id: 1, at: Point { x: 200.0, y: 70.0 }, size: 10.0 })
  Console.print("{sorter.lift(1, 700ms)}")
}
```
It prints:
```text
[released(0)]
```

A contact inside it that has never been over 22 mm is kept whatever the pen does, and is released as it lifts, so a button doesn't lag. That goes by where the contact was last reported, even if it's held. But while a palm gives it points, it's weighed and held just as it would be with no toolbar.

You can set, move or remove the toolbar at any time. That gives no events, and counts from the next report or lift.

## Limits
### A hand leaves a mark
- A hand whose patches all stay at 22 mm or less looks like a gesture, so it keeps its marks unless the pen comes near in time.
- A small knuckle's spreading doesn't give it away, since a finger that lands lightly spreads just as much.
- A hand keeps its mark if it gives itself away only after the grace period, or after its stroke has been released.
- Once the hand is known, a small patch just to the free side of the tip can draw, even if it's the writing hand's.
- A pen that's silent for 2 s is forgotten, even if it was down, and so is one that left 500 ms ago. A hand that lands then is judged without it.
- Any lift ends a rejection. So a palm that stays on the glass through `lift_all`, or gets a new id, is judged afresh and may draw.
- A knuckle that touches the toolbar with no palm near it presses a button. It isn't held, so a palm that lands after it has lifted comes too late.
- A hand that never looks like a palm can press buttons while the pen writes.
- A knuckle that rests on the toolbar through its grace period is kept, so it can then slide off and draw.
- A touch, a lift or a pen report that's stamped a whole grace period before a landing is taken for a *jump of the clock*, and ends that grace period. So with a grace period of 50 ms and a pen that lags by 50 ms, a hand that lands small keeps its mark. A tick is never taken for a jump.
- A tick can end a grace period just before a lagging report gives a hand away. Only a held stroke calls for a tick, so in that way the hold period can change how a contact on the glass fares.

### A finger is lost
- A swipe can't be told from a knuckle that slips until it has gone 10 mm, so the pen or a palm can get it taken back.
- A tap's release comes up to a hold period late, and the tap can be taken back if the pen or a palm comes near in that time. A shorter `hold` makes both less, and catches fewer knuckles.
- With the pen near, a tap on the toolbar can be lost if it strays over the edge, or if a palm gives it even one point. Near a palm it's held too, so the pen can take it back after it lifts.
- A rejected finger stays rejected if it slides onto the toolbar, or the toolbar is put under it. It has to lift and land again.
- Only a lift ends a rejection. So a palm whose lift is lost keeps out its id, and fingers near it, for good.
- A kept contact that has looked like a palm still counts against its neighbors until it lifts, and can teach the hand. So a thumb that spreads from 10 to 24 mm as it swipes gets a still finger near it rejected.

### The hand isn't learned
Pass `hand` in either of these cases.
- The hand isn't learned if the palm never looks like one, as on a tablet that gives no sizes, or reports a resting hand at a steady size under 30 mm.
- It isn't learned while both hands rest beside the pen, one on each side, as when a writer steadies the tablet.

## How it decides
At each report of the pen or of a touch, every contact that's still in its grace period is weighed again, whether it's on the glass or held. One that's 30 mm across, or has 100 points, is a palm. A contact's size here is the largest that it has had.

| Sign | Points |
|-|-|
| Size, from 15 to 30 mm | 0 to 100 |
| Growth since the first report that gave a size, from 4 to 12 mm, once the contact is over 22 mm | 0 to 60 |
| Movement beyond what growth explains, from 2 to 10 mm, once the contact has been 10 mm or more from where it landed | 0 to -60 |
| Being from 55 to 25 mm off the edge of a contact that's a palm by size and growth: over 22 mm, with 100 points from the first two rows | 0 to 100 |
| Each of up to two others that landed within 35 mm and 150 ms | 20 |
| Being near the pen. This fades out from 110 to 160 mm away, and from 40 to 80 mm beyond its tip | 70 if it hovers or has just left, 100 if it's down |
| There, being from 0 to 20 mm to the writing hand's side, or to the other | up to 50 more, or 50 fewer |

A contact is *finger-sized* until the report in which it passes 22 mm, and so is one with no size. Whatever its total, such a contact is rejected only while the pen or a palm gives it some points, and on the toolbar only while a palm does. It never counts as a palm against its neighbors, and doesn't teach the hand.

The hand is learned from the side of the pen where a contact rests that looks like a palm by its size and growth. The belief has five steps each way, each worth 10 of the last row's points, and a pen stroke moves it by one. `hand()` answers from the third step. A pen report teaches nothing while each side of the tip has a contact beside it that has been over 22 mm, though a later report of that stroke still may. *Beside* the tip is within 110 mm, at least 10 mm to the side and no more than 40 mm beyond it.

## What's proved
These hold for any reports, in any order and with any times, periods and toolbars. For their exact terms, start at proved.stet, which says which law keeps each of NOTES.md's rules.

**The pen and the strokes**
- A pen report comes back unchanged, as the first event of the same call. Each valid report of a contact that isn't a palm is forwarded unchanged too.
- Every stroke begins once, and ends in exactly one release or cancellation by the time it's neither on the glass nor held. Nothing is heard of it afterward.
- No stroke is canceled once its grace period is over, and a lift or a tick never cancels one.
- A tick ends a grace period, releases a held stroke or has the pen forgotten only by being stamped late enough. A forgotten pen stays so until it's next seen.
- A lift holds just the strokes that this page says. Each ends no later than the first report that's stamped at or after its due time, and only `lift_all` or a jump of the clock releases it sooner.
- Given the same calls, the hold period makes no difference to the contacts on the glass.

**Palms and fingers**
- A report of 30 mm or more gets its contact rejected, unless its grace period is over. A palm draws nothing until it lifts.
- No report rejects a finger-sized contact, or cancels its stroke, while it's *in the clear*. That takes both of these:
  - It's at least 55 mm off the edge of everything on the glass that has been over 22 mm.
  - It's inside the toolbar, or no pen is remembered, or it's at least 160 mm from the pen's tip or 80 mm beyond it.
- A still contact is weighed as if it hadn't moved at all, and if it's finger-sized, as if it had landed at its full size.
- A still contact is weighed as a palm within 25 mm of the edge of one that has been 30 mm or more. So is one that's off the toolbar and beside a pen that's down, unless the belief leans toward the other hand.

**Learning the hand**
- One pen stroke, which lasts until `:hover` or `:away` is reported, never turns `hand()` from one hand to the other.
- The belief moves toward a hand only when the pen is down, a contact that has been over 22 mm is beside the tip on that side, and none is on the other.
- With just a palm of 30 mm or more beside the tip, its hand is learned in three taps of the pen from scratch, and in eight after any earlier writing has ended.
- The same hand is learned whatever the hold period, and wherever the toolbar is.

**Refusals and panics**
- A contact or a toolbar is refused exactly when the table of calls says, and nothing changes then.
- Every call that takes a report ends. None panics, except that `touch` does once a Sorter has begun 2^56 strokes, which would take 2,000 years at a million a second. That's the one call of `panic` that `stet add` mentions.

## What's only tested
The proofs of a verdict stop at the two plain cases, a finger-sized contact in the clear and a 30 mm contact. Those about still contacts cover one weighing, and not the events that follow from it. The rest is only tested.
- The points in the table, and how they add up, aren't proved. Each sign is tested at both ends of its range, and random sessions are compared with a plain model of the table (tests/model.tests). So a change to a weight has to be made in the table, the tests and the model too.
- Only tests say which palms give a finger on the toolbar points, and so have it held. It's proved that one of 30 mm or more does within 54.9 mm of its edge, and that nothing does from 55 mm, or while it's finger-sized.
- Only tests cover a finger-sized contact or a held stroke that isn't in the clear, and show that a finger-sized contact never counts as a palm against a larger one.
- The proofs go by what a Sorter has recorded: how far a contact has moved, where a held one was last reported, where the pen is, and that it's down while it writes. Recording those is only tested.
- The order of the held strokes that one call ends is only tested, and so is the rule that leaving out a size doesn't count against a contact.
- Only tests say which palm teaches the hand when another is nearly in line with the tip, and whether one of under 30 mm does.

The simulated writers use either hand, on tablets with and without hover. test/readme.sh adds the package to a new program, and checks that this page's examples print what's shown.

## Speed
A report takes about 1.5 µs with ten contacts in their grace period. That grows with the square of their number, to about 0.1 ms for a hundred. A held stroke costs a report about as much as one more contact.
