# palmrest
Palm rejection for pen tablets, as a Stet package. Give it each report of the pen and of the contacts on the glass. It forwards the pen and deliberate fingers at once, ignores a resting hand, and tells you which strokes to take back when an early guess turns out wrong.

Add it with `stet add PATH/TO/palmrest local/palmrest`, and then:

```stet
import local/palmrest { Contact, Event, Point, Sorter }

fn show(events: [Event]) {
  for event in events {
    match event {
      :pen(pen) => if pen is :down(at) { Console.print("ink at {at.x}, {at.y}") }
      :began(stroke, _) => Console.print("start stroke {Int(stroke)}")
      :moved(stroke, _) => Console.print("extend stroke {Int(stroke)}")
      :lifted(stroke) => Console.print("hold stroke {Int(stroke)}")
      :released(stroke) => Console.print("keep stroke {Int(stroke)}")
      :canceled(stroke) => Console.print("erase stroke {Int(stroke)}")
    }
  }
}

fn main() {
  var sorter = Sorter()

  // The edge of a hand lands, and looks like a fingertip.
  edge = Contact { id: 1, at: Point { x: 190.0, y: 140.0 }, size: 10.0 }
  show(sorter.touch(0ms, edge))  // start stroke 0

  // The pen lands beside it.
  show(sorter.pen(150ms, :down(Point { x: 150.0, y: 90.0 })))  // ink at 150, 90; erase stroke 0

  show(sorter.pen(400ms, :away))
  show(sorter.lift(1))
}
```
demo/main.stet is a longer example, a notepad that keeps and erases marks.

| Call | What it does |
|-|-|
| `Sorter(grace: 500ms, hand: none)` | Starts sorting one tablet. Both arguments are optional, and `hand` may be `:left` or `:right`. |
| `touch(time, contact)` | Reports a contact that has landed or moved. It fails with `InvalidContact`, and changes nothing, if a number isn't finite or the size is negative. |
| `pen(time, pen)` | Reports the pen as `:hover(point)`, `:down(point)` or `:away`. End each pen stroke with `:hover` or `:away`. |
| `lift(id)` | Reports that a contact has left the glass. |
| `lift_all()` | Lifts every contact, for when reports stop, as when the window loses the focus. It leaves the pen alone, so report that as `:away` too. |
| `verdict(id)` | Says whether a contact is `:provisional`, a `:finger` for good, or a `:palm`. |
| `hand()` | Says which hand is writing, or none while that's unclear. |

- **Lengths are in millimeters,** with x to the writer's right and y toward the writer. A contact's size is its longest diameter, or 0 if the tablet doesn't say.
- **Times are Durations** from any fixed start, on one clock for the pen and the contacts. There's no timer to run.
- **Keep marks by stroke,** and not by contact. A tablet reuses its contact ids, but a Sorter never uses a `StrokeId` twice. Every Sorter numbers its strokes from 0, so keep each one's marks apart.
- **The grace period is 500 ms** from a contact's landing, unless you pass another. A stroke can be taken back only within it.

## How it decides
Each report has every contact that's still in its grace period weighed again. One that's 30 mm across, or has 100 points, is a palm, except as said below for one that's finger-sized. A contact's size here is the largest that it has had.

| Sign | Points |
|-|-|
| Size, from 15 to 30 mm | 0 to 100 |
| Growth since the first report that gave a size, from 4 to 12 mm | 0 to 60 |
| Movement beyond what growth explains, from 2 to 10 mm | 0 to -60 |
| Being from 55 to 25 mm off the edge of a contact that's a palm by size and growth: over 22 mm, with 100 points from the first two rows | 0 to 100 |
| Each of up to two others that landed within 35 mm and 150 ms | 20 |
| Being near the pen. This fades out from 110 to 160 mm away, and from 40 to 80 mm beyond its tip | 70 if it hovers or has just left, 100 if it's down |
| There, being from 0 to 20 mm to the writing hand's side, or to the other | up to 50 more, or 50 fewer |

**A contact is finger-sized** until the report in which it passes 22 mm, and so is one with no size. It can be rejected only while it has some points for being near the pen or off the edge of a palm, and it's then weighed by the whole table. Its size, its growth and the others that landed with it are never enough without one of those two, so a pen or a palm that's too far away to give it points changes nothing. It never counts as a palm against its neighbors, and doesn't teach the hand.

The hand is learned from the side of the pen that the palm rests on. The belief has five steps each way, each worth 10 of the last row's points, and a pen stroke moves it by one. `hand()` answers from the third step, so learning takes three strokes from scratch, and at most eight when the tablet changes hands.

## Limits
- **A hand whose patches all stay at 22 mm or less keeps its marks,** unless the pen comes near in time. Its reports can't be told from those of a gesture.
- **A hand keeps its mark if it gives itself away too late:** after the grace period, or after it has lifted.
- **A kept contact of over 22 mm that has looked like a palm** by size and growth still counts against its neighbors until it lifts, and can teach the hand. So a thumb that spreads from 10 to 24 mm as it swipes gets a still finger beside it rejected.
- **Pass reports on in nearly the order that they were made.** One that's stamped a whole grace period before a landing is taken for a jump of the clock, and ends that grace period. So with a grace period of 50 ms and a pen that lags by 50 ms, a hand that lands small keeps its mark.
- **The hand isn't learned if the palm never looks like one,** as on a tablet that gives no sizes, or reports a resting hand at a steady size under 30 mm. Pass `hand` there.
- **A pen that's silent for 2 s is forgotten, even if it was down,** and so is one that left 500 ms ago. A hand that lands then is judged without it.

## What's proved
These hold for any reports, in any order and with any times. The laws about whole sessions are in proved.stet.
- A pen report never fails, and comes back unchanged as the first event of the same call.
- Every stroke begins once, may move, and has had exactly one release or cancellation by the time its contact has lifted. Nothing is heard of it afterward.
- A contact that's judged to be a palm stays one, and draws nothing, until it lifts. Each valid report of a contact that isn't a palm is forwarded unchanged, and once, by the same call.
- The pen counts as down only if its last report said so.
- A contact has a size to measure its growth from as soon as, and only when, a report has given one that isn't 0.
- A contact's report is refused exactly if a number isn't finite or its size is negative, and then nothing changes.
- Once a stroke has begun, it's never canceled by a report that's stamped at or after the end of its grace period, nor by any report that follows one. A report that's refused as invalid doesn't count.
- A report of 30 mm or more gets its contact rejected, unless its grace period is over, which a jump of the clock can bring about early.
- No report gets a finger-sized contact rejected while it's clear of the pen and of everything over 22 mm. It's clear of the pen if none is about, or if it's at least 160 mm from where the tip is remembered or 80 mm beyond that. It's clear of another contact from 55 mm off that one's edge.
- After any session, if the glass is clear and no pen is about as a gesture begins, and only finger-sized contacts are then reported, every report of them is forwarded and no stroke is canceled. There may be any number, and they may spread, move and lift in any way.
- After any session, a finger-sized contact that's alone on the glass, with no pen about, makes one stroke that has all of its reports and is released. No pen is about if none has been seen, if it left at least 500 ms ago, or if it hasn't left and its last position is at least 2 s old. Once any report has found no pen about, there's none until the pen is next seen, whatever the clock does.
- One pen stroke never turns `hand()` from one hand to the other.
- The belief moves toward a hand only when the pen is down, and a contact that has been over 22 mm across was last reported beside the tip on that side. "Beside" is within 110 mm, at least 10 mm to the side and no more than 40 mm beyond it. So a finger-sized contact teaches nothing, and a palm on the right never counts for the left hand.
- Until its fifth step, a pen stroke moves the belief a step toward a palm of 30 mm or more that's beside the tip as it lands, if anything else on the glass is finger-sized or is beside it on the same side. With such a palm alone, `hand()` gives its side after three dots of the pen from scratch, and after eight whatever came before.
- Every call that takes a report ends, and `pen`, `lift` and `lift_all` never panic. `touch` can panic only once a Sorter has begun 2^56 strokes, which would take 2,000 years at a million a second. That's the one call of `panic` that `stet add` mentions.

## What's only tested
The proofs of a verdict stop at the two plain cases, a finger-sized contact in the clear and a 30 mm contact. These are only tested:
- The points in the table, and how they add up. Each sign is tested at both ends of its range, and random sessions are compared with a plain model of the table (tests/model.tests). So a change to a weight has to be made in the table, the tests and the model too.
- What becomes of a finger-sized contact that isn't in the clear, and that a finger-sized one never counts as a palm against a larger one.
- That leaving out a size doesn't count against a contact.
- Which position of the pen is remembered, and that it counts as down while it writes.
- Which palm teaches the hand when there's one on each side, and whether one of under 30 mm does.

A negative `grace` is checked at run time, and panics.

How well the signs tell a hand from a finger is tested on simulated writers of either hand, on tablets with and without hover. **The weights haven't been tried on recordings from a real tablet.** If yours reports sizes on another scale, convert them so that a fingertip is about 10 mm.

A report takes about 1.5 µs with ten contacts in their grace period. That grows with the square of their number, to about 0.1 ms for a hundred.
