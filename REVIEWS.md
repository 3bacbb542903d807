# Reviews

## 2027-01-07, at 46966a8
**No bug found.** I added the package to a new program, and tried these through it:
- 20,000 random sessions of about 80 calls, against a second model in exact arithmetic. They had ties, reused ids, missing sizes, invalid numbers, clock jumps, moving toolbars and periods of 0. Every event, verdict, due time and hand agreed. One session was cut short at a tie between two palms, which may go to either.
- The largest times, periods, positions and sizes. Nothing panicked.
- A fingertip at each whole millimeter around the pen, mirrored for the other hand. Just 8 of 166,162 pairs differ, where the pen's reach fades and points are rounded.
- Speed. A report takes 0.9 µs with 10 contacts, 62 µs with 100, 4 ms with 1,000, and 79 µs with 5,000 strokes held.

### For the owner to decide
The rules allow each of these, but each could hurt a user. The hand is given as the right, the pen is at (150, 90), the toolbar is from (190, 50) to (230, 80), and a contact is 10 mm, unless it says otherwise.

1. **A late timer can save a palm's mark.** README.md says to pass on waiting reports and then call `tick`, and its example gives that the due time. Say a tap is due at 260 ms and the application stalls. It passes on a landing at (200, 140) at 760 ms, and calls `tick(260ms)`, which counts as a jump of the clock. The contact is 40 mm at 780 ms, but draws until it lifts, and is released. With `tick(765ms)` it's canceled. Should README.md say to pass the present time?
2. **A knuckle can press a button with a palm near it,** though the ticket says that one beside a resting palm presses nothing, and README.md's limit is only for one "with no palm near it". A 40 mm palm lands at (210, 120) at 0 ms. A knuckle is at (200, 70) from 100 to 160 ms, and is released. With no toolbar it's held, and the pen's landing at 200 ms cancels it.
3. **A hand that never looks like a palm presses buttons while the pen writes.** The pen is down, and the heel is rejected at (210, 95), with a steady 29 mm or no size. A knuckle at (200, 70) still begins a stroke, and is released. On a tablet with no sizes, any part of the hand on the toolbar counts as a finger.
4. **The other hand's palm overturns a `hand` that was passed.** The left palm rests at (70, 120) with 45 mm, and the writing one at (200, 140) with a steady 28 mm. After eight pen strokes, `hand()` is `:left`. With the pen down, a right knuckle at (190, 115) then keeps its mark.
5. **A lost lift leaves a dead patch, with no time limit.** Contact 1 lands with 40 mm, and its lift is never reported. Ten minutes later a fingertip with that id gives nothing at (20, 20), and nor does one with another id at (50, 20). It clears once id 1 is lifted.
6. **A tap on the toolbar's edge can be lost.** The pen left at 300 ms. A finger is at (200, 79) at 600 ms, at (200, 80.5) at 640 ms, which cancels it, and back inside at 660 ms, which gives nothing. One that lands 1 mm outside and slides in gives nothing either.
7. **So can a tap with the palm at rest 54.9 mm away.** With a 40 mm palm at (200, 144.9), the ticket's case 1 gives nothing, since one point from the palm lets in all of the pen's.

The limits that you've already settled behave as README.md says: a palm that spreads too late, a lone knuckle on the toolbar, a kept contact that once looked like a palm, a pen that lags by a grace period, and one that's silent for 2 s.
