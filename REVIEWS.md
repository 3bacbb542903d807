# Reviews

## 2027-01-07, at 46966a8
**No bug found.** I added the package to a new program, and tried these through it:
- 20,000 random sessions of about 80 calls, against a second model in exact arithmetic. They had ties, reused ids, missing sizes, invalid numbers, clock jumps, moving toolbars and periods of 0. Every event, verdict, due time and hand agreed. One session was cut short at a tie between two palms, which may go to either.
- The largest times, periods, positions and sizes. Nothing panicked.
- A fingertip at each whole millimeter around the pen, mirrored for the other hand. Just 8 of 166,162 pairs differ, where the pen's reach fades and points are rounded.
- Speed. A report takes 0.9 µs with 10 contacts, 62 µs with 100, 4 ms with 1,000, and 79 µs with 5,000 strokes held.

### For the owner to decide
The rules allow each of these, but each could hurt a user. The hand is given as the right, the pen is at (150, 90), the toolbar is from (190, 50) to (230, 80), and a contact is 10 mm, unless it says otherwise.

1. **A late timer can save a palm's mark.** README.md says to pass on waiting reports and then call `tick`, and its example gives that the due time. Say a tap is due at 260 ms and the application stalls. It passes on a landing at (200, 140) at 760 ms, and calls `tick(260ms)`, which counts as a jump of the clock. The contact is 40 mm at 780 ms, but draws until it lifts, and is released. With `tick(765ms)` it's canceled. Should README.md say to pass the present time?
2. **A knuckle can press a button with a palm near it,** though the ticket says that one beside a resting palm presses nothing, and README.md's limit is only for one "with no palm near it". A 40 mm palm lands at (210, 120) at 0 ms. A knuckle is at (200, 70) from 100 to 160 ms, and is released. With no toolbar it's held, and the pen's landing at 200 ms cancels it.
3. **A hand that never looks like a palm presses buttons while the pen writes.** The pen is down, and the heel is rejected at (210, 95), with a steady 29 mm or no size. A knuckle at (200, 70) still begins a stroke, and is released. On a tablet with no sizes, any part of the hand on the toolbar counts as a finger.
4. **The other hand's palm overturns a `hand` that was passed.** The left palm rests at (70, 120) with 45 mm, and the writing one at (200, 140) with a steady 28 mm. After eight pen strokes, `hand()` is `:left`. With the pen down, a right knuckle at (190, 115) then keeps its mark.
5. **A lost lift leaves a dead patch, with no time limit.** Contact 1 lands with 40 mm, and its lift is never reported. Ten minutes later a fingertip with that id gives nothing at (20, 20), and nor does one with another id at (50, 20). It clears once id 1 is lifted.
6. **A tap on the toolbar's edge can be lost.** The pen left at 300 ms. A finger is at (200, 79) at 600 ms, at (200, 80.5) at 640 ms, which cancels it, and back inside at 660 ms, which gives nothing. One that lands 1 mm outside and slides in gives nothing either.
7. **So can a tap with the palm at rest 54.9 mm away.** With a 40 mm palm at (200, 144.9), the ticket's case 1 gives nothing, since one point from the palm lets in all of the pen's.

The limits that you've already settled behave as README.md says: a palm that spreads too late, a lone knuckle on the toolbar, a kept contact that once looked like a palm, a pen that lags by a grace period, and one that's silent for 2 s.

## 2027-01-07, at 2367f9e
**No bug found.** I looked where the review above didn't, through a new program and a new web page that each add the package:
- The same 500 random sessions of 200 calls, natively and in a test of the page, with fractional positions and sizes and times in microseconds. The events, due times and hands agreed. They didn't change with a clock that counts from 1970 or passes through 0, or with negative or extreme ids.
- 23 million taps on one Sorter, some after a burst of 20,000 held strokes. A tap took under 0.1 µs throughout, and the program stayed under 14 MB.
- `stet prove deps` in the new program, which has none of the saved searches. All 237 claims proved.
- A hand that moves as it lands, gestures near the pen, a tablet that lags behind the timer, two reports swapped, and a hand that stays down through `lift_all`. These gave the cases below.

### For the owner to decide
The rules allow each of these, but each could hurt a user. The hand, the pen and the sizes are as in the list above, and there's no toolbar, unless it says otherwise.

8. **A knuckle that slips 3 mm escapes both the pen and the palm.** The hand is unknown. An 8 mm knuckle lands at (190, 115) at 0 ms, is at (193, 115) at 40 ms and lifts at 60 ms. It's held, but the pen's landing at 130 ms doesn't cancel it, and it's released. If it stays down instead, a 45 mm palm that lands at (200, 140) at 200 ms doesn't cancel it either, even with the hand given. After a slip of 2 mm, both do. With the hand given, it takes about 9 mm to escape the pen. Should so little movement outweigh a writing pen, or a palm whose edge is under 4 mm away?
9. **Fingers that spread are still lost just after writing.** The pen leaves (250, 100) at 0 ms. Three fingers land at (100, 100), (117, 100) and (134, 100) at 400 ms, and spread from 3 to 15 mm at 450 ms. All three are canceled, though they're 116 to 150 mm away on the free hand's side. So is one such finger at (60, 100) while the pen is down.
10. **Knowing the hand lets a patch just below the tip draw.** The pen is down. A contact that lands at (149, 140), 1 mm to the left of the tip, begins a stroke and is released. With the hand unknown it gives nothing.
11. **Two reports that are swapped by 1 ms can let a palm draw,** though README.md asks only for "nearly the order". Contact 1 taps at (20, 20), and its report of 59 ms is passed on after its lift of 60 ms. That begins a second stroke, which stays open. Five seconds later, with the pen down, a 45 mm palm lands at (200, 140) with the same id. It's forwarded as a move of that stroke, a line across the page, and is released. Likewise, a `:down` of 299 ms that follows the `:away` of 300 ms has a finger at (200, 70) rejected at 2,200 ms. Should README.md say that each contact's reports, and the pen's, have to be in order?
12. **Through the timer, the hold period can change how a contact on the glass fares.** NOTES.md's rule 12 compares the same calls, but only a hold makes a caller tick, and a tick ends grace periods. A hand lands at (200, 140) at 0 ms, and a finger taps at (20, 20) from 240 to 300 ms. The timer ticks at 500 ms, just before the pen's landing of 490 ms arrives. The hand's stroke is kept. With `hold` at 0 there's no tick, and it's canceled. This can happen only within the tablet's lag of the grace period's end.
13. **A rejected hand can draw without having left the glass.** One at (200, 140) spreads from 10 to 28 mm, and is rejected. The window loses the focus, so the caller reports `:away` and calls `lift_all`. When reports resume at 1,000 ms it's a steady 28 mm, so it begins a stroke, which is kept unless the pen comes in time. It's the same if the tablet lifts it and gives it a new id.
14. **A knuckle that rests on the toolbar for 500 ms can then draw on the page.** With the toolbar above and the pen down throughout, it lands at (200, 78) at 10 ms and has slid to (200, 100) at 600 ms. That move is forwarded, and the stroke is released.
