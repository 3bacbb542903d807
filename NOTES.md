# Notes

## Open questions about the spec
- **How long is the grace period?** SPEC.md calls it "stated" but gives no length. It's 500 ms from when the contact lands, and the caller can state another.
- **What about a hand that only gives itself away after the grace period?** It can't be told from a finger stroke that has to be kept, so it's forwarded until it lifts.
- **What about a hand that brushes the glass and lifts before anything gives it away?** It has been released, and a contact ends only once, so its mark stays. The alternative is to hold back every release, which would make every tap late.

## Rules that must always hold
1. What I do with the pen always reaches the application, unchanged and at once.
2. Every stroke that begins ends exactly once, by a release or a cancellation, and nothing is heard of it afterward.
3. Once my hand is judged to be a palm, it draws nothing until I lift it.
4. A finger stroke is never taken back after the grace period.
5. A fingertip on its own, with no pen about, always works.
6. A contact that's plainly as large as a palm leaves no mark, unless rule 4 protects it.
7. One odd stroke never gets me taken for a writer of the other hand.
8. A palm on one side of the pen never counts toward the other hand.

## Other rules
- The grace period ends at the first report, of the pen or any valid contact, that's stamped at least that long after the landing. So a grace period of 0 means that nothing is taken back.
- A report that's stamped a whole grace period before a landing also ends that grace period, since the clock must have jumped.
- The pen's position counts for 500 ms after it leaves range, and for 2 s after its last report if it's never said to have left. It counts for as long before those times too, since reports can be out of order. The first report outside those times, of the pen or any valid contact, has the pen forgotten until it's next seen in range.
- A pen report whose position isn't finite is forwarded, and the pen is remembered where it was, for no longer than before. If the report is a `:hover`, the pen no longer counts as down.
- A pen stroke teaches the hand only if a contact that looks like a palm by its size and growth rests within 110 mm of the tip, no more than 40 mm beyond it, and at least 10 mm to one side. Of several that are within that reach, only the nearest counts.
