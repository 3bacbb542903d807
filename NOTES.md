# Notes

## Open questions about the spec
- **How long is the grace period?** SPEC.md calls it "stated" but gives no length. It's 500 ms from when the contact lands, and the caller can state another.
- **What about a hand that only gives itself away after the grace period?** It can't be told from a finger stroke that has to be kept, so it's forwarded until it lifts.
- **What about a hand that brushes the glass and lifts before anything gives it away?** It has been released, and a contact ends only once, so its mark stays. The alternative is to hold back every release, which would make every tap late.
- **Should a finger that's kept count against its neighbors?** One that has ever looked like a palm by size and growth, as a thumb does that spreads from 10 to 24 mm as it swipes, gets a still fingertip beside it rejected and can teach the hand. The alternative is to count only rejected contacts, which would miss the knuckles of a hand that outlasted its grace period.
- **Should a late report end a grace period?** One that's stamped a whole grace period before a landing does, since it can't be told from a clock that was set back, and rule 4 comes first. So with a grace period of 50 ms and a pen that lags by 50 ms, a hand that lands small keeps its mark. The alternative is to trust the clock, and take back an old stroke if it's ever set back.
- **How is the hand learned if the palm never looks like one?** It isn't, on a tablet that gives no sizes or reports a resting hand as a steady 29 mm or less, so the caller has to pass `hand`. The alternative is to learn from any contact that rests beside the pen, which the other hand's fingers could mislead.
- **How long may the pen be held still?** After 2 s with no report it's forgotten, even if it was down, so a hand that lands then is judged without it. The alternative is to wait for `:away`, and keep fingers out for good if that's lost.

## Rules that must always hold
1. What I do with the pen always reaches the application, unchanged and at once.
2. Every stroke that begins ends exactly once, by a release or a cancellation, and nothing is heard of it afterward.
3. Once my hand is judged to be a palm, it draws nothing until I lift it.
4. A finger stroke is never taken back after the grace period.
5. A fingertip on its own, with no pen about, always works.
6. A contact that's plainly as large as a palm leaves no mark, unless rule 4 protects it.
7. One odd stroke never gets me taken for a writer of the other hand.
8. A palm on one side of the pen never counts toward the other hand.
9. With no pen about, and nothing over 22 mm on the glass, every finger of my gesture works, however many there are and however they spread.
10. A contact that has never been over 22 mm doesn't teach which hand I write with.

## Other rules
- Points are whole numbers, and the pen's are counted after its side has added or taken away its share. So in the last few millimeters of its reach the pen may give none, and then it can't get a finger-sized contact rejected.
- The grace period ends at the first report, of the pen or any valid contact, that's stamped at least that long after the landing. So a grace period of 0 means that nothing is taken back.
- The pen's position counts for 500 ms after it leaves range, and for 2 s after its last report if it's never said to have left. It counts for as long before those times too, since reports can be out of order. The first report outside those times, of the pen or any valid contact, has the pen forgotten until it's next seen in range.
- A pen report whose position isn't finite is forwarded, and the pen is remembered where it was, for no longer than before. If the report is a `:hover`, the pen no longer counts as down.
- A pen stroke teaches the hand only if a contact that looks like a palm by its size and growth rests within 110 mm of the tip, no more than 40 mm beyond it, and at least 10 mm to one side. Of several that are within that reach, only the nearest counts, and a tie may go to either.
