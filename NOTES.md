# Notes

## Open questions about the spec
None.

## Rules that must always hold
1. What I do with the pen always reaches the application, unchanged and at once.
2. Every stroke that begins ends exactly once, by a release or a cancellation, and nothing is heard of it afterward.
3. Once my hand is judged to be a palm, it draws nothing until I lift it.
4. A finger stroke is never taken back after the grace period.
5. A fingertip on its own, with no pen about, always works.
6. A contact that's plainly as large as a palm leaves no mark, unless rule 4 protects it.
7. One odd stroke never gets me taken for a writer of the other hand.
8. A palm on one side of the pen never counts toward the other hand.
9. With no pen about, and nothing over 22 mm on the glass, every finger of my gesture works, however many there are and however they spread.
10. A contact that has never been over 22 mm doesn't teach which hand I write with.

## Other rules
- The grace period is 500 ms from landing, unless the caller states another.
- A hand keeps its mark if it gives itself away only after the grace period, or lifts before it does.
- A kept contact of over 22 mm that has looked like a palm still counts against its neighbors, and can teach the hand.
- A report that's stamped a whole grace period before a landing ends that grace period.
- Where the palm never looks like one, the hand isn't learned, and the caller passes it.
- A pen that's silent for 2 s is forgotten, even if it was down.
- Points are whole numbers, and the pen's are counted after its side has added or taken away its share. So in the last few millimeters of its reach the pen may give none, and then it can't get a finger-sized contact rejected.
- The grace period ends at the first report, of the pen or any valid contact, that's stamped at least that long after the landing. So a grace period of 0 means that nothing is taken back.
- The pen's position counts for 500 ms after it leaves range, and for 2 s after its last report if it's never said to have left. It counts for as long before those times too, since reports can be out of order. The first report outside those times, of the pen or any valid contact, has the pen forgotten until it's next seen in range.
- A pen report whose position isn't finite is forwarded, and the pen is remembered where it was, for no longer than before. If the report is a `:hover`, the pen no longer counts as down.
- A pen stroke teaches the hand only if a contact that looks like a palm by its size and growth rests within 110 mm of the tip, no more than 40 mm beyond it, and at least 10 mm to one side. Of several that are within that reach, only the nearest counts, and a tie may go to either.
