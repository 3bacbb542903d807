# Notes

## Open questions about the spec
None.

## Rules that must always hold
1. What I do with the pen always reaches the application, unchanged and at once.
2. Every stroke that begins ends exactly once, by a release or a cancellation, and nothing is heard of it afterward.
3. Once my hand is judged to be a palm, it draws nothing until I lift it.
4. A finger stroke is never taken back after the grace period.
5. A fingertip on its own, with no pen about, always works.
6. A contact that's plainly as large as a palm leaves no mark, unless rule 4 protects it.
7. One odd stroke never gets me taken for a writer of the other hand.
8. A palm on one side of the pen never counts toward the other hand.
9. With no pen about, and nothing over 22 mm on the glass, every finger of my gesture works, however many there are and however they spread.
10. A contact that has never been over 22 mm doesn't teach which hand I write with.
11. A held stroke ends exactly once, and no later than the first report that's stamped at or after its due time.
12. Whatever the hold period, the pen and the contacts on the glass fare the same, and the same hand is learned.
13. The pen alone never gets a finger on the toolbar rejected.
14. Wherever the toolbar is, the same hand is learned.
15. A still, finger-sized contact never has more points for having landed lightly than it would have had for landing at its full size.
16. A report of the time alone never ends the grace period of a contact that landed after that time.
17. With both of my hands resting beside the pen, one on each side, the belief about which one writes doesn't move.

## Other rules
- The grace period is 500 ms from landing, unless the caller states another.
- A timed report is one of the pen, of a valid contact or of the time alone, or a lift with a time, whichever id it lifts. The last two never cancel a stroke.
- A hand keeps its mark if it gives itself away only after the grace period, or after its stroke has been released.
- A kept contact of over 22 mm that has looked like a palm still counts against its neighbors, and can teach the hand.
- A timed report that's stamped a whole grace period before a landing is a jump of the clock, and ends that grace period. A report of the time alone never is one.
- Where the palm never looks like one, the hand isn't learned, and the caller passes it.
- A pen that's silent for 2 s is forgotten, even if it was down.
- Points are whole numbers, and the pen's are counted after its side has added or taken away its share. So in the last few millimeters of its reach the pen may give none, and then it can't get a finger-sized contact rejected.
- The grace period ends at the first timed report that's stamped at least that long after the landing. So a grace period of 0 means that nothing is taken back.
- The pen's position counts for 500 ms after it leaves range, and for 2 s after its last report if it's never said to have left. It counts for as long before those times too, since reports can be out of order. The first timed report outside those times has the pen forgotten until it's next seen in range, though the time alone does so only by being after them.
- A pen report whose position isn't finite is forwarded and counts as a timed report, and the pen is remembered where it was, for no longer than before. If the report is a `:hover`, the pen no longer counts as down.
- A pen stroke teaches the hand only if a contact that looks like a palm by its size and growth rests within 110 mm of the tip, no more than 40 mm beyond it, and at least 10 mm to one side. Of several that are within that reach, only the nearest counts, and a tie may go to either.
- A pen report teaches nothing while each side of the tip has a contact on the glass that has been over 22 mm, within that reach and at least 10 mm to the side. A held contact doesn't count.
- The hold period is 200 ms, unless the caller states another. A negative one is refused.
- A timed lift holds a stroke, and gives "lifted" in place of its release, if its grace period isn't then over, the hold period isn't 0, the contact has never been 10 mm or more from where it landed, however it grew, and it isn't a finger on the toolbar that no palm gives points to. Any other lift releases at once.
- A held stroke is due at its lift plus the hold period, or at its landing plus the grace period, whichever is earlier. The first later timed report that's stamped at or after that, or that ends its grace period by a jump of the clock, releases it and can't cancel it.
- Until then, each report of the pen or a valid contact weighs it, as it was last reported, against the pen and the contacts on the glass, and cancels it if it's a palm.
- A held contact has no verdict, gives no points and doesn't teach the hand. Its id is free, and a new contact with that id counts against it as any other would.
- Lifting every contact releases every held stroke too. Lifting a held contact's id again doesn't change when it's due.
- One call's events come in this order: the pen's report, the releases of held strokes, their cancellations, the cancellations of strokes on the glass, and what the reported or lifted contacts themselves give. Held strokes come in the order that their lifts were reported.
- A Sorter has one toolbar at most, and none at first. It's an upright rectangle, given by any two opposite corners. Its edges count as inside, so it may be just a line or a point.
- Setting, replacing or removing the toolbar gives no events, and counts from the next report. A corner that isn't finite is refused, and nothing changes.
- A finger on the toolbar is a finger-sized contact, held or not, whose last reported position is inside the toolbar as that is now. It isn't rejected or canceled unless a palm gives it points. Then it's weighed like any other contact, with the pen's points too.
- A contact that's already rejected stays so, by rule 3, even if it slides onto the toolbar or a toolbar is put under it.
- A lift goes by the toolbar and the palms as they are then. A stroke that's already held is due when it was, even if a toolbar is put under it or the palm lifts.
- A finger that's held on the toolbar is still a finger on the toolbar. So by rule 13, the pen can't cancel it once no palm gives it points.
