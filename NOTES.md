# Notes

## Open questions about the spec
None.

## Rules that must always hold
1. What I do with the pen always reaches the application, unchanged and at once.
2. Every stroke that begins ends exactly once, by a release or a cancellation, and nothing is heard of it afterward. A held one ends no later than the first report that's stamped at or after its due time.
3. Once my hand is judged to be a palm, it draws nothing until I lift it.
4. A finger stroke is never taken back after the grace period.
5. With no pen about, and nothing over 22 mm on the glass, every finger works, alone or in a gesture, however many there are and however they spread.
6. A contact that's plainly as large as a palm leaves no mark, unless rule 4 protects it.
7. One odd stroke never gets me taken for a writer of the other hand.
8. The belief about which hand I write with moves toward a side only while a contact that has been over 22 mm rests beside the pen on that side, and none does on the other.
9. Whatever the hold period, the pen and the contacts on the glass fare the same, and the same hand is learned.
10. The pen alone never gets a finger on the toolbar rejected.
11. Wherever the toolbar is, the same hand is learned.
12. A still, finger-sized contact never has more points for having landed lightly than it would have had for landing at its full size.
13. A report of the time alone never ends the grace period of a contact that landed after that time.

## Other rules
- A timed report is one of the pen, of a valid contact or of the time alone, or a lift with a time, whichever id it lifts.
- The grace period ends at the first timed report that's stamped at least that long after the landing. So a grace period of 0 means that nothing is taken back.
- The pen's position counts for as long before its last report, or its leaving, as it does after, since reports can be out of order. A timed report that's stamped earlier still has the pen forgotten, unless it's of the time alone.
- A pen report whose position isn't finite is forwarded and counts as a timed report, and the pen is remembered where it was, for no longer than before. If the report is a `:hover`, the pen no longer counts as down.
- Points are whole numbers, and the pen's are counted after its side has added or taken away its share. So in the last few millimeters of its reach the pen may give none, and then it can't get a finger-sized contact rejected.
- Of the contacts that look like a palm, within 110 mm of the tip and no more than 40 mm beyond it, only the nearest can teach the hand, and only if it's at least 10 mm to one side. A tie may go to either.
- A held contact has no verdict, and doesn't count as a hand beside the pen. A new contact with its id counts against it as any other would.
- A held stroke stays due when it was, even if its id is lifted again, a toolbar is put under it or the palm near it lifts.
- A jump of the clock that ends a held stroke's grace period releases it, and can't cancel it.
- One call's events come in this order: the pen's report, the releases of held strokes, their cancellations, the cancellations of strokes on the glass, and what the reported or lifted contacts themselves give. Held strokes come in the order that their lifts were reported.
