# Notes

## Open questions

- **What makes two statements match?** The spec doesn't say. Here they name the same item and each other, and the receipt is dated from 15 minutes before the release to 24 hours after it. The time between the two still counts against the item.
- **When does a doubt end?** Here it ends at the item's next confirmed handover, so that nobody can clear one alone.
- **Can a mistaken statement be withdrawn, and can an exhibit leave the court?** The spec has no statement for either, so neither is possible.

## Rules that must always hold

1. A handover is confirmed only by matching statements from two different people.
2. Moving a box moves exactly the items that are inside it at that time.
3. Conflicting statements both remain visible. No statement is ever changed or removed.
4. A period that a conflict affects is never reported as unbroken custody.
5. Every second of an exhibit's time at the court is counted once, so no unaccounted time is hidden or counted twice.
6. Nobody can make a statement in someone else's name.
