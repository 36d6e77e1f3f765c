# Notes

## Rules that must always hold

1. A handover is confirmed only by matching statements from two different people.
2. Moving a box moves exactly the items that are inside it at that time.
3. Conflicting statements both remain visible. No statement is ever changed or removed.
4. A period that a conflict affects is never reported as unbroken custody.
5. Every second of an exhibit's time at the court is counted once, so no unaccounted time is hidden or counted twice.
6. Nobody can make a statement in someone else's name.
7. Others' handovers never clear an item that was taken from a holder who hasn't released it, loose or sealed up.
8. An item is never confirmed between its sealing and an opening that finds it missing, nor afterwards until a confirmed handover.
9. A timeline, an inventory and an audit agree about every second.
10. A statement is struck only at its author's request, with a different person's approval as clerk. It stays visible as it was posted, and no decision is ever changed.
11. No second is reported as unbroken custody unless the original and the standing record both confirm it, with the same holder, room and containers.
12. A timeline's `holders` never overlap, and agree with its periods about who held the item in every second.
13. A replaced admin can never again change anyone's roles.
14. Where everyone's statements are true and complete, no unaccounted time is reported as custody.

## Other rules

### Posting

- A statement is refused if it's dated in the future or before its item's intake, names something unregistered, or repeats a standing one of its author's, even with another note or with its list in another order. It's never refused for contradicting another.
- There's no deadline for posting, so a backdated statement can explain away a finding, even a broken seal. Each statement shows its `recorded_at`.
- Stated times are rounded down to the second. Statements with different times are never reordered, so a slow watch can cause a conflict.
- Ids of items and rooms, and seal numbers, are 1 to 64 letters, digits, hyphens or underscores, and their case matters. A description may have 1,000 bytes, a note 2,000, and a request 64 KiB.
- Before giving out roles, the admin has to check that two accounts are two people, and watch for a name that only looks like another, as with a Cyrillic "а". A forgotten password can't be reset, since whoever reset it could then speak for that person.

### Handovers

- A release and a receipt match if they name the same item and each other, and the receipt is dated from 15 minutes before the release to 24 hours after it. They name the same room, unless the receipt is later. Even then, a gap between the two times is unaccounted, and an overlap is disputed through the second of the release.
- An early receipt confirms nothing if the giver says that they received the item, or a container that it had just gone into, between that receipt and their release.
- Among one item's releases and receipts from one person to another, only neighbors in time are paired, and the closest go first. Within a second they're ordered by room, so a statement about the wrong room may keep two others apart.
- If an item makes the same trip again within a second, each side's statements are paired in the order of posting. But if it arrives, goes back and is sent again in that second, the first receipt ends the earlier trip. That's taken to be so if nobody had handled it since it was sent and the receiver posted the receipt before giving it up, or if there's a receipt to spare on that occasion or the next.
- If anyone releases, receives, seals or opens an item between a confirmed release and its later receipt, that's a conflict from the release on.

### Who has an item

- In a conflict, the timeline follows the latest person who says that they received, sealed or opened the item. Someone else's sighting or unmatched release doesn't take it from its holder. Nor does opening a container that it has already turned up outside, which is one more conflict if the seal was intact, even if the opening lists it as missing.
- A released or missing item stays unaccounted for even if it's sighted or disputed, and a sighting only changes where it was last seen. A missing one counts as released to nobody, so whoever next releases, receives, seals or opens it raises a `two_holders` conflict, even the opener.
- A `missing_item` cites the opening and the statement that last placed the item. If the container had already been opened, it also cites the last sealing, if that listed the item and the opening raises no seal mismatch with it. Otherwise rule 8 wouldn't hold.

### Seals

- Sealing a container that's already sealed is a seal mismatch, so to add or remove an item, open the container and seal it again. The new seal may have a number that was used before, on any container.
- Finding a seal intact after it came off is a seal mismatch from that sealing on, so it disputes all that has come out since. That includes reading the number off a cut seal, instead of saying `"broken"`. But a sighting may give the number of any seal that was on during its second.
- In the second of an opening, another opening, a wrong seal number or someone else's sighting of a broken seal is a seal mismatch from the sealing on, whoever posts first.
- A sighting of a `"broken"` seal goes before someone else's sealing of that container in the same second, if its author's own order allows that, and unless only others open it then. In that case it's a seal mismatch, unless it was posted before the sealing.

### Doubts

- **When a doubt begins.** A finding puts its item in doubt from the earliest statement that it cites. For a conflict that's usually the holder's last word, and for a seal mismatch it's the sealing.
- **What it reaches.** A container's doubts affect what's in it, and stay with whatever is taken out, even if they only come to light after the opening. A conflict whose sides are all in the second of the opening affects what came out, but an early receipt's dispute doesn't, if the opening came first. A doubt about one item doesn't affect the rest of its box.
- **When it ends.** Handing over a container doesn't end its contents' own doubts, nor those that they took from an earlier container. An early receipt's dispute ends by itself, and any other doubt at its item's first confirmed handover that meets all of these:
  - It began after all the statements that the finding cites.
  - If the finding is a seal mismatch on this container, or a conflict with the sealing that an item was in, that container has since been opened or sealed again. So an item that turns up outside a lost box stays disputed.
  - If a holder has a say, they're a side of the handover, or it begins after their own release of the item since the conflict.
- **Who has a say.** When a conflict takes an item from its holder, that holder has a say in it. The holder is whoever the record gave it to, even in a dispute, and for a sealed-up item it's whoever held the outermost container when the item turned up.
  - A sealed-up item's holder has a say even if someone merely says that they received it from them, whatever the opening finds, and whoever has the container by then. For a loose item such a receipt is only unmatched, and gives no say.
  - They have none if they took the item out themselves, or had already released it, or a container between, while they held it sealed up. Nobody has one if the item or its container was on its way or missing.
  - The holder of a container that was taken also has a say for whatever comes out of it, even with no opening. Their release of the container counts for what comes out afterwards, and not for what had come out already.

### Corrections

- A request gets the first refusal that applies: not a custodian, an unknown statement, someone else's, an intake, one that's already corrected, and then any fault of the replacement. Its author gets 403 for deciding it, even once it's decided.
- A statement stands until its correction is approved, so a replacement that changes only its note is a repeat. A pending correction can't be taken back, and can still be approved after its author has lost their role.
- Inside a correction, its two statements never change: neither has `struck_by` or `confirmed_by`, and a replacement has `replaces` from the start.
- A replacement that's struck in turn is in neither record, so it links no items and puts none in an inventory. If a sighting is corrected from the vault to the lab and back, the lab's inventory lists neither correction, and the item's timeline lists both.

### Reports

- Reports end with the current second, and a window that's wholly in the future is refused. An exhibit can't leave the court, so it's counted until then.
- An audit's findings cover containers as well as exhibits.
- An inventory has an item as uncertain because of a dispute only while a dispute with a side in that room lasts.
- How an entry in `holders` began is read from the standing record. If the item leaves someone and is back in the same second, their entry goes on, and is still judged by how it began. If that's the entry's first second, the last way that they came by it counts.
