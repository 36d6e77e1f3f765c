# Notes

## Open questions

- **Does the holder of a sealed box get a say when someone merely says that they received one of its items from her?** For a loose item she doesn't, since such a receipt is just unmatched. For a sealed-up one it's a conflict, and the ticket gives her a say whenever an item turns up outside her container. Here she has it, which is the safer reading.

## Rules that must always hold

1. A handover is confirmed only by matching statements from two different people.
2. Moving a box moves exactly the items that are inside it at that time.
3. Conflicting statements both remain visible. No statement is ever changed or removed.
4. A period that a conflict affects is never reported as unbroken custody.
5. Every second of an exhibit's time at the court is counted once, so no unaccounted time is hidden or counted twice.
6. Nobody can make a statement in someone else's name.
7. Others' handovers never clear an item that was taken from a holder who hasn't released it, loose or sealed up.
8. An item is never confirmed between its sealing and an opening that finds it missing, nor afterwards until a confirmed handover.
9. A timeline, an inventory and an audit agree about every second.
10. A statement is struck only at its author's request, with a different person's approval as clerk. It stays visible as it was posted, and no decision is ever changed.
11. No second is reported as unbroken custody unless the original and the standing record both confirm it, with the same holder, room and containers.
12. A timeline's `holders` never overlap, and agree with its periods about who held the item in every second.
13. A replaced admin can never again change anyone's roles.
14. Where everyone's statements are true and complete, no unaccounted time is reported as custody.

## Other rules

- A statement is refused if it's dated in the future or before its item's intake, names something unregistered, or repeats a standing one of its author's, even with another note or with its list in another order. It's never refused for contradicting another.
- There's no deadline for posting. So a backdated statement can explain away a finding, as when a holder adds that they had moved the item. Each statement shows its `recorded_at`.
- An exhibit can't leave the court.
- A statement stands until its correction is approved, so a replacement that changes only its note is a repeat.
- A request for a correction gets the first refusal that applies: not a custodian, an unknown statement, someone else's, an intake, one that's already corrected, and then any fault of the replacement. Its author gets 403 for deciding it, even once it's decided.
- A pending correction can't be taken back, and can still be approved after its author has lost their role.
- Inside a correction, its two statements never change: neither has `struck_by` or `confirmed_by`, and a replacement has `replaces` from the start.
- A replacement that's struck in turn is in neither record, so it links no items.
- An inventory leaves out a correction if only a replacement that was struck in turn had put its item in that room. So if a sighting is corrected from the vault to the lab and back, the lab's inventory lists neither correction, and the item's timeline lists both.
- Stated times are rounded down to the second. README.md gives the order within a second. Statements with different times are never reordered, so a slow watch can cause a conflict.
- A sighting of a `"broken"` seal goes before someone else's sealing of that container in the same second, if its author's own order allows that, and unless only others open it then. In that case it's a seal mismatch, unless it was posted before the sealing.
- A release and a receipt match if they name the same item and each other, and the receipt is dated from 15 minutes before the release to 24 hours after it. They name the same room, unless the receipt is later. There's no grace period: even in a confirmed handover, a gap between the two times is unaccounted and an overlap is disputed.
- Among one item's releases and receipts from one person to another, only neighbors in time are paired, and the closest go first. Within a second they're ordered by room, so a statement about the wrong room may keep two others apart. If an item makes the same trip again within a second, each side's statements are paired in the order of posting.
- If an item arrives, goes back and is sent again within a second, that receipt ends the earlier trip, and the item is on its way again. That's so if nobody had handled it since it was sent and the receiver posted the receipt before giving it up, or if there's a receipt to spare on that occasion or the next.
- An early receipt confirms nothing if the giver says that they received the item, or a container that it had just gone into, between that receipt and their release.
- If anyone releases, receives, seals or opens an item between a confirmed release and its later receipt, that's a conflict from the release on.
- A finding affects an item from the earliest statement that it cites. For a conflict that's usually the holder's last word, and for a seal mismatch it's the sealing.
- A doubt ends at the item's next confirmed handover, so its holder can't end one just by saying that all is well. But a handover doesn't end a doubt that it raises itself, nor a seal mismatch on a container that's still sealed, nor a conflict with a sealing whose container hasn't been opened or sealed again since. The dispute over an early receipt ends by itself, after the second of the release.
- If a `two_holders` conflict takes an item from its holder, only a handover that this holder is a side of can end it, or one that begins after their own later release of it. The holder is whoever the record gave it to, even in a dispute. An unmatched receipt from the holder is no such conflict, so anyone's next confirmed handover ends it.
- The same goes for whatever comes out of a container that was taken that way, even with no opening. The holder's release of the container counts for what comes out of it afterwards, and not for what had come out already.
- A container's doubts affect what's in it, and stay with whatever is taken out, even if they only come to light after the opening. Handing over a container doesn't end its contents' own doubts.
- In a conflict, the timeline follows the latest person who says that they received, sealed or opened the item. Someone else's sighting or unmatched release doesn't take it from its holder. Nor does opening a container that it has already turned up outside, which is one more conflict if the seal was intact, even if the opening lists it as missing.
- An item that turns up outside its sealed box can't be cleared until someone says that they opened that box, so if the box is lost, it stays disputed. The rest of the box isn't in doubt.
- If someone held the outermost container when the item turned up, they have the same say as for a loose item, whatever the opening finds and whoever has the container by then. They have none if they took the item out themselves, or if they had already released it, or a container between, while they held it sealed up. Nobody has a say if the container was on its way or missing.
- A seal number may be used again, on the same container or another, with no finding.
- Finding a seal intact after it came off is a seal mismatch from that sealing on, so it disputes all that has come out since. That includes reading the number off a cut seal, instead of saying `"broken"`. But a sighting may give the number of any seal that was on during its second.
- In the second of an opening, another opening or a wrong seal number is a seal mismatch from the sealing on, whoever posts first. So is someone else's sighting of a broken seal.
- If all the sides of a conflict about a container are in the second of its opening, it affects what came out. An early receipt's dispute doesn't, if the opening came first.
- Sealing a container that's already sealed is a seal mismatch. To add or remove an item, open the container and seal it again.
- A `missing_item` cites the opening and the statement that last placed the item. If the container had already been opened, it also cites the last sealing, if that listed the item and the opening raises no seal mismatch with it. Otherwise rule 8 wouldn't hold.
- A missing item is treated as one released to nobody, so whoever next releases, receives, seals or opens it raises a `two_holders` conflict, even the opener.
- A released item stays unaccounted for even if it's sighted or disputed. A sighting only changes where it was last seen.
- An entry in `holders` is `unbroken` just if it began with the item's intake, or a confirmed handover of it or of a container that it was then in, and all of its periods are `confirmed`. How it began is read from the standing record, even before the window, and has no field of its own. Only its periods in the window count.
- If an item leaves someone and is back in the same second, their entry goes on, and is still judged by how it began. If that's the entry's first second, the last way that they came by it counts.
- An inventory has an item as uncertain because of a dispute only while a dispute with a side in that room lasts.
- An audit's totals count exhibits, and not containers. Its findings cover both.
- Reports end with the current second, and a window that's wholly in the future is refused.
- Several admins whom an earlier release added all stay until a start adds a new one.
- Before giving out roles, the admin has to check that two accounts are two people, and watch for a name that only looks like another, as with a Cyrillic "а". A forgotten password can't be reset, since whoever reset it could then speak for that person.
- Ids of items and rooms, and seal numbers, are 1 to 64 letters, digits, hyphens or underscores, and their case matters. A description may have 1,000 bytes, a note 2,000, and a request 64 KiB.
