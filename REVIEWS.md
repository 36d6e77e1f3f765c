# Reviews

## 2027-01-08, at beee9d9

Tried on the built server:
- 10,000 courts of arbitrary statements, many with corrections. Nothing panicked. Timelines agreed with shorter windows, inventories, the audit, and the two records posted afresh, and the audit was the same after a kill.
- Up to 20,000 honest courts with shared seconds, posted in any order of people, against their true stories. One failed, which is bug 2.
- Containers reused thousands of times, the edges of the matching window, clock changes, the year 0, odd names, bodies and queries, strangers and missing roles, retries, 16 callers at once, a second server on the same data, and a data file cut short.

Below, everything is in the vault unless it says otherwise, and Ann took in every item, at 08:00 if there are times.

### Bugs

**1. A shared locker stops every audit and inventory.**
- Input: one container, `locker`. Once an hour, Ann takes in a new exhibit and seals it alone in the locker, under a new number. Nine minutes later Bo opens the locker, finding that number, and five minutes after that he hands the exhibit to Di. Nobody posts a handover of the locker itself. Do that 6,000 times, which is 30,000 statements.
- Right answer: each report, with its `two_holders` conflicts, in a few seconds at most. README.md gives 5 seconds for a million statements, and its limits are about deep nests and full boxes, while this box never holds two things. With the locker's handovers posted too, each report takes about 0.3 seconds.
- What happened: after 38 to 64 seconds, 507 `over_memory` for `/audit`, for an audit of one second, for an empty room's inventory and for the first exhibit's timeline. A restart doesn't help. An audit took 2 seconds after 1,000 uses, 8 after 2,000 and 32 after 4,000, and got 507 after 5,000.

**2. Honest handovers are paired wrongly, and unaccounted time is reported as unbroken custody.** It's rare, since it takes a return within one stated time, at least twice running.
- Input: Ann releases the knife to Bo at 09:00. At each of 10:00, 11:00 and 11:30, in this order, Bo receives it from Ann, he releases it to her, she receives it, and she releases it to him again. He receives it at 12:00.
- Right answer: every statement has its other side, so there's no finding. The knife is unaccounted for from 09:00 until 12:00, and then confirmed with Bo. That's what the program says if the knife comes back only at 10:00. See rule 5, and README.md on honest statements of one second.
- What happened: an `unmatched_release`, an `unmatched_receipt` and a `two_holders`. `holders` has Ann from 10:00 until 11:30, and Bo's time is `unconfirmed`. `?at=` 11:15 says `"unbroken":true`, with Ann, though her own last word is that she released it at 11:00. Ninety unaccounted minutes are lost. With just the first two returns, there are the same three findings, and an hour is lost.

**3. An exhibit in a much-used cabinet can't be looked up.**
- Input: 2,000 exhibits, with ids like `CR-2027-00000-A`. Each day for 2,000 days, Ann seals them all in one cabinet and later opens it, finding its seal.
- Right answer: `GET /items/:id` gives the item and its statements. The exhibit's timeline still answers, and README.md's limits give none for this route, which is the only way that a custodian can read an item's statements.
- What happened: 507 `over_memory` for the exhibit and for the cabinet, saying to "ask for less at a time", which the route has no way to do. After 1,000 days both answered.

### For the owner to decide

Each of these was seen. Most follow a rule in NOTES.md, and some were settled before there was a custody form.

1. **One second between two watches marks a line of the form.** Bo dates his receipt 09:00:00, and Ann her release 09:00:01. Two seconds are disputed, so his whole entry isn't `unbroken`, though the ticket says that it is. This is the open question in NOTES.md, and probably its commonest case.
2. **Two people can get an unbroken line for an item that nobody gave them.** Ann seals the knife in a box, Bo hands it to Di in the lab, Ann opens the box, and Di hands it to Bo. His entry is `unbroken`. That's the known fault. Two handovers also clear an item that Ann found missing, or had released to someone else, and one clears an item that Bo merely says he received from her.
3. **A backdated statement erases a broken seal, with no clerk.** Ann seals the knife in a box at 09:00 and hands that to Bo at 10:00. He finds the seal broken at 11:00. She then posts an opening dated 09:30. The mismatch is gone, and the knife is `unbroken`, where a correction would have left it `corrected`.
4. **A second account of an opening only counts in the same second.** Ann opens the box at 10:00:00, finding S1, and Bo says that he opened it at 10:00:01, finding S7. The box is disputed, but the knife that was in it is `unbroken`, with no finding. So it is if he says `"broken"` a minute later.
5. **Receiving an item and carrying it off in the same stated minute is a conflict.** Ann hands Bo the knife at 09:00, and he sights it in the lab at 09:00. It's disputed from then on, with `two_rooms`. It's also a conflict if Ann released a box earlier, and he posts its opening just before its receipt, with the same time.
6. **An empty bag from someone else's stock disputes what goes in it.** Bo seals his knife in a bag that Ann registered, and later opens it. The knife stays disputed through his and others' handovers of it, even after he hands the bag back to her.
7. **A slip in an intake is for good.** An exhibit that's registered as a container is in no audit's totals. One whose intake is dated too late has its true earlier statements refused.
8. **An account named "аnn", with a Cyrillic "а", is accepted beside "ann",** so only the admin's eye tells them apart.
9. **If the data file is cut short after a kill, the server starts without the lost statements.** Cut in half, it had 77 of 200 items, and only logged a torn line. After a clean stop, it refuses to start. That's the store library's way, and README.md says nothing of backups.
