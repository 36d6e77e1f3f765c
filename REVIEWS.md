# Reviews

## 2027-01-08, at beee9d9

Tried on the built server:
- 10,000 courts of arbitrary statements, many with corrections. Nothing panicked. Timelines agreed with shorter windows, inventories, the audit, and the two records posted afresh, and the audit was the same after a kill.
- Up to 20,000 honest courts with shared seconds, posted in any order of people, against their true stories. One failed, which is bug 2.
- Containers reused thousands of times, the edges of the matching window, clock changes, the year 0, odd names, bodies and queries, strangers and missing roles, retries, 16 callers at once, a second server on the same data, and a data file cut short.

Below, everything is in the vault unless it says otherwise, and Ann took in every item, at 08:00 if there are times.

### Bugs

**1. A shared locker stops every audit and inventory.**
- Input: one container, `locker`. Once an hour, Ann takes in a new exhibit and seals it alone in the locker, under a new number. Nine minutes later Bo opens the locker, finding that number, and five minutes after that he hands the exhibit to Di. Nobody posts a handover of the locker itself. Do that 6,000 times, which is 30,000 statements.
- Right answer: each report, with its `two_holders` conflicts, in a few seconds at most. README.md gives 5 seconds for a million statements, and its limits are about deep nests and full boxes, while this box never holds two things. With the locker's handovers posted too, each report takes about 0.3 seconds.
- What happened: after 38 to 64 seconds, 507 `over_memory` for `/audit`, for an audit of one second, for an empty room's inventory and for the first exhibit's timeline. A restart doesn't help. An audit took 2 seconds after 1,000 uses, 8 after 2,000 and 32 after 4,000, and got 507 after 5,000.

**2. Honest handovers are paired wrongly, and unaccounted time is reported as unbroken custody.** It's rare, since it takes a return within one stated time, at least twice running.
- Input: Ann releases the knife to Bo at 09:00. At each of 10:00, 11:00 and 11:30, in this order, Bo receives it from Ann, he releases it to her, she receives it, and she releases it to him again. He receives it at 12:00.
- Right answer: every statement has its other side, so there's no finding. The knife is unaccounted for from 09:00 until 12:00, and then confirmed with Bo. That's what the program says if the knife comes back only at 10:00. See rule 5, and README.md on honest statements of one second.
- What happened: an `unmatched_release`, an `unmatched_receipt` and a `two_holders`. `holders` has Ann from 10:00 until 11:30, and Bo's time is `unconfirmed`. `?at=` 11:15 says `"unbroken":true`, with Ann, though her own last word is that she released it at 11:00. Ninety unaccounted minutes are lost. With just the first two returns, there are the same three findings, and an hour is lost.

**3. An exhibit in a much-used cabinet can't be looked up.**
- Input: 2,000 exhibits, with ids like `CR-2027-00000-A`. Each day for 2,000 days, Ann seals them all in one cabinet and later opens it, finding its seal.
- Right answer: `GET /items/:id` gives the item and its statements. The exhibit's timeline still answers, and README.md's limits give none for this route, which is the only way that a custodian can read an item's statements.
- What happened: 507 `over_memory` for the exhibit and for the cabinet, saying to "ask for less at a time", which the route has no way to do. After 1,000 days both answered.

### For the owner to decide

Each of these was seen. Most follow a rule in NOTES.md, and some were settled before there was a custody form.

1. **One second between two watches marks a line of the form.** Bo dates his receipt 09:00:00, and Ann her release 09:00:01. Two seconds are disputed, so his whole entry isn't `unbroken`, though the ticket says that it is. This is the open question in NOTES.md, and probably its commonest case.
2. **Two people can get an unbroken line for an item that nobody gave them.** Ann seals the knife in a box, Bo hands it to Di in the lab, Ann opens the box, and Di hands it to Bo. His entry is `unbroken`. That's the known fault. Two handovers also clear an item that Ann found missing, or had released to someone else, and one clears an item that Bo merely says he received from her.
3. **A backdated statement erases a broken seal, with no clerk.** Ann seals the knife in a box at 09:00 and hands that to Bo at 10:00. He finds the seal broken at 11:00. She then posts an opening dated 09:30. The mismatch is gone, and the knife is `unbroken`, where a correction would have left it `corrected`.
4. **A second account of an opening only counts in the same second.** Ann opens the box at 10:00:00, finding S1, and Bo says that he opened it at 10:00:01, finding S7. The box is disputed, but the knife that was in it is `unbroken`, with no finding. So it is if he says `"broken"` a minute later.
5. **Receiving an item and carrying it off in the same stated minute is a conflict.** Ann hands Bo the knife at 09:00, and he sights it in the lab at 09:00. It's disputed from then on, with `two_rooms`. It's also a conflict if Ann released a box earlier, and he posts its opening just before its receipt, with the same time.
6. **An empty bag from someone else's stock disputes what goes in it.** Bo seals his knife in a bag that Ann registered, and later opens it. The knife stays disputed through his and others' handovers of it, even after he hands the bag back to her.
7. **A slip in an intake is for good.** An exhibit that's registered as a container is in no audit's totals. One whose intake is dated too late has its true earlier statements refused.
8. **An account named "аnn", with a Cyrillic "а", is accepted beside "ann",** so only the admin's eye tells them apart.
9. **If the data file is cut short after a kill, the server starts without the lost statements.** Cut in half, it had 77 of 200 items, and only logged a torn line. After a clean stop, it refuses to start. That's the store library's way, and README.md says nothing of backups.

## 2027-01-08, at e1a7036

The code is the same as in the review above, so its bugs stand, and I didn't run them again. Tried on the built server:
- 4,000 generated courts of each of five kinds: three thieves who work together, one side of a handover forgotten, watches up to a minute apart, one more statement from an outsider, and `holders` in honest courts with shared seconds. The thieves never got confirmed custody, and a forgotten statement never gave it to the wrong person. The rest gave cases 4 and 5 below, and of their other odd answers, the shortest of each sort followed NOTES.md.
- Years of ordinary use with ordinary slips: reused totes and pouches, and a safe of 500 exhibits that's resealed daily. That gave both bugs.
- Data from the first release, a return to that release, data behind a link, a failed write, kills during writes, and reports while others post. No acknowledged statement was lost.
- Misspelled and repeated fields, a retry of a very long correction after a kill, a changed password, and a second admin.

As above, everything is in the vault unless it says otherwise, and Ann took in every item. I found no wrong answer that the rules forbid. In both bugs, reports stop answering.

### Bugs

**1. Forgotten receipts for a crate with reused pouches stop every audit and inventory.**
- Input: a crate and two pouches. Once an hour, Ann takes in an exhibit, seals it in a pouch, using each by turns, and seals that in the crate. She releases the crate to Bo, who receives it in the lab five minutes later, and opens the crate and the pouch. He seals the empty pouch in the crate and releases that. She receives it in the vault five minutes later, and opens it. Every seal is new, and is found intact. On every eleventh trip, Bo doesn't post his receipt. Do that 24,000 times, which is about 262,000 statements.
- Right answer: each report in a few seconds, and an audit with 2,181 unmatched releases. With no receipt forgotten, each takes under 2 seconds. README.md gives 5 seconds for a million statements, and none of its limits fits, since no container holds more than one thing. Unlike in bug 1 above, nobody contradicts anyone, and 21 of 22 handovers are confirmed.
- What happened: after 34 seconds, 507 `over_memory` for `/audit`, for an empty room's inventory, and for the timeline of the first exhibit, whose own trip had no slip. An audit took 0.7 seconds after 4,000 trips, 3 after 8,000 and 15 after 16,000.

**2. A slow watch on a much-used tote makes reports take minutes, and then time out.**
- Input: one tote. Every 50 minutes, Ann takes in an exhibit, seals it alone in the tote and hands that to Bo. He opens it five minutes later, finding its seal, and hands it back five minutes after that. Bo dates his side of each handover 30 seconds before she dates hers, so every handover is confirmed. Do that 70,000 times, which is 490,000 statements and under seven years.
- Right answer: each report in a few seconds, and an audit with one short `two_holders` for each trip. With the watches alike, each takes 3 or 4 seconds. NOTES.md allows a receipt to be 15 minutes early, and README.md's limits give none for a box that holds one thing.
- What happened: 504 after 120 seconds for `/audit`, for an empty room's inventory and for the first exhibit's timeline. Each took about 3 seconds after 10,000 trips, 12 after 20,000 and 45 after 40,000. The tote needn't hold anything: 80,000 handovers of an empty one, half with an early receipt, took over 40 seconds.

### For the owner to decide

Each of these was seen.

1. **An admin can never be removed.** Start the server with a new `ADMIN_NAME`, and have the new admin put `{"roles":[]}` for the old one. That gets 200, and README.md says that it removes someone's access. But the old admin then gave himself every role, read the audit and took Ann's role away. `GET /people` doesn't show who's an admin.
2. **A corrected slip marks another exhibit's form from then on.** Ann releases the gun to Bo at 09:00, and he posts his receipt for the knife by mistake. Cy approves his correction. The knife then makes four confirmed handovers among Ann, Di and Ed. All of its time is `corrected`, from its intake on, and none of its five entries is `unbroken`. The original record waits for Bo, who never had it, to be a side of a handover.
3. **One forgotten statement marks all that a reused pouch carries afterwards.** Bo receives a crate with no release from Ann, and takes an empty pouch out. It goes back in the crate, by a confirmed handover. A knife that's taken in later travels in the pouch and the crate, by another. It's `unconfirmed` from its sealing on, over a receipt from before its intake. Only handing the pouch over loose would clear it, and README.md says to hand over just the outermost container.
4. **One forgotten receipt can undo two good handovers.** Ann releases the knife at 09:00, and Bo receives it at 09:30 and releases it to her at 09:35. She posts no receipt, and releases it to him again at 09:40. He receives it at 11:00. His 09:30 receipt is paired with her 09:40 release, though he says that he gave it back in between. There are five findings instead of one, and he's `disputed` from 11:00 on.
5. **A timeline can leave out the handover that it rests on.** Ann seals the knife in a bag and hands that to Bo, and he opens it, all dated 09:00. His entry is rightly `unbroken`. But the timeline's `statements`, and `GET /items/knife`, have only her intake and her sealing, and nothing of Bo's.
6. **An inventory can list an item in a room before anyone says that it was there.** Ann seals the knife in a box at 09:00, and Bo receives that in the annex at 15:01, with its seal broken. The annex's inventory for 10:00 has both as `uncertain`, though the dispute is only about the seal.
7. **A holder who names the exhibit instead of its bag disputes her own custody.** Ann seals the knife in a bag at 09:00, and says at 10:00 that she saw the knife in the lab. That's `two_rooms`, and the knife is `disputed` from 09:00 on. README.md says that a sighting is how a holder says that they've moved something, and not that it has to name the outermost container.
8. **A body that's sent to `/approve` is ignored.** `{"approve":false,"reason":"no"}` approves the correction for good, although statements and requests for corrections refuse a field that they don't know.
