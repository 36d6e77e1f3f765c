# Evidence Custody Continuity

A county court has to be able to show where each exhibit was at every moment. This HTTP service keeps that record.

*Custodians* post their own statements of releasing, receiving, sealing, opening and sighting items. The service pairs the two sides of each handover, and follows items into sealed bags and boxes. *Clerks* ask it for an item's timeline or a room's inventory, for any date. *Auditors* ask it for the handovers that don't match, the seals that were wrong, and the time that nobody accounted for.

Statements that contradict each other are both kept, and the time that they affect is never called unbroken custody. Reports are worked out afresh each time, so a statement that arrives late takes its place in all of them.

## A first timeline

Build the service and start it, with no data yet. The two settings make an admin, who gives people their roles.

```bash
stet build
ADMIN_NAME=root ADMIN_PASSWORD='root has a long password' tmp/main
```

Then run this in another shell. It needs bash 4 and curl 7.82, or later.

```bash
declare -A token
sign_in() {
  token[$2]=$(curl -s 127.0.0.1:8080$1 -d "name=$2&password=$2+has+a+long+password" |
    sed 's/.*"token":"\([^"]*\)".*/\1/')
}
as() { curl -s -w '\n' -H "Authorization: Bearer ${token[$1]}" -X $2 "127.0.0.1:8080$3" ${4:+--json "$4"}; }

# People make their own accounts, which can do nothing until the admin gives them roles.
sign_in /login root
for name in ann bo cy; do sign_in /join $name; done
as root PUT /people/ann '{"roles":["custodian"]}'
as root PUT /people/bo '{"roles":["custodian"]}'
as root PUT /people/cy '{"roles":["clerk","auditor"]}'
as cy POST /rooms '{"id":"vault","description":"Basement vault"}'
as cy POST /rooms '{"id":"lab","description":"County lab"}'

# Ann seals a knife in a bag and releases it. Bo receives it 20 minutes later.
as ann POST /items '{"id":"knife","kind":"exhibit","description":"Kitchen knife","room":"vault","at":"2026-03-02T14:00:00Z"}'
as ann POST /items '{"id":"bag","kind":"container","description":"Clear bag","room":"vault","at":"2026-03-02T14:00:00Z"}'
as ann POST /statements '{"type":"seal","item":"bag","seal":"S1","contents":["knife"],"room":"vault","at":"2026-03-02T15:00:00Z"}'
as ann POST /statements '{"type":"release","item":"bag","to":"bo","room":"vault","at":"2026-03-02T16:00:00Z"}'
as bo POST /statements '{"type":"receive","item":"bag","from":"ann","seal":"S1","room":"lab","at":"2026-03-02T16:20:00Z"}'

# Cy asks where the knife was that day.
as cy GET '/items/knife/timeline?date=2026-03-02'
```

The last reply begins like this, though on one line. It goes on with the knife's holders and the statements behind it.

```json
{"item":"knife","unbroken":false,"periods":[
{"from":"2026-03-02T14:00:00Z","until":"2026-03-02T15:00:00Z","status":"confirmed","holder":"ann","room":"vault","containers":[]},
{"from":"2026-03-02T15:00:00Z","until":"2026-03-02T16:00:00Z","status":"confirmed","holder":"ann","room":"vault","containers":["bag"]},
{"from":"2026-03-02T16:00:00Z","until":"2026-03-02T16:20:00Z","status":"unaccounted","released_by":"ann","released_to":"bo","last_seen_in":"vault","containers":["bag"]},
{"from":"2026-03-02T16:20:00Z","until":"2026-03-03T00:00:00Z","status":"confirmed","holder":"bo","room":"lab","containers":["bag"]}],
```

The knife went wherever its bag did. Its custody isn't unbroken, because nobody says that they had it for those 20 minutes. The other two reports tell the same story:

```bash
as cy GET '/rooms/lab/inventory?date=2026-03-02'  # This lists the bag, and the knife in it.
as cy GET '/audit?date=2026-03-02'                # This has "unaccounted":1200, in seconds.
```

## Running it for a court

The service listens on `HOST` and `PORT`, which are 127.0.0.1 and 8080 unless you set them. It keeps its data in the folder that `DATA` names, or else in data/. Set `TIME_ZONE`, as in `America/Chicago`, to say when the court's days begin. Otherwise they're UTC's.

**Back the data up.** If the service is killed and its data file is then cut short, it opens without what was lost, and only its log says so. To make a backup, stop the service with Ctrl-C or SIGTERM, wait for it to exit, and copy the whole folder to another disk, as with `cp -a data BACKUP`. To restore one, start the service with `DATA` naming a copy of it. Whatever was posted or changed after the backup has to be done again.

**To replace the admin,** start the service on the same data with an `ADMIN_NAME` that no account has, and their `ADMIN_PASSWORD`. Every earlier admin then gets 403 for listing people and setting roles, for good, even with a token from before. They keep their account, statements and roles, so have the new admin put `{"roles":[]}` for them to end their access. A start with no `ADMIN_NAME`, or with an existing account's, changes nothing.

## Routes

| Route | Who | What |
|-|-|-|
| `POST /join`, `/login` | anyone | Take `name` and `password`, and return a bearer `token` |
| `POST /logout`, `/password` | any account | The second takes `password` and `new_password` |
| `PUT /people/:name`, `GET /people` | admin | Set and list `roles`. An empty list removes someone's access |
| `POST /rooms` | clerk | Registers a room |
| `POST /items` | custodian | Registers an `exhibit` or a `container`, with the caller as its first holder |
| `POST /statements` | custodian | See below |
| `POST /corrections` | custodian | Asks to withdraw or replace one of their own statements |
| `POST /corrections/:id/approve`, `/reject` | clerk | Decides someone else's correction, once |
| `GET /corrections` | any role | The `corrections`, oldest first. It takes only `?state=`, which is `pending`, `approved` or `rejected` |
| `GET /rooms`, `/items/:id` | any role | The rooms, or an item with every statement that names it |
| `GET /items/:id/timeline` | clerk, auditor | Its `periods`, whether custody was `unbroken` in all of them, and its `holders` |
| `GET /rooms/:id/inventory` | clerk, auditor | The `items` held there, and `uncertain` ones, which were last seen there or which one side of a dispute puts there |
| `GET /audit` | auditor | `unmatched_handovers`, `seal_mismatches`, `conflicts`, and the exhibits' `seconds` in each status |

The last three take `?date=2026-03-02`, `?at=TIME`, or either or both of `from` and `until`. Without those, an inventory is for now and the others are for all time. Any other query parameter gets 400, with its name in `field`. Times are RFC 3339. A report's findings cite statements by id, and its `statements` has each in full. The two sides of a confirmed handover point to each other by `confirmed_by`. To retry a write safely, send an `Idempotency-Key` header.

## Statements

Each has a `type`, an `item`, a `room`, the time `at` which it happened, and optionally a `note`.

| Type | Also has | Means |
|-|-|-|
| `release` | `to` | I gave it to this person |
| `receive` | `from` | I got it from this person |
| `seal` | `seal`, `contents` | I put these items or containers in it, under this seal number |
| `open` | `seal`, and optionally `missing` | I found this seal number, or `"broken"`, and took everything out. The `missing` items weren't in it |
| `sight` | | I saw it here. This is also how its holder says that they've moved it |

A container's release, receipt or sighting may also give the `seal` that was found. Hand over just the outermost container, and its contents follow.

**A sighting that moves something has to name the outermost container.** If Ann seals a knife in a box in the vault, and then sights the knife in the lab, that's a `two_rooms` conflict, and the knife stays in the vault. If she sights the box there, both move.

Each item that an opening lists as `missing` gets a conflict. If the record has it directly inside that container, it's unaccounted for from the opening, with all that's in it. Otherwise it stays where it is, disputed.

Within one second, each person's statements apply in the order that they posted them, so if they agree in that order, it doesn't matter who posted first. A receipt applies as soon as its release does, even ahead of its author's earlier statements. Where no order keeps everyone's own and nothing can go next, the handover that was posted first does. Statements wait for each other only if they're about the same item, or about items that are sealed together as the second begins or during it.

## Corrections

A custodian asks with `statement` (an id), a `reason` of 1 to 2,000 bytes, and optionally a `replacement`, which is a whole statement about any item and is checked as a posted one is. Without one, it's a withdrawal. The correction has its `id`, `author`, `reason`, `recorded_at` and `state`, both statements in full, and later `decided_by` and `decided_at`.

An unknown statement gets 404, as does a replacement that hasn't been approved. Someone else's gets 403, an intake 422, and one with a pending or approved correction 409. A second decision gets 409. So does approving a replacement that has come to repeat a standing statement, and that correction stays pending.

**`/approve` and `/reject` ignore any body,** so posting `{"approve":false}` to `/approve` approves the correction, for good.

Only approval has any effect. It strikes the statement, and there are then two records:

- The **original** record has every statement that was posted directly, struck or not, and no replacements.
- The **standing** record drops struck statements, and has each approved replacement in its statement's place in the order of posting.

Reports come from the standing record. But a second is `confirmed` only if the original record confirms it too, with the same holder, room and containers. `GET /items/:id` keeps each struck statement, with `struck_by`. An approved replacement appears wherever a statement would, with `replaces`.

**After a receipt for the wrong exhibit is corrected, that exhibit can stay `corrected`** until whoever slipped is a side of a handover of it. The original record still gives them a say, so other people's handovers don't clear it.

**A report's `corrections` are the approved ones that name an item which either record puts in the report, or an item linked to one,** oldest first. A correction names the items of both its statements. Items are linked by any chain of sealings and openings in either record, whatever their dates. A timeline has its own item and an audit has every item, if they had been taken in before the window's end. An inventory has those under `items` and `uncertain`.

## What reports say

| A period's status | Means |
|-|-|
| `confirmed` | Someone held it, and nothing puts that in doubt. Only this is unbroken custody |
| `unconfirmed` | Someone says that they held it, but a handover lacks its other side |
| `disputed` | Statements about it, or about a container that it was in, contradict each other |
| `unaccounted` | It was released or found missing, and nobody says that they had it |
| `corrected` | The standing record confirms it, but the original doesn't, or has another holder, room or containers |

| A finding's problem | Means |
|-|-|
| `unmatched_release`, `unmatched_receipt` | One side of a handover has no match |
| `seal_mismatch` | The seal that was found isn't the one on record |
| `two_holders` | Someone is said to have had an item that the record gives to someone else |
| `two_rooms` | An item is said to be in a room other than the one on record |
| `sealed_inside` | Someone is said to have handled an item while it was sealed in a container |
| `missing_item` | An opening says that an item wasn't in the container |

**A doubt on a reused pouch marks all that it carries, until the pouch is handed over loose.** Say that the pouch came out of a box whose receipt had no release. Whatever is sealed in it later is `unconfirmed` too, and handing over a box with the pouch inside doesn't end that.

NOTES.md says when statements match, and how long a finding affects an item.

## Holders

A timeline's `holders` are the lines of a custody form, oldest first. There's one entry for each stretch of time in which the same person held the item, loose or in a container, with `holder`, `from`, `until` and `unbroken`. Containers have the list too.

- A change of room or of containers doesn't begin a new entry. Unaccounted time is in no entry, and someone who gets the item back later has a new one.
- **Someone who receives the item and passes it on in the same second has no period, and so no entry.**
- An entry is `unbroken` if that person came by the item properly, and all of its periods are `confirmed`. Properly means by its intake, or by a confirmed handover of it or of a container that it was in.
- The window cuts entries short. How the person came by the item counts even if that was before the window, but periods outside it don't. If nobody held the item during the window, the list is empty.

## What's proved, and what's only tested

*Proved* means that Stet's prover has checked the program's logic for every possible input. *Only tested* means that the program gave the right answers on examples, many of them generated, so a rare case could still be wrong. Neither says that a custodian told the truth. The rule numbers are those in NOTES.md, and what's said of handovers, containers and findings is about the standing record. An item is *in doubt* for as long as a finding affects it.

Two things are only tested throughout. One is that a request gets an answer at all, within its time and memory. The other is that each report is given all the statements that bear on it, so that separate reports agree (rule 9).

**Handovers (rules 1 and 14).** It's proved that a handover is confirmed only when two different people name each other and the same item, at times and in rooms that fit. No statement confirms two handovers. A release or a receipt with no other side is always a finding, and the item's custody isn't unbroken again before a later confirmed handover.

It's only tested that statements which match do get paired, that the right ones are when an item makes the same trip twice, and that unbroken custody never passes to someone else without such a pair. A wrong pair could hide unaccounted time, so rule 14 is only tested.

**Containers (rule 2).** It's proved that a sealing leaves just what it lists in the container, and that an opening leaves nothing. The opener then has what was directly inside, except for what they say is missing. Handing over or sighting a box never changes what's in it. A timeline always gives a sealed-up item the room and the holder of its outermost container.

It's only tested that each statement is applied once and in the right order, and that honest statements of the same second raise no finding.

**Conflicts (rules 3, 4, 7 and 8).** These are proved:
- It's a conflict when someone releases, seals or opens an item that the record has sealed up, missing, or with or on its way to someone else. So is receiving an item from someone who, by the record, couldn't have given it.
- Each item that an opening lists as missing is a conflict, and its custody isn't unbroken again before a later confirmed handover.
- A finding breaks its item's custody from the earliest statement that it cites, and the timeline for that time shows all the statements that it cites. That lasts at least until a later confirmed handover of the item. The one exception is a receipt that's dated before its release, which is disputed only through the second of the release.
- If a conflict takes an item from its holder, loose or sealed up, other people can't clear that item by handing it between them, until the holder releases it. This doesn't protect an item that was missing or already released, or in a container that was.
- When the service checks a handover against a doubt, it ends the doubt just if the handover began after the finding's statements, and the doubt isn't waiting for a container to be opened or for a holder. That ends no other item's doubts.
- A period is `confirmed` only if someone holds the item, and there's no doubt about it or about any container around it. A timeline is `unbroken` just if it covers some time and all of that is confirmed.

These are only tested:
- The service finds every other conflict, such as a wrong room or seal, and cites the right earlier statements. So it's only tested that a missing item's dispute reaches back to its sealing.
- A container's doubts stay with what's taken out of it, and wait for its holder when they should. So rule 7 is only tested for what comes out of a container that was taken from its holder.
- A doubt ends as soon as it should, because no handover and no release by its holder is overlooked.
- The service knows which sealed-up items their holder has already released.

**Time and totals (rules 5 and 9).** It's proved that a timeline has no gap or overlap from the item's first move on, and that an audit's totals are those of the exhibits' timelines, with each second counted once. An inventory lists an item just if its timeline has it held in that room. It calls one uncertain just if it was last seen there while nobody held it, or a dispute puts it there.

It's only tested that a timeline begins at the intake, that the dates in a request are read rightly, and that exhibits are told from containers. The same goes for an audit's lists, an inventory's periods and findings, and a long report's agreeing with shorter ones.

**Holders (rules 4, 11 and 12).** It's proved that the entries are in order, never overlap, and name the same holder as the timeline's periods at every moment. An entry that's called `unbroken` has only confirmed time in it.

It's only tested that the service knows whether each person came by the item properly, and that an entry is called `unbroken` whenever it should be.

**Corrections (rules 10 and 11).** It's proved that only a statement's author can ask to correct it, that any replacement is in their name, and that an intake can't be corrected. A correction is never removed, and is decided only once, by a clerk with another name. A statement is marked as struck, and its replacement can be looked up, only after an approval. A second stays `confirmed` just if both records confirm it, with the same holder, room and containers.

It's only tested that the two records are put together rightly, that a report lists the right corrections, that a struck statement is still shown, and that a bad request gets the right refusal.

**Stored data (rules 3, 6 and 13).** It's proved that no request changes or removes a statement, and that each is made by a custodian, in their own name, about items that had been taken in. Only an admin gives out roles, only a clerk adds a room, and only a custodian adds an item. No room or item is ever changed, and no person is renamed or forgotten. These rules, and those on who asks for and decides a correction, are also checked on every write. Their proofs trust Stet's libraries to store the data and to say who is signed in.

It's only tested that a valid statement is accepted, that a repeat is refused, and that each item has one intake. The same goes for who may read each report, a new admin's replacing the earlier ones (rule 13), and an accepted statement's surviving a crash or a failed write.

## Limits

An inventory or an audit replays all of the court's statements, and isn't paged. With a million statements, one took about 5 seconds, and the server used 1.5 GB of memory. A report may use 120 seconds and 2 GiB, and gets 504 or 507 beyond that.

`GET /items/:id` has less memory, and can't be asked for a part of its answer. It gets 507 for an exhibit in a cabinet of 2,000 that was resealed 2,000 times. That exhibit's timeline still answers, but took 14 seconds or more.

Items that a correction is linked to are replayed twice. When sealings linked all of a million statements to one, a report took about 15 seconds. Corrections aren't paged either. With 100,000 of them among 200,000 statements, listing them took 2 seconds, and a report 5.

Findings that are alike are shared by all that was in their box. After 20,000 sightings of the cut seal of a box that held 5,000 exhibits, each report took about 0.2 seconds. Slips with a reused container cost little more than its trips do. After 70,000 trips of a tote with a slow watch on each, a report took 1 or 2 seconds. The cost does grow with the number of people whom a container is taken from: replaying 20,000 uses of a locker that 50 people shared with no handovers took about 2 seconds, against 0.3 for two people. These cost far more:

- **Nesting thousands deep.** With boxes nested 2,300 deep, an audit of all time took 84 seconds, so a little deeper it runs out of time. After 20,000 moves of such a nest by one holder, the innermost box's timeline for one second took 1.3 seconds, since its entry is traced back to where it began.
- **Thousands of unlike findings about one full box.** When a box of 5,000 was sealed into 3,000 different crates, which were then found broken, latest first, the replay took 7 seconds and over a gigabyte.
- **A full box that moves thousands of times,** since each move is a period for each thing in it. With 5,000 exhibits and 20,000 moves, an audit of that time took 15 seconds. An inventory of those rooms lists every period, so it has to be asked for in short windows.

## Changing the program

The routes and the stored data are in src/. The rules of custody are in src/custody/, where replay.stet is the place to start. Tests of the whole server are in src/scenes/ and src/main.tests. Before a change lands, run `stet prove --thorough` and `stet test --thorough --scripts`. The scripts in slow/ try larger courts, and are run by hand.

`stet prove --list-claims` prints exactly what's proved. The claims share a few short helpers with the code, which are only tested: `Span.has`, `Span.overlaps`, `Statement.contents`, `Statement.listed`, `Problem.is_dispute`, `Doubts.about`, `Entry.slot`, `Correction.stage`, `State.had_items`, `Sealings.undoing_of`, `Replay.is_handover`, `Replay.last_release`, `Replay.time` and `Replay.turn`.
