# Evidence Custody Continuity

An HTTP service that shows where each of a court's exhibits was at every moment. Custodians post their own statements. The service pairs the two sides of each handover, follows items into sealed containers, and totals the time that nobody accounted for. Reports are worked out afresh each time, so a statement that arrives late takes its place in all of them.

## Running it

    stet build
    ADMIN_NAME=root ADMIN_PASSWORD='root has a long password' TIME_ZONE=America/Chicago tmp/main

It listens on `HOST` and `PORT` (127.0.0.1:8080), and keeps its data in `DATA` (data/). `TIME_ZONE` (UTC) says when the court's days begin. In another shell:

```bash
declare -A token
sign_in() {
  token[$2]=$(curl -s 127.0.0.1:8080$1 -d "name=$2&password=$2+has+a+long+password" |
    sed 's/.*"token":"\([^"]*\)".*/\1/')
}
as() { curl -s -w '\n' -H "Authorization: Bearer ${token[$1]}" -X $2 "127.0.0.1:8080$3" ${4:+--json "$4"}; }

# People make their own accounts, which can do nothing until the admin gives them roles.
sign_in /login root
for name in ann bo cy; do sign_in /join $name; done
as root PUT /people/ann '{"roles":["custodian"]}'
as root PUT /people/bo '{"roles":["custodian"]}'
as root PUT /people/cy '{"roles":["clerk","auditor"]}'
as cy POST /rooms '{"id":"vault","description":"Basement vault"}'
as cy POST /rooms '{"id":"lab","description":"County lab"}'

# Ann seals a knife in a bag and releases it. Bo receives it 20 minutes later.
as ann POST /items '{"id":"knife","kind":"exhibit","description":"Kitchen knife","room":"vault","at":"2026-03-02T14:00:00Z"}'
as ann POST /items '{"id":"bag","kind":"container","description":"Clear bag","room":"vault","at":"2026-03-02T14:00:00Z"}'
as ann POST /statements '{"type":"seal","item":"bag","seal":"S1","contents":["knife"],"room":"vault","at":"2026-03-02T15:00:00Z"}'
as ann POST /statements '{"type":"release","item":"bag","to":"bo","room":"vault","at":"2026-03-02T16:00:00Z"}'
as bo POST /statements '{"type":"receive","item":"bag","from":"ann","seal":"S1","room":"lab","at":"2026-03-02T16:20:00Z"}'

as cy GET /items/knife/timeline                   # "unbroken":false
as cy GET '/rooms/lab/inventory?date=2026-03-02'  # the bag, and the knife in it
as cy GET /audit                                  # "unaccounted":1200
```

**To replace the admin,** start the service on the same data with an `ADMIN_NAME` that no account has, and their `ADMIN_PASSWORD`. Every earlier admin then gets 403 for listing people and setting roles, for good, even with a token from before. They keep their account, statements and roles, so have the new admin put `{"roles":[]}` for them to end their access. A start with no `ADMIN_NAME`, or with an existing account's, changes nothing.

## Routes

| Route | Who | What |
|-|-|-|
| `POST /join`, `/login` | anyone | Take `name` and `password`, and return a bearer `token` |
| `POST /logout`, `/password` | any account | The second takes `password` and `new_password` |
| `PUT /people/:name`, `GET /people` | admin | Set and list `roles`. An empty list removes someone's access |
| `POST /rooms` | clerk | Registers a room |
| `POST /items` | custodian | Registers an `exhibit` or a `container`, with the caller as its first holder |
| `POST /statements` | custodian | See below |
| `POST /corrections` | custodian | Asks to withdraw or replace one of their own statements |
| `POST /corrections/:id/approve`, `/reject` | clerk | Decides someone else's correction, once |
| `GET /corrections` | any role | The `corrections`, oldest first. It takes only `?state=`, which is `pending`, `approved` or `rejected` |
| `GET /rooms`, `/items/:id` | any role | The rooms, or an item with every statement that names it |
| `GET /items/:id/timeline` | clerk, auditor | Its `periods`, whether custody was `unbroken` in all of them, and its `holders` |
| `GET /rooms/:id/inventory` | clerk, auditor | The `items` held there, and `uncertain` ones, which were last seen there or which one side of a dispute puts there |
| `GET /audit` | auditor | `unmatched_handovers`, `seal_mismatches`, `conflicts`, and the exhibits' `seconds` in each status |

The last three take `?date=2026-03-02`, `?at=TIME`, or either or both of `from` and `until`. Without those, an inventory is for now and the others are for all time. Any other query parameter gets 400, with its name in `field`. Times are RFC 3339. A report's findings cite statements by id, and its `statements` has each in full. The two sides of a confirmed handover point to each other by `confirmed_by`. To retry a write safely, send an `Idempotency-Key` header.

## Statements

Each has a `type`, an `item`, a `room`, the time `at` which it happened, and optionally a `note`.

| Type | Also has | Means |
|-|-|-|
| `release` | `to` | I gave it to this person |
| `receive` | `from` | I got it from this person |
| `seal` | `seal`, `contents` | I put these items or containers in it, under this seal number |
| `open` | `seal`, and optionally `missing` | I found this seal number, or `"broken"`, and took everything out. The `missing` items weren't in it |
| `sight` | | I saw it here. This is also how its holder says that they've moved it |

A container's release, receipt or sighting may also give the `seal` that was found. Hand over just the outermost container, and its contents follow.

Each item that an opening lists as `missing` gets a conflict. If the record has it directly inside that container, it's unaccounted for from the opening, with all that's in it. Otherwise it stays where it is, disputed.

Within one second, each person's statements apply in the order that they posted them, so if they agree in that order, it doesn't matter who posted first. A receipt applies as soon as its release does, even ahead of its author's earlier statements. Where no order keeps everyone's own and nothing can go next, the handover that was posted first does. Statements wait for each other only if they're about the same item, or about items that are sealed together as the second begins or during it.

## Corrections

A custodian asks with `statement` (an id), a `reason` of 1 to 2,000 bytes, and optionally a `replacement`, which is a whole statement about any item and is checked as a posted one is. Without one, it's a withdrawal. The correction has its `id`, `author`, `reason`, `recorded_at` and `state`, both statements in full, and later `decided_by` and `decided_at`.

An unknown statement gets 404, as does a replacement that hasn't been approved. Someone else's gets 403, an intake 422, and one with a pending or approved correction 409. A second decision gets 409. So does approving a replacement that has come to repeat a standing statement, and that correction stays pending.

Only approval has any effect. It strikes the statement, and there are then two records:

- The **original** record has every statement that was posted directly, struck or not, and no replacements.
- The **standing** record drops struck statements, and has each approved replacement in its statement's place in the order of posting.

Reports come from the standing record. But a second is `confirmed` only if the original record confirms it too, with the same holder, room and containers. `GET /items/:id` keeps each struck statement, with `struck_by`. An approved replacement appears wherever a statement would, with `replaces`.

**A report's `corrections` are the approved ones that name an item which either record puts in the report, or an item linked to one,** oldest first. A correction names the items of both its statements. Items are linked by any chain of sealings and openings in either record, whatever their dates. A timeline has its own item and an audit has every item, if they had been taken in before the window's end. An inventory has those under `items` and `uncertain`.

## What reports say

| A period's status | Means |
|-|-|
| `confirmed` | Someone held it, and nothing puts that in doubt. Only this is unbroken custody |
| `unconfirmed` | Someone says that they held it, but a handover lacks its other side |
| `disputed` | Statements about it, or about a container that it was in, contradict each other |
| `unaccounted` | It was released or found missing, and nobody says that they had it |
| `corrected` | The standing record confirms it, but the original doesn't, or has another holder, room or containers |

| A finding's problem | Means |
|-|-|
| `unmatched_release`, `unmatched_receipt` | One side of a handover has no match |
| `seal_mismatch` | The seal that was found isn't the one on record |
| `two_holders` | Someone is said to have had an item that the record gives to someone else |
| `two_rooms` | An item is said to be in a room other than the one on record |
| `sealed_inside` | Someone is said to have handled an item while it was sealed in a container |
| `missing_item` | An opening says that an item wasn't in the container |

NOTES.md says when statements match, and how long a finding affects an item.

## Holders

A timeline's `holders` are the lines of a custody form, oldest first. There's one entry for each stretch of time in which the same person held the item, loose or in a container, with `holder`, `from`, `until` and `unbroken`. Containers have the list too.

- A change of room or of containers doesn't begin a new entry. Unaccounted time is in no entry, and someone who gets the item back later has a new one.
- **Someone who receives the item and passes it on in the same second has no period, and so no entry.**
- An entry is `unbroken` if that person came by the item properly, and all of its periods are `confirmed`. Properly means by its intake, or by a confirmed handover of it or of a container that it was in.
- The window cuts entries short. How the person came by the item counts even if that was before the window, but periods outside it don't. If nobody held the item during the window, the list is empty.

## What's proved, and what's only tested

The rules are numbered as in NOTES.md. What's said of pairs, findings and whereabouts is about the standing record. An item is *in doubt* for as long as a finding affects it.

Two gaps apply throughout:
- The proofs are about the answers that are given. That a request gets one, without a panic and within its time and memory, is only tested.
- Each report is proved from the statements that it's given. That it's given all those that bear on it, and so that separate reports agree (rule 9), is only tested.

**Handovers (rules 1 and 14)**
- Proved: statements are paired only if they're a release and a receipt of the same item, by two different people who name each other, within the limits on time and room. No statement is in two pairs, and every release or receipt that's in none is a finding. After such a statement, its item's timeline is `unbroken` only from a later confirmed handover on.
- Only tested: that matching statements do get paired, that the right ones are when an item makes the same trip twice, and that unbroken custody never passes to someone else without such a pair. A wrong pair can hide unaccounted time, so rule 14 rests on generated honest courts, every second of which has to be reported as it really was.

**Boxes (rule 2)**
- Proved of each statement as it's applied: a sealing leaves just what it lists in its container, and an opening leaves nothing. The opener then holds what was directly inside, except that nobody holds what they list as missing. Otherwise an item leaves its container only if a statement handles it by name, so handing over or sighting a box changes nothing that's in it.
- Proved of timelines: at every moment an item has the containers that those moves gave it, and the room and holder of the outermost.
- Only tested: that each statement is applied once and in the right order, so that a timeline begins at its item's intake and honest statements of one second raise no finding. Each move is checked at run time to be no earlier than its item's last.

**Conflicts (rules 3, 4, 7 and 8)**
- Proved: a release, sealing or opening is a conflict if its item was sealed up or missing, or was held by or released to someone else. So is a receipt, unless it names as giver the item's holder or the person it was released to, or that giver had released it to the receiver. A receipt that names the holder is no conflict even if they posted no release. It's just unmatched.
- Proved: each item that an opening lists as missing is a conflict, and from then on its timeline is `unbroken` only after a later confirmed handover. That the dispute reaches back to its sealing is only tested.
- Proved: a finding puts its item in doubt from the earliest statement that it cites, at least until a confirmed handover of that item which began after all of them. The one exception is an early receipt's dispute, which lasts through the second of the release. The item's timeline for any of that time isn't `unbroken`, and has each statement that the finding cites.
- Proved: if a conflict takes an item from whoever holds it, loose or sealed up at any depth, a handover ends the doubt only if that holder is a side of it, or has released the item since the conflict. This doesn't cover an item that was missing or already released, or in a container that was. Two other people can clear that one, once any box that it was in has been opened. Which sealed-up items count as already released is only tested.
- Proved: but for an early receipt's, a finding's doubt about its own item ends at the first of that item's confirmed handovers that began after it, and at which it isn't waiting for a container to be opened or for a holder. A handover ends the doubts that came from a container by the same rule, and leaves every other item's. It's checked at run time that each handover is a confirmed one of that item. That every confirmed handover is taken into account, in order, and that a holder's release is always noticed, is only tested.
- Proved: at every moment, a period's status follows from whether anyone holds the item, and from the doubts about it and its containers. A confirmed one may become `corrected`, as below. A timeline is `unbroken` just if it has some time in it, someone held the item with no such doubt for all of that, and none of it is corrected.
- Only tested: finding every other conflict, such as those over rooms and seals, and which earlier statements a conflict cites. So are passing a container's doubts on to what's taken out, which of those still wait for its holder, and entering them in the ledger, against a plain model that follows each finding alone. Rule 7 rests on those for what comes out of a taken container. Generated courts tell two stories at once, and no confirmed period may contradict either of them about a room, a holder, a container's contents or a missing item.

**Time and totals (rules 5 and 9)**
- Proved: a timeline's periods cover all the time that was asked about since the item's first move, with no gap or overlap. An audit's totals are those of the exhibits' timelines, and count each of their seconds once.
- Proved: an inventory has an item under `items` just if its timeline has it held in that room during the window. It has one under `uncertain` just if it was released or missing and last seen there, or was elsewhere during a dispute that has a side there.
- Only tested: reading the window from a request and refusing other parameters, telling exhibits from containers, an audit's lists, and the periods and findings in an inventory. So is that each of the three reports agrees with the reports on the parts of its window.

**Holders (rules 4, 11 and 12)**
- Proved: a timeline's entries are in order, none is empty or overlaps another, and two that meet have different holders. At every moment, an entry names a person just if a period has them as its holder. All the time in an `unbroken` entry is in `confirmed` periods.
- Only tested: how an entry began, including before the window, and that one which began properly and has only confirmed time is `unbroken`.

**Corrections (rules 10 and 11)**
- Proved for every route, and also checked on every write: a correction is asked for only by the custodian who made its statement, and never of an intake. Its replacement is in that custodian's name. It starts out pending, is never removed, and changes only once, when a clerk of another name decides it. These proofs rest on the same libraries as those under Stored data.
- Proved: a statement is looked up as struck only if a correction of it was approved, and a replacement is found only once it's approved.
- Proved: where the standing record confirms a second, a timeline has it `confirmed` just if the original record that it's given confirms it too, with the same holder, room and containers, and otherwise `corrected`. Inventories and audits are made of those timelines, so the proofs under Time and totals cover corrected time.
- Only tested: building the two records, against a plain model that replays both in full. The service replays the original only for items that a correction is linked to, and takes any other item's two records to be the same. Also only tested are which corrections a report lists, the refusals, and that a struck statement is shown.

**Stored data (rules 3, 6 and 13)**
- Proved for every route, and also checked on every write: no statement is changed or removed, and each is made by a custodian, in the name that's stored for their account. It names only items that had been taken in by then. Only an admin appoints people, and nobody is renamed or forgotten. Only a clerk adds a room and only a custodian an item, and neither is ever changed. These proofs take the store library's word for what it does, and start from the account that the sign-in library names.
- Only tested: that a valid statement is accepted, even if it contradicts another; that a repeat is refused; that each item is stored with one intake; who may read each report; that a new admin replaces the earlier ones (rule 13); and that acknowledged statements survive crashes and disk failures.

The claims share a few short helpers with the code, which are only tested: `Span.has`, `Span.overlaps`, `Statement.contents`, `Statement.listed`, `Problem.is_dispute`, `Doubts.about`, `Entry.place`, `State.had_items`, `Replay.is_handover`, `Replay.last_release`, `Replay.time` and `Replay.turn`.

## Limits

An inventory or an audit replays all of the court's statements, and isn't paged. With a million statements, one took about 5 seconds, and the server used 1.5 GB of memory. A report may use 120 seconds and 2 GiB, and gets 504 or 507 beyond that.

Items that a correction is linked to are replayed twice. When sealings linked all of a million statements to one, a report took about 15 seconds. Corrections aren't paged either. With 100,000 of them among 200,000 statements, listing them took 2 seconds, and a report 5.

Findings that are alike are shared by all that was in their box. After 20,000 sightings of the cut seal of a box that held 5,000 exhibits, each report took about 0.2 seconds. Slips with a reused container cost little more than its trips do. After 70,000 trips of a tote with a slow watch on each, a report took 1 or 2 seconds. The cost does grow with the number of people whom a container is taken from: replaying 20,000 uses of a locker that 50 people shared with no handovers took about 2 seconds, against 0.3 for two people. These cost far more:

- **Nesting thousands deep.** With boxes nested 2,300 deep, an audit of all time took 84 seconds, so a little deeper it runs out of time. After 20,000 moves of such a nest by one holder, the innermost box's timeline for one second took 1.3 seconds, since its entry is traced back to where it began.
- **Thousands of unlike findings about one full box.** When a box of 5,000 was sealed into 3,000 different crates, which were then found broken, latest first, the replay took 7 seconds and over a gigabyte.
- **A full box that moves thousands of times,** since each move is a period for each thing in it. With 5,000 exhibits and 20,000 moves, an audit of that time took 15 seconds. An inventory of those rooms lists every period, so it has to be asked for in short windows.
