# Evidence Custody Continuity

An HTTP service that shows where each of a court's exhibits was at every moment. Custodians post their own statements. The service pairs the two sides of each handover, follows items into sealed containers, and totals the time that nobody accounted for. Reports are worked out afresh each time, so a statement that arrives late takes its place in all of them.

## Running it

    stet build
    ADMIN_NAME=root ADMIN_PASSWORD='root has a long password' TIME_ZONE=America/Chicago tmp/main

It listens on `HOST` and `PORT` (127.0.0.1:8080), and keeps its data in `DATA` (data/). `TIME_ZONE` (UTC) says when the court's days begin. In another shell:

```bash
declare -A token
sign_in() {
  token[$2]=$(curl -s 127.0.0.1:8080$1 -d "name=$2&password=$2+has+a+long+password" |
    sed 's/.*"token":"\([^"]*\)".*/\1/')
}
as() { curl -s -w '\n' -H "Authorization: Bearer ${token[$1]}" -X $2 "127.0.0.1:8080$3" ${4:+--json "$4"}; }

# People make their own accounts, which can do nothing until the admin gives them roles.
sign_in /login root
for name in ann bo cy; do sign_in /join $name; done
as root PUT /people/ann '{"roles":["custodian"]}'
as root PUT /people/bo '{"roles":["custodian"]}'
as root PUT /people/cy '{"roles":["clerk","auditor"]}'
as cy POST /rooms '{"id":"vault","description":"Basement vault"}'
as cy POST /rooms '{"id":"lab","description":"County lab"}'

# Ann seals a knife in a bag and releases it. Bo receives it 20 minutes later.
as ann POST /items '{"id":"knife","kind":"exhibit","description":"Kitchen knife","room":"vault","at":"2026-03-02T14:00:00Z"}'
as ann POST /items '{"id":"bag","kind":"container","description":"Clear bag","room":"vault","at":"2026-03-02T14:00:00Z"}'
as ann POST /statements '{"type":"seal","item":"bag","seal":"S1","contents":["knife"],"room":"vault","at":"2026-03-02T15:00:00Z"}'
as ann POST /statements '{"type":"release","item":"bag","to":"bo","room":"vault","at":"2026-03-02T16:00:00Z"}'
as bo POST /statements '{"type":"receive","item":"bag","from":"ann","seal":"S1","room":"lab","at":"2026-03-02T16:20:00Z"}'

as cy GET /items/knife/timeline                   # "unbroken":false
as cy GET '/rooms/lab/inventory?date=2026-03-02'  # the bag, and the knife in it
as cy GET /audit                                  # "unaccounted":1200
```

## Routes

| Route | Who | What |
|-|-|-|
| `POST /join`, `/login` | anyone | Take `name` and `password`, and return a bearer `token` |
| `POST /logout`, `/password` | any account | The second takes `password` and `new_password` |
| `PUT /people/:name`, `GET /people` | admin | Set and list `roles`. An empty list removes someone's access |
| `POST /rooms` | clerk | Registers a room |
| `POST /items` | custodian | Registers an `exhibit` or a `container`, with the caller as its first holder |
| `POST /statements` | custodian | See below |
| `GET /rooms`, `/items/:id` | any role | The rooms, or an item with every statement that names it |
| `GET /items/:id/timeline` | clerk, auditor | Its `periods`, and whether custody was `unbroken` in all of them |
| `GET /rooms/:id/inventory` | clerk, auditor | The `items` held there, and `uncertain` ones, which were last seen there or which one side of a dispute puts there |
| `GET /audit` | auditor | `unmatched_handovers`, `seal_mismatches`, `conflicts`, and the exhibits' `seconds` in each status |

The last three take `?date=2026-03-02`, `?at=TIME`, or either or both of `from` and `until`. Without those, an inventory is for now and the others are for all time. Times are RFC 3339. A report's findings cite statements by id, and its `statements` has each in full. The two sides of a confirmed handover point to each other by `confirmed_by`. To retry a write safely, send an `Idempotency-Key` header.

## Statements

Each has a `type`, an `item`, a `room`, the time `at` which it happened, and optionally a `note`.

| Type | Also has | Means |
|-|-|-|
| `release` | `to` | I gave it to this person |
| `receive` | `from` | I got it from this person |
| `seal` | `seal`, `contents` | I put these items or containers in it, under this seal number |
| `open` | `seal` | I found this seal number, or `"broken"`, and took everything out |
| `sight` | | I saw it here. This is also how its holder says that they've moved it |

A container's release, receipt or sighting may also give the `seal` that was found. Hand over just the outermost container, and its contents follow.

## What reports say

| A period's status | Means |
|-|-|
| `confirmed` | Someone held it, and nothing puts that in doubt. Only this is unbroken custody |
| `unconfirmed` | Someone says that they held it, but a handover lacks its other side |
| `disputed` | Statements about it, or about a container that it was in, contradict each other |
| `unaccounted` | It was released, and nobody says that they had it |

| A finding's problem | Means |
|-|-|
| `unmatched_release`, `unmatched_receipt` | One side of a handover has no match |
| `seal_mismatch` | The seal that was found isn't the one on record |
| `two_holders` | Someone is said to have had an item that the record gives to someone else |
| `two_rooms` | An item is said to be in a room other than the one on record |
| `sealed_inside` | Someone is said to have handled an item while it was sealed in a container |

NOTES.md says when statements match, and how long a finding affects an item.

## What's proved, and what's only tested

Proved:
- Statements are paired as a handover only if they're a release and a receipt of the same item, by two different people who name each other. No statement is in two pairs. The limits on time and room, and that matching statements do get paired, are only tested.
- A timeline's periods cover all the time that was asked about since the item's intake, with no gap or overlap.
- A period is never confirmed if a doubt that was found about the item, or about a container that the period lists, touches any moment of it. A period is unaccounted exactly when it has no holder. Finding the doubts, the holders and the containers is only tested.
- Adding periods to a total counts each one's seconds once, under its own status. Which items an audit adds up is only tested.

Checked on every write: a statement is made by a custodian in their own name, and none is ever changed or removed.

Only tested: everything else. That includes that a box moves exactly its contents and that a false statement is disputed, both against a model of an honest court; who may use each route; and that acknowledged statements survive crashes and disk failures.

An inventory or an audit replays all of the court's statements, and isn't paged. With a million statements, one took about 4 seconds, and the server used 1.5 GB of memory.
