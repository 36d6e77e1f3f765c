#!/usr/bin/env python3
"""Times the built server's reports on containers that are reused with slips, and without them.

The optional arguments are how often the locker, the crate and the tote are used.
"""
import sys
import time

from court import HOUR, START, for_each, report, say, set_up, start, take_in

LOCKER_USES, CRATE_TRIPS, TOTE_TRIPS = map(int, sys.argv[1:] or [2_000, 2_000, 8_000])
MINUTE = 60
FIRST_TRIP = 1_546_304_400 - START  # 2019-01-01, an hour after the containers are taken in


def seal(who, second, container, number, contents, room="vault"):
    say(who, second, "seal", container, room, {"seal": number, "contents": contents})


def hand(giver, taker, item, released, received):
    say(giver, released, "release", item, more={"to": taker})
    say(taker, received, "receive", item, more={"from": giver})


def shared_locker(n, has_slips):
    now = FIRST_TRIP + n * HOUR
    take_in(f"e{n}", "exhibit", now)
    seal("ann", now + MINUTE, "locker", f"S{n}", [f"e{n}"])
    say("bo", now + 10 * MINUTE, "open", "locker", more={"seal": f"S{n}"})
    hand("bo", "di", f"e{n}", now + 15 * MINUTE, now + 15 * MINUTE)
    if not has_slips:
        hand("ann", "bo", "locker", now + 5 * MINUTE, now + 5 * MINUTE)
        hand("bo", "ann", "locker", now + 20 * MINUTE, now + 20 * MINUTE)


def forgotten_receipts(n, has_slips):
    now, pouch = FIRST_TRIP + n * HOUR, f"pouch-{n % 2}"
    take_in(f"e{n}", "exhibit", now)
    seal("ann", now + MINUTE, pouch, f"P{n}", [f"e{n}"])
    seal("ann", now + 2 * MINUTE, "crate", f"C{n}", [pouch])
    say("ann", now + 3 * MINUTE, "release", "crate", more={"to": "bo"})
    if not has_slips or n % 11 != 10:
        say("bo", now + 8 * MINUTE, "receive", "crate", "lab", {"from": "ann"})
    say("bo", now + 9 * MINUTE, "open", "crate", "lab", {"seal": f"C{n}"})
    say("bo", now + 10 * MINUTE, "open", pouch, "lab", {"seal": f"P{n}"})
    seal("bo", now + 11 * MINUTE, "crate", f"R{n}", [pouch], "lab")
    say("bo", now + 12 * MINUTE, "release", "crate", "lab", {"to": "ann"})
    say("ann", now + 17 * MINUTE, "receive", "crate", more={"from": "bo"})
    say("ann", now + 18 * MINUTE, "open", "crate", more={"seal": f"R{n}"})


def slow_watch(n, has_slips):
    now, lag = FIRST_TRIP + n * 50 * MINUTE, 30 if has_slips else 0
    take_in(f"e{n}", "exhibit", now)
    seal("ann", now + MINUTE, "tote", f"S{n}", [f"e{n}"])
    hand("ann", "bo", "tote", now + 5 * MINUTE, now + 5 * MINUTE - lag)
    say("bo", now + 10 * MINUTE, "open", "tote", more={"seal": f"S{n}"})
    hand("bo", "ann", "tote", now + 15 * MINUTE - lag, now + 15 * MINUTE)


def run(trip, count, has_slips):
    """Returns the audit, and how long the three reports took."""
    print(f"{trip.__name__}, {count} trips, {'with' if has_slips else 'without'} slips")
    server = start(f"{trip.__name__}-{has_slips}")
    try:
        set_up()
        for container in ["locker", "crate", "pouch-0", "pouch-1", "tote"]:
            take_in(container, "container", FIRST_TRIP - HOUR)
        for_each(range(count), lambda n: trip(n, has_slips))

        began = time.monotonic()
        audit, annex = report("/audit"), report("/rooms/annex/inventory")
        assert annex["items"] == annex["uncertain"] == []
        assert report("/items/e0/timeline")["periods"][0]["status"] == "confirmed"
        return audit, time.monotonic() - began
    finally:
        server.kill()
        server.wait()


def audit_with_slips(trip, count):
    (_, usual), (audit, taken) = run(trip, count, False), run(trip, count, True)
    assert taken < 5 * usual + 1, f"the reports took {taken:.1f} s, and {usual:.1f} s with no slips"
    return audit


def findings_in(audit):
    return [len(audit[kind]) for kind in ["unmatched_handovers", "seal_mismatches", "conflicts"]]


assert findings_in(audit_with_slips(shared_locker, LOCKER_USES)) == [0, 0, 2 * LOCKER_USES - 1]

audit = audit_with_slips(forgotten_receipts, CRATE_TRIPS)
assert findings_in(audit) == [CRATE_TRIPS // 11, 0, 0]
assert {finding["problem"] for finding in audit["unmatched_handovers"]} == {"unmatched_release"}

audit = audit_with_slips(slow_watch, TOTE_TRIPS)
assert findings_in(audit) == [0, 0, TOTE_TRIPS] and audit["seconds"]["disputed"] == 31 * TOTE_TRIPS
