#!/usr/bin/env python3
"""Runs the built server on a large court, and on the largest requests that it allows.

The optional arguments are the number of exhibits, each of which gets ten statements, and how often
a full box's sealing is corrected.
"""
import sys

from court import (
    HOUR, at, call, correct, encode, for_each, report, say, set_up, start, statement, take_in)

EXHIBITS = int(sys.argv[1]) if len(sys.argv) > 1 else 1_000
RESEALINGS = int(sys.argv[2]) if len(sys.argv) > 2 else 20
MAX_BODY = 65_536


def many_exhibits():
    def tell_story(n):
        exhibit, bag = f"exhibit-{n}", f"bag-{n}"
        take_in(exhibit, "exhibit")
        take_in(bag, "container")
        say("ann", n + 1, "seal", bag, more={"seal": "S1", "contents": [exhibit]})
        say("ann", n + 10, "release", bag, more={"to": "bo"})
        say("bo", n + 70, "receive", bag, "lab", {"from": "ann"})
        say("bo", n + 80, "open", bag, "lab", {"seal": "S1" if n % 10 else "broken"})
        say("bo", n + 90, "seal", bag, "lab", {"seal": "S2", "contents": [exhibit]})
        say("bo", n + 100, "release", bag, more={"to": "ann"})
        say("ann", n + 100, "receive", bag, more={"from": "bo"})
        say("bo", n + 110, "sight", bag, more={"note": "n" * 2_000})

    for_each(range(EXHIBITS), tell_story)
    audit = report("/audit")
    assert audit["seconds"]["unaccounted"] == 60 * EXHIBITS
    assert len(audit["seal_mismatches"]) == len(range(0, EXHIBITS, 10))
    assert audit["unmatched_handovers"] == audit["conflicts"] == []
    assert len(report("/rooms/vault/inventory")["items"]) == 2 * EXHIBITS
    assert len(report("/items/exhibit-1/timeline")["periods"]) == 7


def many_corrections():
    def shorten_the_trip(n):
        said = call("bo", "GET", f"/items/bag-{n}")["statements"]
        correct("bo", said[3], statement(n + 10, "receive", f"bag-{n}", "vault", {"from": "ann"}))

    for_each(range(EXHIBITS), shorten_the_trip)
    audit = report("/audit")
    mismatches = len(audit["seal_mismatches"])
    assert audit["seconds"]["unaccounted"] == 0
    assert audit["seconds"]["corrected"] == 70 * (EXHIBITS - mismatches)
    assert len(audit["corrections"]) == EXHIBITS
    assert report("/corrections")["corrections"] == audit["corrections"]
    assert len(report("/rooms/vault/inventory")["corrections"]) == EXHIBITS
    assert len(report("/items/exhibit-1/timeline")["corrections"]) == 1


def endless_second_thoughts(count=500):
    take_in("pen", "exhibit")
    said = call("ann", "POST", "/statements", statement(1, "sight", "pen", "vault", {}))
    for n in range(count):
        said = correct("ann", said, statement(n + 2, "sight", "pen", "vault", {}))["replacement"]
    timeline = report("/items/pen/timeline")
    assert timeline["unbroken"] and len(timeline["corrections"]) == count


def fullest_box():
    empty = encode(statement(1, "seal", "crate", "vault", {"seal": "S1", "contents": []}))
    contents = [f"part-{n:05}" for n in range((MAX_BODY - len(empty)) // len('"part-00000",'))]
    take_in("crate", "container")
    for_each(contents, lambda item: take_in(item, "exhibit"))
    say("ann", 1, "seal", "crate", more={"seal": "S1", "contents": contents})
    say("ann", 2, "sight", "crate", "annex")
    assert len(report("/rooms/annex/inventory")["items"]) == len(contents) + 1


def deep_nest(depth=300):
    boxes = [f"box-{n}" for n in range(depth + 1)]
    for_each(boxes, lambda box: take_in(box, "container"))
    for_each(range(depth), lambda n: say(
        "ann", n + 1, "seal", boxes[n + 1], more={"seal": "S1", "contents": [boxes[n]]}))
    assert report("/items/box-0/timeline")["periods"][-1]["containers"] == boxes[1:]


def long_quarrel(count=3_000):
    take_in("ring", "exhibit")
    for_each(range(count), lambda n: say("bo", n + 1, "receive", "ring", more={"from": "ann"}))
    assert len(report("/items/ring/timeline")["findings"]) == 2 * count - 1


def endless_resealing(count=10_000):
    take_in("pouch", "container")
    take_in("coin", "exhibit")
    for_each(range(count), lambda n: say(
        "ann", n + 1, "seal", "pouch", more={"seal": f"S{n}", "contents": ["coin"]}))
    assert len(report("/items/coin/timeline")["findings"]) == count - 1


def long_custody(count=5_000):
    def hand_over(n):
        giver, taker = ("bo", "ann") if n % 2 else ("ann", "bo")
        say(giver, n + 1, "release", "key", more={"to": taker})
        say(taker, n + 1, "receive", "key", more={"from": giver})

    take_in("key", "exhibit")
    for_each(range(count), hand_over)
    for_each(range(count), lambda n: say(
        "ann", count + n + 1, "sight", "key", "vault" if n % 2 else "lab"))
    holders = report("/items/key/timeline")["holders"]
    assert [entry["from"] for entry in holders] == [at(n) for n in range(count + 1)]
    assert all(entry["unbroken"] for entry in holders)
    assert report(f"/items/key/timeline?at={at(3 * count)}")["holders"] == [
        {"holder": "ann", "from": at(3 * count), "until": at(3 * count + 1), "unbroken": True}]


def cut_seal():
    exhibits = [f"e{n}" for n in range(5_000)]
    take_in("box", "container", 8 * HOUR)
    for_each(exhibits, lambda item: take_in(item, "exhibit", 8 * HOUR))
    say("ann", 9 * HOUR, "seal", "box", more={"seal": "S1", "contents": exhibits})
    say("ann", 10 * HOUR, "open", "box", more={"seal": "S1"})
    for_each(range(20_000), lambda n: say("bo", 11 * HOUR + n, "sight", "box", more={"seal": "S1"}))

    lab = report("/rooms/lab/inventory")
    assert lab["items"] == lab["uncertain"] == []
    vault = report("/rooms/vault/inventory")
    assert (len(vault["items"]), len(vault["findings"])) == (5_001, 20_000)
    timeline = report("/items/e7/timeline")
    assert [(period["from"], period["status"]) for period in timeline["periods"]] == [
        (at(8 * HOUR), "confirmed"), (at(9 * HOUR), "disputed"), (at(10 * HOUR), "disputed")]
    assert len(timeline["findings"]) == 20_000
    audit = report("/audit?date=2020-01-01")
    assert len(audit["seal_mismatches"]) == 20_000
    assert audit["seconds"] == {
        "confirmed": 18_000_000, "unconfirmed": 0, "disputed": 270_000_000, "unaccounted": 0,
        "corrected": 0}


def corrected_full_box():
    sealing = report("/items/box")["statements"][1]
    fewer = {"seal": "S1", "contents": sealing["contents"][1:]}
    approved = correct("ann", sealing, statement(9 * HOUR, "seal", "box", "vault", fewer))
    assert report("/rooms/lab/inventory")["corrections"] == []
    assert report("/rooms/vault/inventory")["corrections"] == [approved]
    assert report("/items/e0/timeline")["periods"][1]["status"] == "corrected"
    assert report("/audit?date=2020-01-01")["seconds"]["corrected"] == 15 * HOUR


def longest_corrections(count=RESEALINGS):
    sealing = report("/corrections")["corrections"][0]["replacement"]
    for n in range(count):
        renumbered = {"seal": f"T{n}", "contents": sealing["contents"]}
        replacement = statement(9 * HOUR, "seal", "box", "vault", renumbered)
        sealing = correct("ann", sealing, replacement)["replacement"]
    for path in ["/corrections", "/audit", "/items/e7/timeline"]:
        assert len(report(path)["corrections"]) == count + 1


server = start()
try:
    for step in [set_up, many_exhibits, many_corrections, endless_second_thoughts, fullest_box,
                 deep_nest, long_quarrel, endless_resealing, long_custody]:
        step()

    before = report("/audit?until=2021-01-01T00:00:00Z")
    server.kill()
    server.wait()
    server = start()
    assert report("/audit?until=2021-01-01T00:00:00Z") == before

    server.terminate()
    assert server.wait(30) == 0

    # These need an empty court.
    server = start("other-data")
    set_up()
    cut_seal()
    corrected_full_box()
    longest_corrections()
finally:
    server.kill()
