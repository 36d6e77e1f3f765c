// These tests run the real server on a simulated network, disk and clock. The clock starts just
// after 09:00 UTC on 2027-03-01.
import json
import tasks
import time
import url { Param }
import server/access_test { Customer }
import server/request_search
import server/scenarios { Reply, TestClient, kill, start, wait }
import ./custody/courts { minute, name_of, split_courts }
import ./custody/replay { ledger_of }
import ./custody/span { Span }
import ./custody/statement { Statement }
import ./custody/timeline { timeline_of }
import ./scenes/court {
  admin, appointed, correct, Court, court_with, court_with_a_handover, court_with_a_sealed_box,
  decide, hand, holders_in, items_in, new_court, periods_in, problems_in, receive, release,
  report_paths, say, sign_in_at, take_in, totals_in, worded, yesterday,
}

pub fn with_server(scene: fn()) {
  scenarios.run(main, settings: ["ADMIN_NAME=root", "ADMIN_PASSWORD=root password"], scene)
}

test "a clerk gets an exhibit's timeline, with its container's statements" with scenarios {
  with_server(() => {
    Court { ann, clerk, .. } = court_with_a_handover()
    knife = clerk.get("/items/knife/timeline?date=2027-02-28")
    expect knife.json_at("unbroken") == "false" and knife.int_at("periods.size") == 4
    expect knife.json_at("periods.2")
      == `{"from":"2027-02-28T10:00:00Z","until":"2027-02-28T10:20:00Z","status":"unaccounted",`
        + `"released_by":"ann","released_to":"bo","last_seen_in":"vault","containers":["bag"]}`
    expect knife.json_at("periods.3")
      == `{"from":"2027-02-28T10:20:00Z","until":"2027-03-01T00:00:00Z","status":"confirmed",`
        + `"holder":"bo","room":"lab","containers":["bag"]}`
    expect knife.int_at("statements.size") == 4
    expect knife.text_at("statements.2.confirmed_by") == knife.text_at("statements.3.id")

    expect clerk.get("/items/knife/timeline?from={yesterday("10:20")}").json_at("unbroken")
      == "true"
    expect clerk.get("/items/spoon/timeline").status() == 404
    expect clerk.get("/items/knife/timeline?date=").status() == 400
    expect ann.get("/items/knife/timeline").status() == 403
  })
}

test "a conflicting statement is accepted, and a timeline shows both" with scenarios {
  with_server(() => {
    Court { bo, clerk, .. } = court_with_a_handover()
    expect clerk.get("/items/glove/timeline").json_at("unbroken") == "true"
    sighting = say(bo, "11:00 sight glove lab")

    glove = clerk.get("/items/glove/timeline?at={yesterday("09:00")}")
    expect glove.json_at("unbroken") == "false" and glove.text_at("periods.0.status") == "disputed"
    expect glove.text_at("findings.0.problem") == "two_rooms"
    expect glove.text_at("statements.0.type") == "intake"
    expect glove.json_at("statements.1") == sighting.body
    for i in 0..2 {
      expect glove.text_at("findings.0.statements.{i}") == glove.text_at("statements.{i}.id")
    }
  })
}

test "an item that came back in a bag has the same pairs in its record and its timeline"
    with scenarios {
  with_server(() => {
    Court { ann, bo, clerk, .. } = court_with_a_handover()
    _ = say(ann, "11:00 release glove lab", `"to":"bo"`)
    receipt = say(bo, "11:10 receive glove lab", `"from":"ann"`)
    _ = say(ann, "11:15 release glove lab", `"to":"bo"`)
    _ = say(bo, "11:11 open bag lab", `"seal":"S1"`)
    _ = say(bo, "11:12 seal bag lab", `"seal":"S2","contents":["glove"]`)
    _ = say(bo, "11:13 release bag lab", `"to":"ann"`)
    _ = say(ann, "11:13 receive bag lab", `"from":"bo"`)
    _ = say(ann, "11:14 open bag lab", `"seal":"S2"`)
    for path in ["/items/glove", "/items/glove/timeline"] {
      glove = clerk.get(path)
      expect glove.text_at("statements.1.confirmed_by") == receipt.text_at("id")
      expect glove.text_at("statements.3.type") == "seal"
    }
  })
}

test "an inventory has what was in the room, even inside a bag" with scenarios {
  with_server(() => {
    Court { ann, clerk, .. } = court_with_a_handover()
    expect items_in(clerk.get("/rooms/vault/inventory")) == ["glove"]
    expect items_in(clerk.get("/rooms/lab/inventory")) == ["bag", "knife"]
    expect items_in(clerk.get("/rooms/vault/inventory?date=2027-02-27")).is_empty()

    whole_day = clerk.get("/rooms/vault/inventory?date=2027-02-28")
    expect items_in(whole_day) == ["bag", "glove", "knife"]
    expect whole_day.json_at("items.2.periods.1.containers") == `["bag"]`
    expect whole_day.text_at("items.2.periods.1.until") == yesterday("10:00")

    on_the_way = clerk.get("/rooms/vault/inventory?at={yesterday("10:00")}")
    expect items_in(on_the_way) == ["glove"]
    expect items_in(on_the_way, "uncertain") == ["bag", "knife"]

    expect clerk.get("/rooms/attic/inventory").status() == 404
    expect ann.get("/rooms/vault/inventory").status() == 403
  })
}

test "an item that's said to be in two rooms shows in both inventories" with scenarios {
  with_server(() => {
    Court { bo, clerk, .. } = court_with_a_handover()
    sighting = say(bo, "11:00 sight glove lab").text_at("id")
    (vault, lab) = (clerk.get("/rooms/vault/inventory"), clerk.get("/rooms/lab/inventory"))
    expect items_in(vault) == ["glove"] and vault.text_at("items.0.periods.0.status") == "disputed"
    expect items_in(lab, "uncertain") == ["glove"]
    expect vault.text_at("statements.1.id") == sighting
      and lab.text_at("statements.1.id") == sighting
  })
}

test "a date is read in the court's time zone" with scenarios {
  with_server(() => {
    Court { clerk, .. } = court_with_a_handover()
    kill()
    start(["TIME_ZONE=Pacific/Honolulu"])
    evening = clerk.get("/rooms/vault/inventory?date=2027-02-27")
    expect evening.text_at("items.1.periods.0.until") == yesterday("10:00")
  })
}

test "an audit totals the exhibits' time, and doesn't count a bag as well" with scenarios {
  with_server(() => {
    Court { clerk, auditor, .. } = court_with_a_handover()

    // Two exhibits were at the court for 16 hours each, and the knife was on its way for 20
    // minutes.
    day = auditor.get("/audit?date=2027-02-28")
    expect day.json_at("seconds")
      == `{"confirmed":114000,"unconfirmed":0,"disputed":0,"unaccounted":1200,"corrected":0}`
    expect items_in(day, "exhibits") == ["knife"]
    expect day.int_at("exhibits.0.seconds.unaccounted") == 1_200
    expect auditor.get("/audit?from={yesterday("10:15")}").int_at("seconds.unaccounted") == 300
    expect auditor.get("/audit?date=2027-02-27").json_at("exhibits") == "[]"
    expect clerk.get("/audit").status() == 403
  })
}

test "an unmatched release adds unaccounted time until its receipt is posted" with scenarios {
  with_server(() => {
    Court { ann, bo, auditor, .. } = court_with_a_handover()
    released = say(ann, "12:00 release glove vault", `"to":"bo"`).text_at("id")
    first = auditor.get("/audit")
    expect first.text_at("unmatched_handovers.0.statements.0") == released

    wait(1h)
    expect auditor.get("/audit").int_at("seconds.unaccounted")
      == first.int_at("seconds.unaccounted") + 3_600

    _ = say(bo, "12:00 receive glove vault", `"from":"ann"`)
    last = auditor.get("/audit")
    expect last.json_at("unmatched_handovers") == "[]"
      and last.int_at("seconds.unaccounted") == 1_200
  })
}

test "an audit lists seal mismatches and conflicts, with both sides of each" with scenarios {
  with_server(() => {
    Court { bo, auditor, .. } = court_with_a_handover()
    opening = say(bo, "11:00 open bag lab", `"seal":"S9"`).text_at("id")
    sighting = say(bo, "12:00 sight glove lab").text_at("id")

    day = auditor.get("/audit?date=2027-02-28")
    expect day.int_at("seal_mismatches.size") == 1 and day.int_at("conflicts.size") == 1
    expect day.text_at("seal_mismatches.0.statements.1") == opening
    expect day.text_at("conflicts.0.statements.1") == sighting
    expect day.text_at("statements.1.seal") == "S1" and day.text_at("statements.2.seal") == "S9"
    expect day.json_at("seconds")
      == `{"confirmed":3600,"unconfirmed":0,"disputed":110400,"unaccounted":1200,"corrected":0}`
  })
}

// One person in each role and one with none, and some records. They all work at the same court.
fn set_up_staff(name: Str) -> Customer {
  (giver, taker) = (appointed(name, "custodian"), appointed("{name}-taker", "custodian"))
  (clerk, auditor) = (appointed("{name}-clerk", "clerk"), appointed("{name}-auditor", "auditor"))
  (room, bag, knife) = ("{name}-room", "{name}-bag", "{name}-knife")
  _ = clerk.post("/rooms", json.object().put("id", room).put("description", name).finish())
  _ = (take_in(giver, bag, "container", room: room), take_in(giver, knife, "exhibit", room: room))
  expect say(giver, "09:00 seal {bag} {room}", "\"seal\":\"S1\",\"contents\":[\"{knife}\"]")
      .status()
    == 201
  expect say(giver, "10:00 release {bag} {room}", "\"to\":\"{name}-taker\"").status() == 201
  expect say(taker, "10:00 receive {bag} {room}", "\"from\":\"{name}\"").status() == 201
  expect say(taker, "11:00 open {bag} {room}", `"seal":"S2"`).status() == 201
  _ = take_in(giver, "{name}-ring", "exhibit", room: room)
  missing = "\"seal\":\"broken\",\"missing\":[\"{knife}\",\"{name}-ring\"]"
  expect say(taker, "11:30 open {bag} {room}", missing).status() == 201
  sighting = say(giver, "12:00 sight {knife} {room}").text_at("id")
  expect decide(clerk, correct(giver, sighting), "reject").status() == 200
  replaced = decide(clerk, correct(giver, sighting, worded("12:30 sight {knife} {room}")))
  reading = worded("12:30 sight {bag} {room}", `"seal":"S1","note":"Cut"`)
  expect correct(giver, replaced.text_at("replacement.id"), reading).status() == 201

  // The password stays the same, so that this request still works when it's sent again.
  password = "{name}-spare password"
  change = json.object().put("password", password).put("new_password", password)
  expect sign_in_at("/join", "{name}-spare").post("/password", change.finish()).status() == 200

  stranger = sign_in_at("/join", "{name}-stranger")
  Customer {
    people: [giver, taker, clerk, auditor, stranger, sign_in_at("/login", "{name}-spare")],
    staff: [admin()],
    staff_only: ["/people/*"],
    refused: [
      (
        giver,
        "/* except /items /items/:id /rooms /statements /corrections"
          + " /join /login /logout /password /healthz",
      ),
      (giver, "POST /rooms"),
      (clerk, "/audit"),
      (clerk, "POST /* except /rooms /corrections/:id/* /join /login /logout /password"),
      (auditor, "POST /* except /join /login /logout /password"),
      (stranger, "/* except /join /login /logout /password /healthz"),
    ],
  }
}

test "each role is kept to its own routes" with scenarios {
  set_time_limit(10m)
  access_test.run(with_server, set_up_staff, [:shared("/*")])
}

test "no sequence of requests breaks a rule or panics" (seed: request_search.Seed) with scenarios {
  set_time_limit(5m)
  request_search.run(with_server, seed, set_up_staff)
}

test "a dispute makes an item uncertain in a room only while it lasts" with scenarios {
  with_server(() => {
    Court { ann, bo, clerk, .. } = court_with_a_handover()
    _ = clerk.post("/rooms", `{"id":"annex","description":"The annex"}`)
    _ = (say(bo, "12:00 sight bag lab"), say(ann, "13:00 sight bag annex"))
    annex = clerk.get("/rooms/annex/inventory?date=2027-02-28")
    expect items_in(annex, "uncertain") == ["bag", "knife"]
    expect annex.text_at("uncertain.1.periods.0.from") == yesterday("12:00")
  })
}

fn post_statement(custodian: TestClient, said: Statement) -> Reply {
  body = json.object().put("item", said.item).put("room", said.room).put("at", time.format(said.at))
  whole = match said.act {
    :intake => return take_in(custodian, said.item, "container", time.format(said.at), said.room)
    :release(to) => body.put("type", "release").put("to", to)
    :receive(from) => body.put("type", "receive").put("from", from)
    :seal(number, contents) =>
      body.put("type", "seal").put("seal", number).put("contents", contents)
    :open => body
      .put("type", "open")
      .put("seal", "{said.seal_found else :broken}")
      .put("missing", said.missing)
    :sight => body.put("type", "sight")
  }

  custodian.post("/statements", whole.finish())
}

test "the server takes both of two stories, and reports what they add up to" (seed: u64)
    with scenarios {
  set_time_limit(5m)
  with_server(() => {
    Court { ann, bo, clerk, .. } = new_court()
    cy = appointed("cy", "custodian")
    var posted = List<Statement>()
    for told in split_courts(seed, 4)[3] {
      said = Statement { ..told, recorded_at: told.at }
      author = match said.author {
        "ann" => ann
        "bo" => bo
        else => cy
      }

      expect post_statement(author, said).status() == if posted.has(said) { 409 } else { 201 }
      posted.push_unique(said)
    }

    kill()
    start([])
    (built, hour) = (ledger_of(posted), Span { from: minute(0), until: minute(60) })
    for thing in 0..4 {
      item = name_of(thing)
      expect clerk.get("/items/{item}").int_at("statements.size") == posted.count(
        said => said.item == item or said.contents().has(item) or said.missing.has(item)
      )

      expected = timeline_of(built, item, hour)
      report = clerk.get("/items/{item}/timeline?until={yesterday("09:00")}")
      expect report.json_at("unbroken") == "{expected.is_unbroken()}"
      expect report.int_at("findings.size") == expected.findings(built, item).size
      expect report.int_at("periods.size") == expected.periods.size
      for i, period in expected.periods {
        expect time.parse(report.text_at("periods.{i}.from")) == period.span.from
        expect report.text_at("periods.{i}.status") == period.status.name
        expect report.json_at("periods.{i}.containers") == json.encode(period.containers)
      }
    }
  })
}

test "a report refuses a misspelled query parameter, and names it" with scenarios {
  with_server(() => {
    Court { auditor, .. } = court_with_a_handover()
    for path in report_paths {
      for (query, unknown) in [("dat=2026-03-02", "dat"), ("date=2026-03-02&x=1", "x")] {
        reply = auditor.get("{path}?{query}")
        expect reply.status() == 400 and reply.text_at("field") == unknown
      }

      expect auditor.get("{path}?date=2026-03-02").status() == 200
    }
  })
}

test "a report answers only if it knows every parameter" (other: Text, value: Text, is_first: Bool)
    with scenarios {
  set_time_limit(5m)
  known: List<Text> = ["date", "at", "from", "until"]
  with_server(() => {
    Court { auditor, .. } = court_with_a_handover()
    for path in report_paths {
      for name in known {
        right = Param {
          name,
          value: if name == "date" { "2027-02-28" } else { yesterday("09:00") },
        }

        expect auditor.get("{path}?{url.build_query([right])}").status() == 200

        for unknown in [other, name + other, name.upper_ascii()].filter(it => not known.has(it)) {
          wrong = Param { name: unknown, value }
          query = url.build_query(if is_first { [wrong, right] } else { [right, wrong] })
          expect auditor.get("{path}?{query}").status() == 400
        }
      }
    }
  })
}

fn open_box(custodian: TestClient, missing: Str) -> Reply {
  say(custodian, "10:00 open box vault", `"seal":"S1","missing":` + missing)
}

test "an exhibit that's missing from its box is disputed, and then unaccounted for" with scenarios {
  with_server(() => {
    Court { ann, clerk, auditor, .. } = court_with_a_sealed_box(["knife", "ring"])
    opening = open_box(ann, `["ring"]`)
    expect opening.status() == 201
    expect clerk.get("/items/knife/timeline").json_at("unbroken") == "true"

    until_noon = "until={yesterday("12:00")}"
    ring = clerk.get("/items/ring/timeline?{until_noon}")
    expect ring.text_at("periods.0.status") == "confirmed"
    expect ring.text_at("periods.1.from") == yesterday("09:00")
    expect ring.text_at("periods.1.status") == "disputed"
    expect ring.json_at("periods.2")
      == `{"from":"2027-02-28T10:00:00Z","until":"2027-02-28T12:00:00Z","status":"unaccounted",`
        + `"last_seen_in":"vault","containers":[]}`

    vault = clerk.get("/rooms/vault/inventory?at={yesterday("11:00")}")
    expect items_in(vault) == ["box", "knife"] and items_in(vault, "uncertain") == ["ring"]

    morning = auditor.get("/audit?{until_noon}")
    expect morning.json_at("unmatched_handovers") == "[]"
      and morning.json_at("seal_mismatches") == "[]"
    expect morning.int_at("conflicts.size") == 1
    expect morning.text_at("conflicts.0.problem") == "missing_item"
    expect morning.json_at("conflicts.0.statements")
      == "[{ring.json_at("statements.1.id")},{opening.json_at("id")}]"
    expect morning.json_at("seconds")
      == `{"confirmed":18000,"unconfirmed":0,"disputed":3600,"unaccounted":7200,"corrected":0}`

    _ = take_in(ann, "bag", "container")
    expect say(ann, "10:30 seal bag vault", `"seal":"S2","contents":["ring"]`).status() == 201
    found = clerk.get("/items/ring/timeline")
    expect found.text_at("periods.3.from") == yesterday("10:30")
    expect found.text_at("periods.3.status") == "disputed"
      and found.text_at("periods.3.holder") == "ann"
    expect auditor.get("/audit?{until_noon}").int_at("seconds.unaccounted") == 1_800
  })
}

test "an exhibit that's missed in a box that it wasn't in stays where it is, disputed"
    with scenarios {
  with_server(() => {
    Court { ann, clerk, .. } = court_with_a_sealed_box(["knife"], loose: ["ring"])
    expect open_box(ann, `["ring"]`).status() == 201
    expect clerk.get("/items/knife/timeline").json_at("unbroken") == "true"
    expect clerk.get("/items/ring/timeline?until={yesterday("12:00")}").json_at("periods")
      == `[{"from":"2027-02-28T08:00:00Z","until":"2027-02-28T12:00:00Z","status":"disputed",`
        + `"holder":"ann","room":"vault","containers":[]}]`
  })
}

test "an opening's list of what's missing is checked, kept and shown" with scenarios {
  with_server(() => {
    Court { ann, bo, clerk, .. } = court_with_a_sealed_box(["knife"], loose: ["ring"])
    _ = take_in(ann, "glove", "exhibit", yesterday("10:01"))
    for (missing, code) in [
      (`["spoon"]`, "unknown_item"),
      (`["glove"]`, "before_intake"),
      (`["box"]`, "repeated_item"),
      (`["ring","ring"]`, "repeated_item"),
    ] {
      reply = open_box(ann, missing)
      expect (reply.status(), reply.text_at("error")) == (422, code)
    }

    expect say(ann, "10:00 sight box vault", `"missing":["ring"]`).status() == 400

    opening = open_box(ann, `["ring","knife"]`)
    expect opening.json_at("missing") == `["ring","knife"]`
    expect open_box(ann, `["knife","ring"]`).status() == 409
    expect open_box(ann, `["knife"]`).status() == 201
    expect not open_box(bo, "[]").contains("missing")
    expect say(bo, "10:00 open box vault", `"seal":"S1"`).status() == 409

    kill()
    start([])
    ring = clerk.get("/items/ring")
    expect ring.int_at("statements.size") == 2 and ring.json_at("statements.1") == opening.body
  })
}

fn corrections_in(reply: Reply) -> List<Text> {
  List.filled_by(reply.int_at("corrections.size"), i => reply.json_at("corrections.{i}"))
}

test "only its author can ask to correct a statement, and only once at a time" with scenarios {
  with_server(() => {
    Court { ann, bo, clerk, .. } = court_with(["knife", "ring", "box"])
    sighting = say(bo, "10:00 sight knife lab")
    (id, intake) = (sighting.text_at("id"), ann.get("/items/knife").text_at("statements.0.id"))
    for other in [ann, clerk] { expect correct(other, id).status() == 403 }
    expect correct(ann, intake).status() == 422 and correct(bo, intake).status() == 403
    expect correct(bo, "unknown").status() == 404
      and correct(bo, "0".repeat(60_000)).status() == 404
    for size in [0, 2_001] {
      expect correct(bo, id, reason: "r".repeat(size)).status() == 400
    }

    for (replacement, status) in [
      (worded("10:00 sight knife attic"), 422),
      (worded("07:00 sight ring lab"), 422),
      (worded("10:00 release knife lab", `"to":"bo"`), 422),
      (worded("10:00 intake knife lab"), 400),
      (worded("10:00 sight ring lab", `"author":"ann"`), 400),
      (worded("10:00 sight knife lab"), 409),
      (worded("10:00 sight knife lab", `"note":"On the bench"`), 409),
    ] {
      expect correct(bo, id, replacement).status() == status
    }

    asked = correct(bo, id, reason: "r".repeat(2_000))
    expect asked.status() == 201 and asked.text_at("state") == "pending"
    expect asked.text_at("author") == "bo" and asked.json_at("statement") == sighting.body
    expect not asked.contains("replacement") and not asked.contains("decided")
    expect correct(bo, id).status() == 409

    for path in ["/corrections", "/corrections?state=pending"] {
      expect corrections_in(ann.get(path)) == [asked.body]
    }

    for query in ["state=done", "state=", "stat=pending", "state=pending&state=approved"] {
      expect ann.get("/corrections?{query}").status() == 400
    }
  })
}

test "a pending replacement shows nowhere else, and can't be corrected" with scenarios {
  with_server(() => {
    Court { bo, auditor, .. } = court_with(["knife", "ring", "box"])
    id = say(bo, "10:00 sight knife lab").text_at("id")
    paths = report_paths.map(path => "{path}?date=2027-02-28") + ["/items/knife"]
    before = paths.map(path => auditor.get(path).body)

    asked = correct(bo, id, worded("10:00 sight knife vault"))
    expect asked.text_at("replacement.room") == "vault" and asked.text_at("replacement.id") != id
    expect correct(bo, asked.text_at("replacement.id")).status() == 404
    expect paths.map(path => auditor.get(path).body) == before
    expect say(bo, "10:00 sight knife vault").status() == 201
  })
}

test "a correction is decided once, by a clerk who isn't its author" with scenarios {
  with_server(() => {
    Court { ann, bo, clerk, auditor } = court_with(["knife", "ring", "box"])
    expect admin().put("/people/bo", `{"roles":["custodian","clerk"]}`).status() == 200
    id = say(bo, "10:00 sight knife lab").text_at("id")
    first = correct(bo, id)
    for verdict in ["approve", "reject"] {
      for who in [bo, ann, auditor, admin()] { expect decide(who, first, verdict).status() == 403 }
      expect clerk.post("/corrections/{id}/{verdict}", "").status() == 404
    }

    wait(1h)
    rejected = decide(clerk, first, "reject")
    expect rejected.status() == 200 and rejected.text_at("state") == "rejected"
    expect rejected.text_at("decided_by") == "clerk"
    expect rejected.text_at("decided_at") > rejected.text_at("recorded_at")
    for verdict in ["approve", "reject"] { expect decide(clerk, first, verdict).status() == 409 }
    expect clerk.get("/items/knife/timeline").text_at("periods.0.status") == "disputed"
    expect not ann.get("/items/knife").contains("struck_by")

    second = correct(bo, id)
    expect corrections_in(ann.get("/corrections")) == [rejected.body, second.body]
    expect corrections_in(ann.get("/corrections?state=pending")) == [second.body]

    expect admin().put("/people/bo", `{"roles":[]}`).status() == 200
    approved = decide(clerk, second)
    expect approved.text_at("state") == "approved"
    expect corrections_in(auditor.get("/corrections?state=approved")) == [approved.body]
    for verdict in ["approve", "reject"] { expect decide(clerk, second, verdict).status() == 409 }
  })
}

test "a struck statement stays in view, and its replacement pairs in its stead" with scenarios {
  with_server(() => {
    Court { ann, bo, clerk, .. } = court_with(["knife", "ring", "box"])
    slip = say(ann, "09:00 release ring vault", `"to":"bo"`)
    receipt = say(bo, "09:20 receive knife lab", `"from":"ann"`).text_at("id")
    asked = correct(ann, slip.text_at("id"), worded("09:00 release knife vault", `"to":"bo"`))
    expect decide(clerk, asked).status() == 200
    expect correct(ann, slip.text_at("id")).status() == 409

    (ring, knife) = (ann.get("/items/ring"), ann.get("/items/knife"))
    expect (ring.int_at("statements.size"), knife.int_at("statements.size")) == (2, 3)
    expect ring.json_at("statements.1")
      == "{slip.body.trim_suffix("}")},\"struck_by\":{asked.json_at("id")}}"
    expect knife.text_at("statements.1.replaces") == slip.text_at("id")
    expect knife.text_at("statements.1.confirmed_by") == receipt
    expect knife.text_at("statements.2.confirmed_by") == asked.text_at("replacement.id")
  })
}

test "only a standing statement makes another a repeat" with scenarios {
  with_server(() => {
    Court { bo, clerk, .. } = court_with(["knife", "ring", "box"])
    (wrong, right) = ("10:00 sight knife lab", "10:00 sight knife vault")
    first = correct(bo, say(bo, wrong).text_at("id"), worded(right))
    second = correct(bo, say(bo, "11:00 sight ring lab").text_at("id"), worded(right))
    expect decide(clerk, first).status() == 200
    expect decide(clerk, second).status() == 409 and say(bo, right).status() == 409
    expect corrections_in(bo.get("/corrections?state=pending")) == [second.body]
    expect say(bo, wrong).status() == 201

    expect decide(clerk, correct(bo, first.text_at("replacement.id"))).status() == 200
    expect decide(clerk, second).status() == 200
  })
}

test "when people ask and decide at once, one request and one decision count" with scenarios {
  with_server(() => {
    Court { bo, clerk, .. } = court_with(["knife", "ring", "box"])
    (cy, id) = (appointed("cy", "clerk"), say(bo, "10:00 sight knife lab").text_at("id"))
    right = "10:00 sight knife vault"
    simulate(only: [], () => {
      asked = tasks.map_index(2, _ => correct(bo, id, worded(right))).sorted_by(it => it.status())
      expect asked.map(it => it.status()) == [201, 409]

      statuses = tasks.map_index(3, i => match i {
        0 => decide(clerk, asked[0]).status()
        1 => decide(cy, asked[0], "reject").status()
        else => say(bo, right).status()
      })

      expect statuses == [200, 409, 409] or statuses == [409, 200, 201]
      expect bo.get("/corrections").text_at("corrections.0.state")
        == if statuses[0] == 200 { "approved" } else { "rejected" }
    })
  })
}

test "whatever fails, an approval strikes and replaces together, or does neither" with scenarios {
  set_time_limit(5m)
  with_server(() => {
    Court { bo, clerk, .. } = court_with(["knife", "ring", "box"])
    id = say(bo, "10:00 sight knife lab").text_at("id")
    asked = correct(bo, id, worded("10:00 sight ring lab"))
    retrying = clerk.with_header("idempotency-key", "key")
    reply = simulate(() => decide(retrying, asked))

    is_approved = bo.get("/corrections").text_at("corrections.0.state") == "approved"
    expect is_approved or reply.end is not :status(200)
    expect bo.get("/items/knife").contains("struck_by") == is_approved
    expect bo.get("/items/ring").contains("replaces") == is_approved
    expect decide(retrying, asked).status() == 200
  })
}

test "a mistyped seal number is corrected, and its time isn't unbroken" with scenarios {
  with_server(() => {
    court = court_with_a_sealed_box(["knife"], loose: ["ring"])
    slip = say(court.bo, "10:00 sight box vault", `"seal":"S11"`).text_at("id")
    asked = correct(court.bo, slip, worded("10:00 sight box vault", `"seal":"S1"`))
    expect periods_in(court.timeline("knife"))[1] == "09:00 disputed ann vault box"
    expect problems_in(court.audit()) == ["seal_mismatch"]
    expect totals_in(court.audit()) == "18000 confirmed, 10800 disputed"
    expect corrections_in(court.audit()).is_empty()

    approved = decide(court.clerk, asked)
    (knife, audit) = (court.timeline("knife"), court.audit())
    expect approved.status() == 200 and corrections_in(court.timeline("ring")).is_empty()
    for report in [knife, audit] { expect corrections_in(report) == [approved.body] }
    expect periods_in(knife) == ["08:00 confirmed ann vault", "09:00 corrected ann vault box"]
    expect knife.json_at("unbroken") == "false" and knife.json_at("findings") == "[]"
    expect knife.int_at("statements.size") == 3 and knife.text_at("statements.2.replaces") == slip
    expect court.timeline("ring").json_at("unbroken") == "true"
    expect problems_in(audit).is_empty() and items_in(audit, "exhibits") == ["knife"]
    expect totals_in(audit) == "18000 confirmed, 10800 corrected"

    box = court.ann.get("/items/box")
    expect box.int_at("statements.size") == 4
    expect box.body.count("struck_by") == 1 and box.body.count("replaces") == 1
  })
}

test "a release of the wrong item is corrected for both items" with scenarios {
  with_server(() => {
    court = court_with(["knife", "ring", "box"])
    slip = say(court.ann, "09:00 release ring vault", `"to":"bo"`).text_at("id")
    _ = say(court.bo, "09:20 receive knife lab", `"from":"ann"`)
    expect problems_in(court.audit()) == ["unmatched_release", "unmatched_receipt"]
    expect totals_in(court.audit()) == "8400 confirmed, 9600 unconfirmed, 10800 unaccounted"

    approved = court.strike(court.ann, slip, worded("09:00 release knife vault", `"to":"bo"`))
    (knife, ring) = (court.timeline("knife"), court.timeline("ring"))
    for report in [knife, ring] { expect corrections_in(report) == [approved.body] }
    expect periods_in(knife)
      == ["08:00 confirmed ann vault", "09:00 unaccounted", "09:20 corrected bo lab"]
    expect knife.text_at("statements.1.confirmed_by") == knife.text_at("statements.2.id")
    expect periods_in(ring) == ["08:00 confirmed ann vault", "09:00 corrected ann vault"]

    vault = court.inventory("vault")
    expect items_in(vault) == ["box", "ring"] and items_in(vault, "uncertain").is_empty()
    expect vault.text_at("items.1.periods.0.status") == "corrected"
    expect problems_in(court.audit()).is_empty()
    expect totals_in(court.audit()) == "7200 confirmed, 1200 unaccounted, 20400 corrected"
  })
}

test "a withdrawn receipt confirms nothing, and posting it again doesn't hide that" with scenarios {
  with_server(() => {
    court = court_with(["knife", "ring", "box"])
    _ = say(court.ann, "09:00 release knife vault", `"to":"bo"`)
    receipt = say(court.bo, "09:00 receive knife vault", `"from":"ann"`)
    _ = court.strike(court.bo, receipt.text_at("id"))
    expect periods_in(court.timeline("knife"))[1..] == ["09:00 unaccounted"]
    expect problems_in(court.audit()) == ["unmatched_release"]
    knife = court.ann.get("/items/knife")
    expect knife.int_at("statements.size") == 3 and not knife.contains("confirmed_by")

    again = say(court.bo, "09:00 receive knife vault", `"from":"ann"`).text_at("id")
    expect court.ann.get("/items/knife").text_at("statements.1.confirmed_by") == again
    expect problems_in(court.audit()).is_empty()
    expect periods_in(court.timeline("knife"))[1..] == ["09:00 corrected bo vault"]
  })
}

test "a replacement takes its statement's place in the order of posting" with scenarios {
  with_server(() => {
    court = court_with_a_sealed_box(["knife"], loose: ["ring"])
    _ = say(court.ann, "09:00 release box vault", `"to":"bo"`)
    _ = say(court.bo, "09:00 receive box vault", `"from":"ann"`)
    _ = say(court.bo, "10:00 sight box lab")
    sealing = court.ann.get("/items/box").text_at("statements.1.id")
    fuller = worded("09:00 seal box vault", `"seal":"S1","contents":["knife","ring"]`)
    approved = court.strike(court.ann, sealing, fuller)

    expect problems_in(court.audit()).is_empty()
    expect court.timeline("knife").json_at("unbroken") == "true"
    expect periods_in(court.timeline("ring"))
      == ["08:00 confirmed ann vault", "09:00 corrected bo vault box", "10:00 corrected bo lab box"]
    expect items_in(court.inventory("lab")) == ["box", "knife", "ring"]
    expect items_in(court.inventory("vault")).is_empty()
    for room in ["lab", "vault"] {
      expect corrections_in(court.inventory(room)) == [approved.body]
    }

    // Neither record has anything in these reports.
    for path in report_paths.map(it => "{it}?date=2027-02-27")
        + ["/rooms/lab/inventory?at={yesterday("09:30")}"] {
      expect corrections_in(court.auditor.get(path)).is_empty()
    }
  })
}

test "withdrawing one of two objections leaves the dispute" with scenarios {
  with_server(() => {
    court = court_with_a_sealed_box(["knife"], loose: ["ring"])
    sealing = court.ann.get("/items/box").json_at("statements.1.id")
    slip = say(court.bo, "10:00 sight box vault", `"seal":"S7"`).text_at("id")
    other = say(appointed("di", "custodian"), "11:00 sight box vault", `"seal":"broken"`)
    _ = court.strike(court.bo, slip)

    audit = court.audit()
    expect periods_in(court.timeline("knife"))[1..] == ["09:00 disputed ann vault box"]
    expect problems_in(audit) == ["seal_mismatch"]
    expect audit.json_at("seal_mismatches.0.statements") == "[{sealing},{other.json_at("id")}]"
    expect totals_in(audit) == "18000 confirmed, 10800 disputed"
  })
}

test "a replacement that has become a repeat is rejected, and its statement withdrawn"
    with scenarios {
  with_server(() => {
    court = court_with(["knife", "ring", "box"])
    slip = say(court.bo, "10:00 sight knife lab").text_at("id")
    asked = correct(court.bo, slip, worded("10:00 sight knife vault"))
    expect say(court.bo, "10:00 sight knife vault").status() == 201
    expect decide(court.clerk, asked).status() == 409
    expect periods_in(court.timeline("knife")) == ["08:00 disputed ann vault"]

    expect decide(court.clerk, asked, "reject").status() == 200
    expect correct(court.bo, asked.text_at("replacement.id")).status() == 404
    _ = court.strike(court.bo, slip)
    expect periods_in(court.timeline("knife")) == ["08:00 corrected ann vault"]
  })
}

test "custody is unbroken again once a second correction undoes the first" with scenarios {
  with_server(() => {
    (court, sighting) =
      (court_with_a_sealed_box(["knife"], loose: ["ring"]), "10:00 sight box vault")
    right = say(court.bo, sighting, `"seal":"S1"`).text_at("id")
    first = court.strike(court.bo, right, worded(sighting, `"seal":"S7"`))
    wrong = first.text_at("replacement.id")
    expect periods_in(court.timeline("knife"))[1..] == ["09:00 disputed ann vault box"]
    expect court.audit().text_at("seal_mismatches.0.statements.1") == wrong
    expect court.audit().text_at("statements.1.replaces") == right

    second = court.strike(court.bo, wrong, worded(sighting, `"seal":"S1"`))
    expect second.json_at("statement") == first.json_at("replacement")
    for _ in 0..2 {
      (knife, box) = (court.timeline("knife"), court.ann.get("/items/box"))
      expect knife.json_at("unbroken") == "true"
      expect corrections_in(knife) == [first.body, second.body]
      expect box.body.count(`"sight"`) == 3 and box.body.count("struck_by") == 2
      expect box.text_at("statements.3.struck_by") == second.text_at("id")
      kill()
      start([])
    }
  })
}

test "an inventory leaves out a correction if only a struck replacement put its item there"
    with scenarios {
  with_server(() => {
    court = court_with(["knife", "ring", "box"])
    right = say(court.ann, "10:00 sight knife vault").text_at("id")
    first = court.strike(court.ann, right, worded("10:00 sight knife lab"))
    expect corrections_in(court.inventory("lab")) == [first.body]

    wrong = first.text_at("replacement.id")
    second = court.strike(court.ann, wrong, worded("10:00 sight knife vault"))
    expect corrections_in(court.inventory("lab")).is_empty()
    expect corrections_in(court.timeline("knife")) == [first.body, second.body]
  })
}

fn Court.knife_holders(self, window: Str = "until=2027-02-28T12:00:00Z") -> List<Text> {
  holders_in(@clerk.get("/items/knife/timeline?{window}"))
}

fn until_noon_from(clock: Str) -> Text { "from={yesterday(clock)}&until={yesterday("12:00")}" }

test "a change of room or of containers doesn't begin a holder's entry" with scenarios {
  with_server(() => {
    court = court_with_a_sealed_box(["knife"], loose: ["ring"])
    _ = say(court.ann, "10:00 sight box lab")
    _ = say(court.ann, "11:00 open box lab", `"seal":"S1"`)
    knife = court.timeline("knife")
    expect knife.int_at("periods.size") == 4
    expect knife.json_at("holders")
      == `[{"holder":"ann","from":"2027-02-28T08:00:00Z","until":"2027-02-28T12:00:00Z",`
        + `"unbroken":true}]`
  })
}

test "unaccounted time is in no holder's entry, and the window cuts entries short" with scenarios {
  with_server(() => {
    court = court_with_a_sealed_box(["knife"], loose: ["ring"])
    _ = say(court.ann, "10:00 release box vault", `"to":"bo"`)
    _ = say(court.bo, "10:20 receive box lab", `"from":"ann"`)
    expect court.knife_holders() == ["ann 08:00-10:00 unbroken", "bo 10:20-12:00 unbroken"]
    expect holders_in(court.timeline("box")) == court.knife_holders()
    expect court.timeline("knife").json_at("unbroken") == "false"

    expect court.knife_holders(until_noon_from("11:00")) == ["bo 11:00-12:00 unbroken"]
    expect court.knife_holders("at={yesterday("10:10")}").is_empty()
    expect court.knife_holders("date=2027-02-27").is_empty()
  })
}

test "someone who gets an item back has a new entry" with scenarios {
  with_server(() => {
    court = court_with(["knife", "ring", "box"])
    hand(court.ann, "09:00", "knife", to: court.bo)
    hand(court.bo, "10:00", "knife", to: court.ann)
    expect court.knife_holders()
      == ["ann 08:00-09:00 unbroken", "bo 09:00-10:00 unbroken", "ann 10:00-12:00 unbroken"]
  })
}

test "someone who passes an item on in the same second has no entry" with scenarios {
  with_server(() => {
    (court, di) = (court_with(["knife", "ring", "box"]), appointed("di", "custodian"))
    hand(court.ann, "09:00", "knife", to: court.bo)
    hand(court.bo, "09:00", "knife", to: di)
    expect court.knife_holders() == ["ann 08:00-09:00 unbroken", "di 09:00-12:00 unbroken"]
  })
}

test "a withdrawn receipt takes away its holder's entry, once that's approved" with scenarios {
  with_server(() => {
    court = court_with(["knife", "ring", "box"])
    release(court.ann, "09:00", "knife", to: court.bo)
    receipt = say(court.bo, "09:00 receive knife vault", `"from":"ann"`)
    asked = correct(court.bo, receipt.text_at("id"))
    expect court.knife_holders() == ["ann 08:00-09:00 unbroken", "bo 09:00-12:00 unbroken"]
    expect decide(court.clerk, asked).status() == 200
    expect court.knife_holders() == ["ann 08:00-09:00 unbroken"]
  })
}

test "an entry that begins with an unmatched receipt isn't unbroken, in any window" with scenarios {
  with_server(() => {
    (court, di) = (court_with(["knife", "ring", "box"]), appointed("di", "custodian"))
    receive(court.bo, "09:00", "knife", from: court.ann)
    hand(court.bo, "10:00", "knife", to: di)
    expect court.knife_holders()
      == ["ann 08:00-09:00 unbroken", "bo 09:00-10:00 broken", "di 10:00-12:00 unbroken"]
    expect court.knife_holders(until_noon_from("09:30"))
      == ["bo 09:30-10:00 broken", "di 10:00-12:00 unbroken"]

    release(court.ann, "09:00", "knife", to: court.bo)
    expect court.knife_holders()
      == ["ann 08:00-09:00 unbroken", "bo 09:00-10:00 unbroken", "di 10:00-12:00 unbroken"]
  })
}

test "an entry with disputed or corrected time isn't unbroken, though it began properly"
    with scenarios {
  with_server(() => {
    court = court_with_a_sealed_box(["knife"], loose: ["ring"])
    sighting = say(court.bo, "10:00 sight box lab")
    expect periods_in(court.timeline("knife"))[1..] == ["09:00 disputed ann vault box"]
    expect court.knife_holders() == ["ann 08:00-12:00 broken"]
    expect court.knife_holders("until={yesterday("09:00")}") == ["ann 08:00-09:00 unbroken"]

    _ = court.strike(court.bo, sighting.text_at("id"))
    expect periods_in(court.timeline("knife"))[1..] == ["09:00 corrected ann vault box"]
    expect court.knife_holders() == ["ann 08:00-12:00 broken"]
  })
}

test "an item may come back and leave again within one stated time, again and again"
    with scenarios {
  returns: List<Str> = ["10:00", "11:00", "11:30"]
  count = each(2, 3)
  with_server(() => {
    court = court_with(["knife", "box"])
    release(court.ann, "09:00", "knife", to: court.bo)
    for clock in returns[..count] {
      receive(court.bo, clock, "knife", from: court.ann)
      hand(court.bo, clock, "knife", to: court.ann)
      release(court.ann, clock, "knife", to: court.bo)
    }

    receive(court.bo, "12:00", "knife", from: court.ann)
    (knife, audit) = (court.timeline("knife", until: "13:00"), court.audit(until: "13:00"))
    expect problems_in(audit).is_empty()
    expect totals_in(audit) == "7200 confirmed, 10800 unaccounted"
    expect periods_in(knife)
      == ["08:00 confirmed ann vault", "09:00 unaccounted", "12:00 confirmed bo vault"]
    expect holders_in(knife) == ["ann 08:00-09:00 unbroken", "bo 12:00-13:00 unbroken"]
    expect court.clerk.get("/items/knife/timeline?at={yesterday("11:15")}").json_at("unbroken")
      == "false"
  })
}

fn disputed_with_bo() -> List<Text> {
  [
    "08:00 confirmed ann vault",
    "09:00 disputed ann vault box",
    "09:30 disputed di lab",
    "10:30 disputed bo lab",
  ]
}

test "two people can't clear an item from someone else's sealed box" with scenarios {
  with_server(() => {
    (court, di) = (court_with_a_sealed_box(["knife"]), appointed("di", "custodian"))
    hand(court.bo, "09:30", "knife", to: di, room: "lab")
    _ = say(court.ann, "10:00 open box vault", `"seal":"S1"`)
    hand(di, "10:30", "knife", to: court.bo, room: "lab")
    expect periods_in(court.timeline("knife", until: "13:00")) == disputed_with_bo()
    expect holders_in(court.timeline("knife", until: "13:00")).last() == "bo 10:30-13:00 broken"

    inventory = "inventory?at={yesterday("10:45")}"
    expect items_in(court.clerk.get("/rooms/lab/{inventory}")) == ["knife"]
    expect items_in(court.clerk.get("/rooms/vault/{inventory}"), "uncertain") == ["knife"]

    hand(court.bo, "11:00", "knife", to: court.ann, room: "lab")
    expect periods_in(court.timeline("knife", until: "13:00"))
      == disputed_with_bo() + ["11:00 confirmed ann lab"]
    expect holders_in(court.timeline("knife", until: "13:00")).last() == "ann 11:00-13:00 unbroken"
  })
}

test "they can't clear it whatever the opening finds, or whoever makes it" with scenarios {
  (found, by_cy) = each(
    (`"seal":"S1","missing":["knife"]`, false),
    (`"seal":"broken"`, false),
    (`"seal":"S1"`, true),
  )
  with_server(() => {
    (court, di) = (court_with_a_sealed_box(["knife"]), appointed("di", "custodian"))
    hand(court.bo, "09:30", "knife", to: di, room: "lab")
    opener = if by_cy { appointed("cy", "custodian") } else { court.ann }
    if by_cy { hand(court.ann, "09:45", "box", to: opener) }
    expect say(opener, "10:00 open box vault", found).status() == 201
    hand(di, "10:30", "knife", to: court.bo, room: "lab")
    expect periods_in(court.timeline("knife", until: "13:00")) == disputed_with_bo()
  })
}

test "an item that its holder hands out of her sealed box needs no say of hers" with scenarios {
  with_server(() => {
    (court, di) = (court_with_a_sealed_box(["knife"]), appointed("di", "custodian"))
    hand(court.ann, "09:30", "knife", to: di)
    _ = say(court.ann, "10:00 open box vault", `"seal":"S1"`)
    hand(di, "10:30", "knife", to: court.bo)
    expect periods_in(court.timeline("knife", until: "13:00"))[1..]
      == ["09:00 disputed ann vault box", "09:30 disputed di vault", "10:30 confirmed bo vault"]
    expect holders_in(court.timeline("knife", until: "13:00")).last() == "bo 10:30-13:00 unbroken"
  })
}
