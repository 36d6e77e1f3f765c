// Timelines, inventories and audits.
import url { Param }
import server/scenarios { kill, start, wait }
import ../main { with_server }
import ./court { Court, court_with_a_handover, items_in, report_paths, say, yesterday }

// ### Timelines

test "a clerk gets an exhibit's timeline, with its container's statements" with scenarios {
  with_server(() => {
    Court { ann, clerk, .. } = court_with_a_handover()
    knife = clerk.get("/items/knife/timeline?date=2027-02-28")
    expect knife.json_at("unbroken") == "false" and knife.int_at("periods.size") == 4
    expect knife.json_at("periods.2")
      == `{"from":"2027-02-28T10:00:00Z","until":"2027-02-28T10:20:00Z","status":"unaccounted",`
        + `"released_by":"ann","released_to":"bo","last_seen_in":"vault","containers":["bag"]}`
    expect knife.json_at("periods.3")
      == `{"from":"2027-02-28T10:20:00Z","until":"2027-03-01T00:00:00Z","status":"confirmed",`
        + `"holder":"bo","room":"lab","containers":["bag"]}`
    expect knife.int_at("statements.size") == 4
    expect knife.text_at("statements.2.confirmed_by") == knife.text_at("statements.3.id")

    expect clerk.get("/items/knife/timeline?from={yesterday("10:20")}").json_at("unbroken")
      == "true"
    expect clerk.get("/items/spoon/timeline").status() == 404
    expect clerk.get("/items/knife/timeline?date=").status() == 400
    expect ann.get("/items/knife/timeline").status() == 403
  })
}

test "a conflicting statement is accepted, and a timeline shows both" with scenarios {
  with_server(() => {
    Court { bo, clerk, .. } = court_with_a_handover()
    expect clerk.get("/items/glove/timeline").json_at("unbroken") == "true"
    sighting = say(bo, "11:00 sight glove lab")

    glove = clerk.get("/items/glove/timeline?at={yesterday("09:00")}")
    expect glove.json_at("unbroken") == "false" and glove.text_at("periods.0.status") == "disputed"
    expect glove.text_at("findings.0.problem") == "two_rooms"
    expect glove.text_at("statements.0.type") == "intake"
    expect glove.json_at("statements.1") == sighting.body
    for i in 0..2 {
      expect glove.text_at("findings.0.statements.{i}") == glove.text_at("statements.{i}.id")
    }
  })
}

// ### Inventories

test "an inventory has what was in the room, even inside a bag" with scenarios {
  with_server(() => {
    Court { ann, clerk, .. } = court_with_a_handover()
    expect items_in(clerk.get("/rooms/vault/inventory")) == ["glove"]
    expect items_in(clerk.get("/rooms/lab/inventory")) == ["bag", "knife"]
    expect items_in(clerk.get("/rooms/vault/inventory?date=2027-02-27")).is_empty()

    whole_day = clerk.get("/rooms/vault/inventory?date=2027-02-28")
    expect items_in(whole_day) == ["bag", "glove", "knife"]
    expect whole_day.json_at("items.2.periods.1.containers") == `["bag"]`
    expect whole_day.text_at("items.2.periods.1.until") == yesterday("10:00")

    on_the_way = clerk.get("/rooms/vault/inventory?at={yesterday("10:00")}")
    expect items_in(on_the_way) == ["glove"]
    expect items_in(on_the_way, "uncertain") == ["bag", "knife"]

    expect clerk.get("/rooms/attic/inventory").status() == 404
    expect ann.get("/rooms/vault/inventory").status() == 403
  })
}

test "an item that's said to be in two rooms shows in both inventories" with scenarios {
  with_server(() => {
    Court { bo, clerk, .. } = court_with_a_handover()
    sighting = say(bo, "11:00 sight glove lab").text_at("id")
    (vault, lab) = (clerk.get("/rooms/vault/inventory"), clerk.get("/rooms/lab/inventory"))
    expect items_in(vault) == ["glove"] and vault.text_at("items.0.periods.0.status") == "disputed"
    expect items_in(lab, "uncertain") == ["glove"]
    expect vault.text_at("statements.1.id") == sighting
      and lab.text_at("statements.1.id") == sighting
  })
}

test "a dispute makes an item uncertain in a room only while it lasts" with scenarios {
  with_server(() => {
    Court { ann, bo, clerk, .. } = court_with_a_handover()
    _ = clerk.post("/rooms", `{"id":"annex","description":"The annex"}`)
    _ = (say(bo, "12:00 sight bag lab"), say(ann, "13:00 sight bag annex"))
    annex = clerk.get("/rooms/annex/inventory?date=2027-02-28")
    expect items_in(annex, "uncertain") == ["bag", "knife"]
    expect annex.text_at("uncertain.1.periods.0.from") == yesterday("12:00")
  })
}

// ### Audits

test "an audit totals the exhibits' time, and doesn't count a bag as well" with scenarios {
  with_server(() => {
    Court { clerk, auditor, .. } = court_with_a_handover()

    // Two exhibits were at the court for 16 hours each, and the knife was on its way for 20
    // minutes.
    day = auditor.get("/audit?date=2027-02-28")
    expect day.json_at("seconds")
      == `{"confirmed":114000,"unconfirmed":0,"disputed":0,"unaccounted":1200,"corrected":0}`
    expect items_in(day, "exhibits") == ["knife"]
    expect day.int_at("exhibits.0.seconds.unaccounted") == 1_200
    expect auditor.get("/audit?from={yesterday("10:15")}").int_at("seconds.unaccounted") == 300
    expect auditor.get("/audit?date=2027-02-27").json_at("exhibits") == "[]"
    expect clerk.get("/audit").status() == 403
  })
}

test "an unmatched release adds unaccounted time until its receipt is posted" with scenarios {
  with_server(() => {
    Court { ann, bo, auditor, .. } = court_with_a_handover()
    released = say(ann, "12:00 release glove vault", `"to":"bo"`).text_at("id")
    first = auditor.get("/audit")
    expect first.text_at("unmatched_handovers.0.statements.0") == released

    wait(1h)
    expect auditor.get("/audit").int_at("seconds.unaccounted")
      == first.int_at("seconds.unaccounted") + 3_600

    _ = say(bo, "12:00 receive glove vault", `"from":"ann"`)
    last = auditor.get("/audit")
    expect last.json_at("unmatched_handovers") == "[]"
      and last.int_at("seconds.unaccounted") == 1_200
  })
}

test "an audit lists seal mismatches and conflicts, with both sides of each" with scenarios {
  with_server(() => {
    Court { bo, auditor, .. } = court_with_a_handover()
    opening = say(bo, "11:00 open bag lab", `"seal":"S9"`).text_at("id")
    sighting = say(bo, "12:00 sight glove lab").text_at("id")

    day = auditor.get("/audit?date=2027-02-28")
    expect day.int_at("seal_mismatches.size") == 1 and day.int_at("conflicts.size") == 1
    expect day.text_at("seal_mismatches.0.statements.1") == opening
    expect day.text_at("conflicts.0.statements.1") == sighting
    expect day.text_at("statements.1.seal") == "S1" and day.text_at("statements.2.seal") == "S9"
    expect day.json_at("seconds")
      == `{"confirmed":3600,"unconfirmed":0,"disputed":110400,"unaccounted":1200,"corrected":0}`
  })
}

// ### Windows

test "a date is read in the court's time zone" with scenarios {
  with_server(() => {
    Court { clerk, .. } = court_with_a_handover()
    kill()
    start(["TIME_ZONE=Pacific/Honolulu"])
    evening = clerk.get("/rooms/vault/inventory?date=2027-02-27")
    expect evening.text_at("items.1.periods.0.until") == yesterday("10:00")
  })
}

test "a report refuses a misspelled query parameter, and names it" with scenarios {
  with_server(() => {
    Court { auditor, .. } = court_with_a_handover()
    for path in report_paths {
      for (query, unknown) in [("dat=2026-03-02", "dat"), ("date=2026-03-02&x=1", "x")] {
        reply = auditor.get("{path}?{query}")
        expect reply.status() == 400 and reply.text_at("field") == unknown
      }

      expect auditor.get("{path}?date=2026-03-02").status() == 200
    }
  })
}

test "a report answers only if it knows every parameter" (other: Text, value: Text, is_first: Bool)
    with scenarios {
  set_time_limit(5m)
  known: List<Text> = ["date", "at", "from", "until"]
  with_server(() => {
    Court { auditor, .. } = court_with_a_handover()
    for path in report_paths {
      for name in known {
        right = Param {
          name,
          value: if name == "date" { "2027-02-28" } else { yesterday("09:00") },
        }

        expect auditor.get("{path}?{url.build_query([right])}").status() == 200

        for unknown in [other, name + other, name.upper_ascii()].filter(it => not known.has(it)) {
          wrong = Param { name: unknown, value }
          query = url.build_query(if is_first { [wrong, right] } else { [right, wrong] })
          expect auditor.get("{path}?{query}").status() == 400
        }
      }
    }
  })
}
