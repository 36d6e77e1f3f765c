// Openings that don't find all that they should.
import server/scenarios { Reply, TestClient, kill, start }
import ../main { with_server }
import ./court { Court, court_with_a_sealed_box, items_in, say, take_in, yesterday }

fn open_box(custodian: TestClient, missing: Str) -> Reply {
  say(custodian, "10:00 open box vault", `"seal":"S1","missing":` + missing)
}

test "an exhibit that's missing from its box is disputed, and then unaccounted for" with scenarios {
  with_server(() => {
    Court { ann, clerk, auditor, .. } = court_with_a_sealed_box(["knife", "ring"])
    opening = open_box(ann, `["ring"]`)
    expect opening.status() == 201
    expect clerk.get("/items/knife/timeline").json_at("unbroken") == "true"

    until_noon = "until={yesterday("12:00")}"
    ring = clerk.get("/items/ring/timeline?{until_noon}")
    expect ring.text_at("periods.0.status") == "confirmed"
    expect ring.text_at("periods.1.from") == yesterday("09:00")
    expect ring.text_at("periods.1.status") == "disputed"
    expect ring.json_at("periods.2")
      == `{"from":"2027-02-28T10:00:00Z","until":"2027-02-28T12:00:00Z","status":"unaccounted",`
        + `"last_seen_in":"vault","containers":[]}`

    vault = clerk.get("/rooms/vault/inventory?at={yesterday("11:00")}")
    expect items_in(vault) == ["box", "knife"] and items_in(vault, "uncertain") == ["ring"]

    morning = auditor.get("/audit?{until_noon}")
    expect morning.json_at("unmatched_handovers") == "[]"
      and morning.json_at("seal_mismatches") == "[]"
    expect morning.int_at("conflicts.size") == 1
    expect morning.text_at("conflicts.0.problem") == "missing_item"
    expect morning.json_at("conflicts.0.statements")
      == "[{ring.json_at("statements.1.id")},{opening.json_at("id")}]"
    expect morning.json_at("seconds")
      == `{"confirmed":18000,"unconfirmed":0,"disputed":3600,"unaccounted":7200,"corrected":0}`

    _ = take_in(ann, "bag", "container")
    expect say(ann, "10:30 seal bag vault", `"seal":"S2","contents":["ring"]`).status() == 201
    found = clerk.get("/items/ring/timeline")
    expect found.text_at("periods.3.from") == yesterday("10:30")
    expect found.text_at("periods.3.status") == "disputed"
      and found.text_at("periods.3.holder") == "ann"
    expect auditor.get("/audit?{until_noon}").int_at("seconds.unaccounted") == 1_800
  })
}

test "an exhibit that's missed in a box that it wasn't in stays where it is, disputed"
    with scenarios {
  with_server(() => {
    Court { ann, clerk, .. } = court_with_a_sealed_box(["knife"], loose: ["ring"])
    expect open_box(ann, `["ring"]`).status() == 201
    expect clerk.get("/items/knife/timeline").json_at("unbroken") == "true"
    expect clerk.get("/items/ring/timeline?until={yesterday("12:00")}").json_at("periods")
      == `[{"from":"2027-02-28T08:00:00Z","until":"2027-02-28T12:00:00Z","status":"disputed",`
        + `"holder":"ann","room":"vault","containers":[]}]`
  })
}

test "an opening's list of what's missing is checked, kept and shown" with scenarios {
  with_server(() => {
    Court { ann, bo, clerk, .. } = court_with_a_sealed_box(["knife"], loose: ["ring"])
    _ = take_in(ann, "glove", "exhibit", yesterday("10:01"))
    for (missing, code) in [
      (`["spoon"]`, "unknown_item"),
      (`["glove"]`, "before_intake"),
      (`["box"]`, "repeated_item"),
      (`["ring","ring"]`, "repeated_item"),
    ] {
      reply = open_box(ann, missing)
      expect (reply.status(), reply.text_at("error")) == (422, code)
    }

    expect say(ann, "10:00 sight box vault", `"missing":["ring"]`).status() == 400

    opening = open_box(ann, `["ring","knife"]`)
    expect opening.json_at("missing") == `["ring","knife"]`
    expect open_box(ann, `["knife","ring"]`).status() == 409
    expect open_box(ann, `["knife"]`).status() == 201
    expect not open_box(bo, "[]").contains("missing")
    expect say(bo, "10:00 open box vault", `"seal":"S1"`).status() == 409

    kill()
    start([])
    ring = clerk.get("/items/ring")
    expect ring.int_at("statements.size") == 2 and ring.json_at("statements.1") == opening.body
  })
}
