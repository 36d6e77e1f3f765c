// Asking for corrections, deciding them, and what they do to reports.
import tasks
import server/scenarios { Reply, kill, start, wait }
import ../main { with_server }
import ./court {
  admin, appointed, correct, Court, court_with, court_with_a_sealed_box, decide, hand, holders_in,
  items_in, periods_in, problems_in, release, report_paths, say, totals_in, worded, yesterday,
}

fn corrections_in(reply: Reply) -> List<Text> {
  List.filled_by(reply.int_at("corrections.size"), i => reply.json_at("corrections.{i}"))
}

// ### Asking and deciding

test "only its author can ask to correct a statement, and only once at a time" with scenarios {
  with_server(() => {
    Court { ann, bo, clerk, .. } = court_with(["knife", "ring", "box"])
    sighting = say(bo, "10:00 sight knife lab")
    (id, intake) = (sighting.text_at("id"), ann.get("/items/knife").text_at("statements.0.id"))
    for other in [ann, clerk] { expect correct(other, id).status() == 403 }
    expect correct(ann, intake).status() == 422 and correct(bo, intake).status() == 403
    expect correct(bo, "unknown").status() == 404
      and correct(bo, "0".repeat(60_000)).status() == 404
    for size in [0, 2_001] {
      expect correct(bo, id, reason: "r".repeat(size)).status() == 400
    }

    for (replacement, status) in [
      (worded("10:00 sight knife attic"), 422),
      (worded("07:00 sight ring lab"), 422),
      (worded("10:00 release knife lab", `"to":"bo"`), 422),
      (worded("10:00 intake knife lab"), 400),
      (worded("10:00 sight ring lab", `"author":"ann"`), 400),
      (worded("10:00 sight knife lab"), 409),
      (worded("10:00 sight knife lab", `"note":"On the bench"`), 409),
    ] {
      expect correct(bo, id, replacement).status() == status
    }

    asked = correct(bo, id, reason: "r".repeat(2_000))
    expect asked.status() == 201 and asked.text_at("state") == "pending"
    expect asked.text_at("author") == "bo" and asked.json_at("statement") == sighting.body
    expect not asked.contains("replacement") and not asked.contains("decided")
    expect correct(bo, id).status() == 409

    for path in ["/corrections", "/corrections?state=pending"] {
      expect corrections_in(ann.get(path)) == [asked.body]
    }

    for query in ["state=done", "state=", "stat=pending", "state=pending&state=approved"] {
      expect ann.get("/corrections?{query}").status() == 400
    }
  })
}

test "a pending replacement shows nowhere else, and can't be corrected" with scenarios {
  with_server(() => {
    Court { bo, auditor, .. } = court_with(["knife", "ring", "box"])
    id = say(bo, "10:00 sight knife lab").text_at("id")
    paths = report_paths.map(path => "{path}?date=2027-02-28") + ["/items/knife"]
    before = paths.map(path => auditor.get(path).body)

    asked = correct(bo, id, worded("10:00 sight knife vault"))
    expect asked.text_at("replacement.room") == "vault" and asked.text_at("replacement.id") != id
    expect correct(bo, asked.text_at("replacement.id")).status() == 404
    expect paths.map(path => auditor.get(path).body) == before
    expect say(bo, "10:00 sight knife vault").status() == 201
  })
}

test "a correction is decided once, by a clerk who isn't its author" with scenarios {
  with_server(() => {
    Court { ann, bo, clerk, auditor } = court_with(["knife", "ring", "box"])
    expect admin().put("/people/bo", `{"roles":["custodian","clerk"]}`).status() == 200
    id = say(bo, "10:00 sight knife lab").text_at("id")
    first = correct(bo, id)
    for verdict in ["approve", "reject"] {
      for who in [bo, ann, auditor, admin()] { expect decide(who, first, verdict).status() == 403 }
      expect clerk.post("/corrections/{id}/{verdict}", "").status() == 404
    }

    wait(1h)
    rejected = decide(clerk, first, "reject")
    expect rejected.status() == 200 and rejected.text_at("state") == "rejected"
    expect rejected.text_at("decided_by") == "clerk"
    expect rejected.text_at("decided_at") > rejected.text_at("recorded_at")
    for verdict in ["approve", "reject"] { expect decide(clerk, first, verdict).status() == 409 }
    expect clerk.get("/items/knife/timeline").text_at("periods.0.status") == "disputed"
    expect not ann.get("/items/knife").contains("struck_by")

    second = correct(bo, id)
    expect corrections_in(ann.get("/corrections")) == [rejected.body, second.body]
    expect corrections_in(ann.get("/corrections?state=pending")) == [second.body]

    expect admin().put("/people/bo", `{"roles":[]}`).status() == 200
    approved = decide(clerk, second)
    expect approved.text_at("state") == "approved"
    expect corrections_in(auditor.get("/corrections?state=approved")) == [approved.body]
    for verdict in ["approve", "reject"] { expect decide(clerk, second, verdict).status() == 409 }
  })
}

test "the path alone decides a correction, whatever the body says" with scenarios {
  (verdict, body, state, status) = each(
    ("approve", `{"approve":false}`, "approved", "corrected"),
    ("reject", `{"approve":true}`, "rejected", "disputed"),
  )
  with_server(() => {
    court = court_with(["knife"])
    asked = correct(court.bo, say(court.bo, "10:00 sight knife lab").text_at("id"))
    decided = court.clerk.post("/corrections/{asked.text_at("id")}/{verdict}", body)
    expect decided.status() == 200 and decided.text_at("state") == state
    expect periods_in(court.timeline("knife", until: "13:00")) == ["08:00 {status} ann vault"]
  })
}

test "a struck statement stays in view, and its replacement pairs in its stead" with scenarios {
  with_server(() => {
    Court { ann, bo, clerk, .. } = court_with(["knife", "ring", "box"])
    slip = say(ann, "09:00 release ring vault", `"to":"bo"`)
    receipt = say(bo, "09:20 receive knife lab", `"from":"ann"`).text_at("id")
    asked = correct(ann, slip.text_at("id"), worded("09:00 release knife vault", `"to":"bo"`))
    expect decide(clerk, asked).status() == 200
    expect correct(ann, slip.text_at("id")).status() == 409

    (ring, knife) = (ann.get("/items/ring"), ann.get("/items/knife"))
    expect (ring.int_at("statements.size"), knife.int_at("statements.size")) == (2, 3)
    expect ring.json_at("statements.1")
      == "{slip.body.trim_suffix("}")},\"struck_by\":{asked.json_at("id")}}"
    expect knife.text_at("statements.1.replaces") == slip.text_at("id")
    expect knife.text_at("statements.1.confirmed_by") == receipt
    expect knife.text_at("statements.2.confirmed_by") == asked.text_at("replacement.id")
  })
}

test "only a standing statement makes another a repeat" with scenarios {
  with_server(() => {
    Court { bo, clerk, .. } = court_with(["knife", "ring", "box"])
    (wrong, right) = ("10:00 sight knife lab", "10:00 sight knife vault")
    first = correct(bo, say(bo, wrong).text_at("id"), worded(right))
    second = correct(bo, say(bo, "11:00 sight ring lab").text_at("id"), worded(right))
    expect decide(clerk, first).status() == 200
    expect decide(clerk, second).status() == 409 and say(bo, right).status() == 409
    expect corrections_in(bo.get("/corrections?state=pending")) == [second.body]
    expect say(bo, wrong).status() == 201

    expect decide(clerk, correct(bo, first.text_at("replacement.id"))).status() == 200
    expect decide(clerk, second).status() == 200
  })
}

test "when people ask and decide at once, one request and one decision count" with scenarios {
  with_server(() => {
    Court { bo, clerk, .. } = court_with(["knife", "ring", "box"])
    (cy, id) = (appointed("cy", "clerk"), say(bo, "10:00 sight knife lab").text_at("id"))
    right = "10:00 sight knife vault"
    simulate(only: [], () => {
      asked = tasks.map_index(2, _ => correct(bo, id, worded(right))).sorted_by(it => it.status())
      expect asked.map(it => it.status()) == [201, 409]

      statuses = tasks.map_index(3, i => match i {
        0 => decide(clerk, asked[0]).status()
        1 => decide(cy, asked[0], "reject").status()
        else => say(bo, right).status()
      })

      expect statuses == [200, 409, 409] or statuses == [409, 200, 201]
      expect bo.get("/corrections").text_at("corrections.0.state")
        == if statuses[0] == 200 { "approved" } else { "rejected" }
    })
  })
}

test "whatever fails, an approval strikes and replaces together, or does neither" with scenarios {
  set_time_limit(5m)
  with_server(() => {
    Court { bo, clerk, .. } = court_with(["knife", "ring", "box"])
    id = say(bo, "10:00 sight knife lab").text_at("id")
    asked = correct(bo, id, worded("10:00 sight ring lab"))
    retrying = clerk.with_header("idempotency-key", "key")
    reply = simulate(() => decide(retrying, asked))

    is_approved = bo.get("/corrections").text_at("corrections.0.state") == "approved"
    expect is_approved or reply.end is not :status(200)
    expect bo.get("/items/knife").contains("struck_by") == is_approved
    expect bo.get("/items/ring").contains("replaces") == is_approved
    expect decide(retrying, asked).status() == 200
  })
}

// ### Reports after a correction

test "a mistyped seal number is corrected, and its time isn't unbroken" with scenarios {
  with_server(() => {
    court = court_with_a_sealed_box(["knife"], loose: ["ring"])
    slip = say(court.bo, "10:00 sight box vault", `"seal":"S11"`).text_at("id")
    asked = correct(court.bo, slip, worded("10:00 sight box vault", `"seal":"S1"`))
    expect periods_in(court.timeline("knife"))[1] == "09:00 disputed ann vault box"
    expect problems_in(court.audit()) == ["seal_mismatch"]
    expect totals_in(court.audit()) == "18000 confirmed, 10800 disputed"
    expect corrections_in(court.audit()).is_empty()

    approved = decide(court.clerk, asked)
    (knife, audit) = (court.timeline("knife"), court.audit())
    expect approved.status() == 200 and corrections_in(court.timeline("ring")).is_empty()
    for report in [knife, audit] { expect corrections_in(report) == [approved.body] }
    expect periods_in(knife) == ["08:00 confirmed ann vault", "09:00 corrected ann vault box"]
    expect knife.json_at("unbroken") == "false" and knife.json_at("findings") == "[]"
    expect knife.int_at("statements.size") == 3 and knife.text_at("statements.2.replaces") == slip
    expect court.timeline("ring").json_at("unbroken") == "true"
    expect problems_in(audit).is_empty() and items_in(audit, "exhibits") == ["knife"]
    expect totals_in(audit) == "18000 confirmed, 10800 corrected"

    box = court.ann.get("/items/box")
    expect box.int_at("statements.size") == 4
    expect box.body.count("struck_by") == 1 and box.body.count("replaces") == 1
  })
}

test "a release of the wrong item is corrected for both items" with scenarios {
  with_server(() => {
    court = court_with(["knife", "ring", "box"])
    slip = say(court.ann, "09:00 release ring vault", `"to":"bo"`).text_at("id")
    _ = say(court.bo, "09:20 receive knife lab", `"from":"ann"`)
    expect problems_in(court.audit()) == ["unmatched_release", "unmatched_receipt"]
    expect totals_in(court.audit()) == "8400 confirmed, 9600 unconfirmed, 10800 unaccounted"

    approved = court.strike(court.ann, slip, worded("09:00 release knife vault", `"to":"bo"`))
    (knife, ring) = (court.timeline("knife"), court.timeline("ring"))
    for report in [knife, ring] { expect corrections_in(report) == [approved.body] }
    expect periods_in(knife)
      == ["08:00 confirmed ann vault", "09:00 unaccounted", "09:20 corrected bo lab"]
    expect knife.text_at("statements.1.confirmed_by") == knife.text_at("statements.2.id")
    expect periods_in(ring) == ["08:00 confirmed ann vault", "09:00 corrected ann vault"]

    vault = court.inventory("vault")
    expect items_in(vault) == ["box", "ring"] and items_in(vault, "uncertain").is_empty()
    expect vault.text_at("items.1.periods.0.status") == "corrected"
    expect problems_in(court.audit()).is_empty()
    expect totals_in(court.audit()) == "7200 confirmed, 1200 unaccounted, 20400 corrected"
  })
}

test "an exhibit that was received by mistake is corrected until whoever slipped is handed it"
    with scenarios {
  with_server(() => {
    (court, di) = (court_with(["knife", "gun"]), appointed("di", "custodian"))
    release(court.ann, "09:00", "gun", to: court.bo)
    slip = say(court.bo, "09:00 receive knife vault", `"from":"ann"`).text_at("id")
    _ = court.strike(court.bo, slip, worded("09:00 receive gun vault", `"from":"ann"`))
    hand(court.ann, "10:00", "knife", to: di)
    corrected: List<Text> = ["08:00 corrected ann vault", "10:00 corrected di vault"]
    expect problems_in(court.audit(until: "13:00")).is_empty()
    expect periods_in(court.timeline("knife", until: "13:00")) == corrected

    hand(di, "11:00", "knife", to: court.bo)
    knife = court.timeline("knife", until: "13:00")
    expect periods_in(knife) == corrected + ["11:00 confirmed bo vault"]
    expect holders_in(knife).last() == "bo 11:00-13:00 unbroken"
    expect totals_in(court.audit(until: "13:00")) == "10800 confirmed, 25200 corrected"
  })
}

test "a withdrawn receipt confirms nothing, and posting it again doesn't hide that" with scenarios {
  with_server(() => {
    court = court_with(["knife", "ring", "box"])
    _ = say(court.ann, "09:00 release knife vault", `"to":"bo"`)
    receipt = say(court.bo, "09:00 receive knife vault", `"from":"ann"`)
    _ = court.strike(court.bo, receipt.text_at("id"))
    expect periods_in(court.timeline("knife"))[1..] == ["09:00 unaccounted"]
    expect problems_in(court.audit()) == ["unmatched_release"]
    knife = court.ann.get("/items/knife")
    expect knife.int_at("statements.size") == 3 and not knife.contains("confirmed_by")

    again = say(court.bo, "09:00 receive knife vault", `"from":"ann"`).text_at("id")
    expect court.ann.get("/items/knife").text_at("statements.1.confirmed_by") == again
    expect problems_in(court.audit()).is_empty()
    expect periods_in(court.timeline("knife"))[1..] == ["09:00 corrected bo vault"]
  })
}

test "a replacement takes its statement's place in the order of posting" with scenarios {
  with_server(() => {
    court = court_with_a_sealed_box(["knife"], loose: ["ring"])
    _ = say(court.ann, "09:00 release box vault", `"to":"bo"`)
    _ = say(court.bo, "09:00 receive box vault", `"from":"ann"`)
    _ = say(court.bo, "10:00 sight box lab")
    sealing = court.ann.get("/items/box").text_at("statements.1.id")
    fuller = worded("09:00 seal box vault", `"seal":"S1","contents":["knife","ring"]`)
    approved = court.strike(court.ann, sealing, fuller)

    expect problems_in(court.audit()).is_empty()
    expect court.timeline("knife").json_at("unbroken") == "true"
    expect periods_in(court.timeline("ring"))
      == ["08:00 confirmed ann vault", "09:00 corrected bo vault box", "10:00 corrected bo lab box"]
    expect items_in(court.inventory("lab")) == ["box", "knife", "ring"]
    expect items_in(court.inventory("vault")).is_empty()
    for room in ["lab", "vault"] {
      expect corrections_in(court.inventory(room)) == [approved.body]
    }

    // Neither record has anything in these reports.
    for path in report_paths.map(it => "{it}?date=2027-02-27")
        + ["/rooms/lab/inventory?at={yesterday("09:30")}"] {
      expect corrections_in(court.auditor.get(path)).is_empty()
    }
  })
}

test "withdrawing one of two objections leaves the dispute" with scenarios {
  with_server(() => {
    court = court_with_a_sealed_box(["knife"], loose: ["ring"])
    sealing = court.ann.get("/items/box").json_at("statements.1.id")
    slip = say(court.bo, "10:00 sight box vault", `"seal":"S7"`).text_at("id")
    other = say(appointed("di", "custodian"), "11:00 sight box vault", `"seal":"broken"`)
    _ = court.strike(court.bo, slip)

    audit = court.audit()
    expect periods_in(court.timeline("knife"))[1..] == ["09:00 disputed ann vault box"]
    expect problems_in(audit) == ["seal_mismatch"]
    expect audit.json_at("seal_mismatches.0.statements") == "[{sealing},{other.json_at("id")}]"
    expect totals_in(audit) == "18000 confirmed, 10800 disputed"
  })
}

test "a replacement that has become a repeat is rejected, and its statement withdrawn"
    with scenarios {
  with_server(() => {
    court = court_with(["knife", "ring", "box"])
    slip = say(court.bo, "10:00 sight knife lab").text_at("id")
    asked = correct(court.bo, slip, worded("10:00 sight knife vault"))
    expect say(court.bo, "10:00 sight knife vault").status() == 201
    expect decide(court.clerk, asked).status() == 409
    expect periods_in(court.timeline("knife")) == ["08:00 disputed ann vault"]

    expect decide(court.clerk, asked, "reject").status() == 200
    expect correct(court.bo, asked.text_at("replacement.id")).status() == 404
    _ = court.strike(court.bo, slip)
    expect periods_in(court.timeline("knife")) == ["08:00 corrected ann vault"]
  })
}

test "custody is unbroken again once a second correction undoes the first" with scenarios {
  with_server(() => {
    (court, sighting) =
      (court_with_a_sealed_box(["knife"], loose: ["ring"]), "10:00 sight box vault")
    right = say(court.bo, sighting, `"seal":"S1"`).text_at("id")
    first = court.strike(court.bo, right, worded(sighting, `"seal":"S7"`))
    wrong = first.text_at("replacement.id")
    expect periods_in(court.timeline("knife"))[1..] == ["09:00 disputed ann vault box"]
    expect court.audit().text_at("seal_mismatches.0.statements.1") == wrong
    expect court.audit().text_at("statements.1.replaces") == right

    second = court.strike(court.bo, wrong, worded(sighting, `"seal":"S1"`))
    expect second.json_at("statement") == first.json_at("replacement")
    for _ in 0..2 {
      (knife, box) = (court.timeline("knife"), court.ann.get("/items/box"))
      expect knife.json_at("unbroken") == "true"
      expect corrections_in(knife) == [first.body, second.body]
      expect box.body.count(`"sight"`) == 3 and box.body.count("struck_by") == 2
      expect box.text_at("statements.3.struck_by") == second.text_at("id")
      kill()
      start([])
    }
  })
}

test "an inventory leaves out a correction if only a struck replacement put its item there"
    with scenarios {
  with_server(() => {
    court = court_with(["knife", "ring", "box"])
    right = say(court.ann, "10:00 sight knife vault").text_at("id")
    first = court.strike(court.ann, right, worded("10:00 sight knife lab"))
    expect corrections_in(court.inventory("lab")) == [first.body]

    wrong = first.text_at("replacement.id")
    second = court.strike(court.ann, wrong, worded("10:00 sight knife vault"))
    expect corrections_in(court.inventory("lab")).is_empty()
    expect corrections_in(court.timeline("knife")) == [first.body, second.body]
  })
}
