// What containers and their seals do to the items in them.
import server/scenarios
import ../main { with_server }
import ./court {
  appointed, court_with, court_with_a_sealed_box, hand, holders_in, periods_in, problems_in,
  receive, say,
}

test "a sighting moves a sealed-up item only if it names the outermost container" with scenarios {
  named = each("knife", "box")
  with_server(() => {
    court = court_with_a_sealed_box(["knife"])
    expect say(court.ann, "10:00 sight {named} lab").status() == 201

    (knife, audit) = (court.timeline("knife", until: "13:00"), court.audit(until: "13:00"))
    if named == "knife" {
      expect problems_in(audit) == ["two_rooms"]
      expect periods_in(knife) == ["08:00 confirmed ann vault", "09:00 disputed ann vault box"]
    } else {
      expect problems_in(audit).is_empty() and knife.json_at("unbroken") == "true"
      expect periods_in(knife).last() == "10:00 confirmed ann lab box"
    }
  })
}

test "a seal number may be used again" with scenarios {
  with_server(() => {
    court = court_with_a_sealed_box(["knife"])
    _ = say(court.ann, "10:00 open box vault", `"seal":"S1"`)
    _ = say(court.ann, "11:00 seal box vault", `"seal":"S1","contents":["knife"]`)
    _ = say(court.ann, "12:00 open box vault", `"seal":"S1"`)

    knife = court.timeline("knife", until: "13:00")
    expect problems_in(court.audit(until: "13:00")).is_empty()
    expect knife.json_at("unbroken") == "true" and knife.int_at("periods.size") == 5
  })
}

test "a backdated opening explains a broken seal" with scenarios {
  with_server(() => {
    court = court_with_a_sealed_box(["knife"])
    hand(court.ann, "10:00", "box", to: court.bo)
    _ = say(court.bo, "11:00 sight box vault", `"seal":"broken"`)
    expect problems_in(court.audit(until: "13:00")) == ["seal_mismatch"]
    expect periods_in(court.timeline("knife", until: "13:00"))[1..]
      == ["09:00 disputed ann vault box", "10:00 disputed bo vault box"]

    _ = say(court.ann, "09:30 open box vault", `"seal":"S1"`)
    expect problems_in(court.audit(until: "13:00")).is_empty()
    expect periods_in(court.timeline("knife", until: "13:00"))
      == ["08:00 confirmed ann vault", "09:00 confirmed ann vault box", "09:30 confirmed ann vault"]
  })
}

test "a doubt on a reused pouch marks what it carries, until it's handed over loose"
    with scenarios {
  with_server(() => {
    (court, cy) = (court_with(["knife", "box", "pouch"]), appointed("cy", "custodian"))
    _ = say(court.ann, "08:10 seal box vault", `"seal":"S1","contents":["pouch"]`)
    receive(court.bo, "09:00", "box", from: court.ann)
    _ = say(court.bo, "09:10 open box vault", `"seal":"S1"`)
    hand(court.ann, "09:30", "knife", to: court.bo)
    _ = say(court.bo, "10:00 seal pouch vault", `"seal":"S2","contents":["knife"]`)

    marked = court.timeline("knife", until: "13:00")
    expect periods_in(marked) == [
      "08:00 confirmed ann vault",
      "09:30 confirmed bo vault",
      "10:00 unconfirmed bo vault pouch",
    ]
    expect marked.int_at("findings.size") == 1
    expect marked.text_at("findings.0.problem") == "unmatched_receipt"

    hand(court.bo, "11:00", "pouch", to: cy)
    cleared = court.timeline("knife", until: "13:00")
    expect periods_in(cleared) == periods_in(marked) + ["11:00 confirmed cy vault pouch"]
    expect holders_in(cleared).last() == "cy 11:00-13:00 unbroken"
  })
}
