// Which releases and receipts confirm each other.
import server/scenarios
import ../main { with_server }
import ./court {
  Court, court_with, court_with_a_handover, hand, holders_in, periods_in, problems_in, receive,
  release, say, totals_in, yesterday,
}

test "an item that came back in a bag has the same pairs in its record and its timeline"
    with scenarios {
  with_server(() => {
    Court { ann, bo, clerk, .. } = court_with_a_handover()
    _ = say(ann, "11:00 release glove lab", `"to":"bo"`)
    receipt = say(bo, "11:10 receive glove lab", `"from":"ann"`)
    _ = say(ann, "11:15 release glove lab", `"to":"bo"`)
    _ = say(bo, "11:11 open bag lab", `"seal":"S1"`)
    _ = say(bo, "11:12 seal bag lab", `"seal":"S2","contents":["glove"]`)
    _ = say(bo, "11:13 release bag lab", `"to":"ann"`)
    _ = say(ann, "11:13 receive bag lab", `"from":"bo"`)
    _ = say(ann, "11:14 open bag lab", `"seal":"S2"`)
    for path in ["/items/glove", "/items/glove/timeline"] {
      glove = clerk.get(path)
      expect glove.text_at("statements.1.confirmed_by") == receipt.text_at("id")
      expect glove.text_at("statements.3.type") == "seal"
    }
  })
}

test "an item may come back and leave again within one stated time, again and again"
    with scenarios {
  returns: List<Str> = ["10:00", "11:00", "11:30"]
  count = each(2, 3)
  with_server(() => {
    court = court_with(["knife", "box"])
    release(court.ann, "09:00", "knife", to: court.bo)
    for clock in returns[..count] {
      receive(court.bo, clock, "knife", from: court.ann)
      hand(court.bo, clock, "knife", to: court.ann)
      release(court.ann, clock, "knife", to: court.bo)
    }

    receive(court.bo, "12:00", "knife", from: court.ann)
    (knife, audit) = (court.timeline("knife", until: "13:00"), court.audit(until: "13:00"))
    expect problems_in(audit).is_empty()
    expect totals_in(audit) == "7200 confirmed, 10800 unaccounted"
    expect periods_in(knife)
      == ["08:00 confirmed ann vault", "09:00 unaccounted", "12:00 confirmed bo vault"]
    expect holders_in(knife) == ["ann 08:00-09:00 unbroken", "bo 12:00-13:00 unbroken"]
    expect court.clerk.get("/items/knife/timeline?at={yesterday("11:15")}").json_at("unbroken")
      == "false"
  })
}

test "a release to someone who isn't a custodian stays unmatched" with scenarios {
  with_server(() => {
    court = court_with(["knife"])
    release(court.ann, "09:00", "knife", to: court.auditor)
    expect say(court.auditor, "09:00 receive knife vault", `"from":"ann"`).status() == 403

    audit = court.audit(until: "13:00")
    expect problems_in(audit) == ["unmatched_release"]
    expect totals_in(audit) == "3600 confirmed, 14400 unaccounted"
  })
}
