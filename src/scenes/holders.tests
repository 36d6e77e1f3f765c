// A timeline's `holders`, which are the lines of a custody form.
import server/scenarios
import ../main { with_server }
import ./court {
  appointed, correct, Court, court_with, court_with_a_sealed_box, decide, hand, holders_in,
  periods_in, receive, release, say, yesterday,
}

fn Court.knife_holders(self, window: Str = "until=2027-02-28T12:00:00Z") -> List<Text> {
  holders_in(@clerk.get("/items/knife/timeline?{window}"))
}

fn until_noon_from(clock: Str) -> Text { "from={yesterday(clock)}&until={yesterday("12:00")}" }

test "a change of room or of containers doesn't begin a holder's entry" with scenarios {
  with_server(() => {
    court = court_with_a_sealed_box(["knife"], loose: ["ring"])
    _ = say(court.ann, "10:00 sight box lab")
    _ = say(court.ann, "11:00 open box lab", `"seal":"S1"`)
    knife = court.timeline("knife")
    expect knife.int_at("periods.size") == 4
    expect knife.json_at("holders")
      == `[{"holder":"ann","from":"2027-02-28T08:00:00Z","until":"2027-02-28T12:00:00Z",`
        + `"unbroken":true}]`
  })
}

test "unaccounted time is in no holder's entry, and the window cuts entries short" with scenarios {
  with_server(() => {
    court = court_with_a_sealed_box(["knife"], loose: ["ring"])
    _ = say(court.ann, "10:00 release box vault", `"to":"bo"`)
    _ = say(court.bo, "10:20 receive box lab", `"from":"ann"`)
    expect court.knife_holders() == ["ann 08:00-10:00 unbroken", "bo 10:20-12:00 unbroken"]
    expect holders_in(court.timeline("box")) == court.knife_holders()
    expect court.timeline("knife").json_at("unbroken") == "false"

    expect court.knife_holders(until_noon_from("11:00")) == ["bo 11:00-12:00 unbroken"]
    expect court.knife_holders("at={yesterday("10:10")}").is_empty()
    expect court.knife_holders("date=2027-02-27").is_empty()
  })
}

test "someone who gets an item back has a new entry" with scenarios {
  with_server(() => {
    court = court_with(["knife", "ring", "box"])
    hand(court.ann, "09:00", "knife", to: court.bo)
    hand(court.bo, "10:00", "knife", to: court.ann)
    expect court.knife_holders()
      == ["ann 08:00-09:00 unbroken", "bo 09:00-10:00 unbroken", "ann 10:00-12:00 unbroken"]
  })
}

test "someone who passes an item on in the same second has no entry" with scenarios {
  with_server(() => {
    (court, di) = (court_with(["knife", "ring", "box"]), appointed("di", "custodian"))
    hand(court.ann, "09:00", "knife", to: court.bo)
    hand(court.bo, "09:00", "knife", to: di)
    expect court.knife_holders() == ["ann 08:00-09:00 unbroken", "di 09:00-12:00 unbroken"]
  })
}

test "a withdrawn receipt takes away its holder's entry, once that's approved" with scenarios {
  with_server(() => {
    court = court_with(["knife", "ring", "box"])
    release(court.ann, "09:00", "knife", to: court.bo)
    receipt = say(court.bo, "09:00 receive knife vault", `"from":"ann"`)
    asked = correct(court.bo, receipt.text_at("id"))
    expect court.knife_holders() == ["ann 08:00-09:00 unbroken", "bo 09:00-12:00 unbroken"]
    expect decide(court.clerk, asked).status() == 200
    expect court.knife_holders() == ["ann 08:00-09:00 unbroken"]
  })
}

test "an entry that begins with an unmatched receipt isn't unbroken, in any window" with scenarios {
  with_server(() => {
    (court, di) = (court_with(["knife", "ring", "box"]), appointed("di", "custodian"))
    receive(court.bo, "09:00", "knife", from: court.ann)
    hand(court.bo, "10:00", "knife", to: di)
    expect court.knife_holders()
      == ["ann 08:00-09:00 unbroken", "bo 09:00-10:00 broken", "di 10:00-12:00 unbroken"]
    expect court.knife_holders(until_noon_from("09:30"))
      == ["bo 09:30-10:00 broken", "di 10:00-12:00 unbroken"]

    release(court.ann, "09:00", "knife", to: court.bo)
    expect court.knife_holders()
      == ["ann 08:00-09:00 unbroken", "bo 09:00-10:00 unbroken", "di 10:00-12:00 unbroken"]
  })
}

test "an entry with disputed or corrected time isn't unbroken, though it began properly"
    with scenarios {
  with_server(() => {
    court = court_with_a_sealed_box(["knife"], loose: ["ring"])
    sighting = say(court.bo, "10:00 sight box lab")
    expect periods_in(court.timeline("knife"))[1..] == ["09:00 disputed ann vault box"]
    expect court.knife_holders() == ["ann 08:00-12:00 broken"]
    expect court.knife_holders("until={yesterday("09:00")}") == ["ann 08:00-09:00 unbroken"]

    _ = court.strike(court.bo, sighting.text_at("id"))
    expect periods_in(court.timeline("knife"))[1..] == ["09:00 corrected ann vault box"]
    expect court.knife_holders() == ["ann 08:00-12:00 broken"]
  })
}
