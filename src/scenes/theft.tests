// Items that turn up outside their holder's sealed box.
import server/scenarios
import ../main { with_server }
import ./court {
  appointed, court_with_a_sealed_box, hand, holders_in, items_in, periods_in, say, yesterday,
}

fn disputed_with_bo() -> List<Text> {
  [
    "08:00 confirmed ann vault",
    "09:00 disputed ann vault box",
    "09:30 disputed di lab",
    "10:30 disputed bo lab",
  ]
}

test "two people can't clear an item from someone else's sealed box" with scenarios {
  with_server(() => {
    (court, di) = (court_with_a_sealed_box(["knife"]), appointed("di", "custodian"))
    hand(court.bo, "09:30", "knife", to: di, room: "lab")
    _ = say(court.ann, "10:00 open box vault", `"seal":"S1"`)
    hand(di, "10:30", "knife", to: court.bo, room: "lab")
    expect periods_in(court.timeline("knife", until: "13:00")) == disputed_with_bo()
    expect holders_in(court.timeline("knife", until: "13:00")).last() == "bo 10:30-13:00 broken"

    inventory = "inventory?at={yesterday("10:45")}"
    expect items_in(court.clerk.get("/rooms/lab/{inventory}")) == ["knife"]
    expect items_in(court.clerk.get("/rooms/vault/{inventory}"), "uncertain") == ["knife"]

    hand(court.bo, "11:00", "knife", to: court.ann, room: "lab")
    expect periods_in(court.timeline("knife", until: "13:00"))
      == disputed_with_bo() + ["11:00 confirmed ann lab"]
    expect holders_in(court.timeline("knife", until: "13:00")).last() == "ann 11:00-13:00 unbroken"
  })
}

test "they can't clear it whatever the opening finds, or whoever makes it" with scenarios {
  (found, by_cy) = each(
    (`"seal":"S1","missing":["knife"]`, false),
    (`"seal":"broken"`, false),
    (`"seal":"S1"`, true),
  )
  with_server(() => {
    (court, di) = (court_with_a_sealed_box(["knife"]), appointed("di", "custodian"))
    hand(court.bo, "09:30", "knife", to: di, room: "lab")
    opener = if by_cy { appointed("cy", "custodian") } else { court.ann }
    if by_cy { hand(court.ann, "09:45", "box", to: opener) }
    expect say(opener, "10:00 open box vault", found).status() == 201
    hand(di, "10:30", "knife", to: court.bo, room: "lab")
    expect periods_in(court.timeline("knife", until: "13:00")) == disputed_with_bo()
  })
}

test "an item that its holder hands out of her sealed box needs no say of hers" with scenarios {
  with_server(() => {
    (court, di) = (court_with_a_sealed_box(["knife"]), appointed("di", "custodian"))
    hand(court.ann, "09:30", "knife", to: di)
    _ = say(court.ann, "10:00 open box vault", `"seal":"S1"`)
    hand(di, "10:30", "knife", to: court.bo)
    expect periods_in(court.timeline("knife", until: "13:00"))[1..]
      == ["09:00 disputed ann vault box", "09:30 disputed di vault", "10:30 confirmed bo vault"]
    expect holders_in(court.timeline("knife", until: "13:00")).last() == "bo 10:30-13:00 unbroken"
  })
}
