// Registering rooms and items, and posting statements.
import json
import random
import tasks
import server/scenarios { Reply, TestClient, kill, start }
import ../main { with_server }
import ./court { appointed, Court, new_court, say, sign_in_at, take_in, yesterday }

test "a clerk registers each room once, and any of the staff can list them" with scenarios {
  with_server(() => {
    (clerk, ann) = (appointed("clerk", "clerk"), appointed("ann", "custodian"))
    vault = `{"id":"vault","description":"Basement vault"}`
    expect ann.post("/rooms", vault).status() == 403
    expect clerk.post("/rooms", vault).status() == 201
    expect clerk.post("/rooms", vault).status() == 409
    expect ann.get("/rooms").json_at("rooms") == "[{vault}]"
    expect sign_in_at("/join", "stranger").get("/rooms").status() == 403
  })
}

test "registering an item is its first statement" with scenarios {
  with_server(() => {
    Court { ann, bo, clerk, .. } = new_court()
    expect take_in(clerk, "knife", "exhibit").status() == 403
    expect take_in(ann, "knife", "exhibit", "2027-03-02T08:00:00Z").text_at("error") == "in_future"
    expect take_in(ann, "knife", "exhibit", "0000-01-01T00:00:00+05:00").status() == 400
    expect clerk.get("/items/knife").status() == 404
    expect take_in(ann, "knife", "exhibit", "2027-02-28T03:00:00.9-05:00").status() == 201
    expect take_in(bo, "knife", "container").status() == 409

    knife = clerk.get("/items/knife")
    expect knife.int_at("statements.size") == 1
    expect knife.text_at("statements.0.type") == "intake"
    expect knife.text_at("statements.0.author") == "ann"
    expect knife.text_at("statements.0.at") == yesterday("08:00")
  })
}

test "every kind of statement is kept as it was made" with scenarios {
  with_server(() => {
    Court { ann, bo, clerk, .. } = new_court()
    _ = (take_in(ann, "knife", "exhibit"), take_in(ann, "bag", "container"))
    replies = [
      say(ann, "09:00 seal bag vault", `"seal":"S1","contents":["knife"]`),
      say(ann, "10:00 release bag vault", `"to":"BO","seal":"S1"`),
      say(bo, "10:00 receive bag vault", `"from":"ann"`),
      say(bo, "11:00 sight bag lab", `"note":"On the bench"`),
      say(bo, "12:00 open bag lab", `"seal":"broken"`),
    ]

    kill()
    start([])
    bag = clerk.get("/items/bag")
    for i, reply in replies {
      // Once both sides of the handover are in, each points to the other.
      link = if i is 1 | 2 { ",\"confirmed_by\":{replies[3 - i].json_at("id")}" } else { "" }
      expect bag.json_at("statements.{i + 1}") == "{reply.body.trim_suffix("}")}{link}}"
    }

    expect bag.text_at("statements.1.seal") == "S1"
    expect bag.text_at("statements.2.to") == "bo" and bag.text_at("statements.2.seal") == "S1"
    expect bag.text_at("statements.3.from") == "ann" and bag.text_at("statements.3.author") == "bo"
    expect bag.text_at("statements.4.note") == "On the bench"
    expect bag.text_at("statements.5.seal") == "broken"
    expect clerk.get("/items/knife").json_at("statements.1.contents") == `["knife"]`
  })
}

test "a statement that makes no sense by itself is refused" with scenarios {
  with_server(() => {
    Court { ann, clerk, .. } = new_court()
    _ = (take_in(ann, "knife", "exhibit", yesterday("08:30")), take_in(ann, "bag", "container"))
    _ = sign_in_at("/join", "stranger")
    refusals = [
      ("09:00 release knife vault", `"to":"ANN"`, "same_person"),
      ("09:00 receive knife vault", `"from":"ann"`, "same_person"),
      ("09:00 release knife vault", `"to":"stranger"`, "unknown_person"),
      ("09:00 sight knife attic", "", "unknown_room"),
      ("09:00 sight spoon vault", "", "unknown_item"),
      ("08:29 sight knife vault", "", "before_intake"),
      ("08:29 seal bag vault", `"seal":"S1","contents":["knife"]`, "before_intake"),
      ("09:00 seal bag vault", `"seal":"S1","contents":["spoon"]`, "unknown_item"),
      ("09:00 seal bag vault", `"seal":"S1","contents":["bag"]`, "repeated_item"),
      ("09:00 seal bag vault", `"seal":"S1","contents":["knife","knife"]`, "repeated_item"),
      ("09:00 seal knife vault", `"seal":"S1","contents":["bag"]`, "not_a_container"),
      ("09:00 open knife vault", `"seal":"S1"`, "not_a_container"),
    ]

    for (words, more, code) in refusals {
      reply = say(ann, words, more)
      expect (reply.status(), reply.text_at("error")) == (422, code)
    }

    expect say(ann, "09:00 seal bag vault", `"seal":"broken","contents":[]`).status() == 400
    expect say(ann, "09:00 open bag vault").status() == 400
    expect say(ann, "09:00 sight knife vault", `"author":"bo"`).status() == 400
    expect say(clerk, "09:00 sight knife vault").status() == 403
    for id in ["knife", "bag"] { expect ann.get("/items/{id}").int_at("statements.size") == 1 }
  })
}

// ### Repeats, races and failures

test "a sealing that's sent again with its contents in another order is a repeat" with scenarios {
  with_server(() => {
    Court { ann, clerk, .. } = new_court()
    for id in ["knife", "glove"] { _ = take_in(ann, id, "exhibit") }
    _ = take_in(ann, "bag", "container")
    sealing = "09:00 seal bag vault"
    expect say(ann, sealing, `"seal":"S1","contents":["knife","glove"]`).status() == 201
    expect say(ann, sealing, `"seal":"S1","contents":["glove","knife"]`).status() == 409
    expect clerk.get("/items/knife/timeline").json_at("unbroken") == "true"
  })
}

// The first two are the same second.
const times: List<Text> = [
  "2027-02-28T09:00:00Z", "2027-02-28T04:00:00.5-05:00", "2027-02-28T09:00:01Z",
]

test "a statement is a repeat just if it says the same thing, however it's worded" (seed: u64)
    with scenarios {
  set_time_limit(5m)
  with_server(() => {
    Court { ann, .. } = new_court()
    var rng = random.new(seed), stated = Set<(Bool, List<Text>)>()
    var bags: List<Text> = ["a", "b", "c"]
    for id in bags + ["box"] { _ = take_in(ann, id, "container") }
    for i in 0..12 {
      rng.shuffle(edit bags)
      (when, contents) = (rng.below(3), bags[..rng.below(4)])
      body = json.object()
        .put("type", "seal")
        .put("item", "box")
        .put("room", "vault")
        .put("seal", "S1")
        .put("at", times[when])
        .put("contents", contents)
        .put("note", "Try {i}")
      meaning = (when == 2, contents.sorted())
      expect ann.post("/statements", body.finish()).status()
        == if stated.has(meaning) { 409 } else { 201 }
      stated.add(meaning)
    }
  })
}

test "when custodians post at once, each statement is saved once" with scenarios {
  with_server(() => {
    Court { ann, bo, .. } = new_court()
    _ = take_in(ann, "knife", "exhibit")
    statuses = simulate(
      only: [],
      () => tasks.map([ann, ann, bo], who => say(who, "09:00 sight knife lab").status()),
    )
    expect statuses.sorted() == [201, 201, 409]
    expect ann.get("/items/knife").int_at("statements.size") == 3
  })
}

fn sight_with_key(custodian: TestClient, i: Int) -> Reply {
  say(custodian.with_header("idempotency-key", "key-{i}"), "09:0{i} sight knife vault")
}

test "whatever fails, an acknowledged statement is kept, and a retry doesn't repeat it"
    with scenarios {
  set_time_limit(5m)
  with_server(() => {
    Court { ann, .. } = new_court()
    _ = take_in(ann, "knife", "exhibit")
    replies = simulate(() => tasks.map_index(2, i => sight_with_key(ann, i)))

    saved = ann.get("/items/knife")
    for reply in replies {
      if reply.end is :status(201) { expect saved.contains(reply.text_at("id")) }
    }

    for i in 0..2 { expect sight_with_key(ann, i).status() == 201 }
    expect ann.get("/items/knife").int_at("statements.size") == 3
  })
}
