// Tests of all the routes at once. Like those in scenes/, which has a file for each subject, they
// run the real server on a simulated network, disk and clock.
import json
import time
import server/access_test { Customer }
import server/request_search
import server/scenarios { Reply, TestClient, kill, start }
import ./custody/courts { minute, name_of, split_courts }
import ./custody/replay { ledger_of }
import ./custody/span { Span }
import ./custody/statement { Statement }
import ./custody/timeline { timeline_of }
import ./scenes/court {
  admin, appointed, correct, Court, decide, new_court, say, sign_in_at, take_in, worded, yesterday,
}

pub fn with_server(scene: fn()) {
  scenarios.run(main, settings: ["ADMIN_NAME=root", "ADMIN_PASSWORD=root password"], scene)
}

// One person in each role and one with none, and some records. They all work at the same court.
fn set_up_staff(name: Str) -> Customer {
  (giver, taker) = (appointed(name, "custodian"), appointed("{name}-taker", "custodian"))
  (clerk, auditor) = (appointed("{name}-clerk", "clerk"), appointed("{name}-auditor", "auditor"))
  (room, bag, knife) = ("{name}-room", "{name}-bag", "{name}-knife")
  _ = clerk.post("/rooms", json.object().put("id", room).put("description", name).finish())
  _ = (take_in(giver, bag, "container", room: room), take_in(giver, knife, "exhibit", room: room))
  expect say(giver, "09:00 seal {bag} {room}", "\"seal\":\"S1\",\"contents\":[\"{knife}\"]")
      .status()
    == 201
  expect say(giver, "10:00 release {bag} {room}", "\"to\":\"{name}-taker\"").status() == 201
  expect say(taker, "10:00 receive {bag} {room}", "\"from\":\"{name}\"").status() == 201
  expect say(taker, "11:00 open {bag} {room}", `"seal":"S2"`).status() == 201
  _ = take_in(giver, "{name}-ring", "exhibit", room: room)
  missing = "\"seal\":\"broken\",\"missing\":[\"{knife}\",\"{name}-ring\"]"
  expect say(taker, "11:30 open {bag} {room}", missing).status() == 201
  sighting = say(giver, "12:00 sight {knife} {room}").text_at("id")
  expect decide(clerk, correct(giver, sighting), "reject").status() == 200
  replaced = decide(clerk, correct(giver, sighting, worded("12:30 sight {knife} {room}")))
  reading = worded("12:30 sight {bag} {room}", `"seal":"S1","note":"Cut"`)
  expect correct(giver, replaced.text_at("replacement.id"), reading).status() == 201

  // The password stays the same, so that this request still works when it's sent again.
  password = "{name}-spare password"
  change = json.object().put("password", password).put("new_password", password)
  expect sign_in_at("/join", "{name}-spare").post("/password", change.finish()).status() == 200

  stranger = sign_in_at("/join", "{name}-stranger")
  Customer {
    people: [giver, taker, clerk, auditor, stranger, sign_in_at("/login", "{name}-spare")],
    staff: [admin()],
    staff_only: ["/people/*"],
    refused: [
      (
        giver,
        "/* except /items /items/:id /rooms /statements /corrections"
          + " /join /login /logout /password /healthz",
      ),
      (giver, "POST /rooms"),
      (clerk, "/audit"),
      (clerk, "POST /* except /rooms /corrections/:id/* /join /login /logout /password"),
      (auditor, "POST /* except /join /login /logout /password"),
      (stranger, "/* except /join /login /logout /password /healthz"),
    ],
  }
}

test "each role is kept to its own routes" with scenarios {
  set_time_limit(10m)
  access_test.run(with_server, set_up_staff, [:shared("/*")])
}

test "no sequence of requests breaks a rule or panics" (seed: request_search.Seed) with scenarios {
  set_time_limit(5m)
  request_search.run(with_server, seed, set_up_staff)
}

fn post_statement(custodian: TestClient, said: Statement) -> Reply {
  body = json.object().put("item", said.item).put("room", said.room).put("at", time.format(said.at))
  whole = match said.act {
    :intake => return take_in(custodian, said.item, "container", time.format(said.at), said.room)
    :release(to) => body.put("type", "release").put("to", to)
    :receive(from) => body.put("type", "receive").put("from", from)
    :seal(number, contents) =>
      body.put("type", "seal").put("seal", number).put("contents", contents)
    :open => body
      .put("type", "open")
      .put("seal", "{said.seal_found else :broken}")
      .put("missing", said.missing)
    :sight => body.put("type", "sight")
  }

  custodian.post("/statements", whole.finish())
}

test "the server takes both of two stories, and reports what they add up to" (seed: u64)
    with scenarios {
  set_time_limit(5m)
  with_server(() => {
    Court { ann, bo, clerk, .. } = new_court()
    cy = appointed("cy", "custodian")
    var posted = List<Statement>()
    for told in split_courts(seed, 4)[3] {
      said = Statement { ..told, recorded_at: told.at }
      author = match said.author {
        "ann" => ann
        "bo" => bo
        else => cy
      }

      expect post_statement(author, said).status() == if posted.has(said) { 409 } else { 201 }
      posted.push_unique(said)
    }

    kill()
    start([])
    (built, hour) = (ledger_of(posted), Span { from: minute(0), until: minute(60) })
    for thing in 0..4 {
      item = name_of(thing)
      expect clerk.get("/items/{item}").int_at("statements.size") == posted.count(
        said => said.item == item or said.contents().has(item) or said.missing.has(item)
      )

      expected = timeline_of(built, item, hour)
      report = clerk.get("/items/{item}/timeline?until={yesterday("09:00")}")
      expect report.json_at("unbroken") == "{expected.is_unbroken()}"
      expect report.int_at("findings.size") == expected.findings(built, item).size
      expect report.int_at("periods.size") == expected.periods.size
      for i, period in expected.periods {
        expect time.parse(report.text_at("periods.{i}.from")) == period.span.from
        expect report.text_at("periods.{i}.status") == period.status.name
        expect report.json_at("periods.{i}.containers") == json.encode(period.containers)
      }
    }
  })
}
