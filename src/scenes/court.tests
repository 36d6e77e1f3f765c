// What the scenes share: a court's staff, what they say, and short forms of its reports. The clock
// starts just after 09:00 UTC on 2027-03-01.
import json
import server/scenarios { Reply, TestClient, anonymous, as_user }

// ### Staff

pub fn sign_in_at(path: Str, name: Str) -> TestClient {
  as_user(name).with_login(anonymous().post(path, "name={name}&password={name}+password", :form))
}

pub fn admin() -> TestClient { sign_in_at("/login", "root") }

pub fn appointed(name: Str, role: Str) -> TestClient {
  client = sign_in_at("/join", name)
  expect admin().put("/people/{name}", "\{\"roles\":[{json.quote(role)}]}").status() == 200
  client
}

pub data Court { ann: TestClient, bo: TestClient, clerk: TestClient, auditor: TestClient }

// Ann and Bo are custodians, and there's a vault and a lab.
pub fn new_court() -> Court {
  clerk = appointed("clerk", "clerk")
  for room in ["vault", "lab"] {
    body = json.object().put("id", room).put("description", "The {room}").finish()
    expect clerk.post("/rooms", body).status() == 201
  }

  Court {
    ann: appointed("ann", "custodian"),
    bo: appointed("bo", "custodian"),
    clerk,
    auditor: appointed("auditor", "auditor"),
  }
}

// ### Statements

// A time of day, such as "09:30", on the day before the scene.
pub fn yesterday(clock: Str) -> Text { "2027-02-28T{clock}:00Z" }

pub fn take_in(
  custodian: TestClient,
  id: Str,
  kind: Str,
  at: Str = "2027-02-28T08:00:00Z",
  room: Str = "vault",
) -> Reply {
  body = json.object().put("id", id).put("kind", kind).put("description", "A {id}")
  custodian.post("/items", body.put("room", room).put("at", at).finish())
}

// Posts a statement written as "09:00 release knife vault". `more` is its other fields, as JSON.
pub fn say(custodian: TestClient, words: Str, more: Str = "") -> Reply {
  custodian.post("/statements", worded(words, more))
}

pub fn worded(words: Str, more: Str = "") -> Text {
  [clock, kind, item, room] = words.words().list() else panic("a statement is four words")
  body = json.object().put("type", kind).put("item", item).put("room", room)
  shared_fields = body.put("at", yesterday(clock)).finish()
  if more == "" { shared_fields } else { "\{{more},{shared_fields[1..]}" }
}

pub fn release(giver: TestClient, clock: Str, item: Str, to: TestClient, room: Str = "vault") {
  expect say(giver, "{clock} release {item} {room}", "\"to\":\"{to.name}\"").status() == 201
}

pub fn receive(taker: TestClient, clock: Str, item: Str, from: TestClient, room: Str = "vault") {
  expect say(taker, "{clock} receive {item} {room}", "\"from\":\"{from.name}\"").status() == 201
}

// Both sides of a handover that takes no time.
pub fn hand(giver: TestClient, clock: Str, item: Str, to: TestClient, room: Str = "vault") {
  release(giver, clock, item, to, room)
  receive(to, clock, item, giver, room)
}

// ### Courts to start from

// At 08:00 Ann takes these into the vault. A bag, a box or a pouch is a container.
pub fn court_with(items: [Str]) -> Court {
  court = new_court()
  for id in items {
    kind = if id is "bag" | "box" | "pouch" { "container" } else { "exhibit" }
    expect take_in(court.ann, id, kind).status() == 201
  }

  court
}

// Ann also takes in a box, and at 09:00 she seals the contents in it under S1.
pub fn court_with_a_sealed_box(contents: [Str], loose: [Str] = []) -> Court {
  court = court_with(contents + loose + ["box"])
  sealing = "\"seal\":\"S1\",\"contents\":{json.encode(contents)}"
  expect say(court.ann, "09:00 seal box vault", sealing).status() == 201
  court
}

// The knife is sealed in the bag, which takes 20 minutes to get from Ann in the vault to Bo in the
// lab. The glove stays in the vault.
pub fn court_with_a_handover() -> Court {
  court = court_with(["knife", "glove", "bag"])
  expect say(court.ann, "09:00 seal bag vault", `"seal":"S1","contents":["knife"]`).status() == 201
  expect say(court.ann, "10:00 release bag vault", `"to":"bo"`).status() == 201
  expect say(court.bo, "10:20 receive bag lab", `"from":"ann"`).status() == 201
  court
}

// ### Corrections

// Without a replacement, this asks to withdraw the statement.
pub fn correct(
  custodian: TestClient,
  id: Str,
  replacement: Str = "",
  reason: Str = "A slip",
) -> Reply {
  more = if replacement == "" { "" } else { ",\"replacement\":{replacement}" }
  custodian.post("/corrections", "\{\"statement\":\"{id}\",\"reason\":\"{reason}\"{more}}")
}

pub fn decide(clerk: TestClient, asked: Reply, verdict: Str = "approve") -> Reply {
  clerk.post("/corrections/{asked.text_at("id")}/{verdict}", "")
}

// Asks for a correction, has it approved, and returns it.
pub fn Court.strike(self, author: TestClient, id: Str, replacement: Str = "") -> Reply {
  approved = decide(@clerk, correct(author, id, replacement))
  expect approved.status() == 200
  approved
}

// ### Reports

pub const report_paths: List<Text> = ["/items/knife/timeline", "/rooms/vault/inventory", "/audit"]

pub fn Court.timeline(self, item: Str, until: Str = "12:00") -> Reply {
  @clerk.get("/items/{item}/timeline?until={yesterday(until)}")
}

pub fn Court.audit(self, until: Str = "12:00") -> Reply {
  @auditor.get("/audit?until={yesterday(until)}")
}

pub fn Court.inventory(self, room: Str) -> Reply {
  @clerk.get("/rooms/{room}/inventory?at={yesterday("11:00")}")
}

// The items in one of a report's lists.
pub fn items_in(report: Reply, list: Str = "items") -> List<Text> {
  List.filled_by(report.int_at("{list}.size"), i => report.text_at("{list}.{i}.item"))
}

// Each period's start and status, and then any holder, room and containers.
pub fn periods_in(timeline: Reply) -> List<Text> {
  List.filled_by(timeline.int_at("periods.size"), i => {
    var fields: List<Text> = ["status"]
    if timeline.text_at("periods.{i}.status") != "unaccounted" { fields += ["holder", "room"] }
    for n in 0..timeline.int_at("periods.{i}.containers.size") { fields.push("containers.{n}") }
    words = fields.map(field => timeline.text_at("periods.{i}.{field}"))
    "{timeline.text_at("periods.{i}.from")[11..16]} {words.join(" ")}"
  })
}

pub fn holders_in(timeline: Reply) -> List<Text> {
  List.filled_by(timeline.int_at("holders.size"), i => {
    ends = ["from", "until"].map(field => copy timeline.text_at("holders.{i}.{field}")[11..16])
    custody = if timeline.json_at("holders.{i}.unbroken") == "true" { "unbroken" } else { "broken" }
    "{timeline.text_at("holders.{i}.holder")} {ends.join("-")} {custody}"
  })
}

// The totals that aren't 0.
pub fn totals_in(audit: Reply) -> Text {
  ["confirmed", "unconfirmed", "disputed", "unaccounted", "corrected"]
    .filter(status => audit.int_at("seconds.{status}") != 0)
    .map(status => "{audit.int_at("seconds.{status}")} {status}")
    .join(", ")
}

pub fn problems_in(audit: Reply) -> List<Text> {
  ["unmatched_handovers", "seal_mismatches", "conflicts"].flat_map(list => {
    List.filled_by(audit.int_at("{list}.size"), i => audit.text_at("{list}.{i}.problem"))
  })
}
