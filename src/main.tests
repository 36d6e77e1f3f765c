// These tests run the real server on a simulated network, disk and clock. The clock starts just
// after 09:00 UTC on 2027-03-01.
import json
import server/scenarios { Reply, TestClient, anonymous, as_user }

fn with_server(scene: fn()) {
  scenarios.run(main, settings: ["ADMIN_NAME=root", "ADMIN_PASSWORD=root password"], scene)
}

fn sign_in_at(path: Str, name: Str) -> TestClient {
  as_user(name).with_login(anonymous().post(path, "name={name}&password={name}+password", :form))
}

fn admin() -> TestClient { sign_in_at("/login", "root") }

fn appointed(name: Str, role: Str) -> TestClient {
  client = sign_in_at("/join", name)
  expect admin().put("/people/{name}", "\{\"roles\":[{json.quote(role)}]}").status() == 200
  client
}

test "only an admin gives out roles, and only to those who have joined" with scenarios {
  with_server(() => {
    (ann, roles) = (appointed("ann", "clerk"), `{"roles":["clerk","custodian","clerk"]}`)
    expect ann.put("/people/ann", roles).status() == 403
    expect admin().put("/people/nobody", roles).status() == 404
    expect admin().put("/people/ANN", roles).body == `{"name":"ann","roles":["custodian","clerk"]}`
  })
}

test "a new password ends the old sessions" with scenarios {
  with_server(() => {
    ann = sign_in_at("/join", "ann")
    change = `{"password":"ann password","new_password":"a better password"}`
    expect ann.post("/password", change).status() == 200
    expect ann.post("/logout", "").status() == 401
    expect anonymous().post("/login", "name=ann&password=a+better+password", :form).status() == 200
  })
}

test "a clerk registers each room once, and any of the staff can list them" with scenarios {
  with_server(() => {
    (clerk, ann) = (appointed("clerk", "clerk"), appointed("ann", "custodian"))
    vault = `{"id":"vault","description":"Basement vault"}`
    expect ann.post("/rooms", vault).status() == 403
    expect clerk.post("/rooms", vault).status() == 201
    expect clerk.post("/rooms", vault).status() == 409
    expect ann.get("/rooms").json_at("rooms") == "[{vault}]"
    expect sign_in_at("/join", "stranger").get("/rooms").status() == 403
  })
}

data Court { ann: TestClient, bo: TestClient, clerk: TestClient, auditor: TestClient }

// Ann and Bo are custodians, and there's a vault and a lab.
fn new_court() -> Court {
  clerk = appointed("clerk", "clerk")
  for room in ["vault", "lab"] {
    body = json.object().put("id", room).put("description", "The {room}").finish()
    expect clerk.post("/rooms", body).status() == 201
  }

  Court {
    ann: appointed("ann", "custodian"),
    bo: appointed("bo", "custodian"),
    clerk,
    auditor: appointed("auditor", "auditor"),
  }
}

// A time of day, such as "09:30", on the day before the scene.
fn yesterday(clock: Str) -> Text { "2027-02-28T{clock}:00Z" }

fn take_in(custodian: TestClient, id: Str, kind: Str, at: Str = "2027-02-28T08:00:00Z") -> Reply {
  body = json.object().put("id", id).put("kind", kind).put("description", "A {id}")
  custodian.post("/items", body.put("room", "vault").put("at", at).finish())
}

test "registering an item is its first statement" with scenarios {
  with_server(() => {
    Court { ann, bo, clerk, .. } = new_court()
    expect take_in(clerk, "knife", "exhibit").status() == 403
    expect take_in(ann, "knife", "exhibit", "2027-03-02T08:00:00Z").text_at("error") == "in_future"
    expect clerk.get("/items/knife").status() == 404
    expect take_in(ann, "knife", "exhibit", "2027-02-28T03:00:00.9-05:00").status() == 201
    expect take_in(bo, "knife", "container").status() == 409

    knife = clerk.get("/items/knife")
    expect knife.int_at("statements.size") == 1
    expect knife.text_at("statements.0.type") == "intake"
    expect knife.text_at("statements.0.author") == "ann"
    expect knife.text_at("statements.0.at") == yesterday("08:00")
  })
}
