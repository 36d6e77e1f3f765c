// Accounts, roles and admins.
import server/scenarios { anonymous, kill, start }
import ../main { with_server }
import ./court { admin, appointed, Court, court_with_a_handover, say, sign_in_at }

test "only an admin gives out roles, and only to those who have joined" with scenarios {
  with_server(() => {
    (ann, roles) = (appointed("ann", "clerk"), `{"roles":["clerk","custodian","clerk"]}`)
    expect ann.put("/people/ann", roles).status() == 403
    expect admin().put("/people/nobody", roles).status() == 404
    expect admin().put("/people/ANN", roles).body == `{"name":"ann","roles":["custodian","clerk"]}`
  })
}

test "a new password ends the old sessions" with scenarios {
  with_server(() => {
    ann = sign_in_at("/join", "ann")
    change = `{"password":"ann password","new_password":"a better password"}`
    expect ann.post("/password", change).status() == 200
    expect ann.post("/logout", "").status() == 401
    expect anonymous().post("/login", "name=ann&password=a+better+password", :form).status() == 200
  })
}

test "someone who has left loses access, but can still be named in a handover" with scenarios {
  with_server(() => {
    Court { ann, bo, .. } = court_with_a_handover()
    expect admin().put("/people/ann", `{"roles":[]}`).status() == 200
    expect admin().get("/people").contains(`{"name":"ann","roles":[]}`)
    expect say(ann, "12:00 sight glove vault").status() == 403
    expect ann.get("/items/glove").status() == 403
    expect say(bo, "12:00 receive glove vault", `"from":"ann"`).status() == 201
  })
}

// ### Replacing the admin

fn start_with_admin(name: Str) {
  start(["ADMIN_NAME={name}", "ADMIN_PASSWORD={name} password"])
}

test "a new admin replaces the old one, who keeps his roles until she removes them" with scenarios {
  with_server(() => {
    (ann, root) = (appointed("ann", "custodian"), admin())
    expect root.put("/people/root", `{"roles":["auditor"]}`).status() == 200

    start_with_admin("eve")
    for client in [root, admin()] {
      expect client.get("/people").status() == 403
      expect client.put("/people/ann", `{"roles":[]}`).status() == 403
      expect client.get("/audit").status() == 200
    }

    eve = sign_in_at("/login", "eve")
    expect eve.put("/people/root", `{"roles":[]}`).status() == 200
    expect root.get("/audit").status() == 403

    for name in ["root", "ann", ""] {
      if name == "" { start(["TIME_ZONE=UTC"]) } else { start_with_admin(name) }
      expect [eve, root, ann].map(client => client.get("/people").status()) == [200, 403, 403]
    }
  })
}

type AdminName = root | eve | fay | ann
type Starts = List<AdminName?> where it.size <= 5

test "whatever it's started with, only the admin who was added last can change roles" (
  starts: Starts,
) with scenarios {
  set_time_limit(5m)
  with_server(() => {
    var clients =
      Map.of_pairs([(AdminName.ann, appointed("ann", "clerk")), (AdminName.root, admin())])
    var in_office = AdminName.root
    for wanted in starts {
      kill()
      if wanted is some(who) { start_with_admin(who.name) } else { start(["TIME_ZONE=UTC"]) }
      if wanted is some(who) and not clients.has(who) {
        clients[who] = sign_in_at("/login", who.name)
        in_office = who
      }

      for who, client in clients {
        status = if who == in_office { 200 } else { 403 }
        expect client.put("/people/{who.name}", `{"roles":["auditor"]}`).status() == status
        expect client.get("/people").status() == status
      }
    }
  })
}
