// The court's staff. Anyone may make an account, but it can do nothing until it's given a role.
import error
import json { Json }
import server/http { Request, Response, Staff }
import server/members
import server/verbs { Verbs }
import ./state { admin_role, database, Person, Role }

// Adds the admin that the environment names, unless that name is taken. They replace every earlier
// admin in the same change, and nothing ever makes an existing account an admin.
pub fn add_admin() {
  members.add_admin_from_env_with(
    "ADMIN_NAME",
    "ADMIN_PASSWORD",
    database,
    admin_role,
    (draft, admin) => {
      for member in draft.tx.members.list().items {
        if member.role >= admin_role and member.id != admin.id {
          members.set_role(edit draft.tx, member.id, 0, members.allowed_by_app(), database)
        }
      }
    },
  )
}

pub fn add_routes(edit router: http.Router<Text>) {
  router.write("PUT /people/:name", appoint)
  router.read("GET /people", list)
}

data Appointment is Json { roles: List<Role> }
data PersonReply is Json { name: Text, roles: List<Role> }

fn appoint(caller: Staff<Text>, request: Request, name: Str, wanted: Appointment) -> Response {
  database.write(request, caller, (state, tx) => {
    member = error.found(tx.members.by_name(name))
    roles = Role.all.filter(role => wanted.roles.has(role))
    person = Person { name: state.people.get(member.id)?.name else member.name, roles }
    state.people.put(member.id, person)
    http.json_of(200, PersonReply { name: person.name, roles })
  })
}

data PeopleList is Json { people: List<PersonReply> }

fn list(_: Staff<Text>, request: Request) -> PeopleList {
  everyone = database.read(request, state => state.people.all().values())
  PeopleList {
    people: everyone.map(person => PersonReply { name: person.name, roles: person.roles }),
  }
}
