// The court's staff. Anyone may make an account, but it can do nothing until it's given a role.
import error
import json { Json }
import server/http { Request, Response, Staff }
import server/verbs { Verbs }
import ./state { database, Person, Role }

pub fn add_routes(edit router: http.Router<Text>) {
  router.write("PUT /people/:name", appoint)
  router.read("GET /people", list)
}

data Appointment is Json { roles: List<Role> }
data PersonReply is Json { name: Text, roles: List<Role> }

fn appoint(caller: Staff<Text>, request: Request, name: Str, wanted: Appointment) -> Response {
  database.write(request, caller, (state, tx) => {
    member = error.found(tx.members.by_name(name))
    roles = Role.all.filter(role => wanted.roles.has(role))
    person = Person { name: state.people.get(member.id)?.name else member.name, roles }
    state.people.put(member.id, person)
    http.json_of(200, PersonReply { name: person.name, roles })
  })
}

data PeopleList is Json { people: List<PersonReply> }

fn list(_: Staff<Text>, request: Request) -> PeopleList {
  everyone = database.read(request, state => state.people.all().values())
  PeopleList {
    people: everyone.map(person => PersonReply { name: person.name, roles: person.roles }),
  }
}
