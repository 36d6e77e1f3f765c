// Rooms are registered first, so that a misspelled one can't get into a permanent statement.
import error
import json { Json }
import server/http { Created, Reply, Request, Response, SignedIn }
import server/verbs { Verbs }
import ./access
import ./label { Label }
import ./state { database, Description, Room }

pub fn add_routes(edit router: http.Router<Text>) {
  router.write("POST /rooms", add)
  router.read("GET /rooms", list)
}

data RoomBody is Json { id: Label, description: Description }
data RoomList is Json { rooms: List<RoomBody> }

fn add(caller: SignedIn<Text>, request: Request, new: RoomBody) -> Response {
  database.write(request, caller, (state, tx) => {
    access.permit(state, tx.user_id, :add_room)
    if state.rooms.has(new.id) { fail error.conflict("That room exists.", code: "taken") }
    state.rooms.insert(new.id, Room { description: new.description })
    Created(new).respond()
  })
}

fn list(caller: SignedIn<Text>, request: Request) -> RoomList {
  database.read(request, state => {
    access.permit(state, caller.id, :look_up)
    RoomList {
      rooms: state.rooms.all()
        .map(row => RoomBody { id: row.key(), description: row.value().description }),
    }
  })
}
