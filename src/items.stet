// Exhibits, and the bags and boxes that hold them.
import error
import json { Json }
import server/http { Created, Reply, Request, Response, SignedIn }
import server/verbs { Verbs }
import ./access
import ./correction { Entry, in_order_of_posting }
import ./custody/handovers
import ./custody/statement { Statement }
import ./label { Label }
import ./replies { entry_reply, StatementReply }
import ./state { database, Description, Item, Kind, State }
import ./statements { Particulars }

pub fn add_routes(edit router: http.Router<Text>) {
  router.write("POST /items", register)
  router.read("GET /items/:id", show)
}

data NewItem is Json { id: Label, kind: Kind, description: Description, room: Label, at: Moment }

data ItemReply is Json {
  id: Label,
  kind: Kind,
  description: Text,
  statements: List<StatementReply>,
}

// Whoever registers an item states that they took it in, and is its first holder.
fn register(caller: SignedIn<Text>, request: Request, new: NewItem) -> Response {
  database.write(request, caller, (state, tx) => {
    access.permit(state, tx.user_id, :make_statement)
    if state.items.has(new.id) { fail error.conflict("That item exists.", code: "taken") }

    item = Item { kind: new.kind, description: new.description, taken_in: new.at.round_down(1s) }
    state.items.insert(new.id, item)
    particulars = Particulars { item: new.id, room: new.room, at: item.taken_in }
    intake = statements.from_parts(state, tx, particulars, :intake, none)
    state.statements.insert(tx.new_id(), intake)
    Created(item_reply(state, new.id)).respond()
  })
}

fn show(caller: SignedIn<Text>, request: Request, id: Label) -> ItemReply {
  database.read(request, state => {
    access.permit(state, caller.id, :look_up)
    item_reply(state, id)
  })
}

fn item_reply(state: State, id: Label) -> ItemReply {
  item = error.found(state.items.get(id))
  linked = state.linked_to(id, :containers)
  superseded = linked.superseded.map(key => state.known_entry(key))
  entries = in_order_of_posting((take linked.entries) + superseded)
  confirmations = confirmations_among(entries)
  var listed = List<StatementReply>()
  for entry in entries {
    if not entry.said.names(id) { continue }
    confirmed_by = confirmations.get(entry.id)
    listed.push(StatementReply { ..entry_reply(entry), confirmed_by, struck_by: entry.struck_by })
  }

  listed.sort_by(reply => reply.at)
  ItemReply { id, kind: item.kind, description: item.description, statements: listed }
}

// The id of the other side of each confirmed handover in the standing record.
fn confirmations_among(entries: [Entry]) -> Map<Text, Text> {
  var ids = List<Str>(), standing = List<Statement>(), confirmations = Map<Text, Text>()
  for entry in entries {
    if not entry.is_standing() { continue }
    ids.push(entry.id)
    standing.push(entry.said)
  }

  for position, partner in handovers.partners(standing) {
    if partner is some(other) { confirmations[ids[position]] = ids[other] }
  }

  confirmations
}
