// Taking statements. One is refused only if it makes no sense by itself, and never because it
// contradicts someone else's.
import error
import format { Flat }
import json { Json }
import time
import server/http { Created, Reply, Request, Response, SignedIn }
import server/saved_state { Tx }
import server/verbs { Verbs }
import ./access
import ./custody/statement { Act, Note, SealFound, Statement }
import ./label { Label }
import ./replies { statement_reply }
import ./state { database, Item, State }

pub fn add_routes(edit router: http.Router<Text>) { router.write("POST /statements", post) }

// What every kind of statement says.
pub data Particulars { item: Label, room: Label, at: Moment, note: Note? = none }

pub Particulars is Json

pub type NewStatement =
  | release(Release)
  | receive(Receipt)
  | seal(Sealing)
  | open(Opening)
  | sight(Sighting)

pub NewStatement is Json { tag = :member("type") }

data Release { particulars: Flat<Particulars>, to: Text, seal: SealFound? }
data Receipt { particulars: Flat<Particulars>, from: Text, seal: SealFound? }
data Sealing { particulars: Flat<Particulars>, seal: NewSeal, contents: List<Label> }
data Opening { particulars: Flat<Particulars>, seal: SealFound, missing: List<Label> = [] }
data Sighting { particulars: Flat<Particulars>, seal: SealFound? }

type NewSeal = Label where it != "broken", "can't be \"broken\""

fn post(caller: SignedIn<Text>, request: Request, new: NewStatement) -> Response {
  database.write(request, caller, (state, tx) => {
    access.permit(state, tx.user_id, :make_statement)
    (id, said) = (tx.new_id(), from_request(state, tx, new))
    state.statements.insert(id, said)
    Created(statement_reply(id, said)).respond()
  })
}

// The statement that a request's body makes. Fails if it has to be refused.
pub fn from_request(state: State, tx: Tx, new: NewStatement) -> Statement {
  parts: (Flat<Particulars>, Act, SealFound?) = match new {
    :release(it) => (it.particulars, :release(other_person(state, tx, it.to)), it.seal)
    :receive(it) => (it.particulars, :receive(other_person(state, tx, it.from)), it.seal)
    :seal(it) => (it.particulars, :seal(it.seal, it.contents), none)
    :open(it) => (it.particulars, :open, it.seal)
    :sight(it) => (it.particulars, :sight, it.seal)
  }

  (particulars, act, seal_found) = parts
  missing: [Label] = if new is :open(it) { it.missing } else { [] }
  from_parts(state, tx, particulars.value, act, seal_found, missing)
}

// The other side of a handover, spelled as their account is. They may have left the court since.
fn other_person(state: State, tx: Tx, name: Str) -> Text {
  if tx.members.by_name(name) is some(member) and state.people.get(member.id) is some(person) {
    if member.id == tx.user_id {
      fail error.new(422, "A handover takes two people.", code: "same_person")
    }

    return person.name
  }

  fail error.new(422, "Nobody of that name has been appointed.", code: "unknown_person")
}

// A statement in the name of whoever is making the change. Fails if it has to be refused. An intake
// is made with this directly, since no body has that type.
pub fn from_parts(
  state: State,
  tx: Tx,
  particulars: Particulars,
  act: Act,
  seal_found: SealFound?,
  missing: [Label] = [],
) -> Statement {
  said = Statement {
    author: access.author(state, tx.user_id) else fail access.refusal(),
    act,
    item: particulars.item,
    room: particulars.room,
    at: particulars.at.round_down(1s),
    seal_found,
    missing,
    note: particulars.note,
    recorded_at: tx.now,
  }

  refuse_if_invalid(state, said)
  said
}

fn refuse_if_invalid(state: State, said: Statement) {
  claim if succeeds { state.had_items(said) }

  // An offset can reach back before the year 0, which a reply couldn't show.
  error.check(said.at.ms() >= time.min_millis, "That time is before the year 0.")
  if said.at > said.recorded_at {
    fail error.new(422, "That time is still to come.", code: "in_future")
  }

  if not state.rooms.has(said.room) {
    fail error.new(422, "That room isn't registered.", code: "unknown_room")
  }

  item = item_at(state, said.item, said.at, "item")
  if item.kind is :exhibit and (said.act is :seal(_, _) or said.seal_found is not none) {
    fail error.new(422, "Only a container has a seal.", code: "not_a_container")
  }

  var named = Set.of([said.item])
  for other in said.listed() {
    _ = item_at(state, other, said.at, if said.act is :open { "missing" } else { "contents" })
    if named.has(other) {
      fail error.new(422, "An item is named twice.", code: "repeated_item")
    }

    named.add(other)
  }

  // A release that was sent twice would contradict itself.
  if is_repeat(state, said) {
    fail error.conflict("You've already stated that.", code: "already_stated")
  }
}

pub fn is_repeat(state: State, said: Statement) -> Bool {
  state.has_standing(said.item, said.at, earlier => repeats(said, earlier))
}

// Neither a note nor the order of a list makes it another statement.
fn repeats(said: Statement, earlier: Statement) -> Bool {
  Statement { act, missing, note, recorded_at, .. } = said
  if said != Statement { ..earlier, act, missing, note, recorded_at } { return false }

  is_same_act = match (act, earlier.act) {
    (:seal(number, _), :seal(earlier_number, _)) => number == earlier_number
    else => act == earlier.act
  }

  is_same_act and said.listed().sorted() == earlier.listed().sorted()
}

fn item_at(state: State, id: Label, at: Moment, field: Str) -> Item {
  item = state.items.get(id)
    else fail error.with_field(error.new(422, "isn't registered", code: "unknown_item"), field)

  if at < item.taken_in {
    fail error.with_field(
      error.new(422, "hadn't been taken in by then", code: "before_intake"),
      field,
    )
  }

  item
}
