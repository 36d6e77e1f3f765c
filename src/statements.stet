// Taking statements. One is refused only if it makes no sense by itself, and never because it
// contradicts someone else's.
import error
import server/saved_state { Tx }
import ./access
import ./custody/statement { Act, Note, SealFound, Statement }
import ./label { Label }
import ./replies { StatementReply, statement_reply }
import ./state { Item, State }

// What every kind of statement says.
pub data Occasion { item: Label, room: Label, at: Moment, note: Note? = none }

// Saves a statement in the name of whoever is making the change.
pub fn record(
  edit state: State,
  edit tx: Tx,
  occasion: Occasion,
  act: Act,
  seal_found: SealFound?,
) -> StatementReply {
  said = Statement {
    author: access.author(state, tx.user_id) else fail access.refusal(),
    act,
    item: occasion.item,
    room: occasion.room,
    at: occasion.at.round_down(1s),
    seal_found,
    note: occasion.note,
    recorded_at: tx.now,
  }

  check_statement(state, said)
  id = tx.new_id()
  state.statements.insert(id, said)
  statement_reply(id, said)
}

fn check_statement(state: State, said: Statement) {
  if said.at > said.recorded_at {
    fail error.new(422, "That time is still to come.", code: "in_future")
  }

  if not state.rooms.has(said.room) {
    fail error.new(422, "That room isn't registered.", code: "unknown_room")
  }

  _ = item_at(state, said.item, said.at, "item")
}

fn item_at(state: State, id: Label, at: Moment, field: Str) -> Item {
  item = state.items.get(id)
    else fail error.with_field(error.new(422, "isn't registered", code: "unknown_item"), field)

  if at < item.taken_in {
    fail error.with_field(
      error.new(422, "hadn't been taken in by then", code: "before_intake"),
      field,
    )
  }

  item
}
