// The stored data, and the rules that every change to it follows.
import server/saved_state { Tx }
import server/store
import ./access
import ./label { Label }

// The account role of whoever appoints the court's staff.
pub const admin_role = 1

pub type Role = custodian | clerk | auditor

// Someone who has been appointed. One who has left is kept, with no roles.
pub data Person { name: Text, roles: List<Role> }

pub type Description = Text where 1 <= it.size <= 1_000

pub data Room { description: Description }

pub type State {
  pub people: store.Table<Text, Person> = store.Table(),  // by account id
  pub rooms: store.Table<Label, Room> = store.Table(),
}

pub State is store.Tables

pub const database = saved_state.Database<State>.new()

pub State is saved_state.Stored {
  keeps_members = true

  fn rules(before: State, after: State, edit tx: Tx) {
    // A new table won't compile until it's listed here.
    State { people, rooms } = after

    by_admin = people.all_changes(before.people, (_, _, _) => tx.role >= admin_role)
    tx.guard_rule("only an admin appoints people", by_admin)

    names_stay =
      people.all_changes(before.people, (_, was, now) => { was is none or was?.name == now?.name })
    tx.guard_rule("nobody is renamed or forgotten", names_stay)

    rooms_stay = rooms.all_changes(before.rooms, (_, was, _) => {
      was is none and access.is_allowed(before, tx.user_id, :add_room)
    })

    tx.guard_rule("only a clerk adds a room, and it's never changed", rooms_stay)
  }
}
