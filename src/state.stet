// The stored data, and the rules that every change to it follows.
import server/saved_state { Tx }
import server/store

// The account role of whoever appoints the court's staff.
pub const admin_role = 1

pub type Role = custodian | clerk | auditor

// Someone who has been appointed. One who has left is kept, with no roles.
pub data Person { name: Text, roles: List<Role> }

pub type State {
  pub people: store.Table<Text, Person> = store.Table(),  // by account id
}

pub State is store.Tables

pub const database = saved_state.Database<State>.new()

pub State is saved_state.Stored {
  keeps_members = true

  fn rules(before: State, after: State, edit tx: Tx) {
    // A new table won't compile until it's listed here.
    State { people } = after

    by_admin = people.all_changes(before.people, (_, _, _) => tx.role >= admin_role)
    tx.guard_rule("only an admin appoints people", by_admin)

    names_stay =
      people.all_changes(before.people, (_, was, now) => { was is none or was?.name == now?.name })
    tx.guard_rule("nobody is renamed or forgotten", names_stay)
  }
}
