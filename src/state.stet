// The stored data, and the rules that every change to it follows.
import server/saved_state { Tx }
import server/store
import ./access
import ./custody/statement { Statement }
import ./label { Label }

// The account role of whoever appoints the court's staff.
pub const admin_role = 1

pub type Role = custodian | clerk | auditor

// Someone who has been appointed. One who has left is kept, with no roles.
pub data Person { name: Text, roles: List<Role> }

pub type Description = Text where 1 <= it.size <= 1_000

pub data Room { description: Description }

pub type Kind = exhibit | container
pub data Item { kind: Kind, description: Description, taken_in: Moment }

pub data StatementIndexes { item: store.Index<(Text, Moment)> }

pub StatementIndexes is store.Indexes<Text, Statement> {
  fn add_keys(edit self, _id: Text, said: Statement) {
    @item.add((said.item, said.at))
    for other in said.listed() { @item.add((other, said.at)) }
  }
}

pub type State {
  pub people: store.Table<Text, Person> = store.Table(),  // by account id
  pub rooms: store.Table<Label, Room> = store.Table(),
  pub items: store.Table<Label, Item> = store.Table(),

  // Their ids sort in the order that they were posted.
  pub statements: store.Table<Text, Statement, store.InMemory, StatementIndexes> = store.Table(),
}

pub State is store.Tables

pub const database = saved_state.Database<State>.new()

pub type Links = containers | containers_and_contents

// The ids of the statements that name an item, or any that a chain of sealings links it to, in the
// order of posting. An opening links what it finds missing, as a sealing does its contents.
pub fn State.statements_linked_to(self, item: Label, links: Links) -> List<Text> {
  var linked = Set.of([item]), unread: List<Label> = [item], ids = Set<Text>()
  while unread.pop() is some(next) {
    for id in @statements.all_by(it => it.item).under(next).keys() {
      if ids.has(id) { continue }
      ids.add(id)
      said = @statement(id)
      contents = if links is :containers_and_contents { said.listed() } else { [] }
      for other in [said.item] + contents {
        if not linked.has(other) { unread.push(other) }
        linked.add(other)
      }
    }
  }

  ids.keys().sorted()
}

pub fn State.statement(self, id: Str) -> Statement {
  @statements.get(id) else panic("the id came from the table")
}

fn State.had_item(self, id: Label, at: Moment) -> Bool {
  @items.get(id) is some(item) and item.taken_in <= at
}

pub State is saved_state.Stored {
  keeps_members = true

  fn rules(before: State, after: State, edit tx: Tx) {
    // A new table won't compile until it's listed here.
    State { people, rooms, items, statements } = after

    by_admin = people.all_changes(before.people, (_, _, _) => tx.role >= admin_role)
    kept_by_admin = tx.keeps_rule("only an admin appoints people", by_admin)
    proved require kept_by_admin

    names_stay =
      people.all_changes(before.people, (_, was, now) => { was is none or was?.name == now?.name })
    kept_names_stay = tx.keeps_rule("nobody is renamed or forgotten", names_stay)
    proved require kept_names_stay

    rooms_stay = rooms.all_changes(before.rooms, (_, was, _) => {
      was is none and access.is_allowed(before, tx.user_id, :add_room)
    })

    kept_rooms_stay = tx.keeps_rule("only a clerk adds a room, and it's never changed", rooms_stay)
    proved require kept_rooms_stay

    author = access.author(before, tx.user_id)
    items_stay = items.all_changes(before.items, (_, was, _) => was is none and author is not none)
    kept_items_stay =
      tx.keeps_rule("only a custodian adds an item, and it's never changed", items_stay)
    proved require kept_items_stay

    own_name =
      statements.all_new_values(before.statements, said => said.author, name => name == author)
    kept_own_name = tx.keeps_rule("a statement is made by a custodian, in their own name", own_name)
    proved require kept_own_name

    statements_stay = statements.all_old_rows(before.statements, _ => false)
    kept_statements_stay = tx.keeps_rule("no statement is changed or removed", statements_stay)
    proved require kept_statements_stay

    // The replay panics at a statement about an item that has had no intake, and as statements are
    // never removed, one such would stop every inventory and audit for good.
    items_known = statements.all_changes(before.statements, (_, _, now) => {
      said = now else return true
      after.had_item(said.item, said.at)
        and said.listed().all(other => after.had_item(other, said.at))
    })

    kept_items_known =
      tx.keeps_rule("a statement names only items that had been taken in", items_known)
    proved require kept_items_known
  }
}
