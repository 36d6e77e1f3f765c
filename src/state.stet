// The stored data, and the rules that every change to it follows.
import server/saved_state { Tx }
import server/store
import ./access
import ./correction { Correction, Entry, FullCorrection, Origin, Stage }
import ./custody/statement { Statement }
import ./label { Label }

// The account role of whoever appoints the court's staff.
pub const admin_role = 1

pub type Role = custodian | clerk | auditor

// Someone who has been appointed. One who has left is kept, with no roles.
pub data Person { name: Text, roles: List<Role> }

pub type Description = Text where 1 <= it.size <= 1_000

pub data Room { description: Description }

pub type Kind = exhibit | container
pub data Item { kind: Kind, description: Description, taken_in: Moment }

pub data StatementIndexes { item: store.Index<(Text, Moment)> }

pub StatementIndexes is store.Indexes<Text, Statement> {
  fn add_keys(edit self, _id: Text, said: Statement) {
    @item.add((said.item, said.at))
    for other in said.listed() { @item.add((other, said.at)) }
  }
}

pub data CorrectionIndexes {
  statement: store.Index<Text>,
  replacement: store.Index<Text>,
  item: store.Index<(Text, Moment)>,  // what the replacement names
}

// A rejected correction has no keys, and a replacement has none until it's approved.
pub CorrectionIndexes is store.Indexes<Text, Correction> {
  fn add_keys(edit self, _id: Text, asked: Correction) {
    claim every key: Text {
      @statement.has(key)
        == ((old @statement).has(key)
          or (key == asked.statement and asked.stage() is not :rejected))
    }

    claim every key: Text {
      @replacement.has(key)
        == ((old @replacement).has(key)
          or (asked.replacement?.id == key and asked.stage() is :approved))
    }

    if asked.stage() is not :rejected { @statement.add_unique(asked.statement) }
    if asked.stage() is :approved and asked.replacement is some(replacement) {
      @replacement.add_unique(replacement.id)
      for item in replacement.said.items() { @item.add((item, replacement.said.at)) }
    }
  }
}

pub type State {
  pub people: store.Table<Text, Person> = store.Table(),  // by account id
  pub rooms: store.Table<Label, Room> = store.Table(),
  pub items: store.Table<Label, Item> = store.Table(),

  // The ids of both sort in the order of posting. A replacement is kept only in its correction.
  pub statements: store.Table<Text, Statement, store.InMemory, StatementIndexes> = store.Table(),
  pub corrections: store.Table<Text, Correction, store.InMemory, CorrectionIndexes> = store.Table(),
}

pub State is store.Tables

pub const database = saved_state.Database<State>.new()

pub type Links = containers | containers_and_contents

// Some items, and the statements that name any of them.
pub data Linked {
  items: Set<Label>,
  entries: List<Entry> = [],    // those in either record
  superseded: List<Text> = [],  // the ids of replacements that were struck in turn
}

// An item, and any that a chain of sealings in either record links it to. An opening links what it
// finds missing, as a sealing does its contents.
pub fn State.linked_to(self, item: Label, links: Links) -> Linked {
  var linked = Linked { items: Set.of([item]) }, unread: List<Label> = [item], seen = Set<Text>()
  while unread.pop() is some(next) {
    for id in @unseen_ids_naming(next, edit seen) {
      if @struck_by(id) is not none and not @statements.has(id) {
        linked.superseded.push(id)
        continue
      }

      entry = @known_entry(id)
      contents = if links is :containers_and_contents { entry.said.listed() } else { [] }
      for other in [entry.said.item] + contents {
        if not linked.items.has(other) { unread.push(other) }
        linked.items.add(other)
      }

      linked.entries.push(entry)
    }
  }

  linked
}

// `seen` has the keys of both tables. A row may name thousands of items, so it's read only once.
fn State.unseen_ids_naming(self, item: Label, edit seen: Set<Text>) -> List<Text> {
  var ids = @statements.all_by(it => it.item).under(item).keys()
  ids.retain(id => not seen.has(id))
  seen.extend(ids)
  for key in @corrections.all_by(it => it.item).under(item).keys() {
    if seen.has(key) { continue }
    seen.add(key)
    ids.push(@corrections.get(key)?.replacement?.id else panic("its replacement names the item"))
  }

  ids
}

// Whether a standing statement of this second names the item, and passes the test.
pub fn State.has_standing(self, item: Label, at: Moment, test: fn(Statement) -> Bool) -> Bool {
  for row in @statements.all_with_key(it => it.item, (item, at)) {
    if test(row.value()) and @struck_by(row.key()) is none { return true }
  }

  for row in @corrections.all_with_key(it => it.item, (item, at)) {
    if row.value().replacement is some(new) and test(new.said) and @struck_by(new.id) is none {
      return true
    }
  }

  false
}

pub fn State.entry(self, id: Str) -> Entry? {
  // The store's rules call this just as the routes do, so it has a claim of its own.
  claim if result is some(entry) {
    @statements.row(id) == entry.said or any key: Text {
      @corrections.row(key) is some(row)
        and row.decision?.is_approval == true
        and row.replacement?.id == id
        and row.replacement?.said == entry.said
    }
  }

  struck_by = @struck_by(id)
  if @statements.get(id) is some(said) { return Entry { id, said, origin: none, struck_by } }

  (_, approved) = try @corrections.find(it => it.replacement, id)
  origin = Origin { replaces: approved.statement, slot: approved.place }
  Entry { id, said: try approved.replacement?.said, origin, struck_by }
}

pub fn State.known_entry(self, id: Str) -> Entry {
  @entry(id) else panic("the id came from the store")
}

fn State.struck_by(self, statement: Str) -> Text? {
  // Nothing but an approved correction of that very statement strikes it.
  claim if result is some(by) {
    @corrections.row(by) is some(row)
      and row.statement == statement
      and row.decision?.is_approval == true
  }

  (id, asked) = try @corrections.find(it => it.statement, statement)
  if asked.stage() is :approved { id } else { none }
}

// The approved corrections that struck or brought in any of the linked statements, oldest first.
pub fn State.corrections_of(self, linked: Linked) -> List<FullCorrection> {
  var statements = copy linked.superseded, ids = Set<Text>()
  for entry in linked.entries {
    if entry.is_original() != entry.is_standing() { statements.push(entry.id) }
  }

  for statement in statements {
    if @struck_by(statement) is some(id) { ids.add(id) }
    if @corrections.find(it => it.replacement, statement) is some((id, _)) { ids.add(id) }
  }

  ids.keys().sorted().map(id => @full_correction(id))
}

// Those at this stage, or else all of them, oldest first.
pub fn State.corrections_at(self, stage: Stage?) -> List<FullCorrection> {
  var found = List<FullCorrection>()
  for row in @corrections.all() {
    if stage is none or stage == row.value().stage() { found.push(@full_correction(row.key())) }
  }

  found
}

pub fn State.full_correction(self, id: Str) -> FullCorrection {
  asked = @corrections.get(id) else panic("the id came from the table")
  FullCorrection { id, correction: asked, statement: @known_entry(asked.statement) }
}

pub fn State.had_items(self, said: Statement) -> Bool {
  @had_item(said.item, said.at) and said.listed().all(other => @had_item(other, said.at))
}

fn State.had_item(self, id: Label, at: Moment) -> Bool {
  @items.get(id) is some(item) and item.taken_in <= at
}

pub State is saved_state.Stored {
  keeps_members = true

  fn rules(before: State, after: State, edit tx: Tx) {
    // A new table won't compile until it's listed here.
    State { people, rooms, items, statements, corrections } = after

    by_admin = people.all_changes(before.people, (_, _, _) => tx.role >= admin_role)
    kept_by_admin = tx.keeps_rule("only an admin appoints people", by_admin)
    proved require kept_by_admin

    names_stay =
      people.all_changes(before.people, (_, was, now) => { was is none or was?.name == now?.name })
    kept_names_stay = tx.keeps_rule("nobody is renamed or forgotten", names_stay)
    proved require kept_names_stay

    rooms_stay = rooms.all_changes(before.rooms, (_, was, _) => {
      was is none and access.is_allowed(before, tx.user_id, :add_room)
    })

    kept_rooms_stay = tx.keeps_rule("only a clerk adds a room, and it's never changed", rooms_stay)
    proved require kept_rooms_stay

    author = access.author(before, tx.user_id)
    items_stay = items.all_changes(before.items, (_, was, _) => was is none and author is not none)
    kept_items_stay =
      tx.keeps_rule("only a custodian adds an item, and it's never changed", items_stay)
    proved require kept_items_stay

    own_name =
      statements.all_new_values(before.statements, said => said.author, name => name == author)
    kept_own_name = tx.keeps_rule("a statement is made by a custodian, in their own name", own_name)
    proved require kept_own_name

    statements_stay = statements.all_old_rows(before.statements, _ => false)
    kept_statements_stay = tx.keeps_rule("no statement is changed or removed", statements_stay)
    proved require kept_statements_stay

    // The replay panics at a statement about an item that has had no intake, and as statements are
    // never removed, one such would stop every inventory and audit for good.
    items_known = statements.all_changes(before.statements, (_, _, now) => {
      said = now else return true
      after.had_items(said)
    })

    kept_items_known =
      tx.keeps_rule("a statement names only items that had been taken in", items_known)
    proved require kept_items_known

    by_author = corrections.all_changes(before.corrections, (_, was, now) => {
      (none, some(asked)) = (was, now) else return true
      asked.author == author
        and asked.decision is none
        and before.entry(asked.statement) is some(entry)
        and entry.said.author == author
        and entry.said.act is not :intake
        and asked.place == entry.slot()
    })

    kept_by_author =
      tx.keeps_rule("only its author asks to correct a statement, and never an intake", by_author)
    proved require kept_by_author

    as_if_posted = corrections.all_changes(before.corrections, (_, was, now) => {
      (none, some(said)) = (was, now?.replacement?.said) else return true
      said.author == author and said.act is not :intake and after.had_items(said)
    })

    kept_as_if_posted =
      tx.keeps_rule("a replacement is one that its author could have posted", as_if_posted)
    proved require kept_as_if_posted

    decider = access.decider(before, tx.user_id)
    decided_once = corrections.all_changes(before.corrections, (_, was, now) => {
      asked = was else return true
      decision = now?.decision else return false
      asked.decision is none
        and now == Correction { ..asked, decision }
        and decision.by == decider
        and decision.by != asked.author
    })

    kept_decided_once =
      tx.keeps_rule("a correction changes only once, as a different clerk decides it", decided_once)
    proved require kept_decided_once
  }
}
