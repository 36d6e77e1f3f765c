import ./correction { Decision, Replacement }

// A state that has just these statements, as if each had been posted directly.
pub fn state_of(said: [Statement]) -> State {
  var state = State {}
  for position, one in said { state.statements.insert(id_at(position), one) }
  state
}

// The id that `state_of` gives to the statement at this position.
pub fn id_at(position: Size) -> Text { position.zero_pad(4) }

// ### The store's rules
// These tests break each rule in `State.rules` on purpose. The routes never do, so nothing else
// would notice if a rule were weakened.

const room = Room { description: "A room" }
const exhibit = Item { kind: :exhibit, description: "An exhibit", taken_in: Moment.epoch() }

fn sighting(author: Str) -> Statement {
  at = Moment.epoch()
  Statement { author, act: :sight, item: "knife", room: "vault", at, recorded_at: at }
}

// Whether the rules let this person make the edit. Ann is a custodian, Cy a clerk, Root an admin.
fn is_allowed(name: Str, make_edit: fn(edit State)) -> Bool {
  var before = State {}
  before.people.put("id-ann", Person { name: "ann", roles: [:custodian] })
  before.people.put("id-cy", Person { name: "cy", roles: [:clerk] })
  before.rooms.put("vault", room)
  before.items.put("knife", exhibit)
  before.statements.put("1", sighting("ann"))
  before.statements.put("by-cy", sighting("cy"))
  before.statements.put("intake", Statement { ..sighting("ann"), act: :intake })
  before.corrections.put("pending", withdrawal("ann", "a"))
  before.corrections.put("pending-by-cy", withdrawal("cy", "b"))
  before.corrections.put("rejected", decided(withdrawal("ann", "c"), "cy", false))

  account_role = if name == "root" { admin_role } else { 0 }
  var after = copy before, tx = saved_state.fake_tx("id-{name}", Moment.epoch(), account_role)
  make_edit(edit after)
  saved_state.run_rules(before, after, edit tx)
  tx.broken_rule is none
}

test "only an admin appoints people" {
  auditor = Person { name: "ann", roles: [:auditor] }
  expect is_allowed("root", state => state.people.put("id-ann", auditor))
  expect not is_allowed("ann", state => state.people.put("id-ann", auditor))
}

test "nobody is renamed or forgotten" {
  renamed = Person { name: "bo", roles: [:custodian] }
  expect not is_allowed("root", state => state.people.put("id-ann", renamed))
  expect not is_allowed("root", state => state.people.remove("id-ann"))
}

test "only a clerk adds a room, and it's never changed" {
  expect is_allowed("cy", state => state.rooms.put("lab", room))
  expect not is_allowed("ann", state => state.rooms.put("lab", room))
  expect not is_allowed("cy", state => state.rooms.remove("vault"))
}

test "only a custodian adds an item, and it's never changed" {
  expect is_allowed("ann", state => state.items.put("glove", exhibit))
  expect not is_allowed("cy", state => state.items.put("glove", exhibit))
  expect not is_allowed("ann", state => state.items.put("knife", Item {
    ..exhibit,
    kind: :container,
  }))
}

test "a statement is made by a custodian, in their own name" {
  expect is_allowed("ann", state => state.statements.put("2", sighting("ann")))
  expect not is_allowed("ann", state => state.statements.put("2", sighting("cy")))
  expect not is_allowed("cy", state => state.statements.put("2", sighting("cy")))
  expect not is_allowed("root", state => state.statements.put("2", sighting("ann")))
}

test "no statement is changed or removed" {
  (name, moved) = (each("ann", "root"), Statement { ..sighting("ann"), room: "lab" })
  expect not is_allowed(name, state => state.statements.put("1", moved))
  expect not is_allowed(name, state => state.statements.remove("1"))
}

test "a statement names only items that had been taken in" {
  said = each(
    Statement { ..sighting("ann"), item: "spoon" },
    Statement { ..sighting("ann"), at: Moment.epoch() - 1s },
    Statement { ..sighting("ann"), act: :seal("S1", ["spoon"]) },
    Statement { ..sighting("ann"), act: :open, missing: ["spoon"] },
  )
  expect not is_allowed("ann", state => state.statements.put("2", said))
}

fn withdrawal(author: Str, id: Str) -> Correction {
  Correction {
    author,
    reason: "A slip",
    recorded_at: Moment.epoch(),
    statement: id,
    place: id,
    replacement: none,
  }
}

test "only its author asks to correct a statement, and never an intake" {
  expect is_allowed("ann", state => state.corrections.put("2", withdrawal("ann", "1")))
  (name, asked) = each(
    ("ann", withdrawal("ann", "by-cy")),
    ("ann", withdrawal("cy", "by-cy")),
    ("ann", withdrawal("cy", "1")),
    ("cy", withdrawal("cy", "by-cy")),
    ("ann", withdrawal("ann", "intake")),
    ("ann", withdrawal("ann", "unknown")),
    ("ann", decided(withdrawal("ann", "1"), "cy")),
    ("ann", Correction { ..withdrawal("ann", "1"), place: "by-cy" }),
  )
  expect not is_allowed(name, state => state.corrections.put("2", asked))
}

fn may_replace_with(said: Statement) -> Bool {
  asked = Correction { ..withdrawal("ann", "1"), replacement: Replacement { id: "3", said } }
  is_allowed("ann", state => state.corrections.put("2", asked))
}

test "a replacement is one that its author could have posted" {
  expect may_replace_with(sighting("ann"))
  expect not may_replace_with(
    each(
      sighting("cy"),
      Statement { ..sighting("ann"), act: :intake },
      Statement { ..sighting("ann"), item: "spoon" },
    )
  )
}

fn decided(asked: Correction, by: Str, is_approval: Bool = true) -> Correction {
  Correction { ..asked, decision: Decision { is_approval, by, at: Moment.epoch() } }
}

test "a correction changes only once, as a different clerk decides it" {
  pending = withdrawal("ann", "a")
  expect is_allowed("cy", state => state.corrections.put("pending", decided(pending, "cy")))
  expect not is_allowed("cy", state => state.corrections.remove("pending"))
  (name, id, changed) = each(
    ("ann", "pending", decided(pending, "cy")),
    ("cy", "pending", decided(pending, "di")),
    ("cy", "pending", decided(Correction { ..pending, statement: "1" }, "cy")),
    ("cy", "pending-by-cy", decided(withdrawal("cy", "b"), "cy")),
    ("ann", "pending-by-cy", decided(withdrawal("cy", "b"), "ann")),
    ("cy", "rejected", decided(withdrawal("ann", "c"), "cy")),
    ("cy", "rejected", withdrawal("ann", "c")),
  )
  expect not is_allowed(name, state => state.corrections.put(id, changed))
}
