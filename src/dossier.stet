// The two records that a report is made from, and the ledgers that they add up to.
import ./correction { Entry, in_order_of_posting }
import ./custody/ledger { Ledger }
import ./custody/replay
import ./custody/span { Span }
import ./custody/statement { Statement }
import ./custody/timeline { compared_timeline, Timeline }
import ./label { Label }
import ./state { Linked, State }

// A position in the ledger is one in both `ids` and `statements`.
pub type Record {
  pub readonly ids: List<Text>,
  pub readonly statements: List<Statement>,
  pub readonly ledger: Ledger,
}
  claim replay.accounts_for(@ledger, @statements)

// `original` has only the items that a correction is linked to. Any other's two records are the
// same, so it isn't replayed twice.
pub type Dossier {
  pub readonly standing: Record,
  pub readonly original: Record,
  pub readonly replaces: Map<Text, Text>,  // what each standing replacement took the place of
}

pub fn Dossier.timeline(self, item: Str, window: Span) -> Timeline {
  compared_timeline(@standing.ledger, @original.ledger, item, window)
}

pub fn of_court(state: State) -> Dossier {
  var entries = List<Entry>()
  for linked in take linked_to_corrections(state) { entries.append(take linked.entries) }
  Dossier {
    standing: standing_record(state, entries),
    replaces: replaced_ids(entries),
    original: record_of(entries, entry => entry.is_original()),
  }
}

// One item, and all that sealings and openings link it to. Nothing else can affect its timeline.
pub fn of_item(state: State, item: Label) -> Dossier {
  Linked { entries, .. } = take state.linked_to(item, :containers_and_contents)
  is_corrected = entries.any(entry => entry.is_original() != entry.is_standing())
  Dossier {
    replaces: replaced_ids(entries),
    original: record_of(if is_corrected { entries } else { [] }, entry => entry.is_original()),
    standing: record_of(entries, entry => entry.is_standing()),
  }
}

fn linked_to_corrections(state: State) -> List<Linked> {
  var found = List<Linked>(), seen = Set<Label>()
  for row in state.corrections.all() {
    if row.value().stage() is not :approved { continue }
    for item in state.full_correction(row.key()).items() {
      if seen.has(item) { continue }
      linked = state.linked_to(item, :containers_and_contents)
      seen.add_all(linked.items)
      found.push(linked)
    }
  }

  found
}

// `corrected` includes every statement that's in only one of the court's two records.
fn standing_record(state: State, corrected: [Entry]) -> Record {
  var struck = Set<Text>(), replacements = Map<Text, Size>()
  for i, entry in corrected {
    if not entry.is_standing() { struck.add(entry.id) }
    if not entry.is_original() { replacements[entry.place()] = i }
  }

  var ids = List<Text>(), statements = List<Statement>()
  statements.reserve(state.statements.size())
  for row in state.statements.all() {
    id = row.key()
    if not struck.has(id) {
      ids.push(id)
      statements.push(row.value())
    } else if replacements.get(id) is some(i) {
      ids.push(corrected[i].id)
      statements.push(corrected[i].said)
    }
  }

  replayed(ids, statements)
}

fn record_of(take entries: List<Entry>, is_in_it: fn(Entry) -> Bool) -> Record {
  var ids = List<Text>(), statements = List<Statement>()
  statements.reserve(entries.size)
  for entry in take in_order_of_posting(entries) {
    if not is_in_it(entry) { continue }
    ids.push(take entry.id)
    statements.push(take entry.said)
  }

  replayed(ids, statements)
}

fn replayed(take ids: List<Text>, take statements: List<Statement>) -> Record {
  ledger = replay.ledger_of(statements)
  Record { ids, statements, ledger }
}

fn replaced_ids(entries: [Entry]) -> Map<Text, Text> {
  Map.of_pairs(entries.filter_map(entry => entry.origin.map(origin => (entry.id, origin.replaces))))
}
