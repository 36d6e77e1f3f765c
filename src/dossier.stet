// The two records that a report is made from, and the ledgers that they add up to.
import ./correction { Entry, FullCorrection, in_order_of_posting }
import ./custody/ledger { Ledger }
import ./custody/replay
import ./custody/span { Span }
import ./custody/statement { Statement }
import ./custody/timeline { compared_timeline, Timeline }
import ./label { Label }
import ./state { Linked, State }

// A position in the ledger is one in both `ids` and `statements`.
pub type Record {
  pub readonly ids: List<Text>,
  pub readonly statements: List<Statement>,
  pub readonly ledger: Ledger,
}
  claim replay.accounts_for(@ledger, @statements)

// `original` has only the items that a correction is linked to. Any other's two records are the
// same, so it isn't replayed twice.
pub type Dossier {
  pub readonly standing: Record,
  pub readonly original: Record,
  pub readonly replaces: Map<Text, Text>,  // what each standing replacement took the place of
  corrections: List<FullCorrection>,       // the approved ones, oldest first
  groups: Map<Label, Label>,               // items that are linked all map to the same one
}

pub fn Dossier.timeline(self, item: Str, window: Span) -> Timeline {
  require @standing.ledger.histories.has(item)

  compared_timeline(@standing.ledger, @original.ledger, item, window)
}

// The corrections that bear on a report: each that names one of its items, or one linked to that.
pub fn Dossier.corrections_for(self, is_reported: fn(Label) -> Bool) -> List<FullCorrection> {
  var reported = Set<Label>()
  for item, group in @groups {
    if not reported.has(group) and is_reported(item) { reported.add(group) }
  }

  @corrections.filter(approved => {
    approved.items().any(item => @groups.get(item) is some(group) and reported.has(group))
  })
}

pub fn of_court(state: State) -> Dossier {
  corrections = state.corrections_at(:approved)
  var groups = Map<Label, Label>(), entries = List<Entry>()
  for approved in corrections {
    for item in approved.items() {
      if groups.has(item) { continue }
      linked = state.linked_to(item, :containers_and_contents)
      for other in linked.items { groups[other] = item }
      entries.append(take linked.entries)
    }
  }

  Dossier {
    standing: standing_record(state, entries),
    replaces: replaced_ids(entries),
    original: record_of(entries, entry => entry.is_original()),
    corrections,
    groups,
  }
}

// One item, and all that sealings and openings link it to. Nothing else can affect its timeline.
pub fn of_item(state: State, item: Label) -> Dossier {
  linked = state.linked_to(item, :containers_and_contents)
  corrections = state.corrections_of(linked)
  Linked { items, entries, .. } = take linked
  Dossier {
    replaces: replaced_ids(entries),
    original: record_of(if corrections.is_empty() { [] } else { entries }, it => it.is_original()),
    standing: record_of(entries, it => it.is_standing()),
    corrections,
    groups: Map.of(items.keys(), other => (other, item)),
  }
}

// `corrected` includes every statement that's in only one of the court's two records.
fn standing_record(state: State, corrected: [Entry]) -> Record {
  var struck = Set<Text>(), replacements = Map<Text, Size>()
  for i, entry in corrected {
    if not entry.is_standing() { struck.add(entry.id) }
    if not entry.is_original() { replacements[entry.slot()] = i }
  }

  var ids = List<Text>(), statements = List<Statement>()
  statements.reserve(state.statements.size())
  for row in state.statements.all() {
    id = row.key()
    if not struck.has(id) {
      ids.push(id)
      statements.push(row.value())
    } else if replacements.get(id) is some(i) {
      ids.push(corrected[i].id)
      statements.push(corrected[i].said)
    }
  }

  replayed(ids, statements)
}

fn record_of(take entries: List<Entry>, is_in_it: fn(Entry) -> Bool) -> Record {
  var ids = List<Text>(), statements = List<Statement>()
  statements.reserve(entries.size)
  for entry in take in_order_of_posting(entries) {
    if not is_in_it(entry) { continue }
    ids.push(take entry.id)
    statements.push(take entry.said)
  }

  replayed(ids, statements)
}

fn replayed(take ids: List<Text>, take statements: List<Statement>) -> Record {
  ledger = replay.ledger_of(statements)
  Record { ids, statements, ledger }
}

fn replaced_ids(entries: [Entry]) -> Map<Text, Text> {
  Map.of_pairs(entries.filter_map(entry => entry.origin.map(origin => (entry.id, origin.replaces))))
}
