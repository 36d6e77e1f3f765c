// An author's request to strike one of their statements, and what a clerk made of it.
import ./custody/statement { Statement }
import ./label { Label }

pub type Reason = Text where 1 <= it.size <= 2_000

pub data Correction {
  author: Text,
  reason: Reason,
  recorded_at: Moment,
  statement: Text,            // the id of the one to strike
  place: Text,                // that one's `Entry.slot`, under the name that it's stored by
  replacement: Replacement?,  // none in a withdrawal
  decision: Decision? = none,
}

pub data Replacement { id: Text, said: Statement }
pub data Decision { is_approval: Bool, by: Text, at: Moment }

pub type Stage = pending | approved | rejected

pub fn Correction.stage(self) -> Stage {
  decision = @decision else return :pending
  if decision.is_approval { :approved } else { :rejected }
}

// A correction, with the statement that it's about.
pub data FullCorrection { id: Text, correction: Correction, statement: Entry }

// All that its statement or its replacement names.
pub fn FullCorrection.items(self) -> List<Label> {
  struck = @statement.said.items()
  if @correction.replacement is some(new) { struck + new.said.items() } else { struck }
}

// A statement that was posted directly, or else an approved replacement, which has an `origin`.
pub data Entry { id: Text, said: Statement, origin: Origin?, struck_by: Text? }

pub data Origin { replaces: Text, slot: Text }

// Where it comes in the order of posting, as the id of a directly posted statement. A replacement
// has the slot of what it replaces.
pub fn Entry.slot(self) -> Str {
  if @origin is some(origin) { origin.slot } else { @id }
}

pub fn Entry.is_original(self) -> Bool { @origin is none }
pub fn Entry.is_standing(self) -> Bool { @struck_by is none }

// A replacement comes right after what it replaces.
pub fn in_order_of_posting(take entries: List<Entry>) -> List<Entry> {
  entries.sort_by(entry => (entry.slot(), entry.id[..]))
  entries
}
