// What a list of statements adds up to. It's never stored, since a statement that arrives late can
// change any part of it. It refers to each statement by its position in that list.
import ../label { Label }
import ./span { Span }

pub data Ledger {
  histories: Map<Label, History>,
  findings: List<Finding>,
  partners: List<Size?>,  // the other side of each statement's handover, if it's confirmed
}

// The moves are in order of time, and the first is the item's intake.
pub data History { moves: List<Move> = [], doubts: List<Doubt> = [] }

pub data Move { at: Moment, place: Place }

// An item in a container has no spot of its own, so it can't help moving when the container does.
pub type Place = loose(Spot) | inside(container: Label)

// Once an item is released, nobody holds it, and `room` is only where it was last seen.
pub data Spot { room: Label, keeper: Keeper }
pub type Keeper = held(by: Text) | released(by: Text, to: Text)

// Something that's wrong in an item's record, and the statements that show it.
pub data Finding { item: Label, problem: Problem, statements: List<Size> }

// In a dispute, the statements can't all be true. Otherwise one is just missing.
pub table Problem   | is_dispute: Bool {
  unmatched_release | false
  unmatched_receipt | false
  two_holders       | true
  two_rooms         | true
  sealed_inside     | true
  seal_mismatch     | true
}

// The time for which one of the ledger's findings affects an item.
pub data Doubt { finding: Size, is_dispute: Bool, span: Span }
