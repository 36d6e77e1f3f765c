// What a list of statements adds up to. It's never stored, since a statement that arrives late can
// change any part of it. It refers to each statement by its position in that list.
import ../label { Label }
import ./span { Span }

pub data Ledger {
  histories: Map<Label, History>,
  doubts: Doubts,
  findings: List<Finding>,
  partners: List<Size?>,  // the other side of each statement's handover, if it's confirmed
}

// The first move is the item's intake.
pub type History { pub readonly moves: List<Move> = [] }
  claim every j in 0..@moves.size {
    every i in 0..j { @moves[i].at <= @moves[j].at }
  }

pub fn History.new() -> History { History {} }

pub fn History.add_move(edit self, take move: Move) {
  require if @moves.last() is some(last) { last.at <= move.at }

  @moves.push(move)
}

// Where an item's latest move had put it.
pub spec fn Ledger.place_at(self, item: Str, at: Moment) -> Place? {
  history = try @histories.get(item)
  history.moves[try history.moves.find_last_where(move => move.at <= at)].place
}

pub data Move { at: Moment, place: Place }

// An item in a container has no spot of its own, so it can't help moving when the container does.
pub type Place = loose(Spot) | inside(container: Label)

// Once an item is released, nobody holds it, and `room` is only where it was last seen.
pub data Spot { room: Label, keeper: Keeper }
pub type Keeper = held(by: Text) | released(by: Text, to: Text)

// Something that's wrong in an item's record, and the statements that show it.
pub data Finding { item: Label, problem: Problem, statements: List<Size> }

// In a dispute, the statements can't all be true. Otherwise one is just missing.
pub table Problem   | is_dispute: Bool {
  unmatched_release | false
  unmatched_receipt | false
  two_holders       | true
  two_rooms         | true
  sealed_inside     | true
  seal_mismatch     | true
}

// The time for which one of the ledger's findings affects an item.
pub data Doubt { finding: Size, is_dispute: Bool, span: Span }

pub data Doubts { by_item: Map<Label, List<Doubt>> = Map() }

pub fn Doubts.about(self, item: Str) -> [Doubt] {
  from self

  if @by_item.get(item) is some(doubts) { doubts } else { [] }
}

pub fn Doubts.add(edit self, item: Label, doubt: Doubt) {
  claim every other: Label {
    @about(other)
      == if other == item { (old self).about(item) + [doubt] } else { (old self).about(other) }
  }

  @by_item.get_or_insert(item, []).push(doubt)
}
