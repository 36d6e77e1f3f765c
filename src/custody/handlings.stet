// Looks up what was done with an item in a stretch of time, for the pairing of handovers.
import ./statement { Statement }

// A release or a receipt of the item, or a sealing that lists it.
pub data Handling { item: Str, at: Moment, position: Size }

Handling is Ordered

pub type Handlings { statements: [Statement], sorted: List<Handling> }

pub fn Handlings.new(statements: [Statement]) -> Handlings {
  var sorted = List<Handling>()
  for position, said in statements {
    if said.act is :release(_) | :receive(_) {
      sorted.push(Handling { item: said.item, at: said.at, position })
    }

    for item in said.contents() { sorted.push(Handling { item, at: said.at, position }) }
  }

  sorted.sort()
  Handlings { statements, sorted }
}

// An item's handlings from `first` through `last`.
pub fn Handlings.between(self, item: Str, first: Moment, last: Moment) -> [Handling] {
  from self

  later = @sorted[@sorted.partition_point(it => (it.item, it.at) < (item, first))..]
  later[..later.partition_point(it => (it.item, it.at) <= (item, last))]
}

// The positions of an item's handlings in one second, in the order of posting.
pub fn Handlings.positions_at(self, item: Str, second: Moment) -> List<Size> {
  @between(item, second, second).map(it => it.position)
}

// The receipts from `first` through `last` of an item, and of any container that it went into then.
pub fn Handlings.receipts_between(self, item: Str, first: Moment, last: Moment) -> List<Size> {
  var receipts = List<Size>(), seen = Set<Text>(), unread: List<Text> = [item]
  while unread.pop() is some(next) {
    if seen.has(next) { continue }
    seen.add(next)

    for handling in @between(next, first, last) {
      said = @statements[handling.position]
      if said.act is :receive(_) { receipts.push(handling.position) }
      if said.act is :seal(_, _) { unread.push(said.item) }
    }
  }

  receipts
}
