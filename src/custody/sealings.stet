// What the replay remembers of each container's seals. A packing is a sealing or an opening. Either
// one undoes the sealing before it, if that still stood.
import ../label { Label }
import ./statement { Statement }

// `opening` is the statement that undid the sealing, which may be another sealing.
pub data Emptying { sealing: Size, opening: Size }

pub type Sealings {
  by_item: Map<Label, SealHistory> = Map(),
  undoings: Map<Size, Size> = Map(),  // an index of all the emptyings, from sealing to opening
}

pub type SealHistory {
  pub readonly last_packing: Size,                       // or else its intake
  pub readonly emptyings: List<Emptying> = [],           // earliest first
  pub readonly by_number: Map<Label, Emptying> = Map(),  // the latest of those for each seal number
  seal: Label? = none,                                   // the number of the seal that's on it now
}

pub fn Sealings.new() -> Sealings { Sealings {} }

pub fn Sealings.add_intake(edit self, item: Label, position: Size) {
  if @by_item.has(item) { panic("an item is taken in only once") }
  @by_item[item] = SealHistory { last_packing: position }
}

pub fn Sealings.add_packing(edit self, said: Statement, position: Size) {
  edit history = @by_item[said.item]
  if history.seal.take() is some(number) {
    emptying = Emptying { sealing: history.last_packing, opening: position }
    history.emptyings.push(emptying)
    history.by_number[number] = emptying
    @undoings[emptying.sealing] = position
  }

  history.last_packing = position
  if said.act is :seal(number, _) { history.seal = number }
}

pub fn Sealings.of(self, item: Str) -> read SealHistory {
  from self

  @by_item.get(item) else panic("an item's intake comes before its other statements")
}

// This is for claims, which may ask about an item that hasn't been taken in.
pub spec fn Sealings.packing_of(self, item: Str) -> Size? { @by_item.get(item)?.last_packing }

// The statement that undid a sealing, unless it still stands.
pub fn Sealings.undoing_of(self, sealing: Size) -> Size? { @undoings.get(sealing) }
