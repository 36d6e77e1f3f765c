// What the replay remembers of each container's seals. A packing is a sealing or an opening. Either
// one undoes the sealing before it, if that still stood.
import ../label { Label }
import ./statement { Statement }

// `opening` is the statement that undid the sealing, which may be another sealing.
pub data Emptying { sealing: Size, opening: Size }

pub type Sealings {
  by_item: Map<Label, SealHistory> = Map(),
  undoings: Map<Size, Size> = Map(),  // an index of all the emptyings, from sealing to opening
}

type SealHistory {
  last_packing: Size,                       // or else its intake
  seal: Label? = none,                      // the number of the seal that's on it now
  emptyings: List<Emptying> = [],           // earliest first
  by_number: Map<Label, Emptying> = Map(),  // an index of the latest for each seal number
}

pub fn Sealings.new() -> Sealings { Sealings {} }

pub fn Sealings.add_intake(edit self, item: Label, position: Size) {
  if @by_item.has(item) { panic("an item is taken in only once") }
  @by_item[item] = SealHistory { last_packing: position }
}

pub fn Sealings.add_packing(edit self, said: Statement, position: Size) {
  edit history = @by_item[said.item]
  if history.seal.take() is some(number) {
    emptying = Emptying { sealing: history.last_packing, opening: position }
    history.emptyings.push(emptying)
    history.by_number[number] = emptying
    @undoings[emptying.sealing] = position
  }

  history.last_packing = position
  if said.act is :seal(number, _) { history.seal = number }
}

// An item's latest sealing or opening, or else its intake.
pub fn Sealings.last_packing(self, item: Str) -> Size { @history(item).last_packing }

// The same for claims, which may ask about an item that hasn't been taken in.
pub spec fn Sealings.packing_of(self, item: Str) -> Size? { @by_item.get(item)?.last_packing }

pub fn Sealings.emptyings_of(self, container: Str) -> [Emptying] {
  from self

  @history(container).emptyings
}

// When a seal with this number last came off the container.
pub fn Sealings.last_emptying_under(self, container: Str, number: Str) -> Emptying? {
  @history(container).by_number.get(number)
}

// The statement that undid a sealing, unless it still stands.
pub fn Sealings.undoing_of(self, sealing: Size) -> Size? { @undoings.get(sealing) }

fn Sealings.history(self, item: Str) -> read SealHistory {
  from self

  @by_item.get(item) else panic("an item's intake comes before its other statements")
}
