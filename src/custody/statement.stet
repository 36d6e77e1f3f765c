// What one custodian says happened. Everything that the service reports is derived from these.
import ../label { Label }

pub type Note = Text where 1 <= it.size <= 2_000

// `at` is when it happened, in whole seconds, and `recorded_at` is when the court was told.
pub data Statement {
  author: Text,
  act: Act,
  item: Label,
  room: Label,
  at: Moment,
  seal_found: SealFound? = none,
  missing: List<Label> = [],  // what an opening didn't find in the container
  note: Note? = none,
  recorded_at: Moment,
}

// An intake is made by registering an item, and is the first statement about it. Sealing puts
// `contents` in a container, and opening takes them all out again.
pub type Act =
  | intake
  | release(to: Text)
  | receive(from: Text)
  | seal(number: Label, contents: List<Label>)
  | open
  | sight

// What the author saw, if they checked the container's seal.
pub type SealFound = intact(Label) | broken

pub SealFound is Shown {
  fn text(self) -> Text {
    match self {
      :intact(number) => number
      :broken => "broken"
    }
  }
}

pub SealFound is FromText {
  misfit = "must be a seal's number, or \"broken\""
  fn read(text: Str) -> SealFound? {
    if text == "broken" { :broken } else { :intact(try Label.of(text)) }
  }
}

// The items that this statement puts in a container.
pub fn Statement.contents(self) -> [Label] {
  if @act is :seal(_, contents) { contents } else { [] }
}

// The items that this statement names besides its own.
pub fn Statement.listed(self) -> [Label] {
  if @act is :open { @missing } else { @contents() }
}

pub fn Statement.items(self) -> List<Label> { [@item] + @listed() }

pub fn Statement.names(self, item: Label) -> Bool { @item == item or @listed().has(item) }
