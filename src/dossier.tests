import ./custody/courts { name_of, split_courts }
import ./custody/span { Span }
import ./custody/stories { at, story }
import ./item_report
import ./state { id_at, state_of }

test "an item's own dossier gives the timeline that the whole court's does" {
  items: List<Label> = ["knife", "glove", "ring", "bag", "box"]
  var said = List<Statement>()
  for item in items { said += story(["08:00 ann intake {item} vault"]) }
  said += story([
    "09:30 ann seal box vault S2 bag glove",
    "09:00 ann seal bag vault S1 knife",
    "10:00 ann release box vault bo",
    "11:00 cy sight glove lab",
  ])

  state = state_of(said)
  day = Span { from: at("00:00"), until: at("20:00") }
  for item in items {
    alone = of_item(state, item).timeline(item, day)
    expect alone.periods == of_court(state).timeline(item, day).periods
  }

  expect of_item(state, "ring").standing.ids == [id_at(2)]
}

test "whatever is said, an item's own dossier gives the report that the whole court's does" (
  seed: u64,
) {
  set_time_limit(5m)
  day = Span { from: at("00:00"), until: at("20:00") }
  for said in split_courts(seed, 8) {
    state = state_of(said)
    for thing in 0..4 {
      item = name_of(thing)
      expect item_report.of(of_item(state, item), item, day)
        == item_report.of(of_court(state), item, day)
    }
  }
}
