import random
import time
import ./courts { one_busy_second_court, minute, split_courts, slow_handovers_court }
import ./replay { ledger_of }
import ./span { end_of_time }
import ./statement { Statement }
import ./stories { at, story }
import ./timeline { timeline_of }

// The knife's stretches until 20:00. Ann takes it into the vault at 08:00, with a bag and a box.
fn holders(lines: [Text], from: Str = "00:00") -> List<Text> {
  intakes = ["knife", "bag", "box"].flat_map(item => story(["08:00 ann intake {item} vault"]))
  built = ledger_of(intakes + story(lines))
  periods = timeline_of(built, "knife", Span { from: at(from), until: at("20:00") }).periods
  stretches_of(built, "knife", periods).map(stretch => {
    custody = if stretch.is_unbroken { "unbroken" } else { "broken" }
    "{time.format(stretch.span.from)[11..16]} {stretch.holder} {custody}"
  })
}

test "a box's handover counts for a bag's contents, even if they're in it for less than a second" {
  expect holders([
    "09:00 ann seal bag vault S1 knife",
    "10:00 ann seal box vault S2 bag",
    "10:00 ann release box vault bo",
    "10:00 bo receive box vault ann",
    "10:00 bo open box vault S2",
    "10:00 bo open bag vault S1",
  ]) == ["08:00 ann unbroken", "10:00 bo unbroken"]
}

test "an early receipt is a proper beginning, but its dispute isn't unbroken custody" {
  lines: List<Text> = ["10:00 ann release knife vault bo", "09:55 bo receive knife vault ann"]
  expect holders(lines) == ["08:00 ann unbroken", "09:55 bo broken"]
  expect holders(lines, from: "10:00") == ["10:00 bo broken"]
  expect holders(lines, from: "10:00:01") == ["10:00 bo unbroken"]
}

test "someone who finds what she had missed has a new stretch, which isn't unbroken" {
  expect holders([
    "09:00 ann seal box vault S1 knife",
    "10:00 ann open box vault S1 knife",
    "11:00 ann seal bag vault S2 knife",
  ]) == ["08:00 ann broken", "11:00 ann broken"]
}

const there_and_back: List<Text> = [
  "12:00 bo release knife vault di",
  "12:00 di receive knife vault bo",
  "12:00 di release knife vault bo",
  "12:00 bo receive knife vault di",
]

test "a trip there and back in one second doesn't change how a stretch began" {
  receipt = "09:00 bo receive knife vault ann"
  expect holders([receipt] + there_and_back) == ["08:00 ann unbroken", "09:00 bo broken"]
  expect holders([receipt] + there_and_back, from: "13:00") == ["13:00 bo broken"]
  expect holders([receipt, "09:00 ann release knife vault bo"] + there_and_back)
    == ["08:00 ann unbroken", "09:00 bo unbroken"]
}

test "a box's handover doesn't count for what went into it later in that second" {
  lines: List<Text> = [
    "09:00 ann release box vault bo",
    "09:00 bo receive box vault ann",
    "09:00 bo receive knife vault ann",
    "09:00 bo seal box vault S1 knife",
    "10:00 bo open box vault S1",
  ]

  expect holders(lines + there_and_back, from: "13:00") == ["13:00 bo broken"]
}

// ### Generated courts

fn all_periods(built: Ledger, item: Str) -> List<Period> {
  timeline_of(built, item, Span { from: minute(0), until: end_of_time }).periods
}

test "in an honest court every stretch is unbroken, however fast or slow its handovers" (
  seed: u64,
) {
  set_time_limit(5m)
  var rng = random.new(seed)
  for said in [one_busy_second_court(edit rng).1, slow_handovers_court(edit rng, 40).1] {
    built = ledger_of(said)
    for item, _ in built.histories {
      expect stretches_of(built, item, all_periods(built, item)).all(it => it.is_unbroken)
    }
  }
}

// The items that someone took in at this second, or got by a confirmed handover.
fn properly_got(said: [Statement], built: Ledger, holder: Str, second: Moment) -> List<Text> {
  var items = List<Text>()
  for position, one in said {
    is_handover = one.act is :receive(_) and built.partners[position] is not none
    if one.author == holder and one.at == second and (is_handover or one.act is :intake) {
      items.push(one.item)
    }
  }

  items
}

test "whatever is said, how a stretch began depends only on its first second" (seed: u64) {
  set_time_limit(5m)
  for said in split_courts(seed, 20) {
    built = ledger_of(said)
    for item, _ in built.histories {
      periods = all_periods(built, item)
      for stretch in joined(periods) {
        own = periods.filter(period => period.span.overlaps(stretch.span))
        got = properly_got(said, built, stretch.holder, stretch.span.from)
        is_proper = began_properly(built, item, stretch.holder, stretch.span.from)
        if got.is_empty() { expect not is_proper }
        if own[0].status is :confirmed { expect is_proper }
        for period in own {
          expect began_properly(built, item, stretch.holder, period.span.until - 1s) == is_proper
        }
      }
    }
  }
}
