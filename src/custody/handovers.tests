import ./stories { story }

const release = "10:00 ann release knife vault bo"

fn confirms(receipt: Str) -> Bool { partners(story([release, receipt])) == [1, 0] }

test "a receipt confirms a release of the same item, if they name each other" {
  expect confirms("10:00 bo receive knife vault ann")
  expect not confirms("10:00 bo receive glove vault ann")
  expect not confirms("10:00 cy receive knife vault ann")
  expect not confirms("10:00 bo receive knife vault cy")
  expect not confirms("10:00 bo release knife vault ann")
  expect not confirms("10:00 bo sight knife vault")
}

test "nobody confirms their own handover" {
  alone = story(["10:00 ann release knife vault ann", "10:00 ann receive knife vault ann"])
  expect partners(alone) == [none, none]
}

test "the rooms may differ only if the receipt is later" {
  expect confirms("10:00:01 bo receive knife lab ann")
  expect not confirms("10:00 bo receive knife lab ann")
  expect not confirms("09:59 bo receive knife lab ann")
}

test "a receipt may be 15 minutes early or 24 hours late" {
  (gap, matches) = each((-15m, true), (-15m - 1s, false), (24h, true), (24h + 1s, false))
  var statements = story([release, "10:00 bo receive knife vault ann"])
  statements[1].at += gap
  expect (partners(statements)[0] is not none) == matches
}

test "a forgotten statement doesn't spoil the next handover" {
  forgotten = each("09:50 ann release knife vault bo", "09:50 bo receive knife vault ann")
  expect partners(story(["10:00 bo receive knife vault ann", forgotten, release])) == [2, none, 0]
}

test "one receipt confirms only one release" {
  twice = story([release, "10:01 bo receive knife vault ann", "10:05 ann release knife vault bo"])
  expect partners(twice) == [1, 0, none]
}

test "a statement about another room doesn't come between the two sides of a handover" {
  said = story([release, "10:00 ann release knife lab bo", "10:00 bo receive knife vault ann"])
  expect partners(said) == [2, none, 0]
}

test "an early receipt can't be from before the giver last got the item" {
  early = "09:58 bo receive knife vault ann"
  expect partners(story(["09:59 ann receive knife vault cy", release, early]))[1] == none
  expect partners(story(["10:00 ann receive knife vault bo", release, early]))[1] == none
  expect partners(story(["09:58 ann receive knife vault bo", release, early]))[1] == none
}

test "a receiver with a slow watch may go straight on to bag an item, pass it on or return it" {
  other = each(
    "09:58 ann receive knife vault cy",
    "09:59 bo seal bag vault S1 knife",
    "09:59 cy receive knife vault bo",
    "09:59 ann receive glove vault bo",
    "10:00 ann receive knife vault bo",
  )
  expect partners(story([release, "09:58 bo receive knife vault ann", other]))[0] == 1
}

// The knife arrives, goes back to Ann and is sent again.
fn bounced(clock: Str) -> List<Text> {
  [
    "{clock} bo receive knife vault ann",
    "{clock} bo release knife vault ann",
    "{clock} ann receive knife vault bo",
    "{clock} ann release knife vault bo",
  ]
}

test "an item that's sent again is on its way, even with no later receipt or after an earlier slip" {
  slip = each("08:00 ann sight knife vault", "08:00 bo receive knife vault ann")
  expect partners(story([release] + bounced("11:00") + bounced("12:00") + [slip]))
    == [1, 0, 3, 2, 5, 4, 7, 6, none, none]
}

test "a forgotten receipt doesn't shift the pairs of later trips that take no time" {
  there_and_back = bounced("11:00")[1..] + bounced("11:00")[..1]
  expect partners(story([release] + there_and_back)) == [none, 2, 1, 4, 3]

  passed_on: List<Text> = [
    "{each("10:00", "10:30")} bo release knife vault cy",
    "11:00 cy receive knife vault bo",
    "11:00 cy release knife vault ann",
    "11:00 ann receive knife vault cy",
    "11:00 ann release knife vault bo",
    "11:00 bo receive knife vault ann",
    "11:00 bo release knife vault di",
  ]
  expect partners(story([release] + passed_on)) == [none, 2, 1, 4, 3, 6, 5, none]
}
