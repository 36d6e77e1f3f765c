// Stories, and the timelines and findings that they should lead to.
import time
import ./replay { ledger_of }
import ./stories { at, story }

// Ann takes all of these into the vault at 08:00.
const intakes: List<Text> =
  ["knife", "glove", "bag", "box"].map(item => "08:00 ann intake {item} vault")

fn whole_story(lines: [Text]) -> List<Text> { intakes + lines }

fn timeline_after(item: Str, lines: [Text], from: Str = "00:00", until: Str = "20:00") -> Timeline {
  timeline_of(ledger_of(story(whole_story(lines))), item, Span { from: at(from), until: at(until) })
}

fn periods(item: Str, lines: [Text]) -> List<Text> { described(timeline_after(item, lines)) }

// Each period's start, status, holder, room and containers.
fn described(timeline: Timeline) -> List<Text> {
  timeline.periods.map(period => {
    holder = if period.spot.keeper is :held(by) { by } else { "nobody" }
    place = period.spot.room + period.containers.map(container => " in {container}").join("")
    "{time.format(period.span.from)[11..16]} {period.status.name} {holder} {place}"
  })
}

// Each finding that affects the item, with the time and author of its statements.
fn findings(item: Label, lines: [Text], from: Str = "00:00") -> List<Text> {
  whole = whole_story(lines)
  ledger = ledger_of(story(whole))
  timeline_after(item, lines, from).findings(ledger, item).keys().sorted().map(i => {
    cited =
      ledger.findings[i].statements.map(position => whole[position].words().list()[..2].join(" "))
    "{ledger.findings[i].problem.name}: {cited.join(", ")}"
  })
}

fn handed(clock: Str, item: Str, giver: Str, receiver: Str) -> List<Text> {
  ["{clock} {giver} release {item} lab {receiver}", "{clock} {receiver} receive {item} lab {giver}"]
}

// Bo hands the knife to Cy, and Cy hands it back.
fn there_and_back() -> List<Text> {
  [
    "10:00 bo release knife lab cy",
    "10:00 cy receive knife lab bo",
    "11:00 cy release knife lab bo",
    "11:00 bo receive knife lab cy",
  ]
}

// Every order of posting that keeps the order of each list.
fn interleavings(a: [Text], b: [Text]) -> List<List<Text>> {
  if a.is_empty() or b.is_empty() { return [a + b] }
  interleavings(a[1..], b).map(rest => [a[0]] + rest)
    + interleavings(a, b[1..]).map(rest => [b[0]] + rest)
}

// ### Handovers

test "a confirmed handover leaves custody unbroken, whoever posts first" {
  (release, receipt) = ("10:00 ann release knife lab bo", "10:00 bo receive knife lab ann")
  lines: List<Text> = each([release, receipt], [receipt, release])
  expect periods("knife", lines) == ["08:00 confirmed ann vault", "10:00 confirmed bo lab"]
  expect timeline_after("knife", lines).is_unbroken() and findings("knife", lines).is_empty()
}

test "nobody accounts for the time between a release and its receipt" {
  lines: List<Text> = ["10:00 ann release knife vault bo", "10:20 bo receive knife lab ann"]
  expect periods("knife", lines)
    == ["08:00 confirmed ann vault", "10:00 unaccounted nobody vault", "10:20 confirmed bo lab"]
  expect findings("knife", lines).is_empty()
  expect timeline_after("knife", lines, until: "10:00").is_unbroken()
  expect not timeline_after("knife", lines, until: "10:00:01").is_unbroken()
  expect not timeline_after("knife", lines, from: "10:19:59").is_unbroken()
  expect timeline_after("knife", lines, from: "10:20").is_unbroken()
}

test "an item that nobody receives stays unaccounted for" {
  lines: List<Text> = ["10:00 ann release knife vault bo"]
  expect periods("knife", lines) == ["08:00 confirmed ann vault", "10:00 unaccounted nobody vault"]
  expect findings("knife", lines) == ["unmatched_release: 10:00 ann"]
}

test "a receipt with no release is unconfirmed until the next confirmed handover" {
  lines: List<Text> = [
    "10:00 bo receive knife lab ann",
    "12:00 bo release knife lab cy",
    "12:00 cy receive knife lab bo",
  ]
  expect periods("knife", lines)
    == ["08:00 confirmed ann vault", "10:00 unconfirmed bo lab", "12:00 confirmed cy lab"]
  expect findings("knife", lines) == ["unmatched_receipt: 10:00 bo"]
  expect findings("knife", lines, from: "12:00").is_empty()
}

test "the time before an intake isn't called unbroken custody" {
  before = timeline_after("knife", [], until: "08:00")
  expect before.periods.is_empty() and not before.is_unbroken()
}

test "a receipt before its release is disputed while both say that they had the item" {
  lines: List<Text> = ["10:05 ann release knife vault bo", "10:00 bo receive knife vault ann"]
  expect periods("knife", lines)
    == ["08:00 confirmed ann vault", "10:00 disputed bo vault", "10:05 confirmed bo vault"]
  expect findings("knife", lines) == ["two_holders: 10:05 ann, 10:00 bo"]
}

test "an early receipt's dispute includes the second of the release" {
  lines: List<Text> = [
    "10:05 ann release knife lab bo",
    "10:00 bo receive knife lab ann",
    "10:05 bo sight knife vault",
  ]
  expect not timeline_after("knife", lines, from: "10:05").is_unbroken()
  expect timeline_after("knife", lines, from: "10:05:01").is_unbroken()
}

test "handling an item on its way is disputed from the release on" {
  on_its_way: List<Text> = ["10:00 ann release bag vault bo", "12:00 bo receive bag vault ann"]
  used_early = on_its_way + ["10:00 bo seal bag vault S1", "11:00 bo sight bag vault"]
  expect periods("bag", used_early) == ["08:00 confirmed ann vault", "10:00 disputed bo vault"]

  returned = on_its_way + ["11:00 bo release bag vault ann", "11:00 ann receive bag vault bo"]
  expect periods("bag", returned)[2..] == ["11:00 disputed ann vault", "12:00 disputed bo vault"]
  expect findings("bag", returned) == ["two_holders: 10:00 ann, 12:00 bo, 11:00 ann"]
}

// Bo gets the knife from Ann and gives it straight back, and then she sends it to him again.
fn sent_again() -> List<Text> {
  returned: List<Text> = ["10:11 bo release knife vault ann", "10:11 ann receive knife vault bo"]
  returned_in_a_case: List<Text> = [
    "08:00 bo intake case vault",
    "10:10:30 bo seal case vault S1 knife",
    "10:11 bo release case vault ann",
    "10:11 ann receive case vault bo",
    "10:12 ann open case vault S1",
  ]
  each(returned, returned_in_a_case)
    + ["10:10 bo receive knife vault ann", "10:13 ann release knife vault bo"]
}

test "an item that's returned and sent again is unaccounted for on both of its trips" {
  lines = sent_again() + ["10:00 ann release knife vault bo", "18:00 bo receive knife lab ann"]
  expect findings("knife", lines).is_empty()
  expect periods("knife", lines)[1] == "10:00 unaccounted nobody vault"
  expect periods("knife", lines).last_items(2)
    == ["10:13 unaccounted nobody vault", "18:00 confirmed bo lab"]
}

test "a receipt from before an item came back doesn't confirm its next release" {
  expect periods("knife", sent_again()).last() == "10:13 unaccounted nobody vault"
}

// ### Sightings

test "a holder's sighting moves an item, and a witness who agrees changes nothing" {
  lines: List<Text> = [
    "09:00 bo sight knife vault",
    "10:00 bo sight knife lab",
    "10:00 ann sight knife lab",
  ]
  expect periods("knife", lines) == ["08:00 confirmed ann vault", "10:00 confirmed ann lab"]
}

test "a sighting elsewhere disputes the time since the holder's last word, and she can't end that" {
  lines: List<Text> = [
    "09:00 ann sight knife vault",
    "10:00 bo sight knife lab",
    "11:00 ann sight knife vault",
    "12:00 ann release knife vault cy",
    "12:00 cy receive knife vault ann",
  ]
  expect periods("knife", lines)
    == ["08:00 confirmed ann vault", "09:00 disputed ann vault", "12:00 confirmed cy vault"]
  expect findings("knife", lines) == ["two_rooms: 09:00 ann, 10:00 bo"]
}

test "not even its holder can have an item in two rooms at once" {
  lines: List<Text> = ["10:00 ann sight knife vault", "10:00 ann sight knife lab"]
  expect periods("knife", lines) == ["08:00 confirmed ann vault", "10:00 disputed ann lab"]
}

test "seeing a released item doesn't account for it" {
  lines: List<Text> = ["10:00 ann release knife vault bo", "11:00 bo sight knife lab"]
  expect periods("knife", lines)[1..]
    == ["10:00 unaccounted nobody vault", "11:00 unaccounted nobody lab"]
}

// ### Two holders

test "two people who agree can't make a clean handover of someone else's item" {
  lines: List<Text> = ["10:00 bo release knife vault cy", "10:00 cy receive knife vault bo"]
  expect periods("knife", lines) == ["08:00 disputed ann vault", "10:00 disputed cy vault"]
  expect findings("knife", lines) == ["two_holders: 08:00 ann, 10:00 bo"]
}

test "a lone release of someone else's item leaves it with them, in dispute" {
  lines: List<Text> = ["10:00 bo release knife vault cy"]
  expect periods("knife", lines) == ["08:00 disputed ann vault"]
  expect findings("knife", lines)
    == ["two_holders: 08:00 ann, 10:00 bo", "unmatched_release: 10:00 bo"]
}

test "a receipt by someone that the release didn't name conflicts with it" {
  lines: List<Text> = ["10:00 ann release knife vault bo", "10:00 cy receive knife vault ann"]
  expect periods("knife", lines) == ["08:00 confirmed ann vault", "10:00 disputed cy vault"]
  expect findings("knife", lines).has("two_holders: 10:00 ann, 10:00 cy")
}

test "a chain that forks is disputed for as long as both branches claim the item" {
  lines: List<Text> = [
    "09:00 ann release knife vault bo",
    "09:00 bo receive knife vault ann",
    "10:00 ann release knife vault cy",
    "10:00 cy receive knife vault ann",
    "11:00 cy release knife vault di",
    "11:00 di receive knife vault cy",
    "14:00 di sight knife vault",
    "15:00 bo release knife vault ann",
  ]
  expect periods("knife", lines) == [
    "08:00 confirmed ann vault",
    "09:00 disputed bo vault",
    "10:00 disputed cy vault",
    "11:00 disputed di vault",
  ]
}

// ### What a container moves

test "a box moves exactly what's inside it at the time" {
  lines: List<Text> = [
    "08:30 ann sight box court",
    "09:00 ann seal bag vault S1 knife",
    "09:30 ann seal box vault S2 bag",
    "10:00 ann release box lab bo",
    "10:00 bo receive box lab ann",
    "11:00 bo open box lab S2",
    "12:00 bo sight box vault",
    "13:00 bo open bag court S1",
  ]
  expect periods("knife", lines) == [
    "08:00 confirmed ann vault",
    "09:00 confirmed ann vault in bag",
    "09:30 confirmed ann vault in bag in box",
    "10:00 confirmed bo lab in bag in box",
    "11:00 confirmed bo lab in bag",
    "13:00 confirmed bo court",
  ]
  expect periods("glove", lines) == ["08:00 confirmed ann vault"]
  expect periods("knife", lines.reversed()) == periods("knife", lines)
}

test "a box that goes missing takes its contents with it" {
  lines: List<Text> = ["09:00 ann seal box vault S1 knife", "10:00 ann release box vault bo"]
  expect periods("knife", lines)[2..] == ["10:00 unaccounted nobody vault in box"]
  expect findings("knife", lines) == ["unmatched_release: 10:00 ann"]
}

test "an item can't be in two containers, nor two containers in each other" {
  twice: List<Text> = ["09:00 ann seal bag vault S1 knife", "10:00 ann seal box vault S2 knife"]
  expect periods("knife", twice)[1..]
    == ["09:00 disputed ann vault in bag", "10:00 disputed ann vault in box"]

  circle: List<Text> = ["09:00 ann seal bag vault S1 box", "10:00 ann seal box vault S2 bag"]
  expect periods("box", circle)[1..]
    == ["09:00 disputed ann vault in bag", "10:00 disputed ann vault"]
  expect periods("bag", circle)[1..] == ["10:00 disputed ann vault in box"]
}

// ### Items that turn up outside their container

test "an item that's seen outside its box stays disputed when the box changes hands" {
  lines: List<Text> = [
    "09:00 ann seal box vault S1 knife glove",
    "10:00 bo sight knife lab",
    "11:00 ann release box vault cy",
    "11:00 cy receive box vault ann",
  ]
  expect periods("knife", lines)[1..]
    == ["09:00 disputed ann vault in box", "11:00 disputed cy vault in box"]
  expect findings("knife", lines) == ["two_rooms: 09:00 ann, 10:00 bo"]
  expect timeline_after("glove", lines).is_unbroken()
}

test "an item that's seen away from its box conflicts with the sealing and the box's last move" {
  lines: List<Text> = [
    "09:00 ann seal box vault S1 knife",
    "10:00 ann sight box lab",
    "11:00 bo sight knife vault",
  ]
  expect findings("knife", lines) == ["two_rooms: 09:00 ann, 10:00 ann, 11:00 bo"]
}

test "handing over an item conflicts with its being sealed in a box" {
  lines: List<Text> = [
    "09:00 ann seal box vault S1 knife",
    "10:00 ann release knife vault bo",
    "10:00 bo receive knife vault ann",
    "11:00 ann open box lab S1",
  ]
  expect periods("knife", lines)[1..]
    == ["09:00 disputed ann vault in box", "10:00 disputed bo vault"]
  expect findings("knife", lines)
    == ["sealed_inside: 09:00 ann, 10:00 ann", "sealed_inside: 09:00 ann, 10:00 bo, 11:00 ann"]
}

test "no handover clears an item while its box is still sealed" {
  lines = there_and_back() + ["09:00 ann seal box vault S1 knife"]
  expect periods("knife", lines)[1..]
    == ["09:00 disputed ann vault in box", "10:00 disputed cy lab", "11:00 disputed bo lab"]
}

test "an item that turned up outside its box is cleared by a handover to its holder, once it's open" {
  seal = each("S1", "broken")
  opening = "18:00 ann open box vault {seal}"
  lines = there_and_back() + [
    "09:00 ann seal box vault S1 knife",
    opening,
    "19:00 bo release knife lab cy",
    "19:00 cy receive knife lab bo",
    "19:30 cy release knife lab ann",
    "19:30 ann receive knife lab cy",
  ]
  expect periods("knife", lines)[3..]
    == ["11:00 disputed bo lab", "19:00 disputed cy lab", "19:30 confirmed ann lab"]
  expect findings("knife", lines).last()
    == if seal == "S1" {
      "sealed_inside: 11:00 bo, 09:00 ann, 18:00 ann"
    } else {
      "seal_mismatch: 09:00 ann, 18:00 ann"
    }
}

test "no handover clears an item while the box around its bag is still sealed" {
  lines = there_and_back() + [
    "08:30 ann seal bag vault S1 knife",
    "09:00 ann seal box vault S2 bag",
    "09:30 bo open bag lab S1",
  ]
  expect periods("knife", lines).last() == "11:00 disputed bo lab"
}

test "opening a box is a claim to what it listed, even if that had turned up elsewhere" {
  lines = there_and_back() + [
    "08:30 ann seal box vault S1 knife",
    "09:00 bo receive knife lab ann",
    "09:30 ann open box vault S1",
    "15:00 ann release knife vault di",
  ]
  expect periods("knife", lines)[3..] == ["10:00 disputed cy lab", "11:00 disputed bo lab"]
}

// ### Seals

test "a wrong, broken or second seal disputes the contents from the sealing on" {
  lines: List<Text> = [
    "09:00 ann seal bag vault S1 knife",
    "09:30 ann sight bag vault S1",
    each(
      "10:00 ann open bag vault S2",
      "10:00 ann open bag vault broken",
      "10:00 ann sight bag vault S2",
      "10:00 ann seal bag vault S2 knife",
    ),
  ]
  expect findings("knife", lines) == ["seal_mismatch: 09:00 ann, 10:00 ann"]
  expect timeline_after("knife", lines, until: "09:00").is_unbroken()
  expect timeline_after("knife", lines, from: "09:00").periods
    .all(period => period.status is :disputed)
}

test "an opened container has no seal to find" {
  opened: List<Text> = ["09:00 ann seal bag vault S1", "10:00 ann open bag vault S1"]
  expect findings("bag", opened + ["11:00 bo sight bag vault broken"]).is_empty()
  expect findings("bag", opened + ["11:00 bo sight bag vault S1"])
    == ["seal_mismatch: 09:00 ann, 10:00 ann, 11:00 bo"]
  expect findings("bag", opened + ["11:00 bo sight bag vault S2"])
    == ["seal_mismatch: 10:00 ann, 11:00 bo"]
}

test "after a seal mismatch, an exhibit has to come out and change hands itself" {
  lines: List<Text> = [
    "09:00 ann seal bag vault S1 knife",
    "10:00 ann release bag vault bo S1",
    "10:00 bo receive bag vault ann S2",
    "11:00 bo release bag vault cy",
    "11:00 cy receive bag vault bo",
    "12:00 cy open bag vault S1",
    "13:00 cy release knife vault ann",
    "13:00 ann receive knife vault cy",
  ]
  expect periods("knife", lines)[1..] == [
    "09:00 disputed ann vault in bag",
    "10:00 disputed bo vault in bag",
    "11:00 disputed cy vault in bag",
    "12:00 disputed cy vault",
    "13:00 confirmed ann vault",
  ]
}

test "a seal that's found intact after its opening disputes all that's said to have come out" {
  opened: List<Text> = [
    "08:10 ann seal bag vault S0 glove",
    "08:20 ann open bag vault S0",
    "08:30 ann seal bag vault S1 knife",
    "09:00 ann seal box vault S2 bag",
    "10:00 ann open box vault S2",
    "10:30 ann open bag vault S1",
  ]
  lines = opened + ["11:00 bo sight box vault S2"]
  expect periods("knife", lines)[2..] == [
    "09:00 disputed ann vault in bag in box",
    "10:00 disputed ann vault in bag",
    "10:30 disputed ann vault",
  ]
  expect timeline_after("glove", lines).is_unbroken()
  expect timeline_after("knife", opened + ["10:00 bo sight box vault S2"]).is_unbroken()
}

test "an old seal that's found intact disputes an item from the first time that it came out" {
  lines: List<Text> = [
    "09:00 ann seal box vault S1 knife",
    "10:00 ann open box vault S1",
    "11:00 ann seal box vault S2 knife",
    "12:00 ann open box vault S2",
    "13:00 bo sight box vault S1",
  ]
  expect periods("knife", lines)[2] == "10:00 disputed ann vault"
  expect findings("knife", lines) == ["seal_mismatch: 09:00 ann, 10:00 ann, 12:00 ann, 13:00 bo"]
}

test "a second account of an opening disputes what came out, whoever posts first" {
  other = each(
    "10:00 bo open box vault S1",
    "10:00 ann open box vault broken",
    "10:00 ann open box vault S9",
    "10:00 bo sight box vault broken",
    "10:00 bo sight box vault S9",
    "10:00 bo receive box vault ann S1",
  )
  opening = "10:00 ann open box vault S1"
  both: List<Text> = each([opening, other], [other, opening])
  lines = both + ["09:00 ann seal box vault S1 knife"]
  expect timeline_after("knife", lines, from: "09:00").periods
    .all(period => period.status is :disputed)
}

test "a witness who agrees about a seal changes nothing, whoever posts first" {
  var lines: List<Text> = [
    "09:00 ann seal box vault S1 knife",
    "10:00 ann open box vault S1",
    "10:00 ann seal box vault S2 knife",
  ]
  witness = each("10:00 bo sight box vault S1", "10:00 bo sight box vault S2")
  lines.insert(each(1..=3), witness)
  expect findings("box", lines).is_empty() and timeline_after("knife", lines).is_unbroken()
}

// ### A container's doubts, and what comes out of it

test "a dispute about a box reaches what's in it, and outlasts the opening" {
  lines: List<Text> = [
    "08:30 ann seal box vault S1 glove",
    "08:45 ann open box vault S1",
    "09:00 ann seal box vault S2 knife",
    "10:00 bo sight box lab",
    "11:00 ann open box vault S2",
  ]
  expect periods("knife", lines)[1..]
    == ["09:00 disputed ann vault in box", "11:00 disputed ann vault"]
  expect timeline_after("glove", lines).is_unbroken()
}

test "a box that's seen elsewhere at the moment it's opened disputes what came out" {
  lines: List<Text> = [
    "09:00 ann seal box vault S1 knife",
    "10:00 bo sight box lab",
    "10:00 ann open box vault S1",
  ]
  expect periods("knife", lines).last() == "10:00 disputed ann vault"
}

test "a box that's lost as soon as it's emptied takes nothing with it" {
  lines: List<Text> = [
    "09:00 ann seal box vault S1 knife",
    "10:00 ann open box vault S1",
    "10:00 ann release box vault bo",
  ]
  expect timeline_after("knife", lines).is_unbroken()
}

test "a box that's seen elsewhere after it's emptied takes nothing with it" {
  lines: List<Text> = [
    "09:00 ann seal box vault S1 knife",
    "10:00 ann open box vault S1",
    "11:00 bo sight box lab",
  ]
  expect timeline_after("knife", lines).is_unbroken()
}

test "a dispute that reaches back over a box's opening stays with what came out" {
  lines: List<Text> = [
    "09:00 ann seal box vault S1 knife",
    "10:00 bo receive box lab ann",
    "11:00 bo release box lab cy",
    "11:00 cy receive box lab bo",
    "12:00 cy open box lab S1",
    "13:00 ann release box vault di",
    "14:00 cy release knife lab bo",
    "14:00 bo receive knife lab cy",
  ]
  expect periods("knife", lines)[4..] == ["12:00 disputed cy lab", "14:00 confirmed bo lab"]
}

test "a box's doubts reach an item that had already come out of the bag that the box lists" {
  lines = there_and_back() + [
    "08:00 ann intake crate vault",
    "08:10 ann seal bag vault S1 knife",
    "08:20 ann seal box vault S2 bag",
    "08:30 bo open bag lab S1",
    "08:40 ann seal crate vault S3 box",
    "08:50 bo open box lab S2",
  ]
  expect periods("knife", lines).last() == "11:00 disputed bo lab"
}

test "a dispute about a box spares what left a bag before the bag went in" {
  lines: List<Text> = [
    "08:10 bo receive box vault ann",
    "08:20 ann seal bag vault S1 glove",
    "08:30 ann open bag vault S1",
    "09:00 ann release bag vault bo",
    "09:00 bo receive bag vault ann",
    "10:00 bo seal box vault S2 bag",
    "11:00 bo open box vault S2",
    "12:00 ann release box vault cy",
  ]
  expect periods("bag", lines).last() == "11:00 disputed bo vault"
  expect timeline_after("glove", lines).is_unbroken()
}

// ### The say of a holder whose item is taken

// In the lab, Bo hands Ann's item to Cy, and Cy hands it back.
fn taken_from_ann(item: Str) -> List<Text> {
  handed("09:00", item, "bo", "cy") + handed("09:01", item, "cy", "bo")
}

test "an item that's taken from its holder is disputed until she's a side of a handover" {
  taken = taken_from_ann("knife")
  expect periods("knife", taken)
    == ["08:00 disputed ann vault", "09:00 disputed cy lab", "09:01 disputed bo lab"]
  expect periods("knife", taken + handed("11:30", "knife", "bo", "ann"))
    == periods("knife", taken) + ["11:30 confirmed ann lab"]
}

test "others can clear a taken item only after its holder has released it" {
  taken = taken_from_ann("knife") + handed("11:00", "knife", "bo", "cy")
  expect periods("knife", taken + ["10:00 ann release knife lab bo"])[2..]
    == ["09:01 disputed bo lab", "11:00 confirmed cy lab"]

  lent_before = handed("08:10", "knife", "ann", "di") + handed("08:30", "knife", "di", "ann")
  expect periods("knife", taken + lent_before).last() == "11:00 disputed cy lab"
}

fn box_taken_and_opened() -> List<Text> {
  taken_from_ann("box")
    + ["08:10 ann seal box vault S1 knife", "10:00 bo open box lab S1"]
    + handed("10:30", "knife", "bo", "cy")
}

test "what comes out of a taken box stays disputed" {
  expect periods("knife", box_taken_and_opened()) == [
    "08:00 confirmed ann vault",
    "08:10 disputed ann vault in box",
    "09:00 disputed cy lab in box",
    "09:01 disputed bo lab in box",
    "10:00 disputed bo lab",
    "10:30 disputed cy lab",
  ]
  expect periods("knife", box_taken_and_opened() + ["08:30 ann release box vault bo"])[1..] == [
    "08:10 confirmed ann vault in box",
    "08:30 unaccounted nobody vault in box",
    "09:00 confirmed cy lab in box",
    "09:01 confirmed bo lab in box",
    "10:00 confirmed bo lab",
    "10:30 confirmed cy lab",
  ]
}

test "a holder releases what's in her taken box with it, but not what has already come out" {
  release: Text = each("09:30 ann release box lab bo", "09:30 ann release knife lab bo")
  expect periods("knife", box_taken_and_opened() + [release]).last() == "10:30 confirmed cy lab"

  empty_box = handed("10:10", "box", "bo", "ann") + handed("10:20", "box", "ann", "di")
  expect periods("knife", box_taken_and_opened() + empty_box).last() == "10:30 disputed cy lab"
}

test "an item that leaves a taken box with no opening isn't cleared by the box's return" {
  lines = taken_from_ann("box")
    + ["08:10 ann seal box vault S1 knife", "11:00 ann open box lab broken"]
    + handed("10:00", "knife", "bo", "cy")
    + handed("10:30", "box", "bo", "ann")
    + handed("12:00", "knife", "cy", "bo")
  expect periods("knife", lines).last() == "12:00 disputed bo lab"
}

test "what came out of a box before it was taken is cleared by any handover" {
  lines = handed("12:00", "box", "ann", "di")
    + [
      "08:10 ann seal box vault S1 knife",
      "09:00 bo receive box lab ann",
      "10:00 bo open box lab S1",
    ]
    + handed("11:00", "knife", "bo", "cy")
    + handed("13:00", "knife", "cy", "di")
  expect periods("knife", lines).last_items(2)
    == ["11:00 disputed cy lab", "13:00 confirmed di lab"]
}

// The knife's status at the end. It's in a bag in Ann's box when Bo hands it to Cy, and she opens
// both before Cy hands it to Di.
fn status_after_pilfering(more: [Text]) -> Text {
  lines = more
    + ["08:10 ann seal bag vault S1 knife", "08:20 ann seal box vault S2 bag"]
    + handed("10:00", "knife", "bo", "cy")
    + ["11:00 ann open box vault S2", "11:10 ann open bag vault S1"]
    + handed("12:00", "knife", "cy", "di")
  (periods("knife", lines).last() else "").words().list()[1]
}

test "the holder's release of a sealed-up item lets others clear it, even before it turns up" {
  expect status_after_pilfering([]) == "disputed"
  release = each("09:00 ann release knife", "09:00 ann release bag", "10:30 ann release knife")
  expect status_after_pilfering(["{release} vault bo"]) == "confirmed"
}

test "no other release does, nor a receipt that only names the holder" {
  other: List<Text> = each(
    handed("08:01", "knife", "ann", "di") + handed("08:02", "knife", "di", "ann"),
    [
      "08:03 ann seal box vault S0 knife",
      "08:04 ann release knife vault bo",
      "08:05 ann open box vault S0",
    ],
    ["09:00 bo release knife vault di"],
    ["09:00 bo receive knife lab ann"],
    handed("10:30", "box", "ann", "di") + handed("10:40", "box", "di", "ann"),
    handed("08:30", "box", "ann", "di")
      + ["08:40 ann release knife lab bo"]
      + handed("08:50", "box", "di", "ann"),
  )
  expect status_after_pilfering(other) == "disputed"
}

test "an item that turns up while its box is on its way is cleared by any handover" {
  on_its_way: List<Text> = ["09:00 ann release box vault di", "10:30 di receive box vault ann"]
  expect status_after_pilfering(on_its_way + handed("10:40", "box", "di", "ann")) == "confirmed"
}

// ### Many statements in one second

fn sealed_and_released() -> List<Text> {
  ["09:00 ann seal box vault S1 knife", "09:00 ann release box vault bo"]
}

fn received_and_opened() -> List<Text> {
  ["09:00 bo receive box vault ann S1", "09:00 bo open box vault S1"]
}

test "a box that's sealed, handed over and opened in one second is unbroken, whoever posts first" {
  orders = interleavings(sealed_and_released(), received_and_opened())
  expect orders.size == 6
  for lines in orders {
    expect periods("knife", lines) == ["08:00 confirmed ann vault", "09:00 confirmed bo vault"]
    expect findings("knife", lines).is_empty() and findings("box", lines).is_empty()
  }
}

test "an item that's passed along in one second is unbroken, whoever posts first" {
  bo: List<Text> = ["09:00 bo receive knife vault ann", "09:00 bo release knife vault cy"]
  orders = interleavings(bo, ["09:00 ann release knife vault bo"])
    .flat_map(lines => interleavings(lines, ["09:00 cy receive knife vault bo"]))
  expect orders.size == 12
  for lines in orders {
    expect periods("knife", lines) == ["08:00 confirmed ann vault", "09:00 confirmed cy vault"]
  }
}

test "a slow watch that puts a receipt before the sealing is still a conflict" {
  bo: List<Text> = ["08:59 bo receive box vault ann S1", "09:00 bo open box vault S1"]
  for lines in interleavings(sealed_and_released(), bo) {
    expect timeline_after("knife", lines, from: "09:00").periods[0].status is :disputed
  }
}

test "an item that's swapped for a box doesn't hold the box up, even if it has been in it" {
  earlier: List<Text> = [
    "08:10 ann seal box vault S0 glove",
    "08:20 ann open box vault S0",
    "08:30 ann release glove vault bo",
    "08:30 bo receive glove vault ann",
  ]
  ann = ["09:00 ann receive glove vault bo"] + sealed_and_released()
  bo = received_and_opened() + ["09:00 bo release glove vault ann"]
  for lines in interleavings(ann, bo) {
    expect ledger_of(story(whole_story(earlier + lines))).findings.is_empty()
  }
}

test "if each person's receipt waits for the other's release, the first to be posted goes first" {
  ann: List<Text> = ["09:00 ann receive knife vault bo", "09:00 ann release knife vault bo"]
  bo: List<Text> = ["09:00 bo receive knife vault ann", "09:00 bo release knife vault ann"]
  for lines in interleavings(ann, bo) {
    expect timeline_after("knife", lines).is_unbroken() == (lines[0] == bo[0])
  }
}

test "a receipt goes with a release that's already posted, even if its author posts it last" {
  lines = sealed_and_released() + received_and_opened().reversed()
  expect timeline_after("knife", lines).is_unbroken()
}

test "an item may arrive, go back and be sent again in one second" {
  trips: List<Text> = ["08:50 ann release knife vault bo", "09:20 bo receive knife lab ann"]
  ann: List<Text> = ["09:00 ann receive knife vault bo", "09:00 ann release knife vault bo"]
  bo: List<Text> = ["09:00 bo receive knife vault ann", "09:00 bo release knife vault ann"]
  for lines in interleavings(ann, bo) {
    expect periods("knife", trips + lines)[1..]
      == ["08:50 unaccounted nobody vault", "09:20 confirmed bo lab"]
  }
}

test "a box may be seen with no seal in the second that it's sealed, but not once it's received" {
  (sighting, receipt) = ("09:00 bo sight box vault broken", "09:00 bo receive box vault ann")
  for lines in interleavings(sealed_and_released(), [sighting, receipt]) {
    expect findings("box", lines).is_empty()
  }

  for lines in interleavings(sealed_and_released(), [receipt, sighting]) {
    expect timeline_after("knife", lines, from: "09:00").periods[0].status is :disputed
  }
}

// ### Missing items

test "a missing bag takes its contents with it, and is then like one released to nobody" {
  lines = handed("12:00", "bag", "ann", "bo") + handed("13:00", "bag", "bo", "cy") + [
    "08:30 ann seal bag vault S1 knife",
    "09:00 ann seal box vault S2 bag",
    "10:00 ann open box court S2 bag",
    "11:00 ann sight bag lab",
  ]
  expect periods("knife", lines)[1..] == [
    "08:30 confirmed ann vault in bag",
    "09:00 disputed ann vault in bag in box",
    "10:00 unaccounted nobody court in bag",
    "11:00 unaccounted nobody lab in bag",
    "12:00 disputed bo lab in bag",
    "13:00 confirmed cy lab in bag",
  ]
}

test "an item that's only missed at a second look is disputed from its sealing" {
  lines: List<Text> = [
    "09:00 ann seal box vault S1 knife",
    "10:00 ann open box vault S1",
    each(
      "10:00 ann open box vault S1 knife",
      "10:05 ann open box vault S1 knife",
      "10:05 ann open box vault broken knife",
    ),
  ]
  expect periods("knife", lines)[1..]
    == ["09:00 disputed ann vault in box", "10:00 disputed ann vault"]
}

test "an item that's missed as its box changes hands doesn't affect the rest, whoever posts first" {
  ann: List<Text> = ["09:00 ann seal box vault S1 knife glove", "09:00 ann release box vault bo"]
  bo: List<Text> = ["09:00 bo receive box vault ann", "09:00 bo open box vault S1 glove"]
  for lines in interleavings(ann, bo) {
    expect timeline_after("knife", lines).is_unbroken()
    expect periods("glove", lines).last() == "09:00 unaccounted nobody vault"
  }
}

// ### The original and the standing record

// The knife's periods, if the two records have these statements.
fn compared(original: [Text], standing: [Text]) -> List<Text> {
  described(
    compared_timeline(
      ledger_of(story(whole_story(standing))),
      ledger_of(story(whole_story(original))),
      "knife",
      Span { from: at("00:00"), until: at("20:00") },
    )
  )
}

test "a period is corrected only for as long as the original record doubts it" {
  handover: List<Text> = ["12:00 ann release knife vault bo", "12:00 bo receive knife vault ann"]
  expect compared(handover + ["10:00 cy sight knife lab"], handover)
    == ["08:00 corrected ann vault", "12:00 confirmed bo vault"]
  expect compared(handover, handover + ["10:00 cy sight knife lab"])
    == ["08:00 disputed ann vault", "12:00 confirmed bo vault"]
}

test "a period is corrected if both records confirm it, but with another holder, room or box" {
  expect compared(["10:00 ann sight knife lab"], ["11:00 ann sight knife lab"])
    == ["08:00 confirmed ann vault", "10:00 corrected ann vault", "11:00 confirmed ann lab"]
  expect compared(["10:00 ann release knife vault bo", "10:00 bo receive knife vault ann"], [])
    == ["08:00 confirmed ann vault", "10:00 corrected ann vault"]
  expect compared(["10:00 ann seal bag vault S1 knife"], ["10:00 ann seal box vault S1 knife"])
    == ["08:00 confirmed ann vault", "10:00 corrected ann vault in box"]
}

test "a corrected period isn't cut up by changes in the original record" {
  expect compared(["10:00 ann sight knife lab", "11:00 ann release knife lab bo"], [])
    == ["08:00 confirmed ann vault", "10:00 corrected ann vault"]
}
