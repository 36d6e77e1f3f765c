// Generated stories, checked against the spec's rules and against a plain model of a real court.
import random
import ./contradictions { contradiction }
import ./courts {
  any_statements, any_step, containers_of, honest_court, intakes, is_carried_with,
  many_busy_seconds_court, minute, name_of, one_busy_second_court, period_at, robbed_court, Robbery,
  Sayings, slow_handovers_court, split_courts, Stage, stated, Step, Thing, Who, with_missing,
  without_intakes,
}
import ./stories { at, story }
import ./timeline { timeline_of }
import ./times { Times }
import ./trips { reusing_court }

test "an honest court's timelines are true and unbroken" (steps: List<Step>, seed: u64) {
  (worlds, said) = honest_court(steps, seed)
  built = ledger_of(said)
  expect built.findings.is_empty()
  for n, world in worlds {
    for thing, fact in world {
      period = period_at(built, name_of(thing), minute(n))
      expect period.spot == Spot { room: fact.room.name, keeper: :held(fact.holder.name) }
      expect period.containers == containers_of(world, thing) and period.status is :confirmed
    }
  }
}

test "in an honest court, just the time that a thing is on its way is unaccounted for" (seed: u64) {
  set_time_limit(5m)
  var rng = random.new(seed)
  (stages, said) = slow_handovers_court(edit rng, 80)
  built = ledger_of(said)
  expect built.findings.is_empty()
  expect_stages(built, stages)
}

test "however many seconds are busy, just the time that a thing is on its way is unaccounted for" (
  seed: u64,
) {
  set_time_limit(5m)
  var rng = random.new(seed)
  for size in 1..=12 {
    (stages, said) = many_busy_seconds_court(edit rng, 5 * size)
    built = ledger_of(said)
    expect_stages(built, stages)
    expect built.findings.map(found => (found.problem, said[found.statements[0]].at))
      == stages.last_items(1)
        .filter(last => last.on_its_way is not none)
        .map(last => (Problem.unmatched_release, last.at))
  }
}

fn expect_stages(built: Ledger, stages: [Stage]) {
  for stage in stages {
    for thing, fact in stage.world {
      period = period_at(built, name_of(thing), stage.at)
      if stage.on_its_way is some(outer) and is_carried_with(stage.world, thing, outer) {
        expect period.status is :unaccounted
      } else {
        expect period.status is :confirmed
        expect period.spot == Spot { room: fact.room.name, keeper: :held(fact.holder.name) }
      }
    }
  }
}

test "honest statements of one second raise no finding, whoever posts first" (seed: u64) {
  set_time_limit(5m)
  var rng = random.new(seed)
  for _ in 0..10 {
    (world, said) = one_busy_second_court(edit rng)
    built = ledger_of(said)
    expect built.findings.is_empty()
    for thing, fact in world {
      period = period_at(built, name_of(thing), minute(200))
      expect period.spot.keeper == :held(fact.holder.name)
      expect period.containers == containers_of(world, thing)
    }
  }
}

test "when honest people forget to post, confirmed custody contradicts nobody" (seed: u64) {
  set_time_limit(5m)
  var rng = random.new(seed)
  for _ in 0..3 {
    var posted = List<Statement>()
    for one in slow_handovers_court(edit rng, 60).1 {
      if one.act is :intake or rng.chance(0.8) { posted.push(one) }
    }

    expect contradiction(posted) == none
  }
}

type Lie = other_room | other_seal | released_it | received_it | opened_it

fn told_as(sighting: Statement, lie: Lie) -> Statement {
  match lie {
    :other_room => Statement { ..sighting, room: "attic" }
    :other_seal => Statement { ..sighting, seal_found: :intact("forged") }
    :released_it => Statement { ..sighting, act: :release("ann") }
    :received_it => Statement { ..sighting, act: :receive("accomplice") }
    :opened_it => Statement { ..sighting, act: :open, seal_found: :broken }
  }
}

test "one false statement disputes its item and all inside it, and both sides are cited" (
  steps: List<Step>,
  seed: u64,
  when: u8,
  thing: Thing,
  lie: Lie,
) {
  (worlds, said) = honest_court(steps, seed)
  n = Int(when) % worlds.size
  sighting = Statement {
    ..stated(n, "liar", :sight, thing, worlds[n][thing].room.name),
    at: minute(n) + 30s,
  }

  told = told_as(sighting, lie)
  built = ledger_of(said + [told])
  expect built.findings.any(found => found.statements.has(said.size) and found.statements.size >= 2)
  for other in 0..4 {
    if not is_carried_with(worlds[n], other, thing) { continue }
    for moment in [minute(n), told.at] {
      expect period_at(built, name_of(other), moment).status is :disputed
    }
  }
}

// The statements with one more, which is posted first after the intakes, or last.
fn with_posted(said: [Statement], one: Statement, is_first: Bool) -> List<Statement> {
  if is_first { intakes() + [one] + without_intakes(said) } else { said + [one] }
}

test "a lie in the second of a step disputes all that was inside before or after it" (
  seed: u64,
  lie: Lie,
  is_first: Bool,
) {
  set_time_limit(5m)
  var rng = random.new(seed)
  (worlds, said) = honest_court(List.filled_by(24, _ => any_step(edit rng)), seed)
  for n in 1..worlds.size {
    for thing in 0..4 {
      told = told_as(stated(n, "liar", :sight, thing, worlds[n][thing].room.name), lie)
      built = ledger_of(with_posted(said, told, is_first))
      for other in 0..4 {
        was_inside = is_carried_with(worlds[n - 1], other, thing)
        if was_inside or is_carried_with(worlds[n], other, thing) {
          expect period_at(built, name_of(other), minute(n)).status is :disputed
        }

        // A seal vouches for the time that it was on.
        if was_inside and other != thing and told.seal_found is not none {
          expect period_at(built, name_of(other), minute(n - 1)).status is :disputed
        }
      }
    }
  }
}

test "a witness may read a seal in the second that it goes on or comes off" (
  seed: u64,
  is_first: Bool,
) {
  set_time_limit(5m)
  var rng = random.new(seed)
  (worlds, said) = honest_court(List.filled_by(24, _ => any_step(edit rng)), seed)
  for n in 1..worlds.size {
    for thing, fact in worlds[n] {
      seal = fact.seal else worlds[n - 1][thing].seal else continue
      seen = Statement {
        ..stated(n, "di", :sight, thing, fact.room.name),
        seal_found: :intact(seal),
      }

      expect ledger_of(with_posted(said, seen, is_first)).findings.is_empty()
    }
  }
}

test "whatever is said, confirmed custody contradicts nobody" (sayings: Sayings) {
  set_time_limit(5m)
  said = any_statements(sayings)
  expect contradiction(said) == none

  built = ledger_of(said)
  for one in said {
    period = period_at(built, one.item, one.at)
    if period.status is :confirmed { expect period.spot.room == one.room }
  }

  // An item is wherever its container is, and is never better accounted for.
  for thing in 0..4 {
    for n in 0..=4 {
      inner = period_at(built, name_of(thing), minute(n))
      outer = period_at(built, inner.containers.first() else continue, minute(n))
      expect inner.spot == outer.spot
      expect inner.status is not :confirmed or outer.status is :confirmed
    }
  }

  // Every finding shows in some timeline.
  var shown = Set<Size>()
  for thing in 0..4 {
    timeline = timeline_of(built, name_of(thing), Span { from: minute(0), until: minute(4) + 1s })
    shown.add_all(timeline.findings(built, name_of(thing)))
  }

  expect shown.size == built.findings.size
}

test "when people tell two stories, confirmed custody contradicts neither" (seed: u64) {
  set_time_limit(5m)
  for said in split_courts(seed, 32) { expect contradiction(said) == none }
}

// A report reads each item's doubts, so it can't afford one for each finding and each item.
test "however often lies about a box are repeated, each thing that was in it gets few doubts" (
  lies: [Lie; 2],
  reads_the_seal: Bool,
  start: u8,
) {
  set_time_limit(5m)
  var said = story([
    "08:00 ann intake box vault",
    "08:00 ann intake bag vault",
    "08:00 ann intake knife vault",
    "08:00 ann seal bag vault S1 knife",
    "08:00 ann seal box vault S2 bag",
    "10:00 ann open box vault S2",
    "11:00 ann open bag vault S1",
    "12:00 ann release knife vault bo",
    "12:00 bo receive knife vault ann",
  ])
  sighting = story(["08:00 liar sight box vault {if reads_the_seal { "S2" } else { "" }}"])[0]
  for n in 0..200 {
    said.push(told_as(Statement { ..sighting, at: minute(n + start) + 30s }, lies[n % 2]))
  }

  built = ledger_of(said)
  expect built.findings.size >= 200 or lies.has(:opened_it)
  for item in ["bag", "knife"] { expect built.doubts.about(item).size <= 20 }
}

fn doubt_count(said: [Statement]) -> Int {
  ledger_of(said).doubts.by_item.values().sum(doubts => doubts.size)
}

test "whatever slips are made with reused containers, a trip adds only a few doubts" (seed: u64) {
  set_time_limit(5m)
  said = reusing_court(seed, 400)
  expect doubt_count(said) <= 8 * said.size
}

fn handover(n: Int, thing: Thing, giver: Who, receiver: Who) -> List<Statement> {
  [
    stated(n, giver.name, :release(receiver.name), thing, "lab"),
    stated(n, receiver.name, :receive(giver.name), thing, "lab"),
  ]
}

test "whatever thieves do, a thing is disputed until its holder gets it back or releases it" (
  seed: u64,
) {
  set_time_limit(5m)
  var rng = random.new(seed)
  for _ in 0..30 {
    Robbery { victim, stolen, since, world, is_still_sealed, said } =
      robbed_court(edit rng) else continue
    built = ledger_of(said)
    for thing in stolen {
      (item, thief) = (name_of(thing), world[thing].holder)
      expect timeline_of(built, item, Span { from: since, until: end_of_time }).periods
        .all(period => period.status is :disputed)
      if world[thing].parent is not none { continue }

      accomplice = Who.all.filter(who => who != victim and who != thief)[0]
      release = stated(70, victim.name, :release("di"), thing, "lab")
      for ending in [
        handover(90, thing, thief, victim),
        handover(90, thing, thief, accomplice) + [release],
      ] {
        period = period_at(ledger_of(said + ending), item, minute(90))
        expect period.status == if is_still_sealed { :disputed } else { :confirmed }
        expect is_still_sealed or period.span.from == minute(90)
      }
    }
  }
}

test "what an opening misses is in doubt with all that's in it, and nothing else is" (
  seed: u64,
  lost: Thing,
) {
  set_time_limit(5m)
  var rng = random.new(seed)
  (worlds, said) = honest_court(List.filled_by(40, _ => any_step(edit rng)), seed)
  for n in 1..worlds.size {
    opening = said.first_where(one => one.at == minute(n) and one.act is :open) else continue
    if opening.item == name_of(lost) { continue }

    built = ledger_of(said.filter(one => one.at < opening.at) + [with_missing(opening, lost)])
    expect built.findings.size == 1
    was_inside = containers_of(worlds[n - 1], lost).first() == opening.item
    for thing in 0..4 {
      before = period_at(built, name_of(thing), minute(n - 1)).status
      after = period_at(built, name_of(thing), minute(n)).status
      if is_carried_with(worlds[n], thing, lost) {
        expect before is :disputed and after == if was_inside { :unaccounted } else { :disputed }
      } else {
        expect before is :confirmed and after is :confirmed
      }
    }
  }
}

// ### A plain model of how far each finding reaches

// An item that a finding affects. It may be waiting for the holder that the finding names.
data Bearer { since: Moment, is_waiting: Bool }

// The items that one finding affects, and when. This follows it alone through every event.
fn Replay.spans_alone(self, finding: Finding) -> List<(Label, Span)> {
  turns = finding.statements.map(position => @turn(position)).sorted()
  var bearers = Map.of_pairs([(finding.item, Bearer { since: turns[0].0, is_waiting: true })])
  var spans = List<(Label, Span)>(), is_taken = false
  for index, (item, event) in @events {
    turn = @turn_of(index)
    if turn <= @reach(finding) or turn.0 >= finding.until { continue }
    if item == finding.item and turns.all(it => it <= turn) and finding.taken_from is not none {
      is_taken = true
    }

    bearer = copy (bearers.get(item) else continue)
    var contents = List<Label>()
    match event {
      :emptying(emptying) => contents = @taken_out(emptying)
      :escape(content, _) => if is_taken { contents = [content] }
      :handover(release, receipt) => if @plainly_ends(finding, bearer, release, receipt) {
        spans.push((item, Span { from: bearer.since, until: turn.0 }))
        _ = bearers.swap_remove(item)
      }
    }

    is_waiting = is_taken and bearer.is_waiting and not @was_let_go(finding, item, turn)
    for content in contents {
      edit heir = bearers.get_or_insert(content, Bearer { since: turn.0, is_waiting })
      heir.is_waiting = heir.is_waiting or is_waiting
    }
  }

  spans + bearers.map((item, it) => (item, Span { from: it.since, until: finding.until }))
}

fn Replay.plainly_ends(
  self,
  finding: Finding,
  bearer: Bearer,
  release: Size,
  receipt: Size,
) -> Bool {
  (giving, taking) = (@statements[release], @statements[receipt])
  if finding.until != end_of_time { return false }
  for cited in finding.statements {
    if @time(cited) >= min(giving.at, taking.at) { return false }

    said = @statements[cited]
    is_undone = @sealings.undoing_of(cited) is some(undoing) and @turn(undoing) <= @turn(receipt)
    if said.act is not :seal(_, _) or is_undone { continue }
    if finding.problem is :seal_mismatch and said.item == taking.item { return false }
    if finding.problem is :sealed_inside and said.contents().has(finding.item) { return false }
  }

  holder = finding.taken_from else return true
  not bearer.is_waiting
    or holder == giving.author
    or holder == taking.author
    or @was_let_go(finding, taking.item, @turn(release))
}

fn Replay.was_let_go(self, finding: Finding, item: Label, before: Turn) -> Bool {
  for position, said in @statements {
    if said.act is :release(_) and said.item == item and said.author == finding.taken_from {
      turn = @turn(position)
      if turn < before and finding.statements.all(cited => @turn(cited) < turn) { return true }
    }
  }

  false
}

test "findings that are passed on together reach just what each would alone" (seed: u64) {
  set_time_limit(5m)
  for said in quarreling_courts(seed) + [reusing_court(seed, 6)] {
    (replay, built) = (replayed(said), ledger_of(said))
    var spans = Map<Label, List<(Size, Span)>>()
    for i, finding in replay.findings {
      for (item, span) in replay.spans_alone(finding) {
        spans.get_or_insert(item, []).push((i, span))
      }
    }

    for item, _ in built.histories {
      for when in Set.of(said.flat_map(one => [one.at, one.at + 1s])) {
        due = Set.of((spans.get(item) else []).filter(it => it.1.has(when)).map(it => it.0))
        second = Times(Map.of_pairs([(item, [Span { from: when, until: when + 1s }])]))
        expect built.doubts.findings_during(second) == due
        expect built.doubted.overlaps(item, Span { from: when, until: when + 1s }) != due.is_empty()
      }
    }
  }
}

// Two unrelated stories about the same things conflict again and again.
fn quarreling_courts(seed: u64) -> List<List<Statement>> {
  var rng = random.new(seed), found = split_courts(seed, 4)
  for _ in 0..4 {
    (first, second) = (robbed_court(edit rng) else continue, robbed_court(edit rng) else continue)
    found.push(first.said + without_intakes(second.said))
  }

  (busy, other) = (one_busy_second_court(edit rng).1, one_busy_second_court(edit rng).1)
  found + [busy + without_intakes(other)]
}

test "findings that are alike share a line, unless they wait for a sealing" (seed: u64) {
  set_time_limit(5m)
  for said in quarreling_courts(seed) {
    replay = replayed(said)
    waits = List
      .filled_by(replay.findings.size, i => replay.wait_of(i, is_own: false))
      .filter(wait => replay.findings[wait.finding].problem is not :sealed_inside)
    expect lines_of(waits).size == Set.of(waits.map(wait => wait.likeness)).size
  }
}

test "a line that's out of order is split, and a handover ends just the earlier finding" {
  said = story([
    "08:00 ann intake knife vault",
    "08:00 ann intake box vault",
    "08:10 ann seal box vault S1 knife",
    "08:15 cy sight box vault S7",
    "08:20 ann open box vault S1",
    "08:30 ann release knife vault bo",
    "08:30 bo receive knife vault ann",
    "08:40 cy sight box vault S1",
  ])
  (replay, built) = (replayed(said), ledger_of(said))
  waits = [0, 1].map(i => replay.wait_of(i, is_own: false))
  expect lines_of(waits).size == 1 and lines_of(waits.reversed()).size == 2
  for (n, due) in [(29, [0, 1][..]), (30, [1][..])] {
    timeline = timeline_of(built, "knife", Span { from: minute(n), until: minute(n + 1) })
    expect timeline.findings(built, "knife").keys().sorted() == due
  }
}
