// Coming out of a container doesn't clear an item of the container's doubts. They're passed on once
// all the statements have been applied, since a finding may reach back over an opening.
//
// Thousands of findings may reach thousands of items, so those that are alike go together.
part of replay

// Something that may end an item's doubts, or pass them on.
type Event =
  | handover(release: Size, receipt: Size)
  | emptying(Emptying)
  | escape(content: Label, position: Size)  // something left it while it was still sealed

// Findings that have all this in common should be in line, in the order that they were found. If
// they aren't, that only costs time.
data Likeness {
  item: Label,
  problem: Problem,
  until: Moment,
  taken_from: Text?,
  taken_since: Turn?,  // the item's first event since it was taken
  awaited_sealings: List<Size>,
}

// A finding, and the first of its item's events that it reaches.
data Onset { finding: Size, turn: Turn }

// An item has been in doubt for part of a batch since `from`. Only the findings from index
// `unreleased` on still wait for the holder that they took a container from.
data Burden { findings: Batch, unreleased: Size, from: Moment }

// A batch of findings that are alike, on its way from one item to the next.
type Spread {
  replay: read Replay,
  likeness: Likeness,
  batch: Batch,
  onsets: [Onset],
  burdens: Map<Label, List<Burden>> = Map(),
  due: Heap<Size> = Heap(),  // the next event of each item that has burdens
  doubts: List<(Label, Doubt)> = [],
}
  claim @replay.is_batch_of(@batch, @onsets) and @replay.are_in_line(@onsets)

spec fn Replay.is_batch_of(self, batch: Batch, onsets: [Onset]) -> Bool {
  batch.end == batch.start + onsets.size and every i in batch.start..batch.end {
    @doubts.batched.get(i) == onsets[i - batch.start].finding
  }
}

fn Replay.pass_on_doubts(edit self, batches: [(Likeness, List<Onset>)]) {
  for (likeness, onsets) in batches {
    batch = @doubts.add_batch(onsets.map(onset => onset.finding))
    for (item, doubt) in @spread(likeness, batch, onsets) { @doubts.merge(item, doubt) }
  }
}

// In each batch, the findings are in order and so are their turns. The batches are in an order that
// lets `Doubts.merge` join one to the next.
fn Replay.batches(self) -> List<(Likeness, List<Onset>)> {
  var alike = Map<Likeness, List<List<Onset>>>()
  for i, finding in @findings {
    was_never_sealed = @statements[@packings[finding.item]].act is :intake
    if was_never_sealed { continue }

    reach = @reach(finding)
    (_, turn) = @next_event(finding.item, it => it > reach) else continue
    edit batches = alike.get_or_insert(@likeness(finding, turn), [])
    fitting = batches.partition_point(onsets => onsets[onsets.size - 1].turn > turn)
    if fitting == batches.size { batches.push([]) }
    batches[fitting].push(Onset { finding: i, turn })
  }

  alike.keys()
    .sorted_by(likeness => (likeness.item[..], Int(likeness.problem)))
    .flat_map(likeness => alike[likeness].map(onsets => (likeness, onsets)))
}

fn Replay.likeness(self, finding: Finding, onset: Turn) -> Likeness {
  Finding { item, problem, statements, until, taken_from } = finding
  next = @next_event(item, turn => statements.all(position => @turn(position) <= turn))
  taken_since = if taken_from is not none and next is some((_, turn)) { some(turn) } else { none }

  // A seal mismatch always cites the sealing that stands, so it waits as long as any earlier one.
  awaited_sealings = if problem is :seal_mismatch {
    List<Size>()
  } else {
    @awaited_sealings(item, finding, onset)
  }

  Likeness { item, problem, until, taken_from, taken_since, awaited_sealings }
}

// The turn that a finding reaches back to.
fn Replay.reach(self, finding: Finding) -> Turn {
  first = @first_turn(finding.statements)

  // Nobody knows the true order within a second, so a lasting dispute about one covers all of it.
  is_about_one_second = finding.statements.all(position => @time(position) == first.0)
  if finding.problem.is_dispute and finding.until == end_of_time and is_about_one_second {
    return (first.0, 0)
  }

  first
}

fn Replay.turn_of(self, event: Size) -> Turn {
  match @events[event].1 {
    :handover(_, receipt) => @turn(receipt)
    :emptying(emptying) => @turn(emptying.opening)
    :escape(_, position) => @turn(position)
  }
}

// The index and the turn of an item's first event that's late enough.
fn Replay.next_event(self, item: Str, is_late_enough: fn(Turn) -> Bool) -> (Size, Turn)? {
  events = @track(item).events
  event = try events.get(events.partition_point(it => not is_late_enough(@turn_of(it))))
  (event, @turn_of(event))
}

// The doubts that a batch puts on its item, and on all that comes out of that.
fn Replay.spread(self, likeness: Likeness, batch: Batch, onsets: [Onset]) -> List<(Label, Doubt)> {
  proved require @is_batch_of(batch, onsets)

  var doubts = List<(Label, Doubt)>(), done: Size = 0
  while done < onsets.size {
    end = done + @count_in_line(onsets[done..])
    line = Batch { start: batch.start + done, end: batch.start + end }
    doubts.append(@spread_line(likeness, line, onsets[done..end]))
    done = end
  }

  doubts
}

fn Replay.spread_line(
  self,
  likeness: Likeness,
  batch: Batch,
  onsets: [Onset],
) -> List<(Label, Doubt)> {
  proved require @is_batch_of(batch, onsets) and @are_in_line(onsets)

  var spread = Spread { replay: self, likeness, batch, onsets }, start = batch.start
  for together in onsets.chunks_by(onset => onset.turn) {
    (turn, findings) = (together[0].turn, Batch { start, end: start + together.size })
    spread.run_until(turn)
    spread.add(likeness.item, Burden { findings, unreleased: start, from: turn.0 }, turn)
    start = findings.end
  }

  spread.run_until((likeness.until, 0))
  for item, burdens in replace(edit spread.burdens, Map()) {
    for burden in burdens { spread.note(item, burden, likeness.until) }
  }

  spread.doubts
}

fn Spread.run_until(edit self, end: Turn) {
  while @due.peek() is some(first) and @replay.turn_of(first) < end {
    index = @due.pop((a, b) => a < b) else panic("it has a first")
    (item, event) = @replay.events[index]
    turn = @replay.turn_of(index)
    is_taken = @likeness.taken_since is some(since) and since <= turn
    events = @replay.track(item).events
    match event {
      :handover(release, receipt) => @settle(item, release, receipt)
      :emptying(emptying) => @pass_on(item, @replay.taken_out(emptying), turn, is_taken)
      :escape(content, _) => if is_taken { @pass_on(item, [content], turn, is_taken) }
    }

    if @burdens.has(item) and events.get(events.partition_point(it => it <= index)) is some(next) {
      @due.push(next, (a, b) => a < b)
    }
  }
}

fn Spread.note(edit self, item: Label, burden: Burden, until: Moment) {
  span = Span { from: burden.from, until }
  doubt = Doubt { findings: burden.findings, is_dispute: @likeness.problem.is_dispute, span }
  @doubts.push((item, doubt))
}

// Gives an item a burden, which takes in any of its others that it touches.
fn Spread.add(edit self, item: Label, take burden: Burden, turn: Turn) {
  if not @burdens.has(item) and @replay.next_event(item, it => it >= turn) is some((next, _)) {
    @due.push(next, (a, b) => a < b)
  }

  var kept = List<Burden>()
  for own in @burdens.swap_remove(item) else [] {
    findings = own.findings.joined(burden.findings) else {
      kept.push(own)
      continue
    }

    if findings == own.findings { burden.from = own.from } else { @note(item, own, turn.0) }
    burden = Burden { ..burden, findings, unreleased: min(own.unreleased, burden.unreleased) }
  }

  @burdens[item] = kept + [burden]
}

// What comes out of a container before that's taken doesn't wait for its holder.
fn Spread.pass_on(edit self, container: Label, contents: [Label], turn: Turn, is_taken: Bool) {
  for burden in copy @burdens[container] {
    unreleased =
      @skip(burden.unreleased, it => not is_taken or @replay.is_released(container, it, turn))
    for content in contents {
      @add(content, Burden { ..burden, unreleased, from: turn.0 }, turn)
    }
  }
}

spec fn Spread.burdens_of(self, item: Label) -> [Burden] {
  if @burdens.get(item) is some(burdens) { burdens } else { [] }
}

// Whether these burdens have had the finding at this index since `from`.
spec fn bears(burdens: [Burden], index: Int, was_released: Bool, from: Moment) -> Bool {
  any burden in burdens {
    burden.findings.start <= index < burden.findings.end
      and (index < burden.unreleased) == was_released
      and burden.from == from
  }
}

spec fn has_noted(doubts: [(Label, Doubt)], index: Int, from: Moment) -> Bool {
  any noted in doubts {
    noted.1.findings.start <= index < noted.1.findings.end and noted.1.span.from == from
  }
}

// Each finding that a handover ends is noted as a doubt, and each other is borne as it was.
spec fn Replay.is_settled(
  self,
  before: [Burden],
  release: Size,
  receipt: Size,
  kept: [Burden],
  ended: [(Label, Doubt)],
) -> Bool {
  every index: Int {
    every from: Moment {
      (every was_released: Bool {
        bears(kept, index, was_released, from)
          == (bears(before, index, was_released, from)
            and not @ends_batched(index, release, receipt, was_released))
      })
        and has_noted(ended, index, from) == any was_released: Bool {
          bears(before, index, was_released, from)
            and @ends_batched(index, release, receipt, was_released)
        }
    }
  }
}

// A handover ends the doubts that an item took from a container by the same rule as its own.
fn Spread.settle(edit self, item: Label, release: Size, receipt: Size) {
  require @replay.statements[receipt].item == item
  spec before = (old self).burdens_of(item)
  spec known = (old @doubts).size
  claim every other: Label {
    other == item or @burdens_of(other) == (old self).burdens_of(other)
  }

  claim (old @doubts).is_prefix_of(@doubts)
  claim @replay.is_settled(before, release, receipt, @burdens_of(item), @doubts[known..])
  claim every noted in @doubts[known..] {
    noted.0 == item and noted.1.span.until == @replay.statements[receipt].at
  }

  for done, burden in @burdens.swap_remove(item) else [] {
    invariant (old @doubts).is_prefix_of(@doubts)
    invariant every noted in @doubts[known..] {
      noted.0 == item and noted.1.span.until == @replay.statements[receipt].at
    }

    invariant @replay.is_settled(
      before[..done],
      release,
      receipt,
      @burdens_of(item),
      @doubts[known..],
    )

    Batch { start, end } = burden.findings
    cut = @cut(burden, release, receipt)
    ended = Burden { ..burden, findings: Batch { start, end: cut } }
    if start < cut { @note(item, ended, @replay.time(receipt)) }
    if cut < end {
      (findings, unreleased) = (Batch { start: cut, end }, max(cut, burden.unreleased))
      @burdens.get_or_insert(item, []).push(Burden { ..burden, findings, unreleased })
    }
  }
}

// A handover ends the earlier part of a burden, up to this index.
fn Spread.cut(self, burden: Burden, release: Size, receipt: Size) -> Size {
  claim burden.findings.start <= result <= burden.findings.end
  claim @replay.is_handover(release, receipt)
  claim every i in burden.findings.start..burden.findings.end {
    (i < result) == @replay.ends_batched(i, release, receipt, i < burden.unreleased)
  }

  Batch { start, end } = burden.findings
  onsets = @onsets[start - @batch.start..end - @batch.start]
  start + @replay.count_ended(onsets, burden.unreleased - start, release, receipt)
}

// The index of the first finding from `start` on that fails the test. All later ones have to fail.
fn Spread.skip(self, start: Size, test: fn(Finding) -> Bool) -> Size {
  start + @replay.doubts.batched[start..@batch.end].partition_point(i => test(@replay.findings[i]))
}

// What the sealing listed, and anything that had come out of those items since they went in.
fn Replay.taken_out(self, emptying: Emptying) -> List<Label> {
  end = @turn(emptying.opening)
  var found = List<Label>(), searched_since = Map<Size, Turn>(), to_search = Deque<(Size, Turn)>()
  to_search.push_back((emptying.sealing, @turn(emptying.sealing)))
  while to_search.pop_front() is some((sealing, start)) {
    if searched_since.get(sealing) is some(earlier) and earlier <= start { continue }
    searched_since[sealing] = start

    for content in @statements[sealing].contents() {
      found.push(content)
      emptyings = @track(content).emptyings
      for inner in emptyings[emptyings.partition_point(it => @turn(it.opening) <= start)..] {
        if @turn(inner.opening) >= end { break }
        to_search.push_back((inner.sealing, max(start, @turn(inner.sealing))))
      }
    }
  }

  found
}
