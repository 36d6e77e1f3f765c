// Coming out of a container doesn't clear an item of the container's doubts. They're passed on once
// all the statements have been applied, since a finding may reach back over an opening.
//
// Thousands of findings may reach thousands of items, so those that are alike go together.
part of replay

// Something that may end an item's doubts, or pass them on.
type Event = handover(release: Size, receipt: Size) | emptying(Emptying)

// Findings that have all this in common reach the same items. If a handover ends one of them, it
// also ends those that were found before it.
data Likeness {
  item: Label,
  problem: Problem,
  until: Moment,
  first_event: Size,  // among the item's own
  awaited_sealings: List<Size>,
}

// An item has been in doubt since `from`, for the findings of a batch from index `start` on.
data Burden { start: Size, from: Moment }

// A batch of findings that are alike, on its way from one item to the next.
type Spread {
  replay: read Replay,
  batch: Batch,
  until: Moment,
  burdens: Map<Label, Burden> = Map(),
  due: Heap<(Turn, Label, Size)> = Heap(),  // the next event of each item that has a burden
  doubts: List<(Label, Doubt)> = [],
}

fn Replay.pass_on_doubts(edit self) {
  for (likeness, findings) in @findings_to_pass_on() {
    batch = @doubts.add_batch(findings)
    for (item, doubt) in @spread(likeness, batch) { @doubts.merge(item, doubt) }
  }
}

// They're in an order that lets `Doubts.merge` join one batch to the next.
fn Replay.findings_to_pass_on(self) -> List<(Likeness, List<Size>)> {
  var alike = Map<Likeness, List<Size>>()
  for i, finding in @findings {
    Finding { item, problem, until, .. } = finding
    if @track(item).emptyings.is_empty() { continue }

    events = @track(item).events
    first_event = @first_event_after(item, @reach(finding))
    if first_event == events.size { continue }

    awaited_sealings = @awaited_sealings(item, finding, @turn_of(events[first_event]))
    alike.get_or_insert(Likeness { item, problem, until, first_event, awaited_sealings }, [])
      .push(i)
  }

  alike
    .map((likeness, findings) => (likeness, findings))
    .sorted_by(((likeness, _)) => (likeness.item[..], Int(likeness.problem)))
}

// The turn that a finding reaches back to.
fn Replay.reach(self, finding: Finding) -> Turn {
  first = @first_turn(finding.statements)

  // Nobody knows the true order within a second, so a lasting dispute about one covers all of it.
  is_about_one_second = finding.statements.all(position => @time(position) == first.0)
  if finding.problem.is_dispute and finding.until == end_of_time and is_about_one_second {
    return (first.0, 0, false)
  }

  first
}

fn Replay.turn_of(self, event: Event) -> Turn {
  match event {
    :handover(_, receipt) => @turn(receipt)
    :emptying(emptying) => @turn(emptying.opening)
  }
}

fn Replay.first_event_after(self, item: Str, turn: Turn) -> Size {
  @track(item).events.partition_point(event => @turn_of(event) <= turn)
}

// The doubts that a batch puts on its item, and on all that comes out of that.
fn Replay.spread(self, likeness: Likeness, batch: Batch) -> List<(Label, Doubt)> {
  var spread = Spread { replay: self, batch, until: likeness.until }
  first = @turn_of(@track(likeness.item).events[likeness.first_event])
  spread.burdens[likeness.item] = Burden { start: batch.start, from: first.0 }
  spread.schedule(likeness.item, likeness.first_event)
  while spread.due.pop((a, b) => a.0 < b.0) is some((turn, item, event)) {
    if turn.0 >= likeness.until { break }
    match @track(item).events[event] {
      :handover(release, receipt) => spread.settle(item, release, receipt)
      :emptying(emptying) => spread.pass_on(item, @taken_out(emptying), turn)
    }

    if spread.burdens.has(item) { spread.schedule(item, event + 1) }
  }

  for item, burden in replace(edit spread.burdens, Map()) {
    spread.note(item, burden, batch.end, likeness.until)
  }

  spread.doubts
}

fn Spread.schedule(edit self, item: Label, event: Size) {
  next = @replay.track(item).events.get(event) else return
  @due.push((@replay.turn_of(next), item, event), (a, b) => a.0 < b.0)
}

// Notes how long an item was in doubt for the findings of its burden before index `end`.
fn Spread.note(edit self, item: Label, burden: Burden, end: Size, until: Moment) {
  finding = @replay.findings[@replay.doubts.batched[burden.start]]
  @doubts.push(
    (
      item,
      Doubt {
        findings: Batch { start: burden.start, end },
        is_dispute: finding.problem.is_dispute,
        span: Span { from: burden.from, until },
      },
    )
  )
}

fn Spread.settle(edit self, item: Label, release: Size, receipt: Size) {
  burden = @burdens[item]
  start = burden.start + @replay.doubts.batched[burden.start..@batch.end].partition_point(
    i => @replay.is_ended_by(@replay.findings[i], release, receipt)
  )
  if start == burden.start { return }

  @note(item, burden, start, @replay.time(receipt))
  if start < @batch.end { @burdens[item].start = start } else { _ = @burdens.swap_remove(item) }
}

fn Spread.pass_on(edit self, container: Label, contents: [Label], turn: Turn) {
  passed = Burden { ..@burdens[container], from: turn.0 }
  for content in contents {
    if copy @burdens.get(content) is some(own) {
      if own.start <= passed.start { continue }
      @note(content, own, @batch.end, turn.0)
    } else {
      @schedule(content, @replay.first_event_after(content, turn))
    }

    @burdens[content] = passed
  }
}

// What the sealing listed, and anything that had come out of those items since they went in.
fn Replay.taken_out(self, emptying: Emptying) -> List<Label> {
  end = @turn(emptying.opening)
  var found = List<Label>(), searched_since = Map<Size, Turn>(), to_search = Deque<(Size, Turn)>()
  to_search.push_back((emptying.sealing, @turn(emptying.sealing)))
  while to_search.pop_front() is some((sealing, start)) {
    if searched_since.get(sealing) is some(earlier) and earlier <= start { continue }
    searched_since[sealing] = start

    for content in @statements[sealing].contents() {
      found.push(content)
      emptyings = @track(content).emptyings
      for inner in emptyings[emptyings.partition_point(it => @turn(it.opening) <= start)..] {
        if @turn(inner.opening) >= end { break }
        to_search.push_back((inner.sealing, max(start, @turn(inner.sealing))))
      }
    }
  }

  found
}
