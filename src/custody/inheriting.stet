// Coming out of a container doesn't clear an item of the container's doubts. They're passed on once
// all the statements have been applied, since a finding may reach back over an opening.
//
// Thousands of findings may reach thousands of items, so those that are alike go together.
part of replay

// Something that may end an item's doubts, or pass them on.
type Event =
  | handover(release: Size, receipt: Size)
  | emptying(Emptying)
  | escape(content: Label, position: Size)  // something left it while it was still sealed

// Findings that have all this in common reach the same items. If a handover ends one of them, it
// also ends those that were found before it.
data Likeness {
  item: Label,
  problem: Problem,
  until: Moment,
  taken_from: Text?,
  first_event: Size,   // among the item's own
  taken_since: Turn?,  // the first of those since it was taken from its holder
  awaited_sealings: List<Size>,
}

// An item has been in doubt since `from`, for the findings of a batch from index `start` on. Those
// before `unreleased` no longer wait for the holder that they took a container from.
data Burden { start: Size, unreleased: Size, from: Moment }

// A batch of findings that are alike, on its way from one item to the next.
type Spread {
  replay: read Replay,
  batch: Batch,
  burdens: Map<Label, Burden> = Map(),
  due: Heap<(Turn, Label, Size)> = Heap(),  // the next event of each item that has a burden
  doubts: List<(Label, Doubt)> = [],
}

fn Replay.pass_on_doubts(edit self) {
  for (likeness, findings) in @findings_to_pass_on() {
    batch = @doubts.add_batch(findings)
    for (item, doubt) in @spread(likeness, batch) { @doubts.merge(item, doubt) }
  }
}

// They're in an order that lets `Doubts.merge` join one batch to the next.
fn Replay.findings_to_pass_on(self) -> List<(Likeness, List<Size>)> {
  var alike = Map<Likeness, List<Size>>()
  for i, finding in @findings {
    if @likeness(finding) is some(likeness) { alike.get_or_insert(likeness, []).push(i) }
  }

  alike
    .map((likeness, findings) => (likeness, findings))
    .sorted_by(((likeness, _)) => (likeness.item[..], Int(likeness.problem)))
}

// This is none if the finding can't reach anything else.
fn Replay.likeness(self, finding: Finding) -> Likeness? {
  Finding { item, problem, statements, until, taken_from } = finding
  if @statements[@packings[item]].act is :intake { return none }

  events = @track(item).events
  reach = @reach(finding)
  first_event = events.partition_point(event => @turn_of(event) <= reach)
  awaited_sealings = @awaited_sealings(item, finding, @turn_of(try events.get(first_event)))

  var taken_since: Turn? = none
  if taken_from is not none {
    earlier = events.partition_point(event => statements.any(it => @turn_of(event) < @turn(it)))
    taken_since = events.get(earlier).map(event => @turn_of(event))
  }

  Likeness { item, problem, until, taken_from, first_event, taken_since, awaited_sealings }
}

// The turn that a finding reaches back to.
fn Replay.reach(self, finding: Finding) -> Turn {
  first = @first_turn(finding.statements)

  // Nobody knows the true order within a second, so a lasting dispute about one covers all of it.
  is_about_one_second = finding.statements.all(position => @time(position) == first.0)
  if finding.problem.is_dispute and finding.until == end_of_time and is_about_one_second {
    return (first.0, 0)
  }

  first
}

fn Replay.turn_of(self, event: Event) -> Turn {
  match event {
    :handover(_, receipt) => @turn(receipt)
    :emptying(emptying) => @turn(emptying.opening)
    :escape(_, position) => @turn(position)
  }
}

// The doubts that a batch puts on its item, and on all that comes out of that.
fn Replay.spread(self, likeness: Likeness, batch: Batch) -> List<(Label, Doubt)> {
  var spread = Spread { replay: self, batch }
  first = @turn_of(@track(likeness.item).events[likeness.first_event])
  spread.burdens[likeness.item] = Burden {
    start: batch.start,
    unreleased: batch.start,
    from: first.0,
  }

  spread.schedule(likeness.item, likeness.first_event)
  while spread.due.pop((a, b) => a.0 < b.0) is some((turn, item, event)) {
    if turn.0 >= likeness.until { break }

    is_taken = likeness.taken_since is some(since) and since <= turn
    match @track(item).events[event] {
      :handover(release, receipt) => spread.settle(item, release, receipt)
      :emptying(emptying) => spread.pass_on(item, @taken_out(emptying), turn, is_taken)
      :escape(content, _) => if is_taken { spread.pass_on(item, [content], turn, is_taken) }
    }

    if spread.burdens.has(item) { spread.schedule(item, event + 1) }
  }

  for item, burden in replace(edit spread.burdens, Map()) {
    spread.note(item, burden, batch.end, likeness.until)
  }

  spread.doubts
}

fn Spread.schedule(edit self, item: Label, event: Size) {
  next = @replay.track(item).events.get(event) else return
  @due.push((@replay.turn_of(next), item, event), (a, b) => a.0 < b.0)
}

// Notes how long an item was in doubt for the findings of its burden before index `end`.
fn Spread.note(edit self, item: Label, burden: Burden, end: Size, until: Moment) {
  finding = @replay.findings[@replay.doubts.batched[burden.start]]
  @doubts.push(
    (
      item,
      Doubt {
        findings: Batch { start: burden.start, end },
        is_dispute: finding.problem.is_dispute,
        span: Span { from: burden.from, until },
      },
    )
  )
}

// The index of the first finding from `start` on that fails the test. All later ones have to fail.
fn Spread.skip(self, start: Size, test: fn(Finding) -> Bool) -> Size {
  start + @replay.doubts.batched[start..@batch.end].partition_point(i => test(@replay.findings[i]))
}

fn Spread.settle(edit self, item: Label, release: Size, receipt: Size) {
  burden = @burdens[item]
  var start =
    @skip(burden.start, it => @replay.is_ended_by(it, release, receipt, was_released: true))
  if start > burden.unreleased {
    start = @skip(burden.unreleased, it => @replay.is_ended_by(it, release, receipt))
  }

  if start > burden.start { @note(item, burden, start, @replay.time(receipt)) }
  if start < @batch.end {
    @burdens[item] = Burden { ..burden, start, unreleased: max(start, burden.unreleased) }
  } else {
    _ = @burdens.swap_remove(item)
  }
}

fn Spread.pass_on(edit self, container: Label, contents: [Label], turn: Turn, is_taken: Bool) {
  start = @burdens[container].start
  unreleased = @skip(@burdens[container].unreleased, it => {
    not is_taken or @replay.is_released(container, it, turn)
  })

  for content in contents {
    var burden = Burden { start, unreleased, from: turn.0 }
    if copy @burdens.get(content) is some(own) {
      if own.start <= start { burden = own } else { @note(content, own, @batch.end, turn.0) }
      burden.unreleased = min(unreleased, own.unreleased)
    } else {
      @schedule(
        content,
        @replay.track(content).events.partition_point(it => @replay.turn_of(it) < turn),
      )
    }

    @burdens[content] = burden
  }
}

// What the sealing listed, and anything that had come out of those items since they went in.
fn Replay.taken_out(self, emptying: Emptying) -> List<Label> {
  end = @turn(emptying.opening)
  var found = List<Label>(), searched_since = Map<Size, Turn>(), to_search = Deque<(Size, Turn)>()
  to_search.push_back((emptying.sealing, @turn(emptying.sealing)))
  while to_search.pop_front() is some((sealing, start)) {
    if searched_since.get(sealing) is some(earlier) and earlier <= start { continue }
    searched_since[sealing] = start

    for content in @statements[sealing].contents() {
      found.push(content)
      emptyings = @track(content).emptyings
      for inner in emptyings[emptyings.partition_point(it => @turn(it.opening) <= start)..] {
        if @turn(inner.opening) >= end { break }
        to_search.push_back((inner.sealing, max(start, @turn(inner.sealing))))
      }
    }
  }

  found
}
