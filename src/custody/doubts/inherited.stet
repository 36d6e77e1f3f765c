// Coming out of a container doesn't clear an item of the container's doubts. They're passed on once
// all the statements have been applied, since a finding may reach back over an opening.
//
// Thousands of findings may reach thousands of items, so those that are in line go together.
// doubting.stet explains how.
part of replay

// An item has been in doubt for some of a line's findings since `from`.
data Burden { findings: Bundle, terms: Terms, from: Moment }

// What a burden's findings have to do with a holder. An item awaits the holder if it's the one that
// they take, or came out of that after it was taken and before the holder released it.
data Terms { loss: Loss, awaits_holder: Bool }

// When the findings take their own item from its holder. A doubt reaches back before its conflict,
// so that may still be to come.
type Loss =
  | done
  | due(Turn)  // at the item's first event since the conflict
  | not_due    // they name no holder, or nothing happens to the item afterwards

fn Terms.comes_before(self, other: Terms) -> Bool {
  if @loss == other.loss { return @awaits_holder and not other.awaits_holder }
  match (@loss, other.loss) {
    (:due(own), :due(others)) => own < others
    (:done, _) | (_, :not_due) => true
    else => false
  }
}

fn Terms.is_due_by(self, turn: Turn) -> Bool { @loss is :due(at) and at <= turn }

// A line of findings, on its way from one item to the next.
type Spread {
  replay: read Replay,
  line: [Wait],
  bundles: Bundles,
  burdens: Map<Label, List<Burden>> = Map(),  // in the order of their terms, which all differ
  due: Heap<Size> = Heap(),                   // the next event of each item that has burdens
  doubts: List<(Label, Doubt)> = [],
}
  claim is_line(@line) and every wait in @line { @replay.is_wait(wait) }

// The doubts that findings put on all that comes out of their items.
fn Replay.inherited_doubts(self) -> Doubts {
  var waits = List<Wait>(), doubts = Doubts {}
  for i, finding in @findings {
    invariant every wait in waits { @is_wait(wait) }

    was_never_sealed = @statements[@sealings.of(finding.item).last_packing].act is :intake
    if not was_never_sealed { waits.push(@wait_of(i, is_own: false)) }
  }

  for line in lines_of(waits) {
    var spread = Spread { replay: self, line, bundles: replace(edit doubts.bundles, Bundles()) }
    spread.run()
    doubts.bundles = take spread.bundles
    for (item, doubt) in take spread.doubts { doubts.merge(item, doubt) }
  }

  doubts
}

// ### Where a finding joins in

// The events from which a finding's own item bears it. No handover ends a seal mismatch until its
// container is opened, so that has a second onset then.
fn Replay.onsets(self, found: Size) -> List<Size> {
  finding = @findings[found]
  reach = @reach(finding)
  var onsets: List<Size> = [@next_event(finding.item, it => @turn_of(it) > reach) else return []]
  if finding.problem is :seal_mismatch
      and @wait_of(found, is_own: true).opened is some(opened)
      and @next_event(finding.item, it => @turn_of(it) >= opened) is some(again)
      and again > onsets[0] {
    onsets.push(again)
  }

  onsets
}

// The turn that a finding reaches back to.
fn Replay.reach(self, finding: Finding) -> Turn {
  first = @first_turn(finding.statements)

  // Nobody knows the true order within a second, so a lasting dispute about one covers all of it.
  is_about_one_second = finding.statements.all(position => @time(position) == first.0)
  if finding.problem.is_dispute and finding.until == end_of_time and is_about_one_second {
    return (first.0, 0)
  }

  first
}

// The terms that a finding has at its onset.
fn Replay.terms_of(self, wait: Wait) -> Terms {
  item = @findings[wait.finding].item
  if wait.likeness.taken_from is not none
      and @next_event(item, it => @turn_of(it) >= wait.found) is some(event) {
    return Terms { loss: :due(@turn_of(event)), awaits_holder: true }
  }

  Terms { loss: :not_due, awaits_holder: false }
}

// ### From one item to the next

// Goes through the events of just those items that have a burden, in the order that they happened.
fn Spread.run(edit self) {
  var onsets = List<(Size, Size)>()
  for i, wait in @line {
    for event in @replay.onsets(wait.finding) { onsets.push((event, i)) }
  }

  for (event, i) in onsets.sorted() {
    @run_until(event)
    (findings, terms) = (Bundle.one(@line[i].finding), @replay.terms_of(@line[i]))
    @add(@replay.events[event].0, Burden { findings, terms, from: @replay.turn_of(event).0 }, event)
  }

  @run_until(@replay.events.size)
  for item, burdens in replace(edit @burdens, Map()) {
    for burden in burdens { @note(item, burden, end_of_time) }
  }
}

fn Spread.run_until(edit self, end: Size) {
  while @due.peek() is some(first) and first < end {
    index = @due.pop((a, b) => a < b) else panic("it has a first")
    (item, event) = @replay.events[index]
    turn = @replay.turn_of(index)
    if turn.0 >= @line[0].likeness.until { continue }

    // This comes first, so that what follows sees each loss that's due by now as done.
    @join_taken(item, index)
    match event {
      :handover(release, receipt) => @settle(item, release, receipt)
      :emptying(emptying) => @pass_on(item, @replay.taken_out(emptying), index)
      :escape(content, _) => @pass_on(item, [content], index)
    }

    if @burdens.has(item) { @schedule(item, index + 1) }
  }
}

// Makes an item's next event due, from this one on.
fn Spread.schedule(edit self, item: Str, first: Size) {
  next = @replay.next_event(item, event => event >= first) else return
  @due.push(next, (a, b) => a < b)
}

// Makes a doubt of the time for which an item has borne a burden.
fn Spread.note(edit self, item: Label, burden: Burden, until: Moment) {
  likeness = @line[0].likeness
  span = Span { from: burden.from, until: min(until, likeness.until) }
  doubt = Doubt { findings: burden.findings, is_dispute: likeness.is_dispute, span }
  if span.from < span.until { @doubts.push((item, doubt)) }
}

// Gives an item a burden as of this event.
fn Spread.add(edit self, item: Label, burden: Burden, event: Size) {
  if not @burdens.has(item) { @schedule(item, event) }

  edit burdens = @burdens.get_or_insert(item, [])
  i = burdens.partition_point(it => it.terms.comes_before(burden.terms))
  if burdens.get(i)?.terms != burden.terms { return burdens.insert(i, burden) }

  own = copy burdens[i]
  findings = @bundles.join(own.findings, burden.findings)
  if findings == own.findings { return }
  burdens[i] = Burden { ..burden, findings }
  @note(item, own, burden.from)
}

// Once findings have taken their items, it no longer matters when, so they can share a burden.
fn Spread.join_taken(edit self, item: Label, event: Size) {
  turn = @replay.turn_of(event)
  while @burdens[item].find_where(it => it.terms.is_due_by(turn)) is some(i) {
    burden = @burdens[item].remove(i)
    @note(item, burden, turn.0)
    terms = Terms { ..burden.terms, loss: :done }
    @add(item, Burden { ..burden, terms, from: turn.0 }, event)
  }
}

// What comes out of a container before that's taken doesn't await its holder, and gets nothing
// if there was no opening.
fn Spread.pass_on(edit self, container: Label, contents: [Label], event: Size) {
  turn = @replay.turn_of(event)
  for burden in copy @burdens[container] {
    is_taken = burden.terms.loss is :done
    if not is_taken and @replay.events[event].1 is :escape(_, _) { continue }

    awaiting = if is_taken and burden.terms.awaits_holder {
      @unreleased(container, burden.findings, turn)
    } else {
      none
    }

    without_say = Burden {
      ..burden,
      terms: Terms { ..burden.terms, awaits_holder: false },
      from: turn.0,
    }

    for content in contents {
      if awaiting != burden.findings { @add(content, without_say, event + 1) }
      if awaiting is some(findings) {
        @add(content, Burden { ..burden, findings, from: turn.0 }, event + 1)
      }
    }
  }
}

// Those of the findings that came after their holder's last release of the container.
fn Spread.unreleased(self, container: Label, findings: Bundle, turn: Turn) -> Bundle? {
  holder = @line[0].likeness.taken_from else return none
  release = @replay.last_release(container, holder, turn)
  @without_first(@line.partition_point(wait => wait.is_found_before(release)), findings)
}

// A bundle without the first so many of the line.
fn Spread.without_first(self, count: Size, findings: Bundle) -> Bundle? {
  claim every i, wait in @line {
    (result is some(rest) and @bundles.has(rest, wait.finding))
      == (count <= i and @bundles.has(findings, wait.finding))
  }

  @bundles.rest_of(findings, (try @line.get(count)).finding)
}

// ### What a handover does to an item's burdens

spec fn Spread.burdens_of(self, item: Label) -> [Burden] {
  if @burdens.get(item) is some(burdens) { burdens } else { [] }
}

spec fn Spread.bears(self, burdens: [Burden], wait: Wait, terms: Terms) -> Bool {
  any burden in burdens {
    burden.terms == terms and @bundles.has(burden.findings, wait.finding)
  }
}

// Whether these burdens have had a finding since this moment.
spec fn Spread.has_borne(self, burdens: [Burden], wait: Wait, at: Moment) -> Bool {
  any burden in burdens {
    burden.from <= at and @bundles.has(burden.findings, wait.finding)
  }
}

spec fn Spread.has_noted(self, doubts: [(Label, Doubt)], wait: Wait, at: Moment) -> Bool {
  any noted in doubts {
    noted.1.span.has(at) and @bundles.has(noted.1.findings, wait.finding)
  }
}

// Just the findings that a handover doesn't end are still borne, and the time before it is in doubt
// just as it was.
spec fn Spread.is_settled(
  self,
  before: [Burden],
  release: Size,
  receipt: Size,
  kept: [Burden],
  noted: [(Label, Doubt)],
) -> Bool {
  taking = @replay.statements.get(receipt) else return false
  every wait in @line {
    (every terms: Terms {
      @bears(kept, wait, terms)
        == (@bears(before, wait, terms)
          and not @replay.ends_wait(wait, release, receipt, terms.awaits_holder))
    })
      and every at: Moment {
        if at < taking.at and at < wait.likeness.until {
          @has_borne(before, wait, at)
            == (@has_borne(kept, wait, at) or @has_noted(noted, wait, at))
        }
      }
  }
}

// A handover ends the doubts that an item took from a container by the same rule as its own.
fn Spread.settle(edit self, item: Label, release: Size, receipt: Size) {
  require @replay.statements[receipt].item == item
  spec before = (old self).burdens_of(item)
  spec known = (old @doubts).size
  claim every other: Label {
    other == item or @burdens_of(other) == (old self).burdens_of(other)
  }

  claim (old @doubts).is_prefix_of(@doubts)
  claim @is_settled(before, release, receipt, @burdens_of(item), @doubts[known..])
  claim every noted in @doubts[known..] {
    noted.0 == item and noted.1.span.until <= @replay.statements[receipt].at
  }

  now = @replay.statements[receipt].at
  for done, burden in @burdens.swap_remove(item) else [] {
    invariant (old @doubts).is_prefix_of(@doubts)
    invariant every noted in @doubts[known..] { noted.0 == item and noted.1.span.until <= now }
    invariant @is_settled(before[..done], release, receipt, @burdens_of(item), @doubts[known..])

    kept = @unended(burden, release, receipt)
    if kept != burden.findings { @note(item, burden, now) }
    findings = kept else continue
    from = if findings == burden.findings { burden.from } else { now }
    @burdens.get_or_insert(item, []).push(Burden { ..burden, findings, from })
  }
}

fn Spread.unended(self, burden: Burden, release: Size, receipt: Size) -> Bundle? {
  claim every wait in @line {
    (result is some(rest) and @bundles.has(rest, wait.finding))
      == (@bundles.has(burden.findings, wait.finding)
        and not @replay.ends_wait(wait, release, receipt, burden.terms.awaits_holder))
  }

  handover = @replay.handover_for(@line[0].likeness.taken_from, release, receipt)
  @without_first(count_ended(@line, handover, burden.terms.awaits_holder), burden.findings)
}
