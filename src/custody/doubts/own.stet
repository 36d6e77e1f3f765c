// How long each finding puts its own item in doubt. This takes one pass over the item's events for
// each line of findings. doubting.stet explains how this fits in.
part of replay

data Ending { finding: Size, until: Moment }

// A finding's own item awaits whichever holder it names.
spec fn Replay.ends_own(self, finding: Finding, release: Size, receipt: Size) -> Bool {
  @ends(finding, :own(finding.item), release, receipt, finding.taken_from is not none)
}

// When an event ends the doubt that a finding puts on its own item, if it's a handover that does.
spec fn Replay.ending_at(self, event: Size, finding: Finding) -> Moment? {
  some((_, :handover(release, receipt))) = @events.get(event) else return none
  taking = try @statements.get(receipt)
  is_ended = @is_handover(release, receipt)
    and taking.item == finding.item
    and @ends_own(finding, release, receipt)
  if is_ended { taking.at } else { none }
}

spec fn Replay.outlives(self, finding: Finding, events: [Size]) -> Bool {
  opaque
  every event in events { @ending_at(event, finding) is none }
}

// A finding's doubt lasts until the first of its item's handovers that ends it, if any does.
spec fn Replay.is_due(self, ending: Ending) -> Bool {
  opaque
  (index, until) = (ending.finding, ending.until)
  finding = @findings.get(index) else return false
  events = @events_of(finding.item)
  (until == finding.until and @outlives(finding, events)) or any i, event in events {
    @ending_at(event, finding) == until and @outlives(finding, events[..i])
  }
}

// Puts each finding's item in doubt, from its earliest statement until it ends.
fn Replay.add_own_doubts(self, edit doubts: Doubts) {
  claim doubts_last(@statements, @partners, @findings, doubts)
  claim every index in 0..@findings.size { @has_own_doubt(doubts, index) }

  endings = @endings()
  for done, ending in endings {
    invariant every earlier in endings[..done] { @has_own_doubt(doubts, earlier.finding) }

    (index, finding) = (ending.finding, @findings[ending.finding])
    span = Span { from: @first_turn(finding.statements).0, until: ending.until }
    doubt = Doubt { findings: :one(index), is_dispute: finding.problem.is_dispute, span }
    proof lasts_while_open(self, ending)
    prove @is_own_doubt(doubt, index)
    spec before = doubts
    doubts.add(finding.item, doubt)
    prove doubts.about(finding.item).last() == doubt
    prove @has_own_doubt(doubts, index)
    prove every item: Label { before.about(item).is_prefix_of(doubts.about(item)) }
    prove every earlier in endings[..done] { @has_own_doubt(doubts, earlier.finding) }
  }

  prove every ending in endings { @has_own_doubt(doubts, ending.finding) }
  prove every index in 0..@findings.size { @has_own_doubt(doubts, index) } by {
    prove any ending in endings { ending.finding == index }
    if endings.first_where(it => it.finding == index) is some(ending) {
      prove @has_own_doubt(doubts, ending.finding)
    }
  }
}

spec fn Replay.has_own_doubt(self, doubts: Doubts, index: Size) -> Bool {
  finding = @findings.get(index) else return false
  any doubt in doubts.about(finding.item) { @is_own_doubt(doubt, index) }
}

spec fn Replay.is_own_doubt(self, doubt: Doubt, index: Size) -> Bool {
  opaque
  finding = @findings.get(index) else return false
  doubt.findings is :one(only)
    and only == index
    and doubt.is_dispute == finding.problem.is_dispute
    and @is_due(Ending { finding: index, until: doubt.span.until })
    and every at: Moment {
      if is_open(@statements, @partners, finding, at) { doubt.span.has(at) }
    }
}

fn Replay.endings(self) -> List<Ending> {
  claim every ending in result { @is_due(ending) }
  claim every index in 0..@findings.size {
    any ending in result { ending.finding == index }
  }

  waits = List.filled_by(@findings.size, index => @wait_of(index, is_own: true))
  lines = lines_of(waits)
  var endings = List<Ending>()
  for done, line in lines {
    invariant every ending in endings { @is_due(ending) }
    invariant every earlier in lines[..done] {
      every wait in earlier {
        any ending in endings { ending.finding == wait.finding }
      }
    }

    endings.append(@endings_of(line))
  }

  prove every index in 0..@findings.size {
    any ending in endings { ending.finding == index }
  } by {
    prove waits[index].finding == index
  }

  endings
}

// Each search goes on from where the last one stopped.
fn Replay.endings_of(self, line: [Wait]) -> List<Ending> {
  proved require is_line(line) and every wait in line { @is_own_wait(wait) }
  claim every ending in result { @is_due(ending) }
  claim result.size == line.size and every i, wait in line { result[i].finding == wait.finding }

  var endings = List<Ending>(), outlived: Size = 0
  for done, wait in line {
    invariant endings.size == done and every i in 0..done { endings[i].finding == line[i].finding }
    invariant if done == 0 { outlived == 0 } else { @has_outlived(line[done - 1], outlived) }

    proof if done > 0 { outlives_too(self, wait, line[done - 1], outlived) }
    endings.push(@ending(wait, edit outlived))
  }

  endings
}

spec fn Replay.is_own_wait(self, wait: Wait) -> Bool {
  opaque
  finding = @findings.get(wait.finding) else return false
  @is_wait(wait) and wait.likeness.subject == :own(finding.item)
}

spec fn Replay.has_outlived(self, wait: Wait, count: Size) -> Bool {
  finding = @findings.get(wait.finding) else return false
  count <= @events_of(finding.item).size and @outlives(finding, @events_of(finding.item)[..count])
}

// When a finding ends. It has `outlived` so many of its item's events, and may outlive more.
fn Replay.ending(self, wait: Wait, edit outlived: Size) -> Ending {
  proved require @is_own_wait(wait) and @has_outlived(wait, outlived)
  claim @has_outlived(wait, outlived) and @is_due(result) and result.finding == wait.finding

  finding = @findings[wait.finding]
  unended = Ending { finding: wait.finding, until: finding.until }
  if finding.until != end_of_time { return unended }

  events = @track(finding.item).events
  while outlived < events.size {
    invariant @has_outlived(wait, outlived)

    if @events[events[outlived]].1 is :handover(release, receipt) {
      if @statements[receipt].item != finding.item { panic("an item's events are about it") }
      handover = @handover_for(finding.taken_from, release, receipt)
      if wait.is_ended_by(handover, awaits_holder: finding.taken_from is not none) {
        return Ending { ..unended, until: handover.received.0 }
      }
    }

    outlived += 1
  }

  unended
}

proof fn outlives_too(replay: Replay, later: Wait, earlier: Wait, count: Size) {
  require replay.is_own_wait(later) and replay.is_own_wait(earlier) and later.outlasts(earlier)
  require replay.has_outlived(earlier, count)
  claim replay.has_outlived(later, count)

  spec awaits_holder = later.likeness.taken_from is not none
  prove every release: Size {
    every receipt: Size {
      if replay.is_handover(release, receipt)
          and replay.ends_wait(later, release, receipt, awaits_holder) {
        replay.ends_wait(earlier, release, receipt, awaits_holder)
      }
    }
  }
}

proof fn lasts_while_open(replay: Replay, ending: Ending) {
  require ending.finding < replay.findings.size and replay.is_due(ending)

  spec finding = replay.findings[ending.finding]
  claim every at: Moment {
    if is_open(replay.statements, replay.partners, finding, at) { at < ending.until }
  }

  prove every release: Size {
    every receipt: Size {
      every at: Moment {
        if replay.is_handover(release, receipt)
            and replay.statements[receipt].item == finding.item
            and replay.statements[receipt].at <= at
            and replay.ends_own(finding, release, receipt) {
          has_closed(replay.statements, replay.partners, receipt, finding, at)
        }
      }
    }
  }
}
