// How the replay raises a doubt about an item, and ends it.
part of replay

// Puts an item in doubt from the earliest of the statements that show the problem.
fn Replay.report(
  edit self,
  item: Str,
  problem: Problem,
  statements: [Size],
  until: Moment = end_of_time,
  taken_from: Text? = none,
) {
  proved require until == end_of_time
    or (problem is :two_holders
      and taken_from is none
      and statements is [release, receipt]
      and @is_early_receipt(release, receipt, item)
      and until == @statements[release].at + 1s)
  claim every position in statements { has_finding(@findings, item, problem, position) }
  claim if problem is :two_holders and taken_from is some(holder) {
    every position in statements { has_taking(@findings, item, holder, position) }
  }

  span = Span { from: @first_turn(statements).0, until }
  cited = Set.of(statements).keys().sorted()
  finding = Finding { item, problem, statements: cited, until, taken_from }
  prove every position in statements { span.from <= @statements[position].at }
  prove every position in finding.statements { statements.has(position) }
  prove every position in statements { finding.statements.has(position) }
  prove every at: Moment {
    if until != end_of_time and until <= at {
      has_closed(@statements, @partners, statements[1], finding, at)
    }
  }

  prove every at: Moment {
    if is_open(@statements, @partners, finding, at) { span.has(at) }
  }

  @doubts.raise(item, @findings.size, problem.is_dispute, span)
  @findings.push(finding)
}

fn Replay.first_turn(self, statements: [Size]) -> Turn {
  statements.map(position => @turn(position)).min() else panic("a finding has a statement")
}

spec fn Replay.is_early_receipt(self, release: Size, receipt: Size, item: Str) -> Bool {
  @statements.get(receipt) is some(said)
    and said.act is :receive(_)
    and said.item == item
    and @partners[receipt] == release
    and said.at < @statements[release].at
}

// A handover ends an open doubt whose statements all came before it, unless that's a doubt about a
// sealing which still stands, or one that waits for a holder. It leaves any other doubt as it was.
spec fn Replay.after_handover(self, doubt: Doubt, release: Size, receipt: Size) -> Doubt {
  is_ended = doubt.span.until == end_of_time
    and every i in doubt.findings.start..doubt.findings.end {
      @ends_batched(i, release, receipt, false)
    }

  taking = @statements.get(receipt) else return doubt
  if is_ended {
    Doubt { ..doubt, span: Span { ..doubt.span, until: taking.at } }
  } else {
    doubt
  }
}

spec fn Replay.ends_batched(
  self,
  index: Int,
  release: Size,
  receipt: Size,
  was_released: Bool,
) -> Bool {
  @doubts.batched.get(index) is some(found) and @ends_finding(found, release, receipt, was_released)
}

spec fn Replay.ends_finding(
  self,
  found: Size,
  release: Size,
  receipt: Size,
  was_released: Bool,
) -> Bool {
  @findings.get(found) is some(finding) and @ends(finding, release, receipt, was_released)
}

spec fn Replay.ends(
  self,
  finding: Finding,
  release: Size,
  receipt: Size,
  was_released: Bool,
) -> Bool {
  opaque
  giving = @statements.get(release) else return false
  taking = @statements.get(receipt) else return false
  is_earlier = every cited in finding.statements {
    began_before(@statements, @partners, cited, min(giving.at, taking.at))
  }

  finding.until == end_of_time
    and is_earlier
    and not @awaits_opening(taking.item, finding, @turn(receipt))
    and if finding.taken_from is some(holder) {
      holder == giving.author
        or holder == taking.author
        or was_released
        or (@last_release(taking.item, holder, @turn(release)) is some(latest)
          and @is_found_before(finding, latest))
    }
}

spec fn Replay.is_found_before(self, finding: Finding, turn: Turn) -> Bool {
  every cited in finding.statements { cited < @statements.size and @turn(cited) < turn }
}

spec fn Replay.awaits_opening(self, item: Str, finding: Finding, turn: Turn) -> Bool {
  any cited in finding.statements {
    @statements.get(cited) is some(sealing)
      and sealing.act is :seal(_, contents)
      and (if @undoings.get(cited) is some(undoing) { turn < @turn(undoing) })
      and ((finding.problem is :seal_mismatch and sealing.item == item)
        or (finding.problem is :sealed_inside and contents.has(finding.item)))
  }
}

// Two people agree on who has the item, which ends the doubts that arose before their handover.
fn Replay.settle(edit self, release: Size, receipt: Size) {
  proved require @statements.get(receipt)?.act is some(:receive(_))
    and @partners[receipt] == release
  spec handed = (old @statements)[receipt].item
  spec before = (old @doubts).about(handed)
  claim every other: Label {
    other == handed or @doubts.about(other) == (old @doubts).about(other)
  }

  claim @doubts.about(handed).size == before.size and every i in 0..before.size {
    @doubts.about(handed)[i] == (old self).after_handover(before[i], release, receipt)
  }

  item = @statements[receipt].item
  for i in 0..@doubts.about(item).size {
    invariant doubts_last(@statements, @partners, @findings, @doubts)
    invariant @doubts.about(item).size == before.size
    invariant every j in i..before.size { @doubts.about(item)[j] == before[j] }
    invariant every j in 0..i {
      @doubts.about(item)[j] == (old self).after_handover(before[j], release, receipt)
    }

    doubt = @doubts.about(item)[i]
    if doubt.span.until != end_of_time { continue }
    findings = @doubts.batched[doubt.findings.start..doubt.findings.end]
    is_ended = findings.all(finding => @is_ended_by(@findings[finding], release, receipt))
    prove is_ended == every index in doubt.findings.start..doubt.findings.end {
      (old self).ends_batched(index, release, receipt, false)
    }

    if is_ended {
      prove every found, finding in @findings {
        every at: Moment {
          if @doubts.is_in(doubt.findings, found)
              and finding.item == item
              and @time(receipt) <= at {
            not is_open(@statements, @partners, finding, at)
          }
        }
      }

      @doubts.end(item, i, @time(receipt))
    }
  }
}

// Whether a handover ends the doubt that a finding puts on the item that's handed over. If it came
// out of a taken container, `was_released` says whether its holder had released that by then.
fn Replay.is_ended_by(
  self,
  finding: Finding,
  release: Size,
  receipt: Size,
  was_released: Bool = false,
) -> Bool {
  claim if @partners.get(receipt) == some(some(release))
      and @statements[receipt].act is :receive(_) {
    result == @ends(finding, release, receipt, was_released)
  }

  claim if result
      and not was_released
      and @partners.get(receipt) == some(some(release))
      and @statements[receipt].act is :receive(_)
      and @statements[receipt].item == finding.item {
    every at: Moment {
      if @statements[receipt].at <= at { has_closed(@statements, @partners, receipt, finding, at) }
    }
  }

  giving = @statements[release]
  taking = @statements[receipt]
  finding.until == end_of_time
    and finding.statements.all(position => @time(position) < @time(release))
    and @awaited_sealings(taking.item, finding, @turn(receipt)).is_empty()
    and (finding.taken_from is none
      or finding.taken_from == giving.author
      or finding.taken_from == taking.author
      or was_released
      or @is_released(taking.item, finding, @turn(release)))
}

// Whether the holder that a conflict took something from has released this item since, and before
// this turn.
fn Replay.is_released(self, item: Str, finding: Finding, turn: Turn) -> Bool {
  claim if result and item == finding.item { has_released(@statements, @partners, finding, turn.0) }

  holder = finding.taken_from else return false
  @last_release(item, holder, turn) is some(latest)
    and finding.statements.all(position => @turn(position) < latest)
}

fn Replay.last_release(self, item: Str, by: Str, before: Turn) -> Turn? {
  releases = try @releases.get(item)?.get(by)
  @turn(try releases[..releases.partition_point(it => @turn(it) < before)].last())
}

// A handover can't vouch for what's behind a mismatched seal, nor for an item that someone says is
// still sealed up. Returns the sealings that would have to be undone first, as of this turn.
fn Replay.awaited_sealings(self, item: Str, finding: Finding, turn: Turn) -> List<Size> {
  claim (result.size > 0) == @awaits_opening(item, finding, turn)

  finding.statements.filter(position => {
    not @is_undone_by(position, turn) and depends_on(item, finding, @statements[position])
  })
}

fn Replay.is_undone_by(self, sealing: Size, turn: Turn) -> Bool {
  @undoings.get(sealing) is some(undoing) and @turn(undoing) <= turn
}

// Whether this is a sealing that keeps the finding open on an item, for as long as it stands.
fn depends_on(item: Str, finding: Finding, cited: Statement) -> Bool {
  if cited.act is not :seal(_, _) { return false }
  match finding.problem {
    :seal_mismatch => cited.item == item
    :sealed_inside => cited.contents().has(finding.item)
    :unmatched_release | :unmatched_receipt | :two_holders | :two_rooms | :missing_item => false
  }
}
