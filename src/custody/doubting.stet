// How the replay raises a doubt about an item, and ends it.
part of replay

// Puts an item in doubt from the earliest of the statements that show the problem.
fn Replay.report(
  edit self,
  item: Str,
  problem: Problem,
  statements: [Size],
  until: Moment = end_of_time,
  taken_from: Text? = none,
) {
  proved require until == end_of_time
    or (problem is :two_holders
      and taken_from is none
      and statements is [release, receipt]
      and @is_early_receipt(release, receipt, item)
      and until == @statements[release].at + 1s)
  claim every position in statements { has_finding(@findings, item, problem, position) }
  claim if problem is :two_holders and taken_from is some(holder) {
    every position in statements { has_taking(@findings, item, holder, position) }
  }

  cited = Set.of(statements).keys().sorted()
  @findings.push(Finding { item, problem, statements: cited, until, taken_from })
}

fn Replay.first_turn(self, statements: [Size]) -> Turn {
  statements.map(position => @turn(position)).min() else panic("a finding has a statement")
}

fn Replay.last_turn(self, finding: Finding) -> Turn {
  claim every cited in finding.statements { cited < @statements.size and @turn(cited) <= result }
  claim any cited in finding.statements { @turn(cited) == result }

  finding.statements.map(position => @turn(position)).max() else panic("a finding has a statement")
}

// A finding has an end of its own only if it's an early receipt's dispute.
spec fn may_end_then(statements: [Statement], partners: [Size?], finding: Finding) -> Bool {
  finding.until == end_of_time or any receipt in 0..statements.size {
    every at: Moment {
      if finding.until <= at { has_closed(statements, partners, receipt, finding, at) }
    }
  }
}

spec fn Replay.is_early_receipt(self, release: Size, receipt: Size, item: Str) -> Bool {
  @statements.get(receipt) is some(said)
    and said.act is :receive(_)
    and said.item == item
    and @partners[receipt] == release
    and said.at < @statements[release].at
}

spec fn Replay.ends(
  self,
  finding: Finding,
  release: Size,
  receipt: Size,
  was_released: Bool,
) -> Bool {
  opaque
  giving = @statements.get(release) else return false
  taking = @statements.get(receipt) else return false
  is_earlier = every cited in finding.statements {
    began_before(@statements, @partners, cited, min(giving.at, taking.at))
  }

  finding.until == end_of_time
    and is_earlier
    and not @awaits_opening(taking.item, finding, @turn(receipt))
    and if finding.taken_from is some(holder) {
      holder == giving.author
        or holder == taking.author
        or was_released
        or (@last_release(taking.item, holder, @turn(release)) is some(latest)
          and @is_found_before(finding, latest))
    }
}

spec fn Replay.is_found_before(self, finding: Finding, turn: Turn) -> Bool {
  every cited in finding.statements { cited < @statements.size and @turn(cited) < turn }
}

spec fn Replay.awaits_opening(self, item: Str, finding: Finding, turn: Turn) -> Bool {
  any cited in finding.statements {
    @statements.get(cited) is some(sealing)
      and sealing.act is :seal(_, contents)
      and (if @undoings.get(cited) is some(undoing) { turn < @turn(undoing) })
      and ((finding.problem is :seal_mismatch and sealing.item == item)
        or (finding.problem is :sealed_inside and contents.has(finding.item)))
  }
}

// Puts each finding's item in doubt, from its earliest statement until the first handover that ends
// it.
fn Replay.add_own_doubts(self, edit doubts: Doubts) {
  for line in lines_of(List.filled_by(@findings.size, i => @wait_of(i, is_own: true))) {
    for i, ending in @endings(line) {
      finding = @findings[line[i].finding]
      span = Span { from: @first_turn(finding.statements).0, until: ending }
      is_dispute = finding.problem.is_dispute
      doubts.add(finding.item, Doubt { findings: :one(line[i].finding), is_dispute, span })
    }
  }
}

// When each of a line of one item's findings ends.
fn Replay.endings(self, line: [Wait]) -> List<Moment> {
  var endings = List<Moment>()
  likeness = line[0].likeness
  if likeness.until == end_of_time and likeness.item is some(item) {
    for event in @track(item).events {
      :handover(release, receipt) = @events[event].1 else continue
      handover = @handover_for(likeness.taken_from, release, receipt)
      while line.get(endings.size) is some(wait) and wait.is_ended_by(handover, false) {
        endings.push(@time(receipt))
      }
    }
  }

  endings.grow_to(line.size, likeness.until)
  endings
}

fn Replay.wait_of(self, found: Size, is_own: Bool) -> Wait {
  finding = @findings[found]
  Finding { item, problem, statements, until, taken_from } = finding

  // Only a holder's release is compared with a finding within its second.
  last = @last_turn(finding)
  turn: Turn = if taken_from is none { (last.0, 0) } else { last }
  var opened: Turn? = turn
  for cited in statements {
    if not depends_on(if is_own { item } else { "" }, finding, @statements[cited]) { continue }
    opened = if (opened, @undoings.get(cited)) is (some(so_far), some(undoing)) {
      max(so_far, @turn(undoing))
    } else {
      none
    }
  }

  own: Label? = if is_own { item } else { none }
  likeness = Likeness { item: own, is_dispute: problem.is_dispute, until, taken_from }
  Wait { finding: found, likeness, found: turn, opened }
}

fn Replay.handover_for(self, holder: Text?, release: Size, receipt: Size) -> Handover {
  (giving, taking) = (@statements[release], @statements[receipt])
  Handover {
    began: @time(release),
    received: @turn(receipt),
    is_with_holder: holder == giving.author or holder == taking.author,
    holder_released: if holder is some(by) {
      @last_release(taking.item, by, @turn(release))
    } else {
      none
    },
  }
}

fn Replay.last_release(self, item: Str, by: Str, before: Turn) -> Turn? {
  releases = try @releases.get(item)?.get(by)
  @turn(try releases[..releases.partition_point(it => @turn(it) < before)].last())
}

// Whether this is a sealing that keeps the finding open on an item, for as long as it stands.
fn depends_on(item: Str, finding: Finding, cited: Statement) -> Bool {
  if cited.act is not :seal(_, _) { return false }
  match finding.problem {
    :seal_mismatch => cited.item == item
    :sealed_inside => cited.contents().has(finding.item)
    :unmatched_release | :unmatched_receipt | :two_holders | :two_rooms | :missing_item => false
  }
}
