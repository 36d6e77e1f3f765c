// How a finding becomes a doubt. Read this before the rest of the folder.
//
// A finding is something wrong in one item's record, and a doubt is the time for which it affects
// an item. A finding gives its own item one doubt (own.stet). If that's a container, all that comes
// out of it inherits a doubt too (inherited.stet). Either kind lasts until a handover ends it, and
// `Replay.ends` below is the whole rule for that. Only an early receipt's dispute ends by itself.
//
// Say that Bo and Cy hand Ann's sealed box between them, and Cy opens it and takes out a knife. The
// finding is about the box, and its own doubt awaits Ann: a handover of the box ends it only if
// she's a side of that, or has released the box since. The knife inherits a doubt at the opening,
// which awaits her in the same way.
//
// It would be enough to follow each finding alone through the replay's events, as the plain model
// in replay.tests does. But a reused box may have thousands of findings and thousands of events, so
// the rest is there to follow many findings at once:
// 1. Each finding is boiled down to a *wait*, which is all that `Replay.ends` needs to know of it.
// 2. Waits with the same *likeness* differ only in their times. They're put in a *line*, where a
//    handover that ends one ends all those before it (waiting.stet).
// 3. For own doubts, each line makes one pass over its item's events (own.stet).
// 4. For inherited doubts, each line *spreads* from item to item (inherited.stet). A finding joins
//    in at its *onset*, which is the first event of its own item that it affects. From then on it's
//    part of a *burden*: some of the line's findings, which one item has borne since some moment.
//    Their *terms* say what they have to do with a holder. An opening copies a container's burdens
//    to its contents, and a handover drops the findings that it ends. Each stretch of time for
//    which an item bore a burden becomes a doubt.
// 5. A burden or a doubt has its findings as a *bundle*, which is a set that's cheap to copy and to
//    join with another (bundles.stet).
//
// lasting.stet says how long an own doubt has to last, and `Replay.doubts` is proved to follow it.
part of replay

fn Replay.doubts(self) -> Doubts {
  claim doubts_last(@statements, @partners, @findings, result)

  var doubts = @inherited_doubts()
  @add_own_doubts(edit doubts)
  doubts
}

// ### Which handovers end a doubt

fn Replay.is_handover(self, release: Size, receipt: Size) -> Bool {
  @statements.get(receipt) is some(said)
    and said.act is :receive(_)
    and @partners.get(receipt) == some(some(release))
}

// A handover ends a doubt whose statements all came before it, unless that's a doubt about a
// sealing which still stands, or one that awaits a holder. A finding that names a holder always
// awaits them for its own item. `Terms` says when it does for an item that inherited the doubt.
spec fn Replay.ends(
  self,
  finding: Finding,
  subject: Subject,
  release: Size,
  receipt: Size,
  awaits_holder: Bool,
) -> Bool {
  opaque
  giving = @statements.get(release) else return false
  taking = @statements.get(receipt) else return false
  is_earlier = every cited in finding.statements {
    began_before(@statements, @partners, cited, min(giving.at, taking.at))
  }

  finding.until == end_of_time
    and is_earlier
    and not @awaits_opening(subject, finding, @turn(receipt))
    and if finding.taken_from is some(holder) {
      not awaits_holder
        or holder == giving.author
        or holder == taking.author
        or (@last_release(taking.item, holder, @turn(release)) is some(latest)
          and @is_found_before(finding, latest))
    }
}

spec fn Replay.is_found_before(self, finding: Finding, turn: Turn) -> Bool {
  every cited in finding.statements { cited < @statements.size and @turn(cited) < turn }
}

spec fn Replay.awaits_opening(self, subject: Subject, finding: Finding, turn: Turn) -> Bool {
  any cited in finding.statements {
    @statements.get(cited) is some(sealing)
      and sealing.act is :seal(_, contents)
      and (if @sealings.undoing_of(cited) is some(undoing) {
        undoing < @statements.size and turn < @turn(undoing)
      })
      and ((finding.problem is :seal_mismatch and subject == :own(sealing.item))
        or (finding.problem is :sealed_inside and contents.has(finding.item)))
  }
}

// ### Waits

// A wait has all that decides which handovers end its finding.
spec fn Replay.is_wait(self, wait: Wait) -> Bool {
  finding = @findings.get(wait.finding) else return false
  wait.likeness.until == finding.until
    and wait.likeness.taken_from == finding.taken_from
    and (every cited in finding.statements {
      cited < @statements.size and @time(cited) <= wait.found.0
    })
    and (any cited in finding.statements { @time(cited) == wait.found.0 })
    and (every turn: Turn {
      if finding.taken_from is not none { @is_found_before(finding, turn) == (wait.found < turn) }
    })
    and every turn: Turn {
      if wait.found <= turn {
        @awaits_opening(wait.likeness.subject, finding, turn)
          != (wait.opened is some(opened) and opened <= turn)
      }
    }
}

fn Replay.wait_of(self, index: Size, is_own: Bool) -> Wait {
  claim @is_wait(result) and result.finding == index
  claim result.likeness.subject == if is_own { Subject.own(@findings[index].item) } else { :heirs }

  finding = @findings[index]
  subject: Subject = if is_own { :own(finding.item) } else { :heirs }
  Finding { problem, until, taken_from, .. } = finding
  likeness = Likeness { subject, is_dispute: problem.is_dispute, until, taken_from }

  // Only a holder's release is compared with a finding within its second.
  last = @last_turn(finding)
  found: Turn = if taken_from is none { (last.0, 0) } else { last }
  Wait { finding: index, likeness, found, opened: @last_opening(subject, finding, found) }
}

// When the last sealing that a finding depends on is undone, but no earlier than `found`.
fn Replay.last_opening(self, subject: Subject, finding: Finding, found: Turn) -> Turn? {
  claim every turn: Turn {
    if found <= turn {
      @awaits_opening(subject, finding, turn) != (result is some(opened) and opened <= turn)
    }
  }

  var opened = found
  for cited in finding.statements {
    if depends_on(subject, finding, @statements[cited]) {
      opened = max(opened, @turn(try @sealings.undoing_of(cited)))
    }
  }

  opened
}

spec fn Replay.ends_wait(
  self,
  wait: Wait,
  release: Size,
  receipt: Size,
  awaits_holder: Bool,
) -> Bool {
  @findings.get(wait.finding) is some(finding)
    and @ends(finding, wait.likeness.subject, release, receipt, awaits_holder)
}

// A handover as it bears on the findings that took something from this holder, or from nobody.
fn Replay.handover_for(self, holder: Text?, release: Size, receipt: Size) -> Handover {
  require @is_handover(release, receipt)
  claim result.received.0 == @statements[receipt].at
  claim every wait: Wait {
    every awaits_holder: Bool {
      if @is_wait(wait) and wait.likeness.taken_from == holder {
        wait.is_ended_by(result, awaits_holder) == @ends_wait(wait, release, receipt, awaits_holder)
      }
    }
  }

  (giving, taking) = (@statements[release], @statements[receipt])
  Handover {
    began: @time(release),
    received: @turn(receipt),
    is_with_holder: holder == giving.author or holder == taking.author,
    holder_released: if holder is some(by) {
      @last_release(taking.item, by, @turn(release))
    } else {
      none
    },
  }
}

fn Replay.last_release(self, item: Str, by: Str, before: Turn) -> Turn? {
  releases = try @release_log.get(item)?.get(by)
  @turn(try releases[..releases.partition_point(it => @turn(it) < before)].last())
}

// Whether this is a sealing that keeps the finding open, for as long as it stands. A handover can't
// vouch for what's behind a mismatched seal, nor for an item that someone says is still sealed up.
fn depends_on(subject: Subject, finding: Finding, cited: Statement) -> Bool {
  if cited.act is not :seal(_, _) { return false }
  match finding.problem {
    :seal_mismatch => subject is :own(item) and item == cited.item
    :sealed_inside => cited.contents().has(finding.item)
    :unmatched_release | :unmatched_receipt | :two_holders | :two_rooms | :missing_item => false
  }
}
