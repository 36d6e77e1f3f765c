// How the replay raises a doubt, passes it on to a container's contents, and ends it.
part of replay

// Puts an item in doubt from the earliest of the statements that show the problem, and with it all
// that has come out of it since.
fn Replay.report(
  edit self,
  item: Str,
  problem: Problem,
  statements: [Size],
  until: Moment = end_of_time,
) {
  proved require until == end_of_time
    or (problem is :two_holders
      and statements is [release, receipt]
      and @is_early_receipt(release, receipt, item)
      and until == @statements[release].at + 1s)
  claim every position in statements { has_finding(@findings, item, problem, position) }

  first = statements.map(position => @turn(position)).min() else panic("a finding has a statement")

  // Nobody knows the true order within a second, so a lasting dispute about one covers all of it.
  since: Turn = if problem.is_dispute
      and until == end_of_time
      and statements.all(position => @time(position) == first.0) {
    (first.0, 0, false)
  } else {
    first
  }

  contents = @taken_out(item, since)

  doubt = Doubt {
    finding: @findings.size,
    is_dispute: problem.is_dispute,
    span: Span { from: first.0, until },
  }

  @findings.push(Finding { item, problem, statements: Set.of(statements).keys().sorted() })
  @doubts.add(item, doubt)
  prove every cited in statements { first.0 <= @statements[cited].at }
  for content, from in contents {
    invariant doubts_last(@statements, @partners, @findings, @doubts)

    @doubts.add(content, Doubt { ..doubt, span: Span { from, until } })
  }
}

spec fn Replay.is_early_receipt(self, release: Size, receipt: Size, item: Str) -> Bool {
  @statements.get(receipt) is some(said)
    and said.act is :receive(_)
    and said.item == item
    and @partners[receipt] == release
    and said.at < @statements[release].at
}

// Coming out of a container doesn't clear an item of the container's doubts.
fn Replay.pass_on_doubts(edit self, container: Label, emptying: Emptying) {
  at = @time(emptying.opening)
  doubts = @doubts_at(container, at)
  if doubts.is_empty() { return }

  for content, _ in @taken_out(container, @turn(emptying.sealing)) {
    known = Set.of(@doubts_at(content, at).map(doubt => doubt.finding))
    for doubt in doubts {
      if known.has(doubt.finding) { continue }
      @doubts.add(content, Doubt { ..doubt, span: Span { ..doubt.span, from: at } })
    }
  }
}

fn Replay.doubts_at(self, item: Str, at: Moment) -> List<Doubt> {
  @doubts.about(item).filter(doubt => doubt.span.has(at))
}

// Each item that has come out of a container since a turn, or out of a container that was in it,
// and when it first did.
fn Replay.taken_out(self, container: Label, since: Turn) -> Map<Label, Moment> {
  var found = Map<Label, Moment>(), searched_since = Map<Label, Turn>()
  var to_search = Deque<(Label, Turn)>()
  to_search.push_back((container, since))
  while to_search.pop_front() is some((next, start)) {
    if searched_since.get(next) is some(earlier) and earlier <= start { continue }
    searched_since[next] = start

    emptyings = @track(next).emptyings
    for emptying in emptyings[emptyings.partition_point(it => @turn(it.opening) <= start)..] {
      at = @time(emptying.opening)
      for content in @statements[emptying.sealing].contents() {
        found[content] = min(at, found.get(content) else at)
        to_search.push_back((content, max(start, @turn(emptying.sealing))))
      }
    }
  }

  found
}

// A handover ends an open doubt whose statements all came before it, unless that's a doubt about a
// sealing which still stands. It leaves any other doubt as it was.
spec fn Replay.after_handover(self, doubt: Doubt, release: Statement, receipt: Statement) -> Doubt {
  finding = @findings.get(doubt.finding) else return doubt
  is_earlier = every cited in finding.statements {
    began_before(@statements, @partners, cited, min(release.at, receipt.at))
  }

  if doubt.span.until != end_of_time or not is_earlier or @awaits_opening(receipt.item, finding) {
    return doubt
  }

  Doubt { ..doubt, span: Span { ..doubt.span, until: receipt.at } }
}

spec fn Replay.awaits_opening(self, item: Str, finding: Finding) -> Bool {
  any cited in finding.statements {
    @statements.get(cited) is some(sealing)
      and sealing.act is :seal(_, contents)
      and @packings.get(sealing.item) == cited
      and ((finding.problem is :seal_mismatch and sealing.item == item)
        or (finding.problem is :sealed_inside and contents.has(finding.item)))
  }
}

// Two people agree on who has the item, which ends the doubts that arose before their handover.
fn Replay.settle(edit self, release: Size, receipt: Size) {
  proved require @statements.get(receipt)?.act is some(:receive(_))
    and @partners[receipt] == release
  spec handed = (old @statements)[receipt].item
  spec before = (old @doubts).about(handed)
  claim every other: Label {
    other == handed or @doubts.about(other) == (old @doubts).about(other)
  }

  claim @doubts.about(handed).size == before.size and every i in 0..before.size {
    @doubts.about(handed)[i]
      == (old self).after_handover(before[i], @statements[release], @statements[receipt])
  }

  item = @statements[receipt].item
  handover = Span { from: @time(release), until: @time(receipt) }
  for i in 0..@doubts.about(item).size {
    invariant @doubts.about(item).size == before.size
    invariant every j in i..before.size { @doubts.about(item)[j] == before[j] }
    invariant every j in 0..i {
      @doubts.about(item)[j]
        == (old self).after_handover(before[j], @statements[release], @statements[receipt])
    }

    doubt = @doubts.about(item)[i]
    finding = @findings[doubt.finding]
    if doubt.span.until != end_of_time or @is_under_seal(item, finding) { continue }
    if finding.statements.all(position => @time(position) < handover.from) {
      @doubts.by_item[item][i].span.until = handover.until
    }
  }
}

// A handover can't vouch for what's behind a mismatched seal, nor for an item that someone says is
// still sealed up. The container has to be opened first.
fn Replay.is_under_seal(self, item: Str, finding: Finding) -> Bool {
  claim result == @awaits_opening(item, finding)

  finding.statements.any(position => {
    said = @statements[position]
    if said.act is not :seal(_, _) or @packings[said.item] != position { return false }
    match finding.problem {
      :seal_mismatch => said.item == item
      :sealed_inside => said.contents().has(finding.item)
      :unmatched_release | :unmatched_receipt | :two_holders | :two_rooms => false
    }
  })
}
