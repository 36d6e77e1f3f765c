// Compares each statement with the record so far. What doesn't agree becomes a finding.
part of replay

// Records a problem, and the statements that show it. Its doubts are worked out after the replay.
fn Replay.add_finding(
  edit self,
  item: Str,
  problem: Problem,
  statements: [Size],
  until: Moment = end_of_time,
  taken_from: Text? = none,
) {
  proved require until == end_of_time
    or (problem is :two_holders
      and taken_from is none
      and statements is [release, receipt]
      and @is_early_receipt(release, receipt, item)
      and until == @statements[release].at + 1s)
  claim every position in statements { has_finding(@findings, item, problem, position) }
  claim if taken_from is some(holder) {
    every position in statements { has_taking(@findings, item, holder, position) }
  }

  cited = Set.of(statements).keys().sorted()
  finding = Finding { item, problem, statements: cited, until, taken_from }

  @findings.push(finding)
}

// A finding has an end of its own only if it's an early receipt's dispute.
spec fn may_end_then(statements: [Statement], partners: [Size?], finding: Finding) -> Bool {
  finding.until == end_of_time or any receipt in 0..statements.size {
    every at: Moment {
      if finding.until <= at { has_closed(statements, partners, receipt, finding, at) }
    }
  }
}

spec fn Replay.is_early_receipt(self, release: Size, receipt: Size, item: Str) -> Bool {
  @statements.get(receipt) is some(said)
    and said.act is :receive(_)
    and said.item == item
    and @partners[receipt] == release
    and said.at < @statements[release].at
}

// ### Holders

// `before` is the replay as it was just before the statement handled the item.
spec fn Replay.has_checked_holder(self, position: Int, item: Str, before: Replay) -> Bool {
  said = @statements.get(position) else return false
  is_paired = @partners.get(position) is some(some(_))
  place = place_of(before.histories, item)
  is_fair_or_found(said, position, item, place, @findings) and every holder: Text {
    if is_held_by(before.histories, before.sealed_releases, item, holder) {
      names_the_loser(said, position, is_paired, item, place, holder, @findings)
    }
  }
}

// A statement implies that `person` had the item in hand. Returns whether the record allows that.
fn Replay.check_holder(edit self, item: Str, person: Str, position: Size) -> Bool {
  problem: Problem = match @place(item) {
    :inside(_) => :sealed_inside
    :loose(spot) => match spot.keeper {
      :held(holder) | :released(_, holder) if holder == person => return true
      else => :two_holders
    }
  }

  last_word = @track(item).claimants.get(person) else position
  cited = [@track(item).placed_by, last_word, position]
  @add_finding(item, problem, cited, taken_from: @loser_of(item, position))
  false
}

// The holder, if any, that a conflicting statement is about to take an item from.
fn Replay.loser_of(self, item: Str, position: Size) -> Text? {
  said = @statements[position]
  if said.act is :release(_) and @partners[position] is none { return none }

  holder = @holder_of(item)
  if holder != said.author { holder } else { none }
}

// Whoever holds an item or its outermost container, unless they've released it from inside that.
fn Replay.holder_of(self, item: Str) -> Text? {
  claim every holder: Text {
    (result == holder) == is_held_by(@histories, @sealed_releases, item, holder)
  }

  var inner: Text = item, releasers = List<Text>()
  loop {
    invariant every holder: Text {
      is_held_by(@histories, @sealed_releases, item, holder)
        == (is_held_by(@histories, @sealed_releases, inner, holder) and not releasers.has(holder))
    }

    match @place(inner) {
      :inside(container) => {
        if @sealed_releases.get(inner) is some(by) { releasers.push(by) }
        inner = container
      }
      :loose(spot) => return if spot.keeper is :held(by) and not releasers.has(by) {
        by
      } else {
        none
      }
    }
  }
}

// ### Seals

fn Replay.check_seal(edit self, said: Statement, position: Size) {
  seals = @sealings.of(said.item)
  packing = seals.last_packing
  just_emptied = @first_emptying_at(seals.emptyings, @time(position))
  is_retold = just_emptied is not none and retells_opening(@statements[packing], said)
  if not is_retold and not is_seal_mismatch(@statements[packing], said) { return }

  // To find a seal intact after it came off is to deny that anything has come out since it was put
  // on. But a witness may have read it earlier in the same second.
  var cited: List<Size> = [packing, position]
  if said.seal_found is some(:intact(number)) and seals.by_number.get(number) is some(emptying) {
    if said.act is :sight and @time(emptying.opening) == said.at { return }
    cited += [emptying.sealing, emptying.opening]
  }

  // What's said in the second that a seal came off may be about that seal, whoever posted first.
  if just_emptied is some(emptying) { cited += [emptying.sealing, emptying.opening] }
  @add_finding(said.item, :seal_mismatch, cited)
}

// `now` is the second that's being applied.
fn Replay.first_emptying_at(self, emptyings: [Emptying], now: Moment) -> Emptying? {
  emptyings.get(emptyings.partition_point(it => @time(it.opening) < now))
}

// Whether `said` is another account of an opening in the same second. The opener may go on to see
// the seal that they've just cut, but anyone else may mean that it was broken already.
fn retells_opening(opening: Statement, said: Statement) -> Bool {
  saw_it_broken = said.act is :sight and said.seal_found == :broken
  opening.act is :open and (said.act is :open or (saw_it_broken and said.author != opening.author))
}

fn is_seal_reading(said: Statement) -> Bool {
  said.act is :sight and said.seal_found is some(:intact(_))
}

// `packing` is the container's latest sealing or opening before `said`.
fn is_seal_mismatch(packing: Statement, said: Statement) -> Bool {
  :seal(number, _) = packing.act else return said.seal_found is some(:intact(_))

  // A second sealing means that the first seal came off, though nobody says that they opened it.
  said.act is :seal(_, _) or (said.seal_found is some(found) and found != :intact(number))
}

// ### Missing items

fn Replay.check_missing(edit self, said: Statement, position: Size) {
  claim every item in said.missing { has_finding(@findings, item, :missing_item, position) }

  if said.missing.is_empty() { return }

  reopened = @unchallenged_sealing(said)
  sealed = Set.of(if reopened is some(sealing) { @statements[sealing].contents() } else { [] })
  for item in said.missing {
    var cited: List<Size> = [@track(item).placed_by, position]
    if reopened is some(sealing) and sealed.has(item) { cited.push(sealing) }
    @add_finding(item, :missing_item, cited)
  }
}

// A container's last sealing, if it was already undone and this opening doesn't dispute it by a
// seal mismatch. What's missing may still have gone while that seal was on.
fn Replay.unchallenged_sealing(self, opening: Statement) -> Size? {
  seals = @sealings.of(opening.item)
  if @statements[seals.last_packing].act is not :open { return none }

  emptying = try seals.emptyings.last()
  finds_it_intact =
    @statements[emptying.sealing].act is :seal(number, _) and opening.seal_found == :intact(number)
  if finds_it_intact or @time(emptying.opening) == opening.at { none } else { emptying.sealing }
}

// ### Rooms

fn Replay.check_room(edit self, position: Size) {
  said = @statements[position]
  (outer, spot) = @outermost(said.item)
  if spot.room != said.room {
    cited = [@track(said.item).seen_by, @track(outer).seen_by, position]
    @add_finding(said.item, :two_rooms, cited)
  }
}
