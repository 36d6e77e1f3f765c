// What a list of statements adds up to. It's never stored, since a statement that arrives late can
// change any part of it. It refers to each statement by its position in that list.
import ../label { Label }
import ./doubts/bundles { Bundle, Bundles }
import ./span { covers, Span }
import ./times { spans_have, SpansByItem, Times }

pub type Ledger {
  pub readonly histories: Map<Label, History>,
  pub readonly doubts: Doubts,
  pub readonly findings: List<Finding>,
  pub readonly partners: List<Size?>,  // the other side of each confirmed handover

  // What each item's doubts come to, so that a box's aren't gone through again for all that's in
  // it.
  pub readonly doubted: Times,
  pub readonly disputed: Times,
}
  claim every item: Label {
    every at: Moment {
      @doubted.has(item, at) == has_doubt_at(@doubts.about(item), at, false)
        and @disputed.has(item, at) == has_doubt_at(@doubts.about(item), at, true)
    }
  }

pub fn Ledger.new(
  take histories: Map<Label, History>,
  take doubts: Doubts,
  take findings: List<Finding>,
  take partners: List<Size?>,
) -> Ledger {
  (doubted, disputed) = (doubts.times(_ => true), doubts.times(doubt => doubt.is_dispute))
  Ledger { histories, doubts, findings, partners, doubted, disputed }
}

// The first move is the item's intake.
pub type History { pub readonly moves: List<Move> = [] }
  claim every j in 0..@moves.size {
    every i in 0..j { @moves[i].at <= @moves[j].at }
  }

pub fn History.new() -> History { History {} }

pub fn History.add_move(edit self, take move: Move) {
  require if @moves.last() is some(last) { last.at <= move.at }

  // All that's in a box follows each of its moves, so one that changes nothing is left out.
  if @moves.last() is some(last) and last.place == move.place { return }
  @moves.push(move)
}

pub fn History.last_before(self, turn: Turn) -> read Move? {
  @moves.get(@moves.partition_point(move => move.turn() < turn) - 1)
}

// Where an item's latest move had put it.
pub spec fn Ledger.place_at(self, item: Str, at: Moment) -> Place? {
  history = try @histories.get(item)
  history.moves[try history.moves.find_last_where(move => move.at <= at)].place
}

// Statements are applied in the order of their turns. A turn is a second, and a rank in it from 1
// on.
pub type Turn = (Moment, Size)

// A move is proper if it was made by an intake, or by the receipt of a confirmed handover.
pub data Move { at: Moment, rank: Size, place: Place, is_proper: Bool }

pub fn Move.turn(self) -> Turn { (@at, @rank) }

// An item in a container has no spot of its own, so it can't help moving when the container does.
pub type Place = loose(Spot) | inside(container: Label)

// Once an item is released or missing, nobody holds it, and `room` is only where it was last seen.
pub data Spot { room: Label, keeper: Keeper }
pub type Keeper = held(by: Text) | released(by: Text, to: Text) | missing

// Something that's wrong in an item's record, and the statements that show it.
pub data Finding {
  item: Label,
  problem: Problem,
  statements: List<Size>,
  until: Moment,      // when it ends by itself, which only an early receipt's dispute ever does
  taken_from: Text?,  // the holder that a conflict took the item from, loose or sealed up
}

// In a dispute, the statements can't all be true. Otherwise one is just missing.
pub table Problem   | is_dispute: Bool {
  unmatched_release | false
  unmatched_receipt | false
  two_holders       | true
  two_rooms         | true
  sealed_inside     | true
  seal_mismatch     | true
  missing_item      | true
}

// The time for which some of the ledger's findings affect an item.
pub data Doubt { findings: Bundle, is_dispute: Bool, span: Span }

pub spec fn has_doubt_at(doubts: [Doubt], at: Moment, only_disputes: Bool) -> Bool {
  any doubt in doubts {
    doubt.span.has(at) and (doubt.is_dispute or not only_disputes)
  }
}

pub data Doubts { by_item: Map<Label, List<Doubt>> = Map(), bundles: Bundles = Bundles() }

pub spec fn Doubts.is_in_doubt(
  self,
  item: Str,
  finding: Int,
  is_dispute: Bool,
  at: Moment,
) -> Bool {
  opaque
  any doubt in @about(item) {
    @bundles.has(doubt.findings, finding) and doubt.is_dispute == is_dispute and doubt.span.has(at)
  }
}

// Whatever was in doubt still is, for the same findings and at the same moments.
pub spec fn Doubts.keeps_all(self, before: Doubts) -> Bool {
  every item: Label {
    every finding: Int {
      every is_dispute: Bool {
        every at: Moment {
          if before.is_in_doubt(item, finding, is_dispute, at) {
            @is_in_doubt(item, finding, is_dispute, at)
          }
        }
      }
    }
  }
}

pub fn Doubts.about(self, item: Str) -> [Doubt] {
  from self

  if @by_item.get(item) is some(doubts) { doubts } else { [] }
}

pub fn Doubts.add(edit self, item: Label, doubt: Doubt) {
  claim every other: Label {
    @about(other)
      == if other == item { (old self).about(item) + [doubt] } else { (old self).about(other) }
  }

  @by_item.get_or_insert(item, []).push(doubt)
}

// Adds a doubt, or else its findings to the item's last doubt, if that differs in nothing else.
pub fn Doubts.merge(edit self, item: Label, doubt: Doubt) {
  claim @keeps_all(old self)
  claim every finding: Int {
    every at: Moment {
      if (old @bundles).has(doubt.findings, finding) and doubt.span.has(at) {
        @is_in_doubt(item, finding, doubt.is_dispute, at)
      }
    }
  }

  if edit @by_item.get(item) is some(doubts)
      and edit doubts.last() is some(last)
      and last == Doubt { ..doubt, findings: last.findings } {
    last.findings = @bundles.join(last.findings, doubt.findings)
  } else {
    @add(item, doubt)
  }
}

// When each item is under any of the wanted doubts.
pub fn Doubts.times(self, is_wanted: pure fn(Doubt) -> Bool) -> Times {
  claim every item: Label {
    every at: Moment {
      result.has(item, at) == any doubt in @about(item) { doubt.span.has(at) and is_wanted(doubt) }
    }
  }

  var spans: SpansByItem = Map()
  for item, doubts in @by_item {
    invariant every done: Label {
      every at: Moment {
        spans_have(spans, done, at)
          == (not _rest.has(done)
            and any doubt in @about(done) { doubt.span.has(at) and is_wanted(doubt) })
      }
    }

    spans[item] = spans_of(doubts, is_wanted)
  }

  Times(spans)
}

fn spans_of(doubts: [Doubt], is_wanted: pure fn(Doubt) -> Bool) -> List<Span> {
  claim every at: Moment {
    covers(result, at) == any doubt in doubts { doubt.span.has(at) and is_wanted(doubt) }
  }

  doubts.filter(doubt => is_wanted(doubt)).map(doubt => doubt.span)
}

// The findings that put any item in doubt during its time.
pub fn Doubts.findings_during(self, times: Times) -> Set<Size> {
  claim every item: Label {
    every at: Moment {
      if times.has(item, at) { @are_all_in(result, item, at) }
    }
  }

  @bundles.findings_in(@bundles_during(times))
}

// Whether these findings have all those that put the item in doubt at this moment.
pub spec fn Doubts.are_all_in(self, found: Set<Size>, item: Str, at: Moment) -> Bool {
  every doubt in @about(item) {
    every finding: Size {
      if doubt.span.has(at) and @bundles.has(doubt.findings, finding) { found.has(finding) }
    }
  }
}

fn Doubts.bundles_during(self, times: Times) -> List<Bundle> {
  claim every item, doubts in @by_item {
    every doubt in doubts {
      every at: Moment {
        if times.has(item, at) and doubt.span.has(at) { result.has(doubt.findings) }
      }
    }
  }

  @by_item.keys().flat_map(item => {
    @about(item).filter(doubt => times.overlaps(item, doubt.span)).map(doubt => doubt.findings)
  })
}
