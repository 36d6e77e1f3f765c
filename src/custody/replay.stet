// Goes through statements in the order that they happened, and builds the ledger.
//
// A statement that contradicts the record is never dropped. The record follows the latest person
// who says that they have the item, and the contradiction becomes a finding.
//
// This file hands each statement to the parts in replay/:
// - turns.stet puts the statements in order.
// - moves.stet and packing.stet move the items.
// - checks.stet makes the findings.
// - events.stet notes the handovers and openings that decide how far a finding reaches.
//
// The findings then become doubts. doubts/doubting.stet says how.
import ../label { Label }
import ./doubts/bundles { Bundle, Bundles }
import ./doubts/waiting { count_ended, Handover, is_line, Likeness, lines_of, Subject, Wait }
import ./handovers { are_pairs }
import ./lasting {
  began_before, doubts_last, has_closed, has_finding, has_released, has_taking, is_fair_or_found,
  is_open, is_paired_or_found, names_the_loser,
}
import ./ledger {
  Doubt, Doubts, Finding, History, Keeper, Ledger, Move, Place, Problem, Spot, Turn,
}
import ./moving {
  after_emptying, Histories, is_held_by, is_placed_by, only_adds_moves, place_of, SealedReleases,
}
import ./ordering
import ./sealings { Emptying, Sealings }
import ./span { end_of_time, Span }
import ./statement { Statement }

part replay/turns, replay/moves, replay/packing, replay/checks, replay/events
part doubts/doubting, doubts/own, doubts/inherited

type Replay {
  statements: [Statement],
  partners: List<Size?>,
  ranks: List<Size>,  // each statement's rank in its second, once that has begun
  tracks: Map<Label, Track> = Map(),
  sealings: Sealings = Sealings(),
  events: List<(Label, Event)> = [],  // in the order that they were applied
  histories: Histories = Map(),
  findings: List<Finding> = [],

  // Every release so far, by item and author, earliest first. A holder gives up their say in a
  // conflict by a release that comes after it.
  release_log: Map<Label, Map<Text, List<Size>>> = Map(),

  // The items that are still in a container though their holder has released them. That holder has
  // no say in a conflict that comes later.
  sealed_releases: SealedReleases = Map(),
}
  claim are_pairs(@statements, @partners) and @ranks.size == @statements.size
  claim every finding in @findings { may_end_then(@statements, @partners, finding) }
  claim every item, by_author in @release_log {
    every author, releases in by_author {
      every position in releases {
        @statements.get(position) is some(said)
          and said.act is :release(_)
          and said.item == item
          and said.author == author
      }
    }
  }
  claim every method except [track] { (old @findings).is_prefix_of(@findings) }

// What's known of one item so far.
type Track {
  placed_by: Size,  // the latest statement of who or what has it
  seen_by: Size,    // the latest statement of where it is

  // Everyone who has said that they had it and not that they gave it up, and their last word on it.
  // If one of them handles it while the record has it elsewhere, the conflict reaches back to that.
  claimants: Map<Text, Size> = Map(),

  events: List<Size> = [],  // its own, as indexes in the replay's
}

// Only matching statements are paired, any other release or receipt is a finding, and so is each
// missing item. Each finding puts its item in doubt for as long as it's open.
pub spec fn accounts_for(built: Ledger, statements: [Statement]) -> Bool {
  are_pairs(statements, built.partners)
    and (every position, said in statements {
      is_paired_or_found(said, position, built.partners, built.findings)
    })
    and doubts_last(statements, built.partners, built.findings, built.doubts)
}

// `statements` are in the order that they were posted. None is dated before its item's intake.
pub fn ledger_of(statements: [Statement]) -> Ledger {
  claim accounts_for(result, statements)

  replay = replayed(statements)
  doubts = replay.doubts()
  Replay { histories, findings, partners, .. } = take replay
  Ledger(histories, doubts, findings, partners)
}

fn replayed(statements: [Statement]) -> Replay {
  claim result.statements == statements
  claim every position in 0..statements.size { result.has_checked(position) }

  var replay = Replay {
    statements,
    partners: handovers.partners(statements),
    ranks: List.filled(statements.size, 0),
  }

  order = List<Size>
    .filled_by(statements.size, position => position)
    .sorted_by(position => replay.posting_order(position))
  seconds = order.chunks_by(position => replay.time(position))
  prove every position in order {
    any together in seconds { together.has(position) }
  }

  for done, together in seconds {
    invariant every earlier in seconds[..done] {
      every position in earlier { replay.has_checked(position) }
    }

    replay.apply_together(replay.in_order(together))
  }

  replay
}

fn Replay.track(self, item: Str) -> edit Track {
  @tracks.get(item) else panic("an item's intake comes before its other statements")
}

spec fn Replay.has_checked(self, position: Int) -> Bool {
  @statements.get(position) is some(said)
    and is_paired_or_found(said, position, @partners, @findings)
}

// Applies the statements of one second. Rooms and sightings' seal numbers are checked last, because
// a witness may post before the holder who has just brought the item in, or sealed it.
fn Replay.apply_together(edit self, positions: [Size]) {
  proved require @has_only_listed_contents()
  claim @has_only_listed_contents()
  claim every position in positions { @has_checked(position) }

  for i, position in positions { @ranks[position] = i + 1 }
  for position in positions { @apply(position) }
  for position in positions {
    said = @statements[position]
    if is_seal_reading(said) { @check_seal(said, position) }
    @check_room(position)
  }
}

fn Replay.apply(edit self, position: Size) {
  require position < @statements.size
  proved require @has_only_listed_contents()
  claim @has_only_listed_contents()
  claim every item: Label {
    is_placed_by(
      @statements[position],
      item,
      place_of(old @histories, item),
      place_of(@histories, item),
    )
  }

  claim only_adds_moves(old @histories, @histories, @time(position))
  claim @has_checked(position)
  claim @statements[position].act is :intake | :sight
    or @has_checked_holder(position, @statements[position].item, old self)

  said = @statements[position]
  if said.act is not :intake and not is_seal_reading(said) { @check_seal(said, position) }
  match said.act {
    :intake => {
      @sealings.add_intake(said.item, position)
      @tracks[said.item] = Track { placed_by: position, seen_by: position }
      @give(said.item, :held(said.author), position)
    }
    :release(to) => @release(said, to, position)
    :receive(from) => @receive(said, from, position)
    :sight => @sight(said, position)
    :seal(_, _) | :open => @repack(said, position)
  }
}
