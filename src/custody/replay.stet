// Goes through statements in the order that they happened, and builds the ledger.
//
// A statement that contradicts the record is never dropped. The record follows the latest person
// who says that they have the item, and the contradiction becomes a finding.
import ../label { Label }
import ./bundles { Bundle, Bundles }
import ./handovers { are_pairs }
import ./lasting {
  began_before, doubts_last, has_closed, has_finding, has_released, has_taking, is_fair_or_found,
  is_open, is_paired_or_found, names_the_loser,
}
import ./ledger {
  Doubt, Doubts, Finding, History, Keeper, Ledger, Move, Place, Problem, Spot, Turn,
}
import ./moving {
  after_emptying, Histories, is_held_by, is_placed_by, only_adds_moves, place_of, Releasers,
}
import ./ordering
import ./span { end_of_time, Span, start_of_time }
import ./statement { Statement }
import ./waiting { count_ended, Likeness, Handover, is_line, lines_of, Wait }

part replay/turns, replay/checks
part doubting, ending, inheriting

type Replay {
  statements: [Statement],
  partners: List<Size?>,
  ranks: List<Size>,  // each statement's rank in its second, once that has begun
  tracks: Map<Label, Track> = Map(),
  packings: Map<Label, Size> = Map(),  // each item's latest sealing or opening, or else its intake
  undoings: Map<Size, Size> = Map(),  // the statement that undid each sealing
  releases: Map<Label, Map<Text, List<Size>>> = Map(),  // by item and author, earliest first
  releasers: Releasers = Map(),
  events: List<(Label, Event)> = [],  // in the order that they were applied
  histories: Histories = Map(),
  findings: List<Finding> = [],
}
  claim are_pairs(@statements, @partners) and @ranks.size == @statements.size
  claim every finding in @findings { may_end_then(@statements, @partners, finding) }
  claim every item, by_author in @releases {
    every author, releases in by_author {
      every position in releases {
        @statements.get(position) is some(said)
          and said.act is :release(_)
          and said.item == item
          and said.author == author
      }
    }
  }
  claim every method except [track] { (old @findings).is_prefix_of(@findings) }

// What's known of one item so far.
type Track {
  placed_by: Size,  // the latest statement of who or what has it
  seen_by: Size,    // the latest statement of where it is

  // Everyone who has said that they had it and not that they gave it up, and their last word on it.
  claims: Map<Text, Size> = Map(),

  events: List<Size> = [],  // its own, as indexes in the replay's
  emptyings: List<Emptying> = [],
  old_seals: Map<Label, Emptying> = Map(),  // the latest of those for each seal number
}

// `opening` is the statement that undid the sealing, which may be another sealing.
data Emptying { sealing: Size, opening: Size }

// Only matching statements are paired, any other release or receipt is a finding, and so is each
// missing item. Each finding puts its item in doubt for as long as it's open.
pub spec fn accounts_for(built: Ledger, statements: [Statement]) -> Bool {
  are_pairs(statements, built.partners)
    and (every position, said in statements {
      is_paired_or_found(said, position, built.partners, built.findings)
    })
    and doubts_last(statements, built.partners, built.findings, built.doubts)
}

// `statements` are in the order that they were posted. None is dated before its item's intake.
pub fn ledger_of(statements: [Statement]) -> Ledger {
  claim accounts_for(result, statements)

  replay = replayed(statements)
  var doubts = replay.inherited_doubts()
  replay.add_own_doubts(edit doubts)
  Replay { histories, findings, partners, .. } = take replay
  Ledger(histories, doubts, findings, partners)
}

fn replayed(statements: [Statement]) -> Replay {
  claim result.statements == statements
  claim every position in 0..statements.size { result.has_checked(position) }

  var replay = Replay {
    statements,
    partners: handovers.partners(statements),
    ranks: List.filled(statements.size, 0),
  }

  order = List<Size>
    .filled_by(statements.size, position => position)
    .sorted_by(position => replay.posting_order(position))
  seconds = order.chunks_by(position => replay.time(position))
  prove every position in order {
    any together in seconds { together.has(position) }
  }

  for done, together in seconds {
    invariant every earlier in seconds[..done] {
      every position in earlier { replay.has_checked(position) }
    }

    replay.apply_together(replay.in_order(together))
  }

  replay
}

fn Replay.track(self, item: Str) -> edit Track {
  @tracks.get(item) else panic("an item's intake comes before its other statements")
}

fn Replay.place(self, item: Str) -> Place {
  @histories.get(item)?.moves.last()?.place else panic("an intake is a move")
}

// The outermost container around an item, or else the item itself, and where that is.
fn Replay.outermost(self, item: Label) -> (Label, Spot) {
  claim place_of(@histories, result.0) == :loose(result.1)
  claim if place_of(@histories, item) is some(:loose(_)) { result.0 == item }

  var outer = item
  loop {
    match @place(outer) {
      :inside(container) => outer = container
      :loose(spot) => return (outer, spot)
    }
  }
}

// An item is in a container only if that container's latest sealing lists it.
spec fn Replay.has_only_listed_contents(self) -> Bool {
  every item: Label {
    if place_of(@histories, item) is some(:inside(container)) {
      @packings.get(container) is some(packing)
        and @statements.get(packing) is some(sealing)
        and sealing.contents().has(item)
    }
  }
}

spec fn Replay.has_checked(self, position: Int) -> Bool {
  @statements.get(position) is some(said)
    and is_paired_or_found(said, position, @partners, @findings)
}

// Applies the statements of one second. Rooms and sightings' seal numbers are checked last, because
// a witness may post before the holder who has just brought the item in, or sealed it.
fn Replay.apply_together(edit self, positions: [Size]) {
  proved require @has_only_listed_contents()
  claim @has_only_listed_contents()
  claim every position in positions { @has_checked(position) }

  for i, position in positions { @ranks[position] = i + 1 }
  for position in positions { @apply(position) }
  for position in positions {
    said = @statements[position]
    if is_seal_reading(said) { @check_seal(said, position) }
    @check_room(position)
  }
}

fn Replay.apply(edit self, position: Size) {
  require position < @statements.size
  proved require @has_only_listed_contents()
  claim @has_only_listed_contents()
  claim every item: Label {
    is_placed_by(
      @statements[position],
      item,
      place_of(old @histories, item),
      place_of(@histories, item),
    )
  }

  claim only_adds_moves(old @histories, @histories, @time(position))
  claim @has_checked(position)
  claim @statements[position].act is :intake | :sight
    or @has_checked_holder(position, @statements[position].item, old self)

  said = @statements[position]
  if said.act is not :intake and not is_seal_reading(said) { @check_seal(said, position) }
  match said.act {
    :intake => {
      if @packings.has(said.item) { panic("an item is taken in only once") }
      @packings[said.item] = position
      @tracks[said.item] = Track { placed_by: position, seen_by: position }
      @give(said.item, :held(said.author), position)
    }
    :release(to) => @release(said, to, position)
    :receive(from) => @receive(said, from, position)
    :sight => @sight(said, position)
    :seal(_, _) | :open => @repack(said, position)
  }
}

fn Replay.release(edit self, said: Statement, to: Str, position: Size) {
  proved require @statements.get(position) == said and said.act == :release(to)
  claim @has_checked(position) and @has_checked_holder(position, said.item, old self)

  had_it = @check_holder(said.item, said.author, position)
  is_confirmed = @partners[position] is not none
  if not is_confirmed { @report(said.item, :unmatched_release, [position]) }

  // If nobody says that they received it, whoever else has the item still accounts for it.
  if had_it or is_confirmed {
    @give(said.item, :released(said.author, to), position)
  } else if @holder_of(said.item) == said.author {
    @releasers[said.item] = said.author
  }

  _ = @track(said.item).claims.swap_remove(said.author)
  @releases.get_or_insert(said.item, Map()).get_or_insert(said.author, []).push(position)
}

fn Replay.receive(edit self, said: Statement, from: Str, position: Size) {
  proved require @statements.get(position) == said and said.act == :receive(from)
  claim @has_checked(position) and @has_checked_holder(position, said.item, old self)

  was_expected = @place(said.item) is :loose(spot) and spot.keeper == :released(from, said.author)
  if not was_expected {
    if @partners[position] is some(release) {
      // Someone has handled the item while both of these people say that it was on its way.
      problem: Problem = if @place(said.item) is :inside(_) { :sealed_inside } else { :two_holders }
      cited = [release, @track(said.item).placed_by, position]
      @report(said.item, problem, cited, taken_from: @loser_of(said.item, position))
    } else {
      _ = @check_holder(said.item, from, position)
    }
  }

  @give(said.item, :held(said.author), position)

  release = @partners[position] else return @report(said.item, :unmatched_receipt, [position])
  @add_event(said.item, :handover(release, position))

  // Up to and including the second of the release, both of them say that they had it.
  released_at = @statements[release].at
  if said.at < released_at {
    @report(said.item, :two_holders, [release, position], until: released_at + 1s)
  }
}

// Seeing an item isn't having it. But this is how its holder says where they've taken it.
fn Replay.sight(edit self, said: Statement, position: Size) {
  (outer, spot) = @outermost(said.item)
  match spot.keeper {
    :held(by) => if by == said.author and outer == said.item { @give(outer, spot.keeper, position) }
    :released(_, _) | :missing => @move(outer, :loose(Spot { ..spot, room: said.room }), position)
  }
}

// Empties a container, and fills it with the contents that the statement lists, if any.
fn Replay.repack(edit self, said: Statement, position: Size) {
  proved require @statements.get(position) == said and said.act is :seal(_, _) | :open
  proved require @has_only_listed_contents()
  claim @has_only_listed_contents()
  claim every item: Label {
    is_placed_by(said, item, place_of(old @histories, item), place_of(@histories, item))
  }

  claim only_adds_moves(old @histories, @histories, @time(position))
  claim @has_checked(position) and @has_checked_holder(position, said.item, old self)

  // The container comes out of whatever it was in first, so nothing can end up inside itself.
  _ = @check_holder(said.item, said.author, position)
  @give(said.item, :held(said.author), position)
  @report_missing(said, position)
  @empty(said, position)
  @fill(said, position)
  @packings[said.item] = position
}

fn Replay.empty(edit self, said: Statement, position: Size) {
  proved require @statements.get(position) == said and @has_only_listed_contents()
  claim only_adds_moves(old @histories, @histories, @time(position))
  claim every item: Label {
    place_of(@histories, item) == after_emptying(said, item, place_of(old @histories, item))
  }

  sealing = @packings[said.item]
  listed = @statements[sealing].contents()
  missing = Set.of(said.missing)
  for done, content in listed {
    invariant only_adds_moves(old @histories, @histories, @time(position))
    invariant every item: Label {
      place_of(@histories, item)
        == if listed[..done].has(item) {
          after_emptying(said, item, place_of(old @histories, item))
        } else {
          place_of(old @histories, item)
        }
    }

    prove missing.has(content) == said.missing.has(content)
    @unpack(content, missing.has(content), sealing, position)
  }

  if @statements[sealing].act is :seal(number, _) {
    emptying = Emptying { sealing, opening: position }
    @track(said.item).emptyings.push(emptying)
    @track(said.item).old_seals[number] = emptying
    if not listed.is_empty() { @add_event(said.item, :emptying(emptying)) }
    @undoings[sealing] = position
  }
}

fn Replay.fill(edit self, said: Statement, position: Size) {
  proved require @statements.get(position) == said
  claim only_adds_moves(old @histories, @histories, @time(position))
  claim every item: Label {
    place_of(@histories, item)
      == if said.contents().has(item) {
        some(Place.inside(said.item))
      } else {
        place_of(old @histories, item)
      }
  }

  for done, content in said.contents() {
    invariant only_adds_moves(old @histories, @histories, @time(position))
    invariant every item: Label {
      place_of(@histories, item)
        == if said.contents()[..done].has(item) {
          some(Place.inside(said.item))
        } else {
          place_of(old @histories, item)
        }
    }

    @pack(content, said, position)
  }
}

fn Replay.pack(edit self, content: Str, said: Statement, position: Size) {
  proved require @statements.get(position) == said
  claim if said.act is :seal(_, _) { @has_checked_holder(position, content, old self) }

  _ = @check_holder(content, said.author, position)
  @move(content, :inside(said.item), position)
  @track(content).placed_by = position
  _ = @track(content).claims.swap_remove(said.author)
}

fn Replay.unpack(edit self, content: Label, is_missing: Bool, sealing: Size, position: Size) {
  said = @statements[position]
  if @place(content) == :inside(said.item) {
    @give(content, if is_missing { :missing } else { :held(said.author) }, position)
  } else {
    // It has turned up elsewhere, and stays there. But an intact seal says that it never left.
    if not is_missing { @track(content).claims[said.author] = position }
    if not is_seal_mismatch(@statements[sealing], said) {
      @report(content, :sealed_inside, [sealing, @track(content).placed_by, position])
    }
  }
}

fn Replay.give(edit self, item: Str, keeper: Keeper, position: Size) {
  @move(item, :loose(Spot { room: @statements[position].room, keeper }), position)
  @track(item).placed_by = position
  if keeper is :held(by) { @track(item).claims[by] = position }
}

fn Replay.move(edit self, item: Str, take place: Place, position: Size) {
  claim every other: Label {
    place_of(@histories, other)
      == if other == item { some(place) } else { place_of(old @histories, other) }
  }

  claim only_adds_moves(old @histories, @histories, @time(position))

  @note_escape(item, position)
  move = Move {
    at: @time(position),
    rank: @ranks[position],
    place,
    is_proper: @is_proper(position),
  }

  @histories.get_or_insert(item, History.new()).add_move(move)
  @track(item).seen_by = position
  _ = @releasers.swap_remove(item)
}

fn Replay.add_event(edit self, item: Label, take event: Event) {
  @track(item).events.push(@events.size)
  @events.push((item, event))
}

fn Replay.is_proper(self, position: Size) -> Bool {
  act = @statements[position].act
  act is :intake or (act is :receive(_) and @partners[position] is not none)
}

// If an item is leaving a container that's still sealed, it comes out of all those around that too.
fn Replay.note_escape(edit self, item: Label, position: Size) {
  if @statements[position].act is :intake { return }

  var place = @place(item)
  while place is :inside(container) and container != @statements[position].item {
    @add_event(container, :escape(item, position))
    place = @place(container)
  }
}
