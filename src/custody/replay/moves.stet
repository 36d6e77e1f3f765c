// Where each item is, and how a release, a receipt or a sighting moves it.
part of replay

fn Replay.place(self, item: Str) -> Place {
  @histories.get(item)?.moves.last()?.place else panic("an intake is a move")
}

// The outermost container around an item, or else the item itself, and where that is.
fn Replay.outermost(self, item: Label) -> (Label, Spot) {
  claim place_of(@histories, result.0) == :loose(result.1)
  claim if place_of(@histories, item) is some(:loose(_)) { result.0 == item }

  var outer = item
  loop {
    match @place(outer) {
      :inside(container) => outer = container
      :loose(spot) => return (outer, spot)
    }
  }
}

fn Replay.release(edit self, said: Statement, to: Str, position: Size) {
  proved require @statements.get(position) == said and said.act == :release(to)
  claim @has_checked(position) and @has_checked_holder(position, said.item, old self)

  had_it = @check_holder(said.item, said.author, position)
  is_confirmed = @partners[position] is not none
  if not is_confirmed { @add_finding(said.item, :unmatched_release, [position]) }

  // If nobody says that they received it, whoever else has the item still accounts for it.
  if had_it or is_confirmed {
    @give(said.item, :released(said.author, to), position)
  } else if @holder_of(said.item) == said.author {
    // It's sealed up, so it stays in its container. But if it turns up elsewhere now, it hasn't
    // been taken from this holder.
    @sealed_releases[said.item] = said.author
  }

  _ = @track(said.item).claimants.swap_remove(said.author)
  @release_log.get_or_insert(said.item, Map()).get_or_insert(said.author, []).push(position)
}

fn Replay.receive(edit self, said: Statement, from: Str, position: Size) {
  proved require @statements.get(position) == said and said.act == :receive(from)
  claim @has_checked(position) and @has_checked_holder(position, said.item, old self)

  was_expected = @place(said.item) is :loose(spot) and spot.keeper == :released(from, said.author)
  if not was_expected {
    if @partners[position] is some(release) {
      // Someone has handled the item while both of these people say that it was on its way.
      problem: Problem = if @place(said.item) is :inside(_) { :sealed_inside } else { :two_holders }
      cited = [release, @track(said.item).placed_by, position]
      @add_finding(said.item, problem, cited, taken_from: @loser_of(said.item, position))
    } else {
      _ = @check_holder(said.item, from, position)
    }
  }

  @give(said.item, :held(said.author), position)

  release = @partners[position] else return @add_finding(said.item, :unmatched_receipt, [position])
  @add_event(said.item, :handover(release, position))

  // Up to and including the second of the release, both of them say that they had it.
  released_at = @statements[release].at
  if said.at < released_at {
    @add_finding(said.item, :two_holders, [release, position], until: released_at + 1s)
  }
}

// Seeing an item isn't having it. But this is how its holder says where they've taken it.
fn Replay.sight(edit self, said: Statement, position: Size) {
  (outer, spot) = @outermost(said.item)
  match spot.keeper {
    :held(by) => if by == said.author and outer == said.item { @give(outer, spot.keeper, position) }
    :released(_, _) | :missing => @move(outer, :loose(Spot { ..spot, room: said.room }), position)
  }
}

fn Replay.give(edit self, item: Str, keeper: Keeper, position: Size) {
  @move(item, :loose(Spot { room: @statements[position].room, keeper }), position)
  @track(item).placed_by = position
  if keeper is :held(by) { @track(item).claimants[by] = position }
}

fn Replay.move(edit self, item: Str, take place: Place, position: Size) {
  claim every other: Label {
    place_of(@histories, other)
      == if other == item { some(place) } else { place_of(old @histories, other) }
  }

  claim only_adds_moves(old @histories, @histories, @time(position))

  @note_escape(item, position)
  move = Move {
    at: @time(position),
    rank: @ranks[position],
    place,
    is_proper: @is_proper(position),
  }

  @histories.get_or_insert(item, History.new()).add_move(move)
  @track(item).seen_by = position

  // A release from inside a container lapses once the item comes out, so that whoever holds it from
  // then on has their say again.
  _ = @sealed_releases.swap_remove(item)
}

fn Replay.is_proper(self, position: Size) -> Bool {
  act = @statements[position].act
  act is :intake or (act is :receive(_) and @partners[position] is not none)
}
