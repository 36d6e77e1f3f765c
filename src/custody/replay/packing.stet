// How a sealing or an opening empties a container and fills it.
part of replay

// An item is in a container only if that container's latest sealing lists it.
spec fn Replay.has_only_listed_contents(self) -> Bool {
  every item: Label {
    if place_of(@histories, item) is some(:inside(container)) {
      @sealings.packing_of(container) is some(packing)
        and @statements.get(packing) is some(sealing)
        and sealing.contents().has(item)
    }
  }
}

// Empties a container, and fills it with the contents that the statement lists, if any.
fn Replay.repack(edit self, said: Statement, position: Size) {
  proved require @statements.get(position) == said and said.act is :seal(_, _) | :open
  proved require @has_only_listed_contents()
  claim @has_only_listed_contents()
  claim every item: Label {
    is_placed_by(said, item, place_of(old @histories, item), place_of(@histories, item))
  }

  claim only_adds_moves(old @histories, @histories, @time(position))
  claim @has_checked(position) and @has_checked_holder(position, said.item, old self)

  // The container comes out of whatever it was in first, so nothing can end up inside itself.
  _ = @check_holder(said.item, said.author, position)
  @give(said.item, :held(said.author), position)
  @check_missing(said, position)
  @empty(said, position)
  @fill(said, position)
  @sealings.add_packing(said, position)
}

fn Replay.empty(edit self, said: Statement, position: Size) {
  proved require @statements.get(position) == said and @has_only_listed_contents()
  claim only_adds_moves(old @histories, @histories, @time(position))
  claim every item: Label {
    place_of(@histories, item) == after_emptying(said, item, place_of(old @histories, item))
  }

  sealing = @sealings.of(said.item).last_packing
  listed = @statements[sealing].contents()
  missing = Set.of(said.missing)
  for done, content in listed {
    invariant only_adds_moves(old @histories, @histories, @time(position))
    invariant every item: Label {
      place_of(@histories, item)
        == if listed[..done].has(item) {
          after_emptying(said, item, place_of(old @histories, item))
        } else {
          place_of(old @histories, item)
        }
    }

    prove missing.has(content) == said.missing.has(content)
    @unpack(content, missing.has(content), sealing, position)
  }

  if not listed.is_empty() {
    @add_event(said.item, :emptying(Emptying { sealing, opening: position }))
  }
}

fn Replay.unpack(edit self, content: Label, is_missing: Bool, sealing: Size, position: Size) {
  said = @statements[position]
  if @place(content) == :inside(said.item) {
    @give(content, if is_missing { :missing } else { :held(said.author) }, position)
  } else {
    // It has turned up elsewhere, and stays there. But an intact seal says that it never left.
    if not is_missing { @track(content).claimants[said.author] = position }
    if not is_seal_mismatch(@statements[sealing], said) {
      @add_finding(content, :sealed_inside, [sealing, @track(content).placed_by, position])
    }
  }
}

fn Replay.fill(edit self, said: Statement, position: Size) {
  proved require @statements.get(position) == said
  claim only_adds_moves(old @histories, @histories, @time(position))
  claim every item: Label {
    place_of(@histories, item)
      == if said.contents().has(item) {
        some(Place.inside(said.item))
      } else {
        place_of(old @histories, item)
      }
  }

  for done, content in said.contents() {
    invariant only_adds_moves(old @histories, @histories, @time(position))
    invariant every item: Label {
      place_of(@histories, item)
        == if said.contents()[..done].has(item) {
          some(Place.inside(said.item))
        } else {
          place_of(old @histories, item)
        }
    }

    @pack(content, said, position)
  }
}

fn Replay.pack(edit self, content: Str, said: Statement, position: Size) {
  proved require @statements.get(position) == said
  claim if said.act is :seal(_, _) { @has_checked_holder(position, content, old self) }

  _ = @check_holder(content, said.author, position)
  @move(content, :inside(said.item), position)
  @track(content).placed_by = position
  _ = @track(content).claimants.swap_remove(said.author)
}
