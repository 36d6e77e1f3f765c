// What one statement does to the place of each item. This is the rule that the replay is proved to
// follow, and none of it runs.
import ../label { Label }
import ./ledger { History, Keeper, Move, Place, Spot }
import ./statement { Statement }

pub type Histories = Map<Label, History>

pub spec fn moves_of(histories: Histories, item: Str) -> [Move] {
  if histories.get(item) is some(history) { history.moves } else { [] }
}

pub spec fn place_of(histories: Histories, item: Str) -> Place? {
  moves_of(histories, item).last()?.place
}

// A release that nobody confirms leaves a sealed-up item where it is. This has each such item that
// its own holder released, and who that was.
pub type SealedReleases = Map<Label, Text>

// Whether someone holds an item, loose or at any depth, and hasn't released it.
pub spec fn is_held_by(
  histories: Histories,
  sealed_releases: SealedReleases,
  item: Str,
  holder: Text,
) -> Bool {
  any depth: Depth {
    is_held_at(histories, sealed_releases, item, holder, depth.boxes)
  }
}

spec data Depth { boxes: Int }

spec fn is_held_at(
  histories: Histories,
  sealed_releases: SealedReleases,
  item: Str,
  holder: Text,
  depth: Int,
) -> Bool {
  place = place_of(histories, item) else return false
  match place {
    :loose(spot) => depth == 0 and spot.keeper == :held(holder)
    :inside(container) => depth > 0
      and sealed_releases.get(item) != holder
      and is_held_at(histories, sealed_releases, container, holder, depth - 1)
  }
}

// Only a sealing puts an item in a container. It stays there, whatever is said of the container,
// until that's opened or sealed again, or a statement handles the item by name.
pub spec fn is_placed_by(said: Statement, item: Label, before: Place?, after: Place?) -> Bool {
  in_hand = Place.loose(Spot { room: said.room, keeper: :held(said.author) })
  match said.act {
    :intake | :receive(_) => after == if item == said.item { some(in_hand) } else { before }
    :release(to) if item == said.item => {
      had_it = before is some(:loose(spot)) and spot.keeper == :held(said.author)
      after == :loose(Spot { room: said.room, keeper: :released(said.author, to) })
        or (after == before and not had_it)
    }
    :release(_) => after == before
    :seal(_, contents) if contents.has(item) => after == :inside(said.item)
    :seal(_, _) | :open => after
      == if item == said.item { some(in_hand) } else { after_emptying(said, item, before) }
    :sight => match before {
      some(:loose(spot)) if spot.keeper is not :held(_) => {
        after == before or after == :loose(Spot { ..spot, room: said.room })
      }
      some(:loose(spot)) if item == said.item and spot.keeper == :held(said.author) =>
        after == in_hand
      else => after == before
    }
  }
}

// Whoever empties a container has all that was directly in it, but for what they say is missing.
pub spec fn after_emptying(said: Statement, item: Label, before: Place?) -> Place? {
  if before != :inside(said.item) { return before }

  keeper: Keeper = if said.missing.has(item) { :missing } else { :held(said.author) }
  :loose(Spot { room: said.room, keeper })
}

// No move is taken back, and each new one is dated `at`.
pub spec fn only_adds_moves(before: Histories, after: Histories, at: Moment) -> Bool {
  every item: Label {
    moves_of(before, item).is_prefix_of(moves_of(after, item))
      and every i in moves_of(before, item).size..moves_of(after, item).size {
        moves_of(after, item)[i].at == at
      }
  }
}
