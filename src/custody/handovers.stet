// Pairs each release with the receipt that confirms it.
import ./statement { Statement }

// Two people's watches may disagree a little, and an item may wait overnight in a drop box.
const longest_overlap = 15m
const longest_gap = 24h

fn is_match(release: Statement, receipt: Statement) -> Bool {
  release.act == :release(receipt.author)
    and receipt.act == :receive(release.author)
    and release.author != receipt.author
    and release.item == receipt.item
    and -longest_overlap <= receipt.at - release.at <= longest_gap
    and (release.room == receipt.room or release.at < receipt.at)  // Changing rooms takes time.
}

pub spec fn are_two_sides(release: Statement, receipt: Statement) -> Bool {
  release.author != receipt.author
    and release.item == receipt.item
    and release.act is :release(to)
    and to == receipt.author
    and receipt.act is :receive(from)
    and from == release.author
    and release.at - receipt.at <= 15m
    and receipt.at - release.at <= 24h
    and if receipt.at <= release.at { release.room == receipt.room }
}

// A statement is its partner's partner, so none confirms two handovers.
pub spec fn are_pairs(statements: [Statement], pairs: [Size?]) -> Bool {
  pairs.size == statements.size and every i in 0..pairs.size {
    if pairs[i] is some(j) {
      j < pairs.size
        and pairs[j] == i
        and (are_two_sides(statements[i], statements[j])
          or are_two_sides(statements[j], statements[i]))
    }
  }
}

// For each statement, returns the position of the other side of its handover, if that's confirmed.
// The closest in time are paired first, so a forgotten statement doesn't shift the later pairs.
// An item's pairs depend on the statements that name it, or any container that it has been in.
pub fn partners(statements: [Statement]) -> List<Size?> {
  claim are_pairs(statements, result)

  index = index_of(statements)
  var found = List<Size?>.filled(statements.size, none)
  for (release, receipt) in candidates(statements) {
    are_free = found[release] is none and found[receipt] is none
    if are_free
        and is_match(statements[release], statements[receipt])
        and not is_stale(statements, index, release, receipt) {
      found[release] = receipt
      found[receipt] = release
    }
  }

  found
}

// Each release and receipt that are next to each other in time, among those of one item from one
// person to another. The closest come first.
fn candidates(statements: [Statement]) -> List<(Size, Size)> {
  var sides = List<((Str, Str, Str), Moment, Str, Size)>()
  for position, said in statements {
    if direction(said) is some(way) { sides.push((way, said.at, said.room, position)) }
  }

  sides.sort()
  var pairs = List<(Size, Size)>()
  for i in 1..sides.size {
    ((way, _, _, earlier), (next_way, _, _, later)) = (sides[i - 1], sides[i])
    if way != next_way { continue }
    match (statements[earlier].act, statements[later].act) {
      (:release(_), :receive(_)) => pairs.push((earlier, later))
      (:receive(_), :release(_)) => pairs.push((later, earlier))
      else => {}
    }
  }

  pairs.sorted_by(((release, receipt)) => (statements[receipt].at - statements[release].at).abs())
}

// The item, giver and receiver that one side of a handover names.
fn direction(said: Statement) -> (Str, Str, Str)? {
  match said.act {
    :release(to) => (said.item, said.author, to)
    :receive(from) => (said.item, from, said.author)
    else => none
  }
}

// Whether an early receipt is from before the giver last got the item. A slow watch isn't taken to
// explain that, since the item may have come back and been sent again.
fn is_stale(statements: [Statement], index: Index, release: Size, receipt: Size) -> Bool {
  (giving, taking) = (statements[release], statements[receipt])
  if giving.at <= taking.at { return false }

  between = receipts_between(statements, index, giving.item, taking.at, giving.at)

  // In the receipt's own second the giver may just be passing the item along, unless it has already
  // left the receiver.
  has_left = between.any(position => statements[position].act == :receive(taking.author))
  between.any(position => {
    said = statements[position]
    said.author == giving.author
      and (said.at, position) < (giving.at, release)
      and (said.at > taking.at or has_left)
  })
}

// The position of each receipt, and of each sealing for every item that it lists, by item and time.
type Index = List<(Str, Moment, Size)>

fn index_of(statements: [Statement]) -> Index {
  var index: Index = []
  for position, said in statements {
    if said.act is :receive(_) { index.push((said.item, said.at, position)) }
    for content in said.contents() { index.push((content, said.at, position)) }
  }

  index.sort()
  index
}

// The receipts from `first` through `last` of an item, and of any container that it went into then.
fn receipts_between(
  statements: [Statement],
  index: Index,
  item: Str,
  first: Moment,
  last: Moment,
) -> List<Size> {
  var receipts = List<Size>(), seen = Set<Text>(), unread: List<Text> = [item]
  while unread.pop() is some(next) {
    if seen.has(next) { continue }
    seen.add(next)

    start = index.partition_point(((name, at, _)) => (name, at) < (next[..], first))
    for (name, at, position) in index[start..] {
      if name != next or at > last { break }
      said = statements[position]
      if said.act is :receive(_) { receipts.push(position) } else { unread.push(said.item) }
    }
  }

  receipts
}
