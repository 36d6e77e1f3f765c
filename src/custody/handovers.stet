// Pairs each release with the receipt that confirms it.
import ./statement { Statement }

// Two people's watches may disagree a little, and an item may wait overnight in a drop box.
const longest_overlap = 15m
const longest_gap = 24h

fn is_match(release: Statement, receipt: Statement) -> Bool {
  release.act == :release(receipt.author)
    and receipt.act == :receive(release.author)
    and release.author != receipt.author
    and release.item == receipt.item
    and -longest_overlap <= receipt.at - release.at <= longest_gap
    and (release.room == receipt.room or release.at < receipt.at)  // Changing rooms takes time.
}

pub spec fn are_two_sides(release: Statement, receipt: Statement) -> Bool {
  release.author != receipt.author
    and release.item == receipt.item
    and release.act is :release(to)
    and to == receipt.author
    and receipt.act is :receive(from)
    and from == release.author
    and release.at - receipt.at <= 15m
    and receipt.at - release.at <= 24h
    and if receipt.at <= release.at { release.room == receipt.room }
}

// A statement is its partner's partner, so none confirms two handovers.
pub spec fn are_pairs(statements: [Statement], pairs: [Size?]) -> Bool {
  pairs.size == statements.size and every i in 0..pairs.size {
    if pairs[i] is some(j) {
      j < pairs.size
        and pairs[j] == i
        and (are_two_sides(statements[i], statements[j])
          or are_two_sides(statements[j], statements[i]))
    }
  }
}

// For each statement, returns the position of the other side of its handover, if that's confirmed.
// The closest in time are paired first, so a forgotten statement doesn't shift the later pairs.
// An item's pairs depend on the statements that name it, or any container that it has been in.
pub fn partners(statements: [Statement]) -> List<Size?> {
  claim are_pairs(statements, result)

  index = index_of(statements)
  var found = List<Size?>.filled(statements.size, none)
  for (release, receipt) in candidates(statements, index) {
    are_free = found[release] is none and found[receipt] is none
    if are_free
        and is_match(statements[release], statements[receipt])
        and not is_stale(statements, index, release, receipt) {
      found[release] = receipt
      found[receipt] = release
    }
  }

  found
}

// A release or a receipt: its direction, time, room and position.
type Side = ((Str, Str, Str), Moment, Str, Size)

// Each release and receipt that are next to each other in time, among those of one item from one
// person to another. The closest come first.
fn candidates(statements: [Statement], index: Index) -> List<(Size, Size)> {
  var sides = List<Side>()
  for position, said in statements {
    if direction(said) is some(way) { sides.push((way, said.at, said.room, position)) }
  }

  sides.sort()
  sides
    .chunks_by(side => side.0)
    .flat_map(one_way => neighbors(statements, index, one_way))
    .sorted_by(((release, receipt)) => (statements[receipt].at - statements[release].at).abs())
}

// The sides have one direction. An item may make that trip again within a second, so there the
// giver's first release goes with the receiver's first receipt, and so on.
fn neighbors(statements: [Statement], index: Index, sides: [Side]) -> List<(Size, Size)> {
  occasions = sides
    .chunks_by(((_, at, room, _)) => (at, room))
    .map(together => occasion_of(statements, together))
  var pairs = List<(Size, Size)>(), unreceived = 0
  for i, now in occasions {
    before = occasions.get(i - 1)
    if before?.releases.last() is some(release) and now.receipts.first() is some(receipt) {
      pairs.push((release, receipt))
    }

    if now.releases.first() is some(release) and before?.receipts.last() is some(receipt) {
      pairs.push((release, receipt))
    }

    skipped = if unreceived > 0 and ends_earlier_trip(statements, index, occasions, i) {
      1
    } else {
      0
    }

    for trip, release in now.releases {
      pairs.push((release, now.receipts.get(skipped + trip) else break))
    }

    unreceived += now.releases.size - now.receipts.size
  }

  pairs
}

// The sides that have the same direction, second and room, in the order of posting.
data Occasion { releases: List<Size> = [], receipts: List<Size> = [] }

fn occasion_of(statements: [Statement], sides: [Side]) -> Occasion {
  var occasion = Occasion {}
  for (_, _, _, position) in sides {
    if statements[position].act is :release(_) {
      occasion.releases.push(position)
    } else {
      occasion.receipts.push(position)
    }
  }

  occasion
}

// Whether the item arrived, went back and was sent again, all on this occasion. That needs a
// receipt to spare for its last trip.
fn ends_earlier_trip(
  statements: [Statement],
  index: Index,
  occasions: [Occasion],
  i: Size,
) -> Bool {
  sent = occasions.get(i - 1)?.releases.last() else return false
  arrived = occasions[i].receipts.first() else return false
  sent_again = occasions[i].releases.first() else return false
  Statement { author, item, at, .. } = statements[sent_again]
  is_match(statements[sent], statements[arrived])
    and occasions[i..].first_items(2).any(it => it.receipts.size > it.releases.size)
    and receipts_between(statements, index, item, at, at)
      .any(position => statements[position].author == author and position < sent_again)
}

// The item, giver and receiver that one side of a handover names.
fn direction(said: Statement) -> (Str, Str, Str)? {
  match said.act {
    :release(to) => (said.item, said.author, to)
    :receive(from) => (said.item, from, said.author)
    else => none
  }
}

// Whether an early receipt is from before the giver last got the item. A slow watch isn't taken to
// explain that, since the item may have come back and been sent again.
fn is_stale(statements: [Statement], index: Index, release: Size, receipt: Size) -> Bool {
  (giving, taking) = (statements[release], statements[receipt])
  if giving.at <= taking.at { return false }

  between = receipts_between(statements, index, giving.item, taking.at, giving.at)

  // In the receipt's own second the giver may just be passing the item along, unless it has already
  // left the receiver.
  has_left = between.any(position => statements[position].act == :receive(taking.author))
  between.any(position => {
    said = statements[position]
    said.author == giving.author
      and (said.at, position) < (giving.at, release)
      and (said.at > taking.at or has_left)
  })
}

// The position of each receipt, and of each sealing for every item that it lists, by item and time.
type Index = List<(Str, Moment, Size)>

fn index_of(statements: [Statement]) -> Index {
  var index: Index = []
  for position, said in statements {
    if said.act is :receive(_) { index.push((said.item, said.at, position)) }
    for content in said.contents() { index.push((content, said.at, position)) }
  }

  index.sort()
  index
}

// The receipts from `first` through `last` of an item, and of any container that it went into then.
fn receipts_between(
  statements: [Statement],
  index: Index,
  item: Str,
  first: Moment,
  last: Moment,
) -> List<Size> {
  var receipts = List<Size>(), seen = Set<Text>(), unread: List<Text> = [item]
  while unread.pop() is some(next) {
    if seen.has(next) { continue }
    seen.add(next)

    start = index.partition_point(((name, at, _)) => (name, at) < (next[..], first))
    for (name, at, position) in index[start..] {
      if name != next or at > last { break }
      said = statements[position]
      if said.act is :receive(_) { receipts.push(position) } else { unread.push(said.item) }
    }
  }

  receipts
}
