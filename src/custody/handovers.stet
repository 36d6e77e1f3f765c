// Pairs each release with the receipt that confirms it.
import ./handlings { Handlings }
import ./statement { Statement }

// Two people's watches may disagree a little, and an item may wait overnight in a drop box.
const longest_overlap = 15m
const longest_gap = 24h

fn is_match(release: Statement, receipt: Statement) -> Bool {
  release.act == :release(receipt.author)
    and receipt.act == :receive(release.author)
    and release.author != receipt.author
    and release.item == receipt.item
    and -longest_overlap <= receipt.at - release.at <= longest_gap
    and (release.room == receipt.room or release.at < receipt.at)  // Changing rooms takes time.
}

pub spec fn are_two_sides(release: Statement, receipt: Statement) -> Bool {
  release.author != receipt.author
    and release.item == receipt.item
    and release.act is :release(to)
    and to == receipt.author
    and receipt.act is :receive(from)
    and from == release.author
    and release.at - receipt.at <= 15m
    and receipt.at - release.at <= 24h
    and if receipt.at <= release.at { release.room == receipt.room }
}

// A statement is its partner's partner, so none confirms two handovers.
pub spec fn are_pairs(statements: [Statement], pairs: [Size?]) -> Bool {
  pairs.size == statements.size and every i in 0..pairs.size {
    if pairs[i] is some(j) {
      j < pairs.size
        and pairs[j] == i
        and (are_two_sides(statements[i], statements[j])
          or are_two_sides(statements[j], statements[i]))
    }
  }
}

// For each statement, returns the position of the other side of its handover, if that's confirmed.
// The closest in time are paired first, so a forgotten statement doesn't shift the later pairs.
// An item's pairs depend on the statements that name it, or any container that it has been in.
pub fn partners(statements: [Statement]) -> List<Size?> {
  claim are_pairs(statements, result)

  index = Handlings(statements)
  var found = List<Size?>.filled(statements.size, none)
  for (release, receipt) in candidates(statements, index) {
    are_free = found[release] is none and found[receipt] is none
    if are_free
        and is_match(statements[release], statements[receipt])
        and not is_stale(statements, index, release, receipt) {
      found[release] = receipt
      found[receipt] = release
    }
  }

  found
}

data Direction { item: Str, giver: Str, receiver: Str }

// A release or a receipt.
data Side { direction: Direction, at: Moment, room: Str, position: Size }

Direction is Ordered
Side is Ordered

fn direction_of(said: Statement) -> Direction? {
  match said.act {
    :release(to) => Direction { item: said.item, giver: said.author, receiver: to }
    :receive(from) => Direction { item: said.item, giver: from, receiver: said.author }
    else => none
  }
}

// Each release and receipt that are next to each other in time, among those of one item from one
// person to another. The closest come first.
fn candidates(statements: [Statement], index: Handlings) -> List<(Size, Size)> {
  var sides = List<Side>()
  for position, said in statements {
    direction = direction_of(said) else continue
    sides.push(Side { direction, at: said.at, room: said.room, position })
  }

  sides.sort()
  sides
    .chunks_by(side => side.direction)
    .flat_map(one_way => neighbors(statements, index, one_way))
    .sorted_by(((release, receipt)) => (statements[receipt].at - statements[release].at).abs())
}

// The sides have one direction. An item may make that trip again within a second, so there the
// giver's first release goes with the receiver's first receipt, and so on.
fn neighbors(statements: [Statement], index: Handlings, sides: [Side]) -> List<(Size, Size)> {
  occasions =
    sides.chunks_by(side => (side.at, side.room)).map(together => occasion_of(statements, together))
  var pairs = List<(Size, Size)>(), unreceived = 0, is_one_left = false
  for i, now in occasions {
    before = occasions.get(i - 1)
    if before?.releases.last() is some(release) and now.receipts.first() is some(receipt) {
      pairs.push((release, receipt))
    }

    if now.releases.first() is some(release) and before?.receipts.last() is some(receipt) {
      pairs.push((release, receipt))
    }

    // The first receipt may end an earlier trip instead. That shows in a receipt to spare for the
    // last trip, or in the receiver's own account.
    has_spare = unreceived > 0
      and occasions[i..].first_items(2).any(it => it.receipts.size > it.releases.size)
    ends_earlier_trip = before?.releases.last() is some(sent)
      and (has_spare or (is_one_left and arrives_and_leaves(statements, index, sent, now)))
      and is_sent_again(statements, index, sent, now)
    skipped = if ends_earlier_trip { 1 } else { 0 }
    for trip, release in now.releases {
      pairs.push((release, now.receipts.get(skipped + trip) else break))
    }

    unreceived += now.releases.size - now.receipts.size
    is_one_left = skipped + now.releases.size > now.receipts.size
  }

  pairs
}

// The sides that have the same direction, second and room, in the order of posting.
data Occasion { releases: List<Size> = [], receipts: List<Size> = [] }

fn occasion_of(statements: [Statement], sides: [Side]) -> Occasion {
  var occasion = Occasion {}
  for side in sides {
    if statements[side.position].act is :release(_) {
      occasion.releases.push(side.position)
    } else {
      occasion.receipts.push(side.position)
    }
  }

  occasion
}

// Whether the item may have arrived on this occasion, and its giver got it back before they
// released it again.
fn is_sent_again(statements: [Statement], index: Handlings, sent: Size, now: Occasion) -> Bool {
  arrived = now.receipts.first() else return false
  sent_again = now.releases.first() else return false
  Statement { author, item, at, .. } = statements[sent_again]
  is_match(statements[sent], statements[arrived])
    and index.receipts_between(item, at, at)
      .any(position => statements[position].author == author and position < sent_again)
}

// Whether the item was still on its way, and its receiver says that they got it on this occasion
// before they gave it up. If they had just forgotten a receipt, they'd begin by giving it up.
fn arrives_and_leaves(
  statements: [Statement],
  index: Handlings,
  sent: Size,
  now: Occasion,
) -> Bool {
  arrived = now.receipts.first() else return false
  Statement { author, item, at, .. } = statements[arrived]
  if now.releases.is_empty() or not is_last_word(statements, index, sent, at) { return false }

  own = index.positions_at(item, at).filter(it => statements[it].author == author)
  own.first() == arrived and own.any(position => statements[position].act is not :receive(_))
}

// Whether nothing was done with an item between a release and a later second. In the release's own
// second, it has to be its author's last word, and each of the others has to have arrived.
fn is_last_word(statements: [Statement], index: Handlings, release: Size, later: Moment) -> Bool {
  Statement { author, item, at, .. } = statements[release]
  if not index.between(item, at + 1s, later - 1s).is_empty() { return false }

  then = index.positions_at(item, at)
  given = then.count(it => statements[it].act is :release(_) and statements[it].author != author)
  got = then.count(it => statements[it].act is :receive(from) and from != author)
  given <= got and then.last_where(it => statements[it].author == author) == release
}

// Whether an early receipt is from before the giver last got the item. A slow watch isn't taken to
// explain that, since the item may have come back and been sent again.
fn is_stale(statements: [Statement], index: Handlings, release: Size, receipt: Size) -> Bool {
  (giving, taking) = (statements[release], statements[receipt])
  if giving.at <= taking.at { return false }

  between = index.receipts_between(giving.item, taking.at, giving.at)

  // In the receipt's own second the giver may just be passing the item along, unless it has already
  // left the receiver.
  has_left = between.any(position => statements[position].act == :receive(taking.author))
  between.any(position => {
    said = statements[position]
    said.author == giving.author
      and (said.at, position) < (giving.at, release)
      and (said.at > taking.at or has_left)
  })
}
