// Pairs each release with the receipt that confirms it.
import ./handlings { Handlings }
import ./statement { Statement }

// Two people's watches may disagree a little, and an item may wait overnight in a drop box.
const longest_overlap = 15m
const longest_gap = 24h

fn is_match(release: Statement, receipt: Statement) -> Bool {
  release.act == :release(receipt.author)
    and receipt.act == :receive(release.author)
    and release.author != receipt.author
    and release.item == receipt.item
    and -longest_overlap <= receipt.at - release.at <= longest_gap
    and (release.room == receipt.room or release.at < receipt.at)  // Changing rooms takes time.
}

pub spec fn are_two_sides(release: Statement, receipt: Statement) -> Bool {
  release.author != receipt.author
    and release.item == receipt.item
    and release.act is :release(to)
    and to == receipt.author
    and receipt.act is :receive(from)
    and from == release.author
    and release.at - receipt.at <= 15m
    and receipt.at - release.at <= 24h
    and if receipt.at <= release.at { release.room == receipt.room }
}

// A statement is its partner's partner, so none confirms two handovers.
pub spec fn are_pairs(statements: [Statement], pairs: [Size?]) -> Bool {
  pairs.size == statements.size and every i in 0..pairs.size {
    if pairs[i] is some(j) {
      j < pairs.size
        and pairs[j] == i
        and (are_two_sides(statements[i], statements[j])
          or are_two_sides(statements[j], statements[i]))
    }
  }
}

// For each statement, returns the position of the other side of its handover, if that's confirmed.
// The closest in time are paired first, so a forgotten statement doesn't shift the later pairs.
// An item's pairs depend on the statements that name it, or any container that it has been in.
pub fn partners(statements: [Statement]) -> List<Size?> {
  claim are_pairs(statements, result)

  index = Handlings(statements)
  var found = List<Size?>.filled(statements.size, none)
  for (release, receipt) in candidates(statements, index) {
    are_free = found[release] is none and found[receipt] is none
    if are_free
        and is_match(statements[release], statements[receipt])
        and not is_stale(statements, index, release, receipt) {
      found[release] = receipt
      found[receipt] = release
    }
  }

  found
}

// Whether an early receipt is from before the giver last got the item. A slow watch isn't taken to
// explain that, since the item may have come back and been sent again.
fn is_stale(statements: [Statement], index: Handlings, release: Size, receipt: Size) -> Bool {
  (giving, taking) = (statements[release], statements[receipt])
  if giving.at <= taking.at { return false }

  between = index.receipts_between(giving.item, taking.at, giving.at)

  // In the receipt's own second the giver may just be passing the item along, unless it has already
  // left the receiver.
  has_left = between.any(position => statements[position].act == :receive(taking.author))
  between.any(position => {
    said = statements[position]
    said.author == giving.author
      and (said.at, position) < (giving.at, release)
      and (said.at > taking.at or has_left)
  })
}

// ### Which statements may be paired

data Direction { item: Str, giver: Str, receiver: Str }

// A release or a receipt.
data Side { direction: Direction, at: Moment, room: Str, position: Size }

Direction is Ordered
Side is Ordered

fn direction_of(said: Statement) -> Direction? {
  match said.act {
    :release(to) => Direction { item: said.item, giver: said.author, receiver: to }
    :receive(from) => Direction { item: said.item, giver: from, receiver: said.author }
    else => none
  }
}

// Each release and receipt that are next to each other in time, among those of one item from one
// person to another. The closest come first.
fn candidates(statements: [Statement], index: Handlings) -> List<(Size, Size)> {
  var sides = List<Side>()
  for position, said in statements {
    direction = direction_of(said) else continue
    sides.push(Side { direction, at: said.at, room: said.room, position })
  }

  sides.sort()
  sides
    .chunks_by(side => side.direction)
    .flat_map(one_way => neighbors(statements, index, one_way))
    .sorted_by(((release, receipt)) => (statements[receipt].at - statements[release].at).abs())
}

// The sides that have the same direction, second and room, in the order of posting.
data Occasion { releases: List<Size> = [], receipts: List<Size> = [] }

fn occasion_of(statements: [Statement], sides: [Side]) -> Occasion {
  var occasion = Occasion {}
  for side in sides {
    if statements[side.position].act is :release(_) {
      occasion.releases.push(side.position)
    } else {
      occasion.receipts.push(side.position)
    }
  }

  occasion
}

// The sides have one direction. An item may make that trip again within a second, so there the
// giver's first release goes with the receiver's first receipt, and so on.
fn neighbors(statements: [Statement], index: Handlings, sides: [Side]) -> List<(Size, Size)> {
  occasions =
    sides.chunks_by(side => (side.at, side.room)).map(together => occasion_of(statements, together))
  var pairs = List<(Size, Size)>(), earlier = EarlierTrips {}
  for i, now in occasions {
    if earlier.last_release is some(release) and now.receipts.first() is some(receipt) {
      pairs.push((release, receipt))
    }

    // A slow watch puts a receipt before its release.
    if now.releases.first() is some(release)
        and occasions.get(i - 1)?.receipts.last() is some(receipt) {
      pairs.push((release, receipt))
    }

    is_first_taken = ends_earlier_trip(statements, index, earlier, occasions[i..])
    receipts = now.receipts[if is_first_taken { 1 } else { 0 }..]
    for trip, release in now.releases { pairs.push((release, receipts.get(trip) else break)) }

    earlier = EarlierTrips {
      last_release: now.releases.last(),
      is_last_unreceived: now.releases.size > receipts.size,
      receipts_owed: earlier.receipts_owed + now.releases.size - now.receipts.size,
    }
  }

  pairs
}

// ### An item that arrives, goes back and is sent again on one occasion

// What the occasions so far leave for the next one.
data EarlierTrips {
  last_release: Size? = none,        // of the latest occasion
  is_last_unreceived: Bool = false,  // whether that occasion had no receipt left for it
  receipts_owed: Int = 0,            // all their releases, less all their receipts
}

// Whether the first receipt of the first of these occasions is for the release before it, and not
// for that occasion's own first release. It takes both of these:
// - There's a sign that the earlier trip ends here. Either the count of receipts shows that, or the
//   item was still on its way and the receiver's own account begins with getting it.
// - The receipt matches the earlier release, and the giver got the item back to send it again.
fn ends_earlier_trip(
  statements: [Statement],
  index: Handlings,
  earlier: EarlierTrips,
  occasions: [Occasion],
) -> Bool {
  sent = earlier.last_release else return false
  arrived = occasions[0].receipts.first() else return false
  sent_again = occasions[0].releases.first() else return false

  has_sign = has_receipt_to_spare(earlier, occasions)
    or (earlier.is_last_unreceived
      and is_untouched_since(statements, index, sent, until: statements[arrived].at)
      and got_it_before_giving_it_up(statements, index, arrived))
  has_sign
    and is_match(statements[sent], statements[arrived])
    and got_it_back_before(statements, index, sent_again)
}

// Whether a receipt is owed, and this occasion or the next has one more than its own releases need.
fn has_receipt_to_spare(earlier: EarlierTrips, occasions: [Occasion]) -> Bool {
  earlier.receipts_owed > 0
    and occasions.first_items(2).any(it => it.receipts.size > it.releases.size)
}

// Whether nothing was done with an item between a release and a later second. In the release's own
// second, it has to be its author's last word, and each of the others' releases has to have
// arrived.
fn is_untouched_since(
  statements: [Statement],
  index: Handlings,
  release: Size,
  until: Moment,
) -> Bool {
  Statement { author, item, at, .. } = statements[release]
  if not index.between(item, at + 1s, until - 1s).is_empty() { return false }

  then = index.positions_at(item, at)
  given = then.count(it => statements[it].act is :release(_) and statements[it].author != author)
  got = then.count(it => statements[it].act is :receive(from) and from != author)
  given <= got and then.last_where(it => statements[it].author == author) == release
}

// Whether a receipt is its author's first word on the item in that second, and they go on to give
// it up. If they had just forgotten an earlier receipt, they'd begin by giving it up.
fn got_it_before_giving_it_up(statements: [Statement], index: Handlings, receipt: Size) -> Bool {
  Statement { author, item, at, .. } = statements[receipt]
  own = index.positions_at(item, at).filter(it => statements[it].author == author)
  own.first() == receipt and own.any(it => statements[it].act is not :receive(_))
}

// Whether a release's author had already received the item in that second, loose or in a container.
fn got_it_back_before(statements: [Statement], index: Handlings, release: Size) -> Bool {
  Statement { author, item, at, .. } = statements[release]
  index.receipts_between(item, at, at).any(it => statements[it].author == author and it < release)
}
