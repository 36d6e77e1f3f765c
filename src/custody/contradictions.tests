// Looks for confirmed custody that someone's statements contradict. This reads the statements as a
// lawyer would, and knows nothing of findings or doubts.
import ../label { Label }
import ./courts { name_of, minute }
import ./handovers { partners }
import ./replay { ledger_of }
import ./span { end_of_time, Span }
import ./statement { Statement }
import ./timeline { Period, timeline_of }

pub type Objection =
  | not_last_seen_there
  | not_last_to_take_it
  | released_by_holder
  | kept_by_another
  | sealed_elsewhere
  | not_sealed_there
  | no_handover
  | found_missing

pub data Contradiction { objection: Objection, item: Label, at: Moment, said: List<Statement> }

pub fn contradiction(said: [Statement]) -> Contradiction? {
  built = ledger_of(said)
  moments = Set.of(said.flat_map(one => [one.at, one.at + 30s]))
  for thing in 0..4 {
    item = name_of(thing)
    periods = timeline_of(built, item, Span { from: minute(0), until: end_of_time }).periods
    for i, period in periods {
      if period.status is not :confirmed { continue }
      if i > 0 and lacks_handover(said, periods[i - 1], period) {
        return Contradiction { objection: :no_handover, item, at: period.span.from, said }
      }

      for at in moments {
        if period.span.has(at) and objection_to(said, item, period, at) is some(objection) {
          return Contradiction { objection, item, at, said }
        }
      }
    }
  }

  none
}

fn objection_to(said: [Statement], item: Label, period: Period, at: Moment) -> Objection? {
  :held(holder) = period.spot.keeper else panic("a confirmed period has a holder")
  outer = period.containers.last() else item
  if not was_last_seen_in(said, outer, period.spot.room, at) { return :not_last_seen_there }
  if not was_last_to_take(said, outer, holder, at) { return :not_last_to_take_it }
  if has_released(said, [item] + period.containers, holder, at) { return :released_by_holder }
  if said.any(one => one.author != holder and has_kept_since(said, item, one, at)) {
    return :kept_by_another
  }

  if ([item] + period.containers).any(it => is_missed(said, it, at)) { return :found_missing }
  for sealing in said {
    if sealing.act is not :seal(_, _) or period.containers.has(sealing.item) { continue }
    is_intact = sealing.at <= at < max(undone_at(said, sealing), last_found_intact(said, sealing))
    if is_intact and encloses(said, sealing, item) { return :sealed_elsewhere }
  }

  container = try period.containers.first()
  repacked = latest(said, at, one => one.item == container and is_packing(one))
  if said.any(one => one.at == repacked and one.item == container and one.contents().has(item)) {
    none
  } else {
    :not_sealed_there
  }
}

fn latest(said: [Statement], at: Moment, is_wanted: fn(Statement) -> Bool) -> Moment {
  said.filter(one => one.at <= at and is_wanted(one)).map(one => one.at).max() else minute(0)
}

// ### Rooms and holders

fn takes(one: Statement, item: Label) -> Bool {
  one.item == item and one.act is :intake | :receive(_) | :seal(_, _) | :open
}

fn gives_up(one: Statement, item: Label) -> Bool {
  (one.item == item and one.act is :release(_)) or one.contents().has(item)
}

fn was_last_seen_in(said: [Statement], item: Label, room: Label, at: Moment) -> Bool {
  since = latest(said, at, one => one.item == item and not is_late_release(said, one))
  said.any(one => {
    since <= one.at <= at and one.room == room and (one.item == item or may_unpack(said, one, item))
  })
}

fn was_last_to_take(said: [Statement], item: Label, holder: Str, at: Moment) -> Bool {
  since = latest(said, at, one => {
    takes(one, item) or (gives_up(one, item) and not is_late_release(said, one))
  })

  said.any(one => {
    since <= one.at <= at
      and one.author == holder
      and (takes(one, item) or may_unpack(said, one, item))
  })
}

// Whether someone's last word on these items is that they released one. All of their statements go
// by one watch, so it's no excuse that the receipt was early.
fn has_released(said: [Statement], items: [Label], person: Str, at: Moment) -> Bool {
  released =
    latest(said, at, one => one.author == person and one.act is :release(_) and items.has(one.item))
  taken = latest(said, at, one => {
    one.author == person and items.any(item => takes(one, item) or may_unpack(said, one, item))
  })

  taken < released
}

// Whether this is a release whose receipt is dated earlier, as when two watches disagree.
fn is_late_release(said: [Statement], one: Statement) -> Bool {
  one.act is :release(_) and partners(said).any(partner => {
    partner is some(i) and said[i] == one and partners(said)[i] is some(j) and said[j].at < one.at
  })
}

// Whether someone who took the item still had it to use after `at`, with no word between the two of
// their giving it up or getting it back.
fn has_kept_since(said: [Statement], item: Label, taking: Statement, at: Moment) -> Bool {
  if not takes(taking, item) or taking.at > at { return false }
  person = taking.author
  said.any(use => {
    use.author == person
      and use.at > at
      and (gives_up(use, item) or (use.item == item and is_packing(use)))
      and not said.any(one => {
        taking.at <= one.at <= use.at
          and one != taking
          and one != use
          and passes_to_or_from(said, one, item, person)
      })
  })
}

fn passes_to_or_from(said: [Statement], one: Statement, item: Label, person: Text) -> Bool {
  if one.author != person { return one.item == item and one.act == :release(person) }
  takes(one, item) or gives_up(one, item) or may_unpack(said, one, item)
}

// Whether confirmed custody passes to someone else without both of them saying so.
fn lacks_handover(said: [Statement], before: Period, after: Period) -> Bool {
  :held(giver) = before.spot.keeper else return false
  :held(taker) = after.spot.keeper else return false
  if before.status is not :confirmed or giver == taker { return false }

  then = said.filter(one => one.at == after.span.from)
  agreed = then.filter(release => then.any(receipt => {
    release.item == receipt.item
      and release.act == :release(receipt.author)
      and receipt.act == :receive(release.author)
  }))

  not agreed.any(one => one.author == giver) or not agreed.any(one => one.act == :release(taker))
}

// ### Contents

fn is_packing(one: Statement) -> Bool { one.act is :seal(_, _) | :open }

fn may_unpack(said: [Statement], one: Statement, item: Label) -> Bool {
  is_packing(one) and not one.missing.has(item) and said.any(sealing => {
    sealing.item == one.item and sealing.at <= one.at and sealing.contents().has(item)
  })
}

// When someone first says that they opened the container, or sealed it again.
fn undone_at(said: [Statement], sealing: Statement) -> Moment {
  since = said.filter(one => one.item == sealing.item and is_packing(one) and one.at >= sealing.at)
  since.map(one => one.at).sorted().get(1) else end_of_time
}

fn last_found_intact(said: [Statement], sealing: Statement) -> Moment {
  :seal(number, _) = sealing.act else panic("it's a sealing")
  reused = undone_at(said.filter(one => one.act is :seal(other, _) and other == number), sealing)
  latest(said, reused - 1s, one => one.item == sealing.item and one.seal_found == :intact(number))
}

// Whether the sealing lists the item, or a container that had it sealed inside at the time.
fn encloses(said: [Statement], sealing: Statement, item: Label) -> Bool {
  sealing.contents().has(item) or said.any(inner => {
    inner.act is :seal(_, _)
      and sealing.contents().has(inner.item)
      and inner.at < sealing.at < undone_at(said, inner)
      and encloses(said, inner, item)
  })
}

// Whether this is between an item's sealing and an opening that finds it missing, or after that
// opening with no confirmed handover since.
fn is_missed(said: [Statement], item: Label, at: Moment) -> Bool {
  said.any(opening => {
    if not opening.missing.has(item) { return false }
    if opening.at <= at {
      return not partners(said).any(partner => {
        partner is some(i) and takes(said[i], item) and opening.at < said[i].at <= at
      })
    }

    sealings = said.filter(one => one.item == opening.item and one.act is :seal(_, _))
    sealed = latest(sealings, opening.at, _ => true)
    last = sealings.filter(one => one.at == sealed)
    sealed <= at and not last.is_empty() and last.all(one => one.contents().has(item))
  })
}
