// Joins a timeline's periods into the stretches for which one person held the item.
import ../label { Label }
import ./ledger { Ledger, Move, Turn }
import ./span { Span }
import ./timeline { Period }

pub data Stretch { holder: Text, span: Span, is_unbroken: Bool }

// It isn't enough that a stretch began properly, since only a confirmed period may ever be reported
// as unbroken custody.
pub fn stretches_of(ledger: Ledger, item: Label, periods: [Period]) -> List<Stretch> {
  require ledger.histories.has(item)

  joined(periods).map(stretch => Stretch {
    ..stretch,
    is_unbroken: stretch.is_unbroken
      and began_properly(ledger, item, stretch.holder, stretch.span.from),
  })
}

fn joined(periods: [Period]) -> List<Stretch> {
  var stretches = List<Stretch>()
  for period in periods {
    :held(holder) = period.spot.keeper else continue
    is_unbroken = period.status is :confirmed
    add_stretch(edit stretches, Stretch { holder, span: period.span, is_unbroken })
  }

  stretches
}

// Lengthens the last stretch instead, if the same person has held the item all along.
fn add_stretch(edit stretches: List<Stretch>, take next: Stretch) {
  if edit stretches.last() is some(last)
      and last.holder == next.holder
      and last.span.until == next.span.from {
    last.span.until = next.span.until
    last.is_unbroken = last.is_unbroken and next.is_unbroken
  } else {
    stretches.push(next)
  }
}

// Whether the holder's stretch that has this second began with an intake or a confirmed handover.
// That may be before the window, and periods don't show what happened within a second, such as that
// a box was received and then opened. So this goes back through the moves.
fn began_properly(ledger: Ledger, item: Label, holder: Str, second: Moment) -> Bool {
  var is_proper = false, turn: Turn = (second + 1s, 0)
  loop {
    // A stretch goes on if the item leaves and is back in the same second.
    move = move_while_held(ledger, item, holder, before: turn)
      else move_while_held(ledger, item, holder, before: (turn.0, 0))
      else return is_proper
    is_proper = move.is_proper
    turn = move.turn()
  }
}

// The latest move of the item or of a container around it, if `holder` had it just before a turn.
fn move_while_held(ledger: Ledger, item: Label, holder: Str, before: Turn) -> read Move? {
  from ledger

  var outer: read Move = try ledger.histories[item].last_before(before)
  var latest: read Move = outer
  while outer.place is :inside(container) {
    outer = ledger.histories[container].last_before(before)
      else panic("a container is taken in before it's sealed")
    if latest.turn() < outer.turn() { latest = outer }
  }

  if outer.place is :loose(spot) and spot.keeper == :held(holder) { latest } else { none }
}
