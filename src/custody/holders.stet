// Joins a timeline's periods into the stretches for which one person held the item.
import ../label { Label }
import ./ledger { Ledger, Move, Turn }
import ./span { Span }
import ./timeline { Period }

pub data Stretch { holder: Text, span: Span, is_unbroken: Bool }

pub spec fn are_true_to(stretches: [Stretch], periods: [Period]) -> Bool {
  are_separate(stretches) and agree(stretches, periods) and hide_no_doubt(stretches, periods)
}

// None is empty or overlaps another, and two that meet have different holders.
spec fn are_separate(stretches: [Stretch]) -> Bool {
  every j, later in stretches {
    later.span.from < later.span.until and every i in 0..j {
      stretches[i].span.until < later.span.from
        or (stretches[i].span.until == later.span.from and stretches[i].holder != later.holder)
    }
  }
}

spec fn is_held_by(periods: [Period], holder: Str, at: Moment) -> Bool {
  any period in periods {
    period.span.has(at) and period.spot.keeper is :held(by) and by == holder
  }
}

spec fn is_confirmed_at(periods: [Period], at: Moment) -> Bool {
  any period in periods { period.span.has(at) and period.status is :confirmed }
}

spec fn agree(stretches: [Stretch], periods: [Period]) -> Bool {
  every holder: Text {
    every at: Moment {
      is_held_by(periods, holder, at)
        == any stretch in stretches { stretch.span.has(at) and stretch.holder == holder }
    }
  }
}

spec fn hide_no_doubt(stretches: [Stretch], periods: [Period]) -> Bool {
  every stretch in stretches {
    every at: Moment {
      if stretch.is_unbroken and stretch.span.has(at) { is_confirmed_at(periods, at) }
    }
  }
}

spec fn are_consecutive(periods: [Period]) -> Bool {
  (every period in periods { period.span.from < period.span.until })
    and every i in 1..periods.size { periods[i - 1].span.until == periods[i].span.from }
}

// It isn't enough that a stretch began properly, since only a confirmed period may ever be reported
// as unbroken custody.
pub fn stretches_of(ledger: Ledger, item: Label, periods: [Period]) -> List<Stretch> {
  require ledger.histories.has(item)
  proved require are_consecutive(periods)
  claim are_true_to(result, periods)

  joined(periods).map(stretch => Stretch {
    ..stretch,
    is_unbroken: stretch.is_unbroken
      and began_properly(ledger, item, stretch.holder, stretch.span.from),
  })
}

fn joined(periods: [Period]) -> List<Stretch> {
  proved require are_consecutive(periods)
  claim are_true_to(result, periods)

  var stretches = List<Stretch>()
  for done, period in periods {
    invariant are_true_to(stretches, periods[..done])
    invariant every stretch in stretches {
      done > 0 and stretch.span.until <= periods[done - 1].span.until
    }

    :held(holder) = period.spot.keeper else continue
    is_unbroken = period.status is :confirmed
    add_stretch(edit stretches, Stretch { holder, span: period.span, is_unbroken })
  }

  stretches
}

// Lengthens the last stretch instead, if the same person has held the item all along.
fn add_stretch(edit stretches: List<Stretch>, take next: Stretch) {
  if edit stretches.last() is some(last)
      and last.holder == next.holder
      and last.span.until == next.span.from {
    last.span.until = next.span.until
    last.is_unbroken = last.is_unbroken and next.is_unbroken
  } else {
    stretches.push(next)
  }
}

// Whether the holder's stretch that has this second began with an intake or a confirmed handover.
// That may be before the window, and periods don't show what happened within a second, such as that
// a box was received and then opened. So this goes back through the moves.
fn began_properly(ledger: Ledger, item: Label, holder: Str, second: Moment) -> Bool {
  var is_proper = false, turn: Turn = (second + 1s, 0)
  loop {
    // A stretch goes on if the item leaves and is back in the same second.
    move = move_while_held(ledger, item, holder, before: turn)
      else move_while_held(ledger, item, holder, before: (turn.0, 0))
      else return is_proper
    is_proper = move.is_proper
    turn = move.turn()
  }
}

// The latest move of the item or of a container around it, if `holder` had it just before a turn.
fn move_while_held(ledger: Ledger, item: Label, holder: Str, before: Turn) -> read Move? {
  from ledger

  var outer: read Move = try ledger.histories[item].last_before(before)
  var latest: read Move = outer
  while outer.place is :inside(container) {
    outer = ledger.histories[container].last_before(before)
      else panic("a container is taken in before it's sealed")
    if latest.turn() < outer.turn() { latest = outer }
  }

  if outer.place is :loose(spot) and spot.keeper == :held(holder) { latest } else { none }
}
