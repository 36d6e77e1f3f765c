// Reads from the ledger where one item was, and how well each period is accounted for.
import ../label { Label }
import ./ledger { Doubt, History, Ledger, Spot }
import ./span { Span }

pub type Status =
  | confirmed    // someone holds it, and nothing puts that in doubt
  | unconfirmed  // someone says that they hold it, but a handover lacks its other side
  | disputed     // statements about it contradict each other
  | unaccounted  // it was released, and nobody says that they have it

// `containers` are those around the item, innermost first, and `spot` is where the outermost is.
pub data Period { span: Span, containers: List<Label>, spot: Spot, status: Status }

// `findings` are those of the ledger's that affect any of the periods.
pub data Timeline { periods: List<Period> = [], findings: Set<Size> = Set() }

pub fn Timeline.is_unbroken(self) -> Bool {
  not @periods.is_empty() and @periods.all(period => period.status is :confirmed)
}

// The periods fill exactly this time, with no gap and no overlap.
spec fn are_end_to_end(periods: [Period], from: Moment, until: Moment) -> Bool {
  if periods.size == 0 { return from == until }
  periods[0].span.from == from
    and periods[periods.size - 1].span.until == until
    and (every period in periods { period.span.from < period.span.until })
    and (every i in 1..periods.size { periods[i - 1].span.until == periods[i].span.from })
}

// A period is unaccounted just when nobody holds the item. It's confirmed only if no doubt about
// the item, or about any container around it, touches any moment of it.
spec fn is_honest(ledger: Ledger, item: Str, period: Period) -> Bool {
  (period.status is :unaccounted) == (period.spot.keeper is :released(_, _))
    and if period.status is :confirmed {
      is_clear(ledger, item, period.span)
        and every container in period.containers { is_clear(ledger, container, period.span) }
    }
}

spec fn is_clear(ledger: Ledger, item: Str, span: Span) -> Bool {
  every doubt in ledger.doubts.about(item) { are_apart(doubt.span, span) }
}

spec fn are_apart(a: Span, b: Span) -> Bool {
  a.until <= b.from or b.until <= a.from or a.until <= a.from
}

// At this moment the item is in the first container, that's in the next, and the last is at `spot`.
pub spec fn is_located(
  ledger: Ledger,
  item: Str,
  at: Moment,
  containers: [Label],
  spot: Spot,
) -> Bool {
  is_nested(ledger, item, at, containers)
    and ledger.place_at(containers.last() else item, at) == :loose(spot)
}

spec fn is_nested(ledger: Ledger, item: Str, at: Moment, containers: [Label]) -> Bool {
  every i in 0..containers.size {
    ledger.place_at(if i == 0 { item } else { containers[i - 1] }, at) == :inside(containers[i])
  }
}

// Covers the part of `window` since the item's intake.
pub fn timeline_of(ledger: Ledger, item: Str, window: Span) -> Timeline {
  require ledger.histories.has(item)
  spec start = max(window.from, ledger.histories[item].moves[0].at)
  claim are_end_to_end(result.periods, start, max(start, window.until))
  claim every period in result.periods { is_honest(ledger, item, period) }
  claim every period in result.periods {
    every at: Moment {
      if period.span.has(at) { is_located(ledger, item, at, period.containers, period.spot) }
    }
  }

  var timeline = Timeline {}, from = max(window.from, history_of(ledger, item).moves[0].at)
  while from < window.until {
    invariant start <= from <= max(start, window.until)
    invariant are_end_to_end(timeline.periods, start, from)

    stay = first_stay(ledger, item, Span { from, until: window.until })
    period = first_period(stay)
    for doubt in stay.doubts {
      if doubt.span.has(from) { timeline.findings.add(doubt.finding) }
    }

    from = period.span.until
    add_period(edit timeline.periods, period)
  }

  timeline
}

// An item that's in a box is reported just where the box is, and with the same holder.
pub proof fn contents_follow_their_box(
  ledger: Ledger,
  item: Label,
  inner: Period,
  box: Label,
  outer: Period,
  at: Moment,
) {
  require ledger.place_at(item, at) == :inside(box)
  require is_located(ledger, item, at, inner.containers, inner.spot)
  require is_located(ledger, box, at, outer.containers, outer.spot)
  claim inner.spot == outer.spot and inner.containers == [box] + outer.containers

  prove every i in 0..min(inner.containers.size - 1, outer.containers.size) {
    inner.containers[i + 1] == outer.containers[i]
  }
}

fn history_of(ledger: Ledger, item: Str) -> read History {
  from ledger

  ledger.histories.get(item) else panic("the ledger has the item's statements")
}

// A time in which neither an item nor its containers move, and the doubts about any of them in it.
data Stay { span: Span, containers: List<Label>, spot: Spot, doubts: List<Doubt> }

spec fn has_doubts_of(doubts: [Doubt], ledger: Ledger, item: Str, span: Span) -> Bool {
  every doubt in ledger.doubts.about(item) { are_apart(doubt.span, span) or doubts.has(doubt) }
}

fn first_stay(ledger: Ledger, item: Str, window: Span) -> Stay {
  require window.from < window.until
  claim window.from == result.span.from and window.from < result.span.until <= window.until
  claim has_doubts_of(result.doubts, ledger, item, result.span)
  claim every container in result.containers {
    has_doubts_of(result.doubts, ledger, container, result.span)
  }

  claim every at: Moment {
    if result.span.has(at) { is_located(ledger, item, at, result.containers, result.spot) }
  }

  var span = window, containers = List<Label>(), doubts = List<Doubt>()
  loop {
    invariant window.from == span.from and window.from < span.until <= window.until
    invariant containers.is_empty() or has_doubts_of(doubts, ledger, item, span)
    invariant every i in 0..containers.size - 1 {
      has_doubts_of(doubts, ledger, containers[i], span)
    }

    invariant every at: Moment {
      if span.has(at) { is_nested(ledger, item, at, containers) }
    }

    outer = containers.last() else item
    history = history_of(ledger, outer)
    next = history.moves.partition_point(move => move.at <= span.from)
    if history.moves.get(next) is some(move) { span.until = min(span.until, move.at) }
    doubts += ledger.doubts.about(outer).filter(doubt => doubt.span.overlaps(span))
    match history.moves[next - 1].place {
      :inside(container) => containers.push(container)
      :loose(spot) => return Stay { span, containers, spot, doubts }
    }
  }
}

// The start of a stay, up to where one of its doubts begins or ends.
fn first_period(stay: Stay) -> Period {
  require stay.span.from < stay.span.until
  claim stay.span.from == result.span.from and stay.span.from < result.span.until <= stay.span.until
  claim if result.status is :confirmed {
    every doubt in stay.doubts { are_apart(doubt.span, result.span) }
  }

  var span = stay.span
  for doubt in stay.doubts {
    if doubt.span.from > span.from { span.until = min(span.until, doubt.span.from) }
    if doubt.span.until > span.from { span.until = min(span.until, doubt.span.until) }
  }

  Period { span, containers: stay.containers, spot: stay.spot, status: status_at(stay, span.from) }
}

// A dispute doesn't account for a released item, so it takes nothing off the unaccounted time.
fn status_at(stay: Stay, at: Moment) -> Status {
  if stay.spot.keeper is :released(_, _) { return :unaccounted }
  if stay.doubts.any(doubt => doubt.is_dispute and doubt.span.has(at)) { return :disputed }
  if stay.doubts.any(doubt => doubt.span.has(at)) { :unconfirmed } else { :confirmed }
}

// Lengthens the last period instead, if nothing has changed.
fn add_period(edit periods: List<Period>, take period: Period) {
  if periods.last() is some(last) and last == Period { ..period, span: last.span } {
    periods[periods.size - 1].span.until = period.span.until
  } else {
    periods.push(period)
  }
}
