// Reads from the ledger where one item was, and how well each period is accounted for.
import ../label { Label }
import ./ledger { has_doubt_at, History, Ledger, Spot }
import ./span { Span }
import ./times { spans_have, SpansByItem, Times }

part comparing

pub type Status =
  | confirmed    // someone holds it, and nothing puts that in doubt
  | unconfirmed  // someone says that they hold it, but a handover lacks its other side
  | disputed     // statements about it contradict each other
  | unaccounted  // it was released or found missing, and nobody says that they have it
  | corrected    // the standing record confirms it, but the original doesn't confirm the same

// `containers` are those around the item, innermost first, and `spot` is where the outermost is.
pub data Period { span: Span, containers: List<Label>, spot: Spot, status: Status }

pub data Timeline { periods: List<Period> = [] }

pub fn Timeline.is_unbroken(self) -> Bool {
  not @periods.is_empty() and @periods.all(period => period.status is :confirmed)
}

// Those of the ledger's findings that affect any of this item's periods.
pub fn Timeline.findings(self, ledger: Ledger, item: Label) -> Set<Size> {
  claim every period in @periods {
    every at: Moment {
      if period.span.has(at) { ledger.doubts.are_all_in(result, item, at) }
    }
  }

  var spans: SpansByItem = Map()
  add_spans(edit spans, item, @periods)
  ledger.doubts.findings_during(Times(spans))
}

// Adds each period to the time of the item, and of the containers that it was then in.
pub fn add_spans(edit spans: SpansByItem, item: Label, periods: [Period]) {
  claim every period in periods { spans.get(item) is some(own) and own.has(period.span) }

  for period in periods {
    spans.get_or_insert(item, []).push(period.span)
    for container in period.containers { spans.get_or_insert(container, []).push(period.span) }
  }
}

// The periods fill exactly this time, with no gap and no overlap.
pub spec fn are_end_to_end(periods: [Period], from: Moment, until: Moment) -> Bool {
  if periods.size == 0 { return from == until }
  periods[0].span.from == from
    and periods[periods.size - 1].span.until == until
    and (every period in periods { period.span.from < period.span.until })
    and (every i in 1..periods.size { periods[i - 1].span.until == periods[i].span.from })
}

// A period is unaccounted just when nobody holds the item. It's confirmed only if no doubt about
// the item, or about any container around it, touches any moment of it.
spec fn is_honest(ledger: Ledger, item: Str, period: Period) -> Bool {
  (period.status is :unaccounted) == (period.spot.keeper is not :held(_))
    and if period.status is :confirmed {
      is_clear(ledger, item, period.span)
        and every container in period.containers { is_clear(ledger, container, period.span) }
    }
}

spec fn is_clear(ledger: Ledger, item: Str, span: Span) -> Bool {
  every doubt in ledger.doubts.about(item) { are_apart(doubt.span, span) }
}

spec fn are_apart(a: Span, b: Span) -> Bool {
  a.until <= b.from or b.until <= a.from or a.until <= a.from
}

// At this moment the item is in the first container, that's in the next, and the last is at `spot`.
pub spec fn is_located(
  ledger: Ledger,
  item: Str,
  at: Moment,
  containers: [Label],
  spot: Spot,
) -> Bool {
  is_nested(ledger, item, at, containers)
    and ledger.place_at(containers.last() else item, at) == :loose(spot)
}

spec fn is_nested(ledger: Ledger, item: Str, at: Moment, containers: [Label]) -> Bool {
  every i in 0..containers.size {
    ledger.place_at(if i == 0 { item } else { containers[i - 1] }, at) == :inside(containers[i])
  }
}

// Whether a doubt about the item, or about one of these containers, is in force at this moment.
pub spec fn is_doubted(
  ledger: Ledger,
  item: Str,
  containers: [Label],
  at: Moment,
  only_disputes: Bool,
) -> Bool {
  opaque
  has_doubt_at(ledger.doubts.about(item), at, only_disputes) or any container in containers {
    has_doubt_at(ledger.doubts.about(container), at, only_disputes)
  }
}

// What a period says of each of its moments depends on the ledger alone, and not on the window.
pub spec fn is_true_at(ledger: Ledger, item: Str, period: Period, at: Moment) -> Bool {
  is_located(ledger, item, at, period.containers, period.spot)
    and period.status == due_status(
      period.spot,
      is_doubted(ledger, item, period.containers, at, true),
      is_doubted(ledger, item, period.containers, at, false),
    )
}

spec fn due_status(spot: Spot, is_disputed: Bool, is_in_doubt: Bool) -> Status {
  if spot.keeper is not :held(_) { return :unaccounted }
  if is_disputed { :disputed } else if is_in_doubt { :unconfirmed } else { :confirmed }
}

// The part of a window since the item's intake, which may be empty.
pub spec fn time_at_court(ledger: Ledger, item: Str, window: Span) -> Span {
  intake = ledger.histories.get(item)?.moves.first()?.at else window.until
  from = max(window.from, intake)
  Span { from, until: max(from, window.until) }
}

// Covers the part of `window` since the item's intake.
pub fn timeline_of(ledger: Ledger, item: Str, window: Span) -> Timeline {
  require ledger.histories.has(item)
  spec covered = time_at_court(ledger, item, window)
  claim are_end_to_end(result.periods, covered.from, covered.until)
  claim every period in result.periods { is_honest(ledger, item, period) }
  claim every period in result.periods {
    every at: Moment {
      if period.span.has(at) { is_true_at(ledger, item, period, at) }
    }
  }

  claim every at: Moment {
    covered.has(at) == any period in result.periods { period.span.has(at) }
  }

  var timeline = Timeline {}, from = max(window.from, history_of(ledger, item).moves[0].at)
  while from < window.until {
    invariant covered.from <= from <= covered.until
    invariant are_end_to_end(timeline.periods, covered.from, from)
    invariant every at: Moment {
      (covered.from <= at < from) == any done in timeline.periods { done.span.has(at) }
    }

    period = first_period(ledger, item, Span { from, until: window.until })
    from = period.span.until
    add_period(edit timeline.periods, period)
  }

  timeline
}

// The start of the window, up to where the item or a container around it moves, or its doubts
// change.
fn first_period(ledger: Ledger, item: Str, window: Span) -> Period {
  require window.from < window.until
  claim window.from == result.span.from and window.from < result.span.until <= window.until
  claim every at: Moment {
    if result.span.has(at) { is_true_at(ledger, item, result, at) }
  }

  claim is_honest(ledger, item, result) by { true_is_honest(ledger, item, result) }

  var span = window, containers = List<Label>(), is_disputed = false, is_in_doubt = false
  loop {
    invariant window.from == span.from and window.from < span.until <= window.until
    invariant every at: Moment {
      if span.has(at) { is_nested(ledger, item, at, containers) }
    }

    invariant every at: Moment {
      if span.has(at) {
        is_in_doubt == is_doubted_inside(ledger, item, containers, at, false)
          and is_disputed == is_doubted_inside(ledger, item, containers, at, true)
      }
    }

    outer = containers.last() else item
    history = history_of(ledger, outer)
    next = history.moves.partition_point(move => move.at <= span.from)
    if history.moves.get(next) is some(move) { span.until = min(span.until, move.at) }
    if ledger.doubted.has_start(outer, edit span) {
      is_in_doubt = true
      if ledger.disputed.has_start(outer, edit span) { is_disputed = true }
    }

    match history.moves[next - 1].place {
      :inside(container) => containers.push(container)
      :loose(spot) => return Period {
        span,
        containers,
        spot,
        status: status_of(spot, is_disputed, is_in_doubt),
      }
    }
  }
}

// Like `is_doubted`, but leaves out the outermost.
spec fn is_doubted_inside(
  ledger: Ledger,
  item: Str,
  containers: [Label],
  at: Moment,
  only_disputes: Bool,
) -> Bool {
  containers.size > 0
    and is_doubted(ledger, item, containers[..containers.size - 1], at, only_disputes)
}

proof fn true_is_honest(ledger: Ledger, item: Str, period: Period) {
  require period.span.from < period.span.until
  require every at: Moment {
    if period.span.has(at) { is_true_at(ledger, item, period, at) }
  }

  claim is_honest(ledger, item, period)

  prove every span: Span {
    are_apart(span, period.span)
      or is_true_at(ledger, item, period, max(span.from, period.span.from))
  }
}

// An item that's in a box is reported just where the box is, and with the same holder.
pub proof fn contents_follow_their_box(
  ledger: Ledger,
  item: Label,
  inner: Period,
  box: Label,
  outer: Period,
  at: Moment,
) {
  require ledger.place_at(item, at) == :inside(box)
  require is_located(ledger, item, at, inner.containers, inner.spot)
  require is_located(ledger, box, at, outer.containers, outer.spot)
  claim inner.spot == outer.spot and inner.containers == [box] + outer.containers

  prove every i in 0..min(inner.containers.size - 1, outer.containers.size) {
    inner.containers[i + 1] == outer.containers[i]
  }
}

fn history_of(ledger: Ledger, item: Str) -> read History {
  from ledger

  ledger.histories.get(item) else panic("the ledger has the item's statements")
}

// A dispute doesn't account for a released item, so it takes nothing off the unaccounted time.
fn status_of(spot: Spot, is_disputed: Bool, is_in_doubt: Bool) -> Status {
  match spot.keeper {
    :released(_, _) | :missing => :unaccounted
    :held(_) if is_disputed => :disputed
    :held(_) if is_in_doubt => :unconfirmed
    :held(_) => :confirmed
  }
}

// Lengthens the last period instead, if nothing has changed.
fn add_period(edit periods: List<Period>, take period: Period) {
  if periods.last() is some(last) and last == Period { ..period, span: last.span } {
    periods[periods.size - 1].span.until = period.span.until
  } else {
    periods.push(period)
  }
}
