// A timeline by the standing record, which confirms only what the original record confirms too.
part of timeline

// Whether a record confirms the period's holder, room and containers at this moment.
pub spec fn confirms(ledger: Ledger, item: Str, period: Period, at: Moment) -> Bool {
  is_located(ledger, item, at, period.containers, period.spot)
    and period.spot.keeper is :held(_)
    and not is_doubted(ledger, item, period.containers, at, only_disputes: false)
}

// `original` leaves out the items that no correction is linked to, whose two records are the same.
pub spec fn is_upheld(original: Ledger, item: Str, period: Period, at: Moment) -> Bool {
  not original.histories.has(item) or confirms(original, item, period, at)
}

pub spec fn is_true_of_both(
  standing: Ledger,
  original: Ledger,
  item: Str,
  period: Period,
  at: Moment,
) -> Bool {
  if period.status is not :confirmed | :corrected { return is_true_at(standing, item, period, at) }
  confirms(standing, item, period, at)
    and (period.status is :confirmed) == is_upheld(original, item, period, at)
}

pub fn compared_timeline(standing: Ledger, original: Ledger, item: Str, window: Span) -> Timeline {
  require standing.histories.has(item)
  spec covered = time_at_court(standing, item, window)
  claim are_end_to_end(result.periods, covered.from, covered.until)
  claim every period in result.periods {
    every at: Moment {
      if period.span.has(at) { is_true_of_both(standing, original, item, period, at) }
    }
  }

  claim every at: Moment {
    covered.has(at) == any period in result.periods { period.span.has(at) }
  }

  if not original.histories.has(item) { return timeline_of(standing, item, window) }

  var timeline = Timeline {}, from = max(window.from, history_of(standing, item).moves[0].at)
  while from < window.until {
    invariant covered.from <= from <= covered.until
    invariant are_end_to_end(timeline.periods, covered.from, from)
    invariant every at: Moment {
      (covered.from <= at < from) == any done in timeline.periods { done.span.has(at) }
    }

    period = first_compared_period(standing, original, item, Span { from, until: window.until })
    from = period.span.until
    add_period(edit timeline.periods, period)
  }

  timeline
}

fn first_compared_period(standing: Ledger, original: Ledger, item: Str, window: Span) -> Period {
  require window.from < window.until
  proved require original.histories.has(item)
  claim window.from == result.span.from and window.from < result.span.until <= window.until
  claim every at: Moment {
    if result.span.has(at) { is_true_of_both(standing, original, item, result, at) }
  }

  var period = first_period(standing, item, window)
  if period.status is not :confirmed { return period }

  uncorrected = first_period(original, item, period.span)
  period.span = uncorrected.span
  prove every at: Moment {
    if period.span.has(at) and confirms(original, item, period, at) { period == uncorrected }
  } by {
    has_one_location(original, item, period, uncorrected, at)
  }

  if period != uncorrected { period.status = :corrected }
  period
}

proof fn has_one_location(ledger: Ledger, item: Str, a: Period, b: Period, at: Moment) {
  require is_located(ledger, item, at, a.containers, a.spot)
  require is_located(ledger, item, at, b.containers, b.spot)
  claim a.spot == b.spot and a.containers == b.containers

  prove every i in 0..min(a.containers.size, b.containers.size) {
    a.containers[i] == b.containers[i]
  }
}
