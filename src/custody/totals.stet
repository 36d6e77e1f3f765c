// Adds up how long periods of each status lasted.
import ./timeline { are_end_to_end, Period, Status }

// In seconds.
pub data Totals {
  confirmed: Int = 0,
  unconfirmed: Int = 0,
  disputed: Int = 0,
  unaccounted: Int = 0,
  corrected: Int = 0,
}

pub spec fn Totals.under(self, status: Status) -> Int {
  match status {
    :confirmed => @confirmed
    :unconfirmed => @unconfirmed
    :disputed => @disputed
    :unaccounted => @unaccounted
    :corrected => @corrected
  }
}

pub spec fn Totals.in_all(self) -> Int {
  @confirmed + @unconfirmed + @disputed + @unaccounted + @corrected
}

pub spec fn seconds_with(periods: [Period], status: Status) -> Int {
  periods.sum(period => if period.status == status {
    period.span.until.seconds() - period.span.from.seconds()
  } else {
    0
  })
}

pub fn Totals.add(edit self, periods: [Period]) {
  claim @confirmed == old @confirmed + seconds_with(periods, :confirmed)
  claim @unconfirmed == old @unconfirmed + seconds_with(periods, :unconfirmed)
  claim @disputed == old @disputed + seconds_with(periods, :disputed)
  claim @unaccounted == old @unaccounted + seconds_with(periods, :unaccounted)
  claim @corrected == old @corrected + seconds_with(periods, :corrected)

  for period in periods {
    seconds = period.span.seconds()
    match period.status {
      :confirmed => @confirmed += seconds
      :unconfirmed => @unconfirmed += seconds
      :disputed => @disputed += seconds
      :unaccounted => @unaccounted += seconds
      :corrected => @corrected += seconds
    }
  }
}

pub proof fn each_second_has_one_status(periods: [Period], from: Moment, until: Moment) {
  require are_end_to_end(periods, from, until)
  claim seconds_with(periods, :confirmed)
      + seconds_with(periods, :unconfirmed)
      + seconds_with(periods, :disputed)
      + seconds_with(periods, :unaccounted)
      + seconds_with(periods, :corrected)
    == until.seconds() - from.seconds()

  if periods.last() is some(last) {
    each_second_has_one_status(periods[..periods.size - 1], from, last.span.from)
  }
}
