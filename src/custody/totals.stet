// Adds up how long periods of each status lasted.
import ./timeline { Period, Status }

// In seconds.
pub data Totals {
  confirmed: Int = 0,
  unconfirmed: Int = 0,
  disputed: Int = 0,
  unaccounted: Int = 0,
}

spec fn seconds_with(periods: [Period], status: Status) -> Int {
  periods.sum(period => if period.status == status {
    period.span.until.seconds() - period.span.from.seconds()
  } else {
    0
  })
}

pub fn Totals.add(edit self, periods: [Period]) {
  claim @confirmed == old @confirmed + seconds_with(periods, :confirmed)
  claim @unconfirmed == old @unconfirmed + seconds_with(periods, :unconfirmed)
  claim @disputed == old @disputed + seconds_with(periods, :disputed)
  claim @unaccounted == old @unaccounted + seconds_with(periods, :unaccounted)

  for period in periods {
    seconds = period.span.seconds()
    match period.status {
      :confirmed => @confirmed += seconds
      :unconfirmed => @unconfirmed += seconds
      :disputed => @disputed += seconds
      :unaccounted => @unaccounted += seconds
    }
  }
}
