// Findings are in line if a handover that ends one of them ends all the earlier ones too. A binary
// search then finds just those that it ends, however many there are.
part of replay

fn Replay.is_handover(self, release: Size, receipt: Size) -> Bool {
  @statements.get(receipt) is some(said)
    and said.act is :receive(_)
    and @partners[receipt] == release
}

// This only has to hold of handovers from the later finding's onset on.
spec fn Replay.outlasts(self, later: Onset, earlier: Onset) -> Bool {
  opaque
  first = @findings.get(earlier.finding) else return false
  second = @findings.get(later.finding) else return false
  earlier.turn <= later.turn and every release: Size {
    every receipt: Size {
      every was_released: Bool {
        if @is_handover(release, receipt)
            and later.turn <= @turn(receipt)
            and @ends(second, release, receipt, was_released) {
          @ends(first, release, receipt, was_released)
        }
      }
    }
  }
}

spec fn Replay.are_in_line(self, onsets: [Onset]) -> Bool {
  every j in 0..onsets.size {
    every i in 0..j { @outlasts(onsets[j], onsets[i]) }
  }
}

// How many of the first onsets are sure to be in line.
fn Replay.count_in_line(self, onsets: [Onset]) -> Size {
  require not onsets.is_empty()
  claim 0 < result <= onsets.size and @are_in_line(onsets[..result])

  for count in 1..onsets.size {
    if not @surely_outlasts(onsets[count], onsets[count - 1]) { return count }
    proof line_grows(self, onsets[..count + 1], count)
  }

  onsets.size
}

proof fn line_grows(replay: Replay, onsets: [Onset], last: Int) {
  require 0 < last and last == onsets.size - 1
  require replay.are_in_line(onsets[..last]) and replay.outlasts(onsets[last], onsets[last - 1])
  claim replay.are_in_line(onsets)

  prove every i in 0..last - 1 { replay.outlasts(onsets[last], onsets[i]) }

  prove every i in 0..last { replay.outlasts(onsets[last], onsets[i]) }
}

fn Replay.surely_outlasts(self, later: Onset, earlier: Onset) -> Bool {
  claim if result { @outlasts(later, earlier) }

  first = @findings[earlier.finding]
  second = @findings[later.finding]
  (first_found, second_found) = (@last_turn(first), @last_turn(second))
  earlier.turn <= later.turn
    and first.problem == second.problem
    and first.until == second.until
    and first.taken_from == second.taken_from
    and first_found.0 <= second_found.0
    and (first.taken_from is none or first_found <= second_found)
    and first.statements.all(
      cited => @is_outwaited(cited, first, second, later.turn, second_found.0)
    )
}

fn Replay.last_turn(self, finding: Finding) -> Turn {
  claim every cited in finding.statements { cited < @statements.size and @turn(cited) <= result }
  claim any cited in finding.statements { @turn(cited) == result }

  finding.statements.map(position => @turn(position)).max() else panic("a finding has a statement")
}

// Whether a statement that `first` cites can't keep that open once `second` could be ended, which
// is from its `onset` on, and after it was `found`.
fn Replay.is_outwaited(
  self,
  cited: Size,
  first: Finding,
  second: Finding,
  onset: Turn,
  found: Moment,
) -> Bool {
  if @undoings.get(cited) is some(undoing)
      and (@turn(undoing) <= onset or @time(undoing) <= found) {
    return true
  }

  container = @statements[cited].item
  not depends_on(container, first, @statements[cited]) or second.statements.any(other => {
    depends_on(container, second, @statements[other])
      and not (@undoings.get(other) is some(undoing) and not @is_undone_by(cited, @turn(undoing)))
  })
}

// How many of these findings a handover ends, which are the first ones. Only those from index
// `unreleased` on still wait for a holder.
fn Replay.count_ended(
  self,
  onsets: [Onset],
  unreleased: Int,
  release: Size,
  receipt: Size,
) -> Size {
  require @is_handover(release, receipt)
  require if onsets.last() is some(last) { last.turn <= @turn(receipt) }
  proved require @are_in_line(onsets)
  claim result <= onsets.size
  claim every i in 0..onsets.size {
    (i < result) == @ends_finding(onsets[i].finding, release, receipt, i < unreleased)
  }

  prove every onset in onsets { onset.turn <= @turn(receipt) }
  var low: Size = 0, high: Size = onsets.size
  while low < high {
    // The handover ends all those before `low`, and none from `high` on.
    invariant every i in 0..low {
      @ends_finding(onsets[i].finding, release, receipt, i < unreleased)
    }

    invariant every i in high..onsets.size {
      not @ends_finding(onsets[i].finding, release, receipt, i < unreleased)
    }

    middle = (low + high) / 2
    if @is_ended_by(@findings[onsets[middle].finding], release, receipt, middle < unreleased) {
      prove every i in 0..middle {
        @ends_finding(onsets[i].finding, release, receipt, i < unreleased)
      } by {
        ends_earlier_too(self, onsets[middle], onsets[i], release, receipt)
      }

      low = middle + 1
    } else {
      prove every i in middle + 1..onsets.size {
        not @ends_finding(onsets[i].finding, release, receipt, i < unreleased)
      } by {
        ends_earlier_too(self, onsets[i], onsets[middle], release, receipt)
      }

      high = middle
    }
  }

  low
}

proof fn ends_earlier_too(
  replay: Replay,
  later: Onset,
  earlier: Onset,
  release: Size,
  receipt: Size,
) {
  require replay.outlasts(later, earlier)
  require replay.is_handover(release, receipt) and later.turn <= replay.turn(receipt)
  claim every was_released: Bool {
    if replay.ends_finding(later.finding, release, receipt, was_released) {
      replay.ends_finding(earlier.finding, release, receipt, was_released)
        and replay.ends_finding(earlier.finding, release, receipt, true)
    }
  }
}
