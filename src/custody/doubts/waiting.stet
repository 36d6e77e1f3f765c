// What a finding waits for before a handover can end it.
//
// Findings are in line if a handover that ends one of them ends all the earlier ones too. So
// however many there are, a handover only has to be tried on a few.
import ../../label { Label }
import ../ledger { Turn }
import ../span { end_of_time }

// Whose doubt it is: the finding's own item's, or that of whatever has come out of that item.
pub type Subject = own(item: Label) | heirs

// All that decides when a doubt ends, apart from its times, and whether it's a dispute.
pub data Likeness { subject: Subject, is_dispute: Bool, until: Moment, taken_from: Text? }

// `found` is when the finding's last statement was applied. `opened` is when the last sealing that
// it waits for is undone, but no earlier than that, and none if that never happens.
pub data Wait { finding: Size, likeness: Likeness, found: Turn, opened: Turn? }

// A confirmed handover, as it bears on the findings that took something from one holder.
pub data Handover {
  began: Moment,
  received: Turn,
  is_with_holder: Bool,
  holder_released: Turn?,  // their last release of the item before this one
}

// `awaits_holder` says whether a holder has a say in this doubt, as it does for `Replay.ends`.
pub fn Wait.is_ended_by(self, handover: Handover, awaits_holder: Bool) -> Bool {
  @likeness.until == end_of_time
    and @found.0 < handover.began
    and @opened is some(turn)
    and turn <= handover.received
    and (@likeness.taken_from is none
      or not awaits_holder
      or handover.is_with_holder
      or @is_found_before(handover.holder_released))
}

pub fn Wait.is_found_before(self, release: Turn?) -> Bool {
  release is some(turn) and @found < turn
}

pub fn Wait.outlasts(self, earlier: Wait) -> Bool {
  @likeness == earlier.likeness
    and earlier.finding < @finding
    and earlier.found <= @found
    and (@opened is not some(turn) or (earlier.opened is some(sooner) and sooner <= turn))
}

pub spec fn is_line(waits: [Wait]) -> Bool {
  waits.size > 0 and every j in 0..waits.size {
    every i in 0..j { waits[j].outlasts(waits[i]) }
  }
}

// Those that are alike share a line, unless one is found later than another and yet opened sooner.
// The waits should be in the order that they were found. If they aren't, that only costs time.
pub fn lines_of(waits: [Wait]) -> List<List<Wait>> {
  claim every line in result {
    is_line(line) and every wait in line { waits.has(wait) }
  }

  claim every wait in waits {
    any line in result { line.has(wait) }
  }

  var lines = List<List<Wait>>(), alike = Map<Likeness, List<Size>>()
  for wait in waits {
    edit numbers = alike.get_or_insert(wait.likeness, [])
    fitting = numbers.partition_point(number => not fits(wait, lines[number]))
    if numbers.get(fitting) is some(number) {
      lines[number].push(wait)
    } else {
      numbers.push(lines.size)
      lines.push([wait])
    }
  }

  lines
}

fn fits(wait: Wait, line: [Wait]) -> Bool { wait.outlasts(line[line.size - 1]) }

// How many of a line's findings a handover ends, which are the first ones.
pub fn count_ended(line: [Wait], handover: Handover, awaits_holder: Bool) -> Size {
  proved require is_line(line)
  claim result <= line.size
  claim every i, wait in line { (i < result) == wait.is_ended_by(handover, awaits_holder) }

  line.partition_point(wait => wait.is_ended_by(handover, awaits_holder))
}
