// What has to be found, and for how long it has to put an item in doubt. This is the rule that the
// replay is proved to follow, and none of it runs.
import ../label { Label }
import ./ledger { Doubts, Finding, Place, Problem }
import ./span { end_of_time }
import ./statement { Statement }

// A release or a receipt either has a partner, or is found to be unmatched. Each item that an
// opening misses is found to be missing.
pub spec fn is_paired_or_found(
  said: Statement,
  position: Int,
  partners: [Size?],
  findings: [Finding],
) -> Bool {
  is_paired = partners.get(position) is some(some(_))
  match said.act {
    :release(_) => is_paired or has_finding(findings, said.item, :unmatched_release, position)
    :receive(_) => is_paired or has_finding(findings, said.item, :unmatched_receipt, position)
    :open => every item in said.missing { has_finding(findings, item, :missing_item, position) }
    :intake | :seal(_, _) | :sight => true
  }
}

pub spec fn has_finding(findings: [Finding], item: Str, problem: Problem, position: Int) -> Bool {
  any finding in findings {
    finding.item == item
      and finding.problem == problem
      and any cited in finding.statements { cited == position }
  }
}

pub spec fn has_taking(findings: [Finding], item: Str, holder: Text, position: Int) -> Bool {
  any finding in findings {
    finding.item == item
      and finding.taken_from == holder
      and any cited in finding.statements { cited == position }
  }
}

// Each finding puts its item in doubt at every moment that it's open.
pub spec fn doubts_last(
  statements: [Statement],
  partners: [Size?],
  findings: [Finding],
  doubts: Doubts,
) -> Bool {
  every i, finding in findings {
    every at: Moment {
      if is_open(statements, partners, finding, at) {
        doubts.is_in_doubt(finding.item, i, finding.problem.is_dispute, at)
      }
    }
  }
}

// A finding is open from the earliest statement that it cites, and only a handover can close it.
pub spec fn is_open(
  statements: [Statement],
  partners: [Size?],
  finding: Finding,
  at: Moment,
) -> Bool {
  at < end_of_time
    and (any cited in finding.statements { statements.get(cited) is some(said) and said.at <= at })
    and every receipt in 0..statements.size {
      not has_closed(statements, partners, receipt, finding, at)
    }
}

// Whether the receipt at this position is part of a confirmed handover that has closed the finding.
pub spec fn has_closed(
  statements: [Statement],
  partners: [Size?],
  position: Int,
  finding: Finding,
  at: Moment,
) -> Bool {
  receipt = statements.get(position) else return false
  some(some(partner)) = partners.get(position) else return false
  release = statements.get(partner) else return false
  if receipt.act is not :receive(_) or receipt.item != finding.item or at < receipt.at {
    return false
  }

  // If the receipt is early, the two only disagree until the second of the release is over.
  is_overlap = receipt.at < release.at
    and finding.problem is :two_holders
    and finding.statements.has(position)
    and every cited in finding.statements { cited == position or cited == partner }
  if is_overlap and finding.taken_from is none and release.at + 1s <= at { return true }

  start = min(release.at, receipt.at)
  (every cited in finding.statements { began_before(statements, partners, cited, start) })
    and if finding.taken_from is some(holder) {
      holder == release.author
        or holder == receipt.author
        or has_released(statements, partners, finding, start)
    }
}

// Whether the holder that a conflict took an item from released it after that, and by this moment.
pub spec fn has_released(
  statements: [Statement],
  partners: [Size?],
  finding: Finding,
  by: Moment,
) -> Bool {
  any position, said in statements {
    said.act is :release(_)
      and said.item == finding.item
      and finding.taken_from == said.author
      and start_of(statements, partners, position) is some(start)
      and start <= by
      and every cited in finding.statements {
        start_of(statements, partners, cited) is some(earlier) and earlier <= start
      }
  }
}

// A release begins with its receipt, if that's earlier.
pub spec fn start_of(statements: [Statement], partners: [Size?], position: Int) -> Moment? {
  said = try statements.get(position)
  if said.act is :release(_)
      and partners.get(position) is some(some(partner))
      and statements.get(partner) is some(receipt) {
    return min(said.at, receipt.at)
  }

  said.at
}

pub spec fn began_before(
  statements: [Statement],
  partners: [Size?],
  position: Int,
  at: Moment,
) -> Bool {
  start_of(statements, partners, position) is some(start) and start < at
}

// Whether the item was received in a confirmed handover after one moment, and by another.
pub spec fn was_handed_over(
  statements: [Statement],
  partners: [Size?],
  item: Str,
  after: Moment,
  by: Moment,
) -> Bool {
  any position, receipt in statements {
    receipt.item == item
      and receipt.act is :receive(_)
      and partners.get(position) is some(some(_))
      and after < receipt.at <= by
  }
}

// Whether this is a release or a receipt of the item that nobody confirms, or an opening that
// misses it.
pub spec fn leaves_a_gap(said: Statement, partner: Size?, item: Label) -> Bool {
  match said.act {
    :release(_) | :receive(_) => said.item == item and partner is none
    :open => said.missing.has(item)
    :intake | :seal(_, _) | :sight => false
  }
}

pub proof fn gap_stays_open(
  statements: [Statement],
  partners: [Size?],
  findings: [Finding],
  position: Int,
  item: Label,
  at: Moment,
) {
  require 0 <= position < statements.size == partners.size

  spec said = statements[position]

  require leaves_a_gap(said, partners[position], item) and said.at <= at < end_of_time
  require is_paired_or_found(said, position, partners, findings)

  claim was_handed_over(statements, partners, item, said.at, at) or any finding in findings {
    finding.item == item and is_open(statements, partners, finding, at)
  }
}

// If a statement has someone handle an item that's sealed up, or that the record gives to someone
// else, then that's found to be a conflict. `place` is where the item was just before.
pub spec fn is_fair_or_found(
  said: Statement,
  position: Int,
  item: Str,
  place: Place?,
  findings: [Finding],
) -> Bool {
  handler = if said.act is :receive(from) { from } else { said.author }
  known = place else return true
  :loose(spot) = known else return has_finding(findings, item, :sealed_inside, position)
  is_fair = match spot.keeper {
    :held(by) => by == handler
    :released(by, to) =>
      to == handler or (said.act is :receive(_) and by == handler and to == said.author)
    :missing => false
  }

  is_fair or has_finding(findings, item, :two_holders, position)
}

// If such a statement takes the item from its holder, loose or sealed up, the finding says who that
// was. A release only takes it if it's confirmed, and a receipt of a loose item only if it names
// someone else. `holder` and `place` are from just before.
pub spec fn names_the_loser(
  said: Statement,
  position: Int,
  is_paired: Bool,
  item: Str,
  place: Place?,
  holder: Text,
  findings: [Finding],
) -> Bool {
  holder == said.author
    or (said.act == :receive(holder) and place is some(:loose(_)))
    or (said.act is :release(_) and not is_paired)
    or has_taking(findings, item, holder, position)
}
