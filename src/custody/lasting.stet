// What has to be found, and for how long it has to put an item in doubt. This is the rule that the
// replay is proved to follow, and none of it runs.
import ./ledger { Doubts, Finding, Place, Problem }
import ./span { end_of_time }
import ./statement { Statement }

// A release or a receipt either has a partner, or is found to be unmatched.
pub spec fn is_paired_or_found(
  said: Statement,
  position: Int,
  partners: [Size?],
  findings: [Finding],
) -> Bool {
  if partners.get(position) is some(some(_)) { return true }
  match said.act {
    :release(_) => has_finding(findings, said.item, :unmatched_release, position)
    :receive(_) => has_finding(findings, said.item, :unmatched_receipt, position)
    :intake | :seal(_, _) | :open | :sight => true
  }
}

pub spec fn has_finding(findings: [Finding], item: Str, problem: Problem, position: Int) -> Bool {
  any finding in findings {
    finding.item == item
      and finding.problem == problem
      and any cited in finding.statements { cited == position }
  }
}

// Each finding puts its item in doubt at every moment that it's open.
pub spec fn doubts_last(
  statements: [Statement],
  partners: [Size?],
  findings: [Finding],
  doubts: Doubts,
) -> Bool {
  every i, finding in findings {
    every at: Moment {
      if is_open(statements, partners, finding, at) {
        is_in_doubt(doubts, finding.item, i, finding.problem.is_dispute, at)
      }
    }
  }
}

pub spec fn is_in_doubt(
  doubts: Doubts,
  item: Str,
  finding: Int,
  is_dispute: Bool,
  at: Moment,
) -> Bool {
  any doubt in doubts.about(item) {
    doubts.is_in(doubt.findings, finding) and doubt.is_dispute == is_dispute and doubt.span.has(at)
  }
}

// A finding is open from the earliest statement that it cites, and only a handover can close it.
pub spec fn is_open(
  statements: [Statement],
  partners: [Size?],
  finding: Finding,
  at: Moment,
) -> Bool {
  at < end_of_time
    and (any cited in finding.statements { statements.get(cited) is some(said) and said.at <= at })
    and every receipt in 0..statements.size {
      not has_closed(statements, partners, receipt, finding, at)
    }
}

// Whether the receipt at this position is part of a confirmed handover that has closed the finding.
pub spec fn has_closed(
  statements: [Statement],
  partners: [Size?],
  position: Int,
  finding: Finding,
  at: Moment,
) -> Bool {
  receipt = statements.get(position) else return false
  some(some(partner)) = partners.get(position) else return false
  release = statements.get(partner) else return false
  if receipt.act is not :receive(_) or receipt.item != finding.item or at < receipt.at {
    return false
  }

  // If the receipt is early, the two only disagree until the second of the release is over.
  is_overlap = receipt.at < release.at
    and finding.problem is :two_holders
    and finding.statements.has(position)
    and every cited in finding.statements { cited == position or cited == partner }
  (is_overlap and release.at + 1s <= at) or every cited in finding.statements {
    began_before(statements, partners, cited, min(release.at, receipt.at))
  }
}

// A release begins with its receipt, if that's earlier.
pub spec fn began_before(
  statements: [Statement],
  partners: [Size?],
  position: Int,
  at: Moment,
) -> Bool {
  said = statements.get(position) else return false
  said.at < at
    or (said.act is :release(_)
      and partners.get(position) is some(some(partner))
      and statements.get(partner) is some(receipt)
      and receipt.at < at)
}

// Whether the item was received in a confirmed handover after one moment, and by another.
pub spec fn was_handed_over(
  statements: [Statement],
  partners: [Size?],
  item: Str,
  after: Moment,
  by: Moment,
) -> Bool {
  any position, receipt in statements {
    receipt.item == item
      and receipt.act is :receive(_)
      and partners.get(position) is some(some(_))
      and after < receipt.at <= by
  }
}

pub proof fn unmatched_stays_open(
  statements: [Statement],
  partners: [Size?],
  findings: [Finding],
  position: Int,
  at: Moment,
) {
  require 0 <= position < statements.size == partners.size and partners[position] is none

  spec said = statements[position]

  require said.act is :release(_) | :receive(_) and said.at <= at < end_of_time
  require is_paired_or_found(said, position, partners, findings)

  claim was_handed_over(statements, partners, said.item, said.at, at) or any finding in findings {
    finding.item == said.item and is_open(statements, partners, finding, at)
  }
}

// If a statement has someone handle an item that's sealed up, or that the record gives to someone
// else, then that's found to be a conflict. `place` is where the item was just before.
pub spec fn is_fair_or_found(
  said: Statement,
  position: Int,
  item: Str,
  place: Place?,
  findings: [Finding],
) -> Bool {
  handler = if said.act is :receive(from) { from } else { said.author }
  known = place else return true
  :loose(spot) = known else return has_finding(findings, item, :sealed_inside, position)
  is_fair = match spot.keeper {
    :held(by) => by == handler
    :released(by, to) =>
      to == handler or (said.act is :receive(_) and by == handler and to == said.author)
    :missing => false
  }

  is_fair or has_finding(findings, item, :two_holders, position)
}
