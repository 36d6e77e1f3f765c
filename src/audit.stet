// All that's wrong in the court's records, and how much time it comes to.
import json { Json }
import ./custody/ledger { Ledger }
import ./custody/span { Span }
import ./custody/timeline { Status, time_at_court }
import ./custody/times { SpansByItem, Times }
import ./custody/totals { each_second_has_one_status, seconds_with, Totals }
import ./dossier { Dossier }
import ./label { Label }
import ./replies { correction_reply, CorrectionReply, FindingReply, StatementReply }

// `seconds` is for all exhibits. Containers aren't counted, or one lost knife would count again for
// its bag and its box. `exhibits` has those whose custody wasn't unbroken.
pub data Audit {
  seconds: Totals = Totals {},
  exhibits: List<ExhibitTotals> = [],
  unmatched_handovers: List<FindingReply> = [],
  seal_mismatches: List<FindingReply> = [],
  conflicts: List<FindingReply> = [],
  statements: List<StatementReply> = [],
  corrections: List<CorrectionReply> = [],
}

pub Audit is Json

pub data ExhibitTotals { item: Label, seconds: Totals }

// How long an item's own timeline has this status.
spec fn seconds_of(dossier: Dossier, item: Label, window: Span, status: Status) -> Int {
  seconds_with(dossier.timeline(item, window).periods, status)
}

spec fn seconds_at_court(ledger: Ledger, item: Label, window: Span) -> Int {
  span = time_at_court(ledger, item, window)
  span.until.seconds() - span.from.seconds()
}

pub fn of(dossier: Dossier, window: Span, is_exhibit: fn(Label) -> Bool) -> Audit {
  spec ledger = dossier.standing.ledger

  // Each total is that of the exhibits' own timelines.
  claim every status: Status {
    result.seconds.under(status) == ledger.histories.keys()
      .sum(item => if is_exhibit(item) { seconds_of(dossier, item, window, status) } else { 0 })
  }

  // No second of any exhibit's time is left out, or counted twice.
  claim result.seconds.in_all() == ledger.histories.keys()
    .sum(item => if is_exhibit(item) { seconds_at_court(ledger, item, window) } else { 0 })

  var audit = Audit {}, spans: SpansByItem = Map()
  items = dossier.standing.ledger.histories.keys().sorted()
  for done, item in items {
    invariant every status: Status {
      audit.seconds.under(status) == items[..done].sum(it => if is_exhibit(it) {
        seconds_of(dossier, it, window, status)
      } else {
        0
      })
    }

    invariant audit.seconds.in_all() == items[..done].sum(it => if is_exhibit(it) {
      seconds_at_court(ledger, it, window)
    } else {
      0
    })

    timeline = dossier.timeline(item, window)
    spec covered = time_at_court(ledger, item, window)
    proof each_second_has_one_status(timeline.periods, covered.from, covered.until)
    spans[item] = [window]
    if timeline.periods.is_empty() or not is_exhibit(item) { continue }

    audit.seconds.add(timeline.periods)
    if not timeline.is_unbroken() {
      var seconds = Totals {}
      seconds.add(timeline.periods)
      audit.exhibits.push(ExhibitTotals { item, seconds })
    }
  }

  findings = dossier.standing.ledger.doubts.findings_during(Times(spans))
  for finding in replies.finding_replies(dossier.standing, findings) {
    match finding.problem {
      :unmatched_release | :unmatched_receipt => audit.unmatched_handovers.push(finding)
      :seal_mismatch => audit.seal_mismatches.push(finding)
      :two_holders | :two_rooms | :sealed_inside | :missing_item => audit.conflicts.push(finding)
    }
  }

  audit.statements = replies.cited_statements(dossier, findings)
  audit.corrections = dossier
    .corrections_for(item => dossier.standing.ledger.histories[item].moves[0].at < window.until)
    .map(correction_reply)
  audit
}
