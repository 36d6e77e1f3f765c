// All that's wrong in the court's records, and how much time it comes to.
import json { Json }
import ./custody/span { Span }
import ./custody/timeline { timeline_of }
import ./custody/totals { Totals }
import ./dossier { Dossier }
import ./label { Label }
import ./replies { FindingReply, StatementReply }

// `seconds` is for all exhibits. Containers aren't counted, or one lost knife would count again for
// its bag and its box. `exhibits` has those whose custody wasn't unbroken.
pub data Audit {
  seconds: Totals = Totals {},
  exhibits: List<ExhibitTotals> = [],
  unmatched_handovers: List<FindingReply> = [],
  seal_mismatches: List<FindingReply> = [],
  conflicts: List<FindingReply> = [],
  statements: List<StatementReply> = [],
}

pub Audit is Json

pub data ExhibitTotals { item: Label, seconds: Totals }

pub fn of(dossier: Dossier, window: Span, is_exhibit: fn(Label) -> Bool) -> Audit {
  var audit = Audit {}, findings = Set<Size>()
  for item in dossier.ledger.histories.keys().sorted() {
    timeline = timeline_of(dossier.ledger, item, window)
    findings.add_all(timeline.findings)
    if timeline.periods.is_empty() or not is_exhibit(item) { continue }

    audit.seconds.add(timeline.periods)
    if not timeline.is_unbroken() {
      var seconds = Totals {}
      seconds.add(timeline.periods)
      audit.exhibits.push(ExhibitTotals { item, seconds })
    }
  }

  for finding in replies.finding_replies(dossier, findings) {
    match finding.problem {
      :unmatched_release | :unmatched_receipt => audit.unmatched_handovers.push(finding)
      :seal_mismatch => audit.seal_mismatches.push(finding)
      :two_holders | :two_rooms | :sealed_inside => audit.conflicts.push(finding)
    }
  }

  audit.statements = replies.cited_statements(dossier, findings)
  audit
}
