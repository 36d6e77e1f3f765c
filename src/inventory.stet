// What was in a room, including all that was inside containers there.
import json { Json }
import ./custody/span { Span }
import ./custody/timeline { timeline_of }
import ./dossier { Dossier }
import ./label { Label }
import ./replies { FindingReply, PeriodReply, StatementReply }

// `items` are those that someone held in the room. The `uncertain` ones may have been there: they
// were last seen in it, or one side of a dispute puts them in it.
pub data Inventory {
  room: Label,
  items: List<Entry>,
  uncertain: List<Entry>,
  findings: List<FindingReply>,
  statements: List<StatementReply>,
}

pub Inventory is Json

pub data Entry { item: Label, periods: List<PeriodReply> }

pub fn of(dossier: Dossier, room: Label, window: Span) -> Inventory {
  var items = List<Entry>(), uncertain = List<Entry>(), findings = Set<Size>()
  for item in dossier.ledger.histories.keys().sorted() {
    var here = List<PeriodReply>(), perhaps = List<PeriodReply>()
    for period in timeline_of(dossier.ledger, item, window).periods {
      affecting = timeline_of(dossier.ledger, item, period.span).findings
      is_placed_here = period.spot.room == room
      if not is_placed_here and not affecting.any(i => is_dispute_about(dossier, i, room)) {
        continue
      }

      edit list = if is_placed_here and period.spot.keeper is :held(_) { here } else { perhaps }
      list.push(replies.period_reply(period))
      findings.add_all(affecting)
    }

    if not here.is_empty() { items.push(Entry { item, periods: here }) }
    if not perhaps.is_empty() { uncertain.push(Entry { item, periods: perhaps }) }
  }

  Inventory {
    room,
    items,
    uncertain,
    findings: replies.finding_replies(dossier, findings),
    statements: replies.cited_statements(dossier, findings),
  }
}

fn is_dispute_about(dossier: Dossier, finding: Size, room: Label) -> Bool {
  found = dossier.ledger.findings[finding]
  found.problem.is_dispute
    and found.statements.any(position => dossier.statements[position].room == room)
}
