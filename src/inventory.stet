// What was in a room, including all that was inside containers there.
import json { Json }
import ./custody/span { Span }
import ./custody/timeline { Period, timeline_of }
import ./dossier { Dossier }
import ./label { Label }
import ./replies { FindingReply, PeriodReply, StatementReply }

// `items` are those that someone held in the room. The `uncertain` ones may have been there: they
// were last seen in it, or one side of a dispute puts them in it.
pub data Inventory {
  room: Label,
  items: List<Entry>,
  uncertain: List<Entry>,
  findings: List<FindingReply>,
  statements: List<StatementReply>,
}

pub Inventory is Json

pub data Entry { item: Label, periods: List<PeriodReply> }

pub fn of(dossier: Dossier, room: Label, window: Span) -> Inventory {
  var items = List<Entry>(), uncertain = List<Entry>(), findings = Set<Size>()
  for item in dossier.ledger.histories.keys().sorted() {
    periods = timeline_of(dossier.ledger, item, window).periods
    here = periods.filter(period => period.spot.room == room and period.spot.keeper is :held(_))
    perhaps = periods.flat_map(period => uncertain_parts(dossier, item, period, room))
    for period in here + perhaps {
      findings.add_all(timeline_of(dossier.ledger, item, period.span).findings)
    }

    if not here.is_empty() { items.push(entry_of(item, here)) }
    if not perhaps.is_empty() { uncertain.push(entry_of(item, perhaps)) }
  }

  Inventory {
    room,
    items,
    uncertain,
    findings: replies.finding_replies(dossier, findings),
    statements: replies.cited_statements(dossier, findings),
  }
}

fn entry_of(item: Label, periods: [Period]) -> Entry {
  Entry { item, periods: periods.map(period => replies.period_reply(period)) }
}

// One disputed period may be made of several disputes, and only some of them about this room.
fn uncertain_parts(dossier: Dossier, item: Label, period: Period, room: Label) -> List<Period> {
  if period.spot.room == room {
    return if period.spot.keeper is :held(_) { [] } else { [period] }
  }

  var disputes = List<Span>()
  for affected in [item] + period.containers {
    for doubt in dossier.ledger.doubts.about(affected) {
      if doubt.span.overlaps(period.span) and is_dispute_about(dossier, doubt.finding, room) {
        disputes.push(doubt.span)
      }
    }
  }

  period.span.parts_in(disputes).map(span => Period { ..period, span })
}

fn is_dispute_about(dossier: Dossier, finding: Size, room: Label) -> Bool {
  found = dossier.ledger.findings[finding]
  found.problem.is_dispute
    and found.statements.any(position => dossier.statements[position].room == room)
}
