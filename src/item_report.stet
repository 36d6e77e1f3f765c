// One item's timeline, with the statements that it rests on.
import json { Json }
import ./custody/span { Span }
import ./custody/statement { Statement }
import ./custody/timeline { Period, timeline_of }
import ./dossier { Dossier }
import ./label { Label }
import ./replies { FindingReply, PeriodReply, StatementReply }

pub data ItemReport {
  item: Label,
  unbroken: Bool,
  periods: List<PeriodReply>,
  findings: List<FindingReply>,
  statements: List<StatementReply>,
}

pub ItemReport is Json

pub fn of(dossier: Dossier, item: Label, window: Span) -> ItemReport {
  timeline = timeline_of(dossier.ledger, item, window)

  // The item may come out of a container just as the window begins.
  second_before = Span { from: window.from - 1s, until: window.from }
  nearby = timeline_of(dossier.ledger, item, second_before).periods + timeline.periods
  var relevant = List<Size>()
  for position, said in dossier.statements {
    if window.has(said.at) and concerns(said, item, nearby) { relevant.push(position) }
  }

  ItemReport {
    item,
    unbroken: timeline.is_unbroken(),
    periods: timeline.periods.map(period => replies.period_reply(period)),
    findings: replies.finding_replies(dossier, timeline.findings),
    statements: replies.cited_statements(dossier, timeline.findings, relevant),
  }
}

// Whether a statement names the item, or a container that it was in then or until then.
fn concerns(said: Statement, item: Label, periods: [Period]) -> Bool {
  if said.item == item or said.contents().has(item) { return true }
  around = periods[periods.partition_point(period => period.span.until < said.at)..].first_items(2)
  around.any(period => period.span.from <= said.at and period.containers.has(said.item))
}
