// One item's timeline, with the statements that it rests on.
import json { Json }
import ./custody/lasting { gap_stays_open, is_open, leaves_a_gap, was_handed_over }
import ./custody/ledger { Ledger }
import ./custody/span { end_of_time, Span }
import ./custody/statement { Statement }
import ./custody/timeline { is_doubted, is_true_at, Period, time_at_court, timeline_of }
import ./dossier { Dossier }
import ./label { Label }
import ./replies { FindingReply, PeriodReply, StatementReply }

pub data ItemReport {
  item: Label,
  unbroken: Bool,
  periods: List<PeriodReply>,
  findings: List<FindingReply>,
  statements: List<StatementReply>,
}

pub ItemReport is Json

spec fn is_held_beyond_doubt(ledger: Ledger, item: Label, period: Period) -> Bool {
  period.spot.keeper is :held(_) and every at: Moment {
    if period.span.has(at) {
      not is_doubted(ledger, item, period.containers, at, only_disputes: false)
    }
  }
}

pub fn of(dossier: Dossier, item: Label, window: Span) -> ItemReport {
  spec ledger = dossier.ledger
  spec covered = time_at_court(ledger, item, window)

  // Custody is unbroken just if someone held the item at every moment, with no doubt about it or
  // about any container that it was in.
  claim if timeline_of(ledger, item, window) returns timeline {
    replies.shows_periods(result.periods, timeline.periods)
      and result.unbroken
        == (covered.from < covered.until
          and every period in timeline.periods { is_held_beyond_doubt(ledger, item, period) })
  }

  // A finding that's open at any moment of the window breaks custody, and all of its sides show.
  claim every finding in ledger.findings {
    every at: Moment {
      if finding.item == item
          and covered.has(at)
          and is_open(dossier.statements, ledger.partners, finding, at) {
        not result.unbroken and replies.shows_all_sides(result.statements, dossier, finding)
      }
    }
  }

  // One person's word is never enough. After a release or a receipt that nobody confirms, or an
  // opening that finds the item missing, custody can only be unbroken from a later handover on.
  claim every position, said in dossier.statements {
    if result.unbroken
        and leaves_a_gap(said, ledger.partners[position], item)
        and said.at < window.until <= end_of_time {
      was_handed_over(dossier.statements, ledger.partners, item, after: said.at, by: covered.from)
    }
  } by {
    gap_stays_open(
      dossier.statements,
      ledger.partners,
      ledger.findings,
      position,
      item,
      max(said.at, covered.from),
    )
  }

  timeline = timeline_of(dossier.ledger, item, window)
  findings = timeline.findings(dossier.ledger, item)
  prove every period in timeline.periods {
    (period.status is :confirmed) == is_held_beyond_doubt(ledger, item, period)
  } by {
    prove is_true_at(ledger, item, period, period.span.from)
  }

  prove every i, finding in ledger.findings {
    every at: Moment {
      if finding.item == item
          and covered.has(at)
          and is_open(dossier.statements, ledger.partners, finding, at) {
        findings.has(i) and not timeline.is_unbroken()
      }
    }
  }

  // The item may come out of a container just as the window begins.
  second_before = Span { from: window.from - 1s, until: window.from }
  nearby = timeline_of(dossier.ledger, item, second_before).periods + timeline.periods
  var relevant = List<Size>()
  for position, said in dossier.statements {
    if window.has(said.at) and concerns(said, item, nearby) { relevant.push(position) }
  }

  ItemReport {
    item,
    unbroken: timeline.is_unbroken(),
    periods: timeline.periods.map(period => replies.period_reply(period)),
    findings: replies.finding_replies(dossier, findings),
    statements: replies.cited_statements(dossier, findings, relevant),
  }
}

// Whether a statement names the item, or a container that it was in then or until then.
fn concerns(said: Statement, item: Label, periods: [Period]) -> Bool {
  if said.names(item) { return true }
  around = periods[periods.partition_point(period => period.span.until < said.at)..].first_items(2)
  around.any(period => period.span.from <= said.at and period.containers.has(said.item))
}
