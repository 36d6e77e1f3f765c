// One item's timeline, with the statements that it rests on.
import json { Json }
import time { Timestamp }
import ./custody/holders { are_true_to, Stretch, stretches_of }
import ./custody/lasting { gap_stays_open, is_open, leaves_a_gap, was_handed_over }
import ./custody/span { end_of_time, Span }
import ./custody/statement { Statement }
import ./custody/timeline { confirms, is_true_of_both, is_upheld, Period, time_at_court }
import ./dossier { Dossier }
import ./label { Label }
import ./replies { correction_reply, CorrectionReply, FindingReply, PeriodReply, StatementReply }

pub data ItemReport {
  item: Label,
  unbroken: Bool,
  periods: List<PeriodReply>,
  holders: List<HolderReply>,
  findings: List<FindingReply>,
  statements: List<StatementReply>,
  corrections: List<CorrectionReply>,
}

pub ItemReport is Json

pub data HolderReply { holder: Text, from: Timestamp, until: Timestamp, unbroken: Bool }

spec fn is_held_beyond_doubt(dossier: Dossier, item: Label, period: Period) -> Bool {
  every at: Moment {
    if period.span.has(at) {
      confirms(dossier.standing.ledger, item, period, at)
        and is_upheld(dossier.original.ledger, item, period, at)
    }
  }
}

spec fn shows_stretches(shown: [HolderReply], stretches: [Stretch]) -> Bool {
  shown.size == stretches.size and every i, stretch in stretches {
    shown[i].holder == stretch.holder
      and shown[i].from == Timestamp.of(stretch.span.from)
      and shown[i].until == Timestamp.of(stretch.span.until)
      and shown[i].unbroken == stretch.is_unbroken
  }
}

pub fn of(dossier: Dossier, item: Label, window: Span) -> ItemReport {
  spec ledger = dossier.standing.ledger
  spec statements = dossier.standing.statements
  spec covered = time_at_court(ledger, item, window)

  // Custody is unbroken just if someone held the item at every moment, with no doubt about it or
  // about any container that it was in, and both records agree on that, and on who and where.
  claim if dossier.timeline(item, window) returns timeline {
    replies.shows_periods(result.periods, timeline.periods)
      and result.unbroken
        == (covered.from < covered.until
          and every period in timeline.periods { is_held_beyond_doubt(dossier, item, period) })
  }

  // The holders' entries never overlap, and agree with the periods about every moment. An unbroken
  // one has only confirmed time in it.
  claim if dossier.timeline(item, window) returns timeline {
    if stretches_of(ledger, item, timeline.periods) returns stretches {
      shows_stretches(result.holders, stretches) and are_true_to(stretches, timeline.periods)
    }
  }

  // A finding that's open at any moment of the window breaks custody, and all of its sides show.
  claim every finding in ledger.findings {
    every at: Moment {
      if finding.item == item
          and covered.has(at)
          and is_open(statements, ledger.partners, finding, at) {
        not result.unbroken
          and replies.shows_all_sides(result.statements, dossier.standing, finding)
      }
    }
  }

  // One person's word is never enough. After a release or a receipt that nobody confirms, or an
  // opening that finds the item missing, custody can only be unbroken from a later handover on.
  claim every position, said in statements {
    if result.unbroken
        and leaves_a_gap(said, ledger.partners[position], item)
        and said.at < window.until <= end_of_time {
      was_handed_over(statements, ledger.partners, item, after: said.at, by: covered.from)
    }
  } by {
    gap_stays_open(
      statements,
      ledger.partners,
      ledger.findings,
      position,
      item,
      max(said.at, covered.from),
    )
  }

  timeline = dossier.timeline(item, window)
  findings = timeline.findings(dossier.standing.ledger, item)
  prove every period in timeline.periods {
    (period.status is :confirmed) == is_held_beyond_doubt(dossier, item, period)
  } by {
    prove is_true_of_both(ledger, dossier.original.ledger, item, period, period.span.from)
  }

  prove every i, finding in ledger.findings {
    every at: Moment {
      if finding.item == item
          and covered.has(at)
          and is_open(statements, ledger.partners, finding, at) {
        findings.has(i) and not timeline.is_unbroken()
      }
    }
  }

  // The item may come out of a container just as the window begins.
  second_before = Span { from: window.from - 1s, until: window.from }
  nearby = dossier.timeline(item, second_before).periods + timeline.periods
  var relevant = List<Size>()
  for position, said in dossier.standing.statements {
    if window.has(said.at) and concerns(said, item, nearby) { relevant.push(position) }
  }

  ItemReport {
    item,
    unbroken: timeline.is_unbroken(),
    periods: timeline.periods.map(period => replies.period_reply(period)),
    holders: stretches_of(dossier.standing.ledger, item, timeline.periods).map(holder_reply),
    findings: replies.finding_replies(dossier.standing, findings),
    statements: replies.cited_statements(dossier, findings, relevant),
    corrections: dossier
      .corrections_for(it => it == item and not timeline.periods.is_empty())
      .map(correction_reply),
  }
}

fn holder_reply(stretch: Stretch) -> HolderReply {
  HolderReply {
    holder: stretch.holder,
    from: Timestamp.of(stretch.span.from),
    until: Timestamp.of(stretch.span.until),
    unbroken: stretch.is_unbroken,
  }
}

// Whether a statement names the item, or a container that it was in then or until then.
fn concerns(said: Statement, item: Label, periods: [Period]) -> Bool {
  if said.names(item) { return true }
  around = periods[periods.partition_point(period => period.span.until < said.at)..].first_items(2)
  around.any(period => period.span.from <= said.at and period.containers.has(said.item))
}
