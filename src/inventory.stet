// What was in a room, including all that was inside containers there.
import json { Json }
import ./correction { FullCorrection }
import ./custody/doubts/bundles { Bundle }
import ./custody/ledger { Doubt }
import ./custody/span { covers, Span }
import ./custody/timeline { add_spans, Period, timeline_of }
import ./custody/times { SpansByItem, Times }
import ./dossier { Dossier, Record }
import ./label { Label }
import ./replies { correction_reply, CorrectionReply, FindingReply, PeriodReply, StatementReply }

// `items` are those that someone held in the room. The `uncertain` ones may have been there: they
// were last seen in it, or one side of a dispute puts them in it.
pub data Inventory {
  room: Label,
  items: List<Listing>,
  uncertain: List<Listing>,
  findings: List<FindingReply>,
  statements: List<StatementReply>,
  corrections: List<CorrectionReply>,
}

pub Inventory is Json

pub data Listing { item: Label, periods: List<PeriodReply> }

spec fn held_in(periods: [Period], room: Label) -> [Period] {
  periods.filter(period => period.spot.room == room and period.spot.keeper is :held(_))
}

// Whether an item that nobody holds in the room was last seen there, or a dispute puts it there.
spec fn may_be_in(record: Record, item: Label, period: Period, room: Label, at: Moment) -> Bool {
  period.span.has(at)
    and if period.spot.room == room {
      period.spot.keeper is not :held(_)
    } else {
      any affected in [item] + period.containers {
        has_dispute_in(record, record.ledger.doubts.about(affected), room, at)
      }
    }
}

spec fn has_dispute_in(record: Record, doubts: [Doubt], room: Label, at: Moment) -> Bool {
  any doubt in doubts {
    doubt.span.has(at) and has_any_side_in(record, doubt.findings, room)
  }
}

spec fn has_any_side_in(record: Record, bundle: Bundle, room: Label) -> Bool {
  opaque
  any finding: Size {
    record.ledger.doubts.bundles.has(bundle, finding) and has_side_in(record, finding, room)
  }
}

spec fn has_side_in(record: Record, finding: Int, room: Label) -> Bool {
  record.ledger.findings.get(finding) is some(found)
    and found.problem.is_dispute
    and any position in found.statements { record.statements.get(position)?.room == room }
}

spec fn is_uncertain(record: Record, item: Label, periods: [Period], room: Label) -> Bool {
  opaque
  any period in periods {
    any at: Moment { may_be_in(record, item, period, room, at) }
  }
}

spec fn lists(listings: [Listing], item: Label) -> Bool {
  any listing in listings { listing.item == item }
}

// Each list has an item just if its own timeline puts it there.
spec fn is_listed_rightly(
  dossier: Dossier,
  item: Label,
  room: Label,
  window: Span,
  items: [Listing],
  uncertain: [Listing],
) -> Bool {
  if dossier.timeline(item, window) returns timeline {
    lists(items, item) == (held_in(timeline.periods, room).size > 0)
      and lists(uncertain, item) == is_uncertain(dossier.standing, item, timeline.periods, room)
  }
}

pub fn of(dossier: Dossier, room: Label, window: Span) -> Inventory {
  claim every item, _ in dossier.standing.ledger.histories {
    is_listed_rightly(dossier, item, room, window, result.items, result.uncertain)
  }

  claim every listing in result.items + result.uncertain {
    dossier.standing.ledger.histories.has(listing.item)
  }

  disputes = disputes_about(dossier.standing, room)
  var items = List<Listing>(), uncertain = List<Listing>(), listed: SpansByItem = Map()
  known = dossier.standing.ledger.histories.keys().sorted()
  for done, item in known {
    invariant every earlier in known[..done] {
      is_listed_rightly(dossier, earlier, room, window, items, uncertain)
    }

    invariant every listing in items { known[..done].has(listing.item) }
    invariant every listing in uncertain { known[..done].has(listing.item) }

    periods = dossier.timeline(item, window).periods
    here = periods.filter(period => period.spot.room == room and period.spot.keeper is :held(_))
    perhaps = uncertain_periods(dossier.standing, disputes, item, periods, room)
    add_spans(edit listed, item, here)
    add_spans(edit listed, item, perhaps)

    if not here.is_empty() { items.push(listing_of(item, here)) }
    if not perhaps.is_empty() { uncertain.push(listing_of(item, perhaps)) }
  }

  findings = dossier.standing.ledger.doubts.findings_during(Times(listed))
  corrections = corrections_for(dossier, room, window, listed)
  Inventory {
    room,
    items,
    uncertain,
    findings: replies.finding_replies(dossier.standing, findings),
    statements: replies.cited_statements(dossier, findings),
    corrections: corrections.map(correction_reply),
  }
}

// A correction may have taken an item off the inventory, so the original record's items count too.
fn corrections_for(
  dossier: Dossier,
  room: Label,
  window: Span,
  listed: SpansByItem,
) -> List<FullCorrection> {
  original = dossier.original
  disputes = disputes_about(original, room)
  dossier.corrections_for(item => {
    if listed.has(item) { return true }
    periods = timeline_of(original.ledger, item, window).periods
    periods.any(period => period.spot.room == room)
      or not uncertain_periods(original, disputes, item, periods, room).is_empty()
  })
}

fn listing_of(item: Label, periods: [Period]) -> Listing {
  Listing { item, periods: periods.map(period => replies.period_reply(period)) }
}

fn uncertain_periods(
  record: Record,
  disputes: Times,
  item: Label,
  periods: [Period],
  room: Label,
) -> List<Period> {
  proved require are_disputes_about(record, room, disputes)
  claim (result.size > 0) == is_uncertain(record, item, periods, room)

  var found = List<Period>()
  for period in periods {
    parts = uncertain_parts(record, disputes, item, period, room)
    prove if parts.first() is some(part) { may_be_in(record, item, period, room, part.from) }
    found += parts.map(span => Period { ..period, span })
  }

  found
}

// One disputed period may be made of several disputes, and only some of them about this room.
fn uncertain_parts(
  record: Record,
  disputes: Times,
  item: Label,
  period: Period,
  room: Label,
) -> List<Span> {
  proved require are_disputes_about(record, room, disputes)
  claim every at: Moment {
    covers(result, at) == may_be_in(record, item, period, room, at)
  }

  claim every part in result { part.from < part.until }

  var reasons = List<Span>()
  if period.spot.room != room {
    reasons = ([item] + period.containers).flat_map(it => copy disputes.during(it, period.span))
  } else if period.spot.keeper is not :held(_) {
    reasons.push(period.span)
  }

  period.span.parts_in(reasons)
}

spec fn are_disputes_about(record: Record, room: Label, disputes: Times) -> Bool {
  opaque
  every item: Label {
    every at: Moment {
      disputes.has(item, at) == has_dispute_in(record, record.ledger.doubts.about(item), room, at)
    }
  }
}

// When each item is in a dispute that has a side in the room.
fn disputes_about(record: Record, room: Label) -> Times {
  claim are_disputes_about(record, room, result)

  var disputes = Set<Size>()
  for finding in 0..record.ledger.findings.size {
    invariant every other: Size {
      disputes.has(other) == (other < finding and has_side_in(record, other, room))
    }

    if is_dispute_about(record, finding, room) { disputes.add(finding) }
  }

  marks = record.ledger.doubts.bundles.marked(disputes)
  prove every bundle: Bundle {
    (marks.latest_in(bundle) is not none) == has_any_side_in(record, bundle, room)
  }

  record.ledger.doubts.times(doubt => marks.latest_in(doubt.findings) is not none)
}

fn is_dispute_about(record: Record, finding: Size, room: Label) -> Bool {
  claim result == has_side_in(record, finding, room)

  found = record.ledger.findings[finding]
  found.problem.is_dispute
    and found.statements.any(position => record.statements[position].room == room)
}
