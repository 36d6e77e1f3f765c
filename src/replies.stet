// The parts that several routes' replies share.
import json { Json }
import time { Timestamp }
import ./correction { Entry, FullCorrection, Stage }
import ./custody/statement { SealFound, Statement }
import ./custody/ledger { Finding, Problem }
import ./custody/timeline { Period, Status }
import ./dossier { Dossier, Record }
import ./label { Label }

// This has the fields that the statement was posted with.
pub data StatementReply {
  id: Text,
  kind: Text,
  author: Text,
  item: Label,
  room: Label,
  at: Timestamp,
  to: Text? = none,
  from: Text? = none,
  seal: SealFound?,
  contents: List<Label>? = none,
  missing: List<Label>? = none,
  note: Text?,
  recorded_at: Moment,
  confirmed_by: Text?,      // the id of the other side of its handover
  replaces: Text? = none,   // the id of a statement
  struck_by: Text? = none,  // the id of a correction
}

pub StatementReply is Json { kind as "type" }

pub fn statement_reply(id: Str, said: Statement, confirmed_by: Text? = none) -> StatementReply {
  var reply = StatementReply {
    id,
    kind: name_of(said.act),
    author: said.author,
    item: said.item,
    room: said.room,
    at: Timestamp.of(said.at),
    seal: said.seal_found,
    note: said.note,
    recorded_at: said.recorded_at,
    confirmed_by,
  }

  match said.act {
    :release(to) => reply.to = to
    :receive(from) => reply.from = from
    :seal(number, contents) => {
      reply.seal = :intact(number)
      reply.contents = contents
    }
    :open => if not said.missing.is_empty() { reply.missing = said.missing }
    :intake | :sight => {}
  }

  reply
}

table name_of(act: statement.Act) -> Str {
  :intake     => "intake"
  :release(_) => "release"
  :receive(_) => "receive"
  :seal(_, _) => "seal"
  :open       => "open"
  :sight      => "sight"
}

pub data CorrectionReply {
  id: Text,
  author: Text,
  reason: Text,
  recorded_at: Moment,
  state: Stage,
  statement: StatementReply,
  replacement: StatementReply?,
  decided_by: Text?,
  decided_at: Moment?,
}

pub CorrectionReply is Json

pub fn correction_reply(full: FullCorrection) -> CorrectionReply {
  asked = full.correction
  CorrectionReply {
    id: full.id,
    author: asked.author,
    reason: asked.reason,
    recorded_at: asked.recorded_at,
    state: asked.stage(),
    statement: entry_reply(full.statement),
    replacement: asked.replacement.map(it => StatementReply {
      ..statement_reply(it.id, it.said),
      replaces: asked.statement,
    }),
    decided_by: asked.decision?.by,
    decided_at: asked.decision?.at,
  }
}

pub fn entry_reply(entry: Entry) -> StatementReply {
  StatementReply { ..statement_reply(entry.id, entry.said), replaces: entry.origin?.replaces }
}

// A finding gives only ids, since a thousand findings may cite one long list of contents.
pub data FindingReply { problem: Problem, statements: List<Text> }

pub fn finding_replies(record: Record, findings: Set<Size>) -> List<FindingReply> {
  findings.keys().sorted().map(i => {
    finding = record.ledger.findings[i]
    FindingReply {
      problem: finding.problem,
      statements: finding.statements.map(position => record.ids[position]),
    }
  })
}

pub spec fn shows_all_sides(shown: [StatementReply], record: Record, finding: Finding) -> Bool {
  every position in finding.statements {
    any reply in shown { record.ids.get(position) == reply.id }
  }
}

// The statements that these findings cite, and any others, each once and the earliest first.
pub fn cited_statements(
  dossier: Dossier,
  findings: Set<Size>,
  others: [Size] = [],
) -> List<StatementReply> {
  claim every i in findings {
    dossier.standing.ledger.findings.get(i) is some(finding)
      and shows_all_sides(result, dossier.standing, finding)
  }

  record = dossier.standing
  var positions = Set.of(others)
  for i in findings {
    invariant every done in findings {
      _rest.has(done)
        or (record.ledger.findings.get(done) is some(finding)
          and every position in finding.statements { positions.has(position) })
    }

    positions.extend(record.ledger.findings[i].statements)
  }

  in_order = positions.keys().sorted_by(position => (record.statements[position].at, position))
  shown = in_order.map(position => {
    partner = record.ledger.partners[position].map(other => record.ids[other])
    reply = statement_reply(record.ids[position], record.statements[position], partner)
    StatementReply { ..reply, replaces: dossier.replaces.get(record.ids[position]) }
  })

  prove every i, position in in_order { record.ids.get(position) == shown[i].id }
  shown
}

// A period has a holder and a room, or else where it was last seen, and any release that it
// follows.
pub data PeriodReply {
  from: Timestamp,
  until: Timestamp,
  status: Status,
  holder: Text? = none,
  room: Label? = none,
  released_by: Text? = none,
  released_to: Text? = none,
  last_seen_in: Label? = none,
  containers: List<Label>,
}

pub spec fn shows_periods(shown: [PeriodReply], periods: [Period]) -> Bool {
  shown.size == periods.size and every i in 0..shown.size { shows_period(shown[i], periods[i]) }
}

spec fn shows_period(reply: PeriodReply, period: Period) -> Bool {
  reply.from == Timestamp.of(period.span.from)
    and reply.until == Timestamp.of(period.span.until)
    and reply.status == period.status
    and reply.containers == period.containers
    and match period.spot.keeper {
      :held(by) => reply.holder == by and reply.room == period.spot.room
      :released(_, _) | :missing =>
        reply.holder is none and reply.room is none and reply.last_seen_in == period.spot.room
    }
}

pub fn period_reply(period: Period) -> PeriodReply {
  claim shows_period(result, period)

  reply = PeriodReply {
    from: Timestamp.of(period.span.from),
    until: Timestamp.of(period.span.until),
    status: period.status,
    containers: period.containers,
  }

  match period.spot.keeper {
    :held(by) => PeriodReply { ..reply, holder: by, room: period.spot.room }
    :released(by, to) => PeriodReply {
      ..reply,
      released_by: by,
      released_to: to,
      last_seen_in: period.spot.room,
    }
    :missing => PeriodReply { ..reply, last_seen_in: period.spot.room }
  }
}
