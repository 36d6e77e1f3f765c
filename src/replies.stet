// The parts that several routes' replies share.
import json { Json }
import time { Timestamp }
import ./custody/statement { SealFound, Statement }
import ./custody/ledger { Problem }
import ./custody/timeline { Period, Status }
import ./dossier { Dossier }
import ./label { Label }

// This has the fields that the statement was posted with.
pub data StatementReply {
  id: Text,
  kind: Text,
  author: Text,
  item: Label,
  room: Label,
  at: Timestamp,
  to: Text? = none,
  from: Text? = none,
  seal: SealFound?,
  contents: List<Label>? = none,
  note: Text?,
  recorded_at: Moment,
  confirmed_by: Text?,  // the id of the other side of its handover
}

pub StatementReply is Json { kind as "type" }

pub fn statement_reply(id: Str, said: Statement, confirmed_by: Text? = none) -> StatementReply {
  var reply = StatementReply {
    id,
    kind: name_of(said.act),
    author: said.author,
    item: said.item,
    room: said.room,
    at: Timestamp.of(said.at),
    seal: said.seal_found,
    note: said.note,
    recorded_at: said.recorded_at,
    confirmed_by,
  }

  match said.act {
    :release(to) => reply.to = to
    :receive(from) => reply.from = from
    :seal(number, contents) => {
      reply.seal = :intact(number)
      reply.contents = contents
    }
    :intake | :open | :sight => {}
  }

  reply
}

table name_of(act: statement.Act) -> Str {
  :intake     => "intake"
  :release(_) => "release"
  :receive(_) => "receive"
  :seal(_, _) => "seal"
  :open       => "open"
  :sight      => "sight"
}

// A finding gives only ids, since a thousand findings may cite one long list of contents.
pub data FindingReply { problem: Problem, statements: List<Text> }

pub fn finding_replies(dossier: Dossier, findings: Set<Size>) -> List<FindingReply> {
  findings.keys().sorted().map(i => {
    finding = dossier.ledger.findings[i]
    FindingReply {
      problem: finding.problem,
      statements: finding.statements.map(position => dossier.ids[position]),
    }
  })
}

// The statements that these findings cite, and any others, each once and the earliest first.
pub fn cited_statements(
  dossier: Dossier,
  findings: Set<Size>,
  others: [Size] = [],
) -> List<StatementReply> {
  var positions = Set.of(others)
  for i in findings { positions.extend(dossier.ledger.findings[i].statements) }
  positions.keys()
    .sorted_by(position => (dossier.statements[position].at, position))
    .map(position => {
      partner = dossier.ledger.partners[position].map(other => dossier.ids[other])
      statement_reply(dossier.ids[position], dossier.statements[position], partner)
    })
}

// A period has a holder and a room, or else the three fields after those.
pub data PeriodReply {
  from: Timestamp,
  until: Timestamp,
  status: Status,
  holder: Text? = none,
  room: Label? = none,
  released_by: Text? = none,
  released_to: Text? = none,
  last_seen_in: Label? = none,
  containers: List<Label>,
}

pub fn period_reply(period: Period) -> PeriodReply {
  reply = PeriodReply {
    from: Timestamp.of(period.span.from),
    until: Timestamp.of(period.span.until),
    status: period.status,
    containers: period.containers,
  }

  match period.spot.keeper {
    :held(by) => PeriodReply { ..reply, holder: by, room: period.spot.room }
    :released(by, to) => PeriodReply {
      ..reply,
      released_by: by,
      released_to: to,
      last_seen_in: period.spot.room,
    }
  }
}
