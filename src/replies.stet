// The parts that several routes' replies share.
import json { Json }
import time { Timestamp }
import ./custody/statement { SealFound, Statement }
import ./label { Label }

// This has the fields that the statement was posted with.
pub data StatementReply {
  id: Text,
  kind: Text,
  author: Text,
  item: Label,
  room: Label,
  at: Timestamp,
  to: Text? = none,
  from: Text? = none,
  seal: SealFound?,
  contents: List<Label>? = none,
  note: Text?,
  recorded_at: Moment,
}

pub StatementReply is Json { kind as "type" }

pub fn statement_reply(id: Str, said: Statement) -> StatementReply {
  var reply = StatementReply {
    id,
    kind: name_of(said.act),
    author: said.author,
    item: said.item,
    room: said.room,
    at: Timestamp.of(said.at),
    seal: said.seal_found,
    note: said.note,
    recorded_at: said.recorded_at,
  }

  match said.act {
    :release(to) => reply.to = to
    :receive(from) => reply.from = from
    :seal(number, contents) => {
      reply.seal = :intact(number)
      reply.contents = contents
    }
    :intake | :open | :sight => {}
  }

  reply
}

table name_of(act: statement.Act) -> Str {
  :intake     => "intake"
  :release(_) => "release"
  :receive(_) => "receive"
  :seal(_, _) => "seal"
  :open       => "open"
  :sight      => "sight"
}
