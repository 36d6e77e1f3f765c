// A short way to write statements in tests.
import time
import ../label { Label }
import ./statement { Act, SealFound, Statement }

// A time such as "09:30" or "09:30:15", on the day that stories take place.
pub fn at(clock: Str) -> Moment {
  time.parse("2027-02-28T{(clock + ":00").first_bytes(8)}Z") else panic("that is no time of day")
}

// Each line is a time, an author, an act, an item and a room. Then comes the other person of a
// handover, and the seal that was found. A sealing ends with its seal and its contents,
// and an opening with its seal and whatever was missing.
pub fn story(lines: [Text]) -> List<Statement> { lines.map(line => statement_of(line)) }

fn statement_of(line: Str) -> Statement {
  words = line.words().list()
  [clock, author, verb, item, room, ..] = words else panic("a statement has five words or more")
  rest = words[5..]
  said: (Act, Str?) = match verb {
    "intake" => (:intake, none)
    "release" => (:release(rest[0]), rest.get(1))
    "receive" => (:receive(rest[0]), rest.get(1))
    "seal" => (:seal(rest[0], rest[1..].map(word => word)), none)
    "open" => (:open, rest[0])
    "sight" => (:sight, rest.get(0))
    else => panic("there's no such act")
  }

  seal_found = if said.1 is some(word) { SealFound.read(word) } else { none }
  missing: List<Label> = if verb == "open" { rest[1..].map(word => word) } else { [] }
  Statement {
    author,
    act: said.0,
    item,
    room,
    at: at(clock),
    seal_found,
    missing,
    recorded_at: at("23:59"),
  }
}
