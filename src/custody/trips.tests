// Courts that reuse a few containers trip after trip, with slips of every kind.
import random
import ../label { Label }
import ./courts { minute }
import ./statement { Act, Statement }

// On each trip, a sender puts a new exhibit in a pouch and that in a crate. A receiver takes both
// out, hands the exhibit on, and sends the pouch back in the crate.
fn trip(n: Int, pouch: Label, crate: Label, sender: Str, receiver: Str) -> List<Statement> {
  exhibit: Label = "exhibit-{n}"
  steps: List<(Str, Act, Label, Label?)> = [
    (sender, :intake, exhibit, none),
    (sender, :seal("P{n}", [exhibit]), pouch, none),
    (sender, :seal("C{n}", [pouch]), crate, none),
    (sender, :release(receiver), crate, none),
    (receiver, :receive(sender), crate, "C{n}"),
    (receiver, :open, crate, "C{n}"),
    (receiver, :open, pouch, "P{n}"),
    (receiver, :release("di"), exhibit, none),
    ("di", :receive(receiver), exhibit, none),
    (receiver, :seal("R{n}", [pouch]), crate, none),
    (receiver, :release(sender), crate, none),
    (sender, :receive(receiver), crate, "R{n}"),
    (sender, :open, crate, "R{n}"),
  ]

  List.filled_by(steps.size, i => {
    (author, act, item, number) = steps[i]
    at = minute(60 * n + if act is :intake { 0 } else { 5 + i })
    seal_found = number.map(it => statement.SealFound.intact(it))
    Statement { author, act, item, room: "vault", at, seal_found, recorded_at: at }
  })
}

type Slip = forgotten | slow_watch | other_author | other_room | other_seal

fn slipped(said: Statement, slip: Slip) -> Statement? {
  if said.act is :intake { return said }
  match slip {
    :forgotten => none
    :slow_watch => Statement { ..said, at: said.at - 90s }
    :other_author => Statement { ..said, author: "ed" }
    :other_room => Statement { ..said, room: "lab" }
    :other_seal => Statement { ..said, seal_found: said.seal_found.map(_ => :broken) }
  }
}

// How often one of a trip's statements has a slip.
data Habit { step: Size, slip: Slip, chance: F64 }

fn any_habit(edit rng: random.Rng) -> Habit {
  slip = if rng.chance(0.5) { Slip.forgotten } else { Slip.all[rng.below(Slip.all.size)] }
  Habit { step: rng.below(13), slip, chance: [0.1, 0.5, 1.0][rng.below(3)] }
}

// There are a few pouches and a few crates, or else a new one for each trip. The same seed gives
// the same habits, however many trips there are.
pub fn reusing_court(seed: u64, trips: Size) -> List<Statement> {
  var rng = random.new(seed), said = List<Statement>(), known = Set<Label>()
  habits = List.filled_by(rng.between(1, 6), _ => any_habit(edit rng))
  (pouches, crates) = ([1, 2, 3, 1 << 40][rng.below(4)], [1, 2, 3, 1 << 40][rng.below(4)])
  receivers = rng.between(1, 3)
  for n in 0..trips {
    (pouch, crate): (Label, Label) = ("pouch-{rng.below(pouches)}", "crate-{rng.below(crates)}")
    steps = trip(n, pouch, crate, "ann", "bo-{rng.below(receivers)}")
    for item in [pouch, crate] {
      if not known.has(item) { said.push(Statement { ..steps[0], item, at: minute(0) }) }
      known.add(item)
    }

    for step, one in steps {
      habit = habits.first_where(it => it.step == step and rng.chance(it.chance))
      if habit is none { said.push(one) }
      if habit is some(it) and slipped(one, it.slip) is some(told) { said.push(told) }
    }
  }

  said
}
