// Generated stories, checked against the spec's rules and against a plain model of a real court.
import random
import ./stories { at }
import ./timeline { Period, timeline_of }

// There are few of each, so that steps often meet.
type Who = ann | bo | cy
type Room = vault | lab
type Thing = Int where 0 <= it < 4

fn label(thing: Thing) -> Label { "item-{thing}" }

fn minute(n: Int) -> Moment { at("08:00") + 1m * n }

fn stated(n: Int, author: Str, act: statement.Act, thing: Thing, room: Str) -> Statement {
  Statement { author, act, item: label(thing), room, at: minute(n), recorded_at: minute(n) }
}

fn intakes() -> List<Statement> {
  List.filled_by(4, thing => stated(0, "ann", :intake, thing, "vault"))
}

fn period_at(built: Ledger, item: Str, when: Moment) -> Period {
  periods = timeline_of(built, item, Span { from: minute(0), until: end_of_time }).periods
  periods.first_where(period => period.span.has(when)) else panic("the periods cover all time")
}

// ### An honest court
// Here every thing has a holder and a room of its own, and a move updates all that's carried.

data Fact { holder: Who = :ann, room: Room = :vault, parent: Thing? = none, seal: Label? = none }
type World = [Fact; 4]

type Step =
  | carry(Thing, Room)
  | hand(Thing, Who, Room)
  | seal(Thing, [Bool; 4])
  | open(Thing)
  | witness(Thing, Who)

fn containers_of(world: World, thing: Thing) -> List<Label> {
  parent = world[thing].parent else return []
  [label(parent)] + containers_of(world, parent)
}

fn is_carried_with(world: World, thing: Thing, outer: Thing) -> Bool {
  thing == outer or containers_of(world, thing).has(label(outer))
}

fn carry(edit world: World, outer: Thing, holder: Who, room: Room) {
  for thing in 0..4 {
    if is_carried_with(world, thing, outer) { world[thing] = Fact { ..world[thing], holder, room } }
  }
}

// Takes the step in minute `n` if it's physically possible, and returns what people say about it.
fn take_step(edit world: World, step: Step, n: Int) -> List<Statement> {
  thing = match step {
    :carry(it, _) | :hand(it, _, _) | :seal(it, _) | :open(it) | :witness(it, _) => it
  }

  Fact { holder, room, parent, seal } = copy world[thing]
  match step {
    :witness(_, who) => [stated(n, who.name, :sight, thing, room.name)]
    :carry(_, to) if parent is none => {
      carry(edit world, thing, holder, to)
      [stated(n, holder.name, :sight, thing, to.name)]
    }
    :hand(_, who, to) if parent is none and who != holder => {
      carry(edit world, thing, who, to)
      [
        stated(n, holder.name, :release(who.name), thing, to.name),
        stated(n, who.name, :receive(holder.name), thing, to.name),
      ]
    }
    :seal(_, wanted) if parent is none and seal is none => {
      var contents = List<Label>()
      for other in 0..4 {
        is_at_hand = world[other].parent is none and world[other].holder == holder
        if other == thing or not is_at_hand or not wanted[other] { continue }
        world[other].parent = thing
        contents.push(label(other))
      }

      carry(edit world, thing, holder, room)
      world[thing].seal = "S{n}"
      [stated(n, holder.name, :seal("S{n}", contents), thing, room.name)]
    }
    :open(_) if parent is none and seal is some(number) => {
      world[thing].seal = none
      for edit fact in world {
        if fact.parent == thing { fact.parent = none }
      }

      [Statement { ..stated(n, holder.name, :open, thing, room.name), seal_found: :intact(number) }]
    }
    else => []
  }
}

// The world after each minute, and the statements in a shuffled order of posting.
fn honest_court(steps: [Step], seed: u64) -> (List<World>, List<Statement>) {
  var world: World = [Fact {}, Fact {}, Fact {}, Fact {}]
  var worlds: List<World> = [world], said = List<Statement>(), rng = random.new(seed)
  for i, step in steps {
    said += take_step(edit world, step, i + 1)
    worlds.push(world)
  }

  rng.shuffle(edit said)
  (worlds, intakes() + said)
}

test "an honest court's timelines are true and unbroken" (steps: List<Step>, seed: u64) {
  (worlds, said) = honest_court(steps, seed)
  built = ledger_of(said)
  expect built.findings.is_empty()
  for n, world in worlds {
    for thing, fact in world {
      period = period_at(built, label(thing), minute(n))
      expect period.spot == Spot { room: fact.room.name, keeper: :held(fact.holder.name) }
      expect period.containers == containers_of(world, thing) and period.status is :confirmed
    }
  }
}

type Lie = other_room | other_seal | released_it | received_it | opened_it

test "one false statement disputes its item and all inside it, and both sides are cited" (
  steps: List<Step>,
  seed: u64,
  when: u8,
  thing: Thing,
  lie: Lie,
) {
  (worlds, said) = honest_court(steps, seed)
  n = Int(when) % worlds.size
  sighting = Statement {
    ..stated(n, "liar", :sight, thing, worlds[n][thing].room.name),
    at: minute(n) + 30s,
  }

  told = match lie {
    :other_room => Statement { ..sighting, room: "attic" }
    :other_seal => Statement { ..sighting, seal_found: :intact("forged") }
    :released_it => Statement { ..sighting, act: :release("ann") }
    :received_it => Statement { ..sighting, act: :receive("accomplice") }
    :opened_it => Statement { ..sighting, act: :open, seal_found: :broken }
  }

  built = ledger_of(said + [told])
  expect built.findings.any(found => found.statements.has(said.size) and found.statements.size >= 2)
  for other in 0..4 {
    if not is_carried_with(worlds[n], other, thing) { continue }
    for moment in [minute(n), told.at] {
      expect period_at(built, label(other), moment).status is :disputed
    }
  }
}

// ### A court where people say anything, often at the same time

type Minute = Int where 0 <= it <= 4

type Saying =
  | release(Who)
  | receive(Who)
  | hand(Who, Minute)
  | seal(Bool, [Bool; 4])
  | open(Bool)
  | sight

fn any_statements(sayings: [(Minute, Who, Saying, Thing, Room)]) -> List<Statement> {
  var said = intakes()
  for (n, who, saying, thing, room) in sayings {
    base = stated(n, who.name, :sight, thing, room.name)
    said.push(match saying {
      :release(to) | :hand(to, _) => Statement { ..base, act: :release(to.name) }
      :receive(from) => Statement { ..base, act: :receive(from.name) }
      :seal(number, wanted) => {
        contents = [0, 1, 2, 3].filter(other => wanted[other] and other != thing)
        Statement { ..base, act: :seal("{number}", contents.map(other => label(other))) }
      }
      :open(number) => Statement { ..base, act: :open, seal_found: :intact("{number}") }
      :sight => base
    })

    if saying is :hand(to, later) {
      said.push(stated(later, to.name, :receive(who.name), thing, room.name))
    }
  }

  said
}

test "whatever is said, confirmed custody contradicts nobody" (
  sayings: List<(Minute, Who, Saying, Thing, Room)>,
) {
  said = any_statements(sayings)
  built = ledger_of(said)
  for one in said {
    period = period_at(built, one.item, one.at)
    if period.status is :confirmed { expect period.spot.room == one.room }
  }

  // An item is wherever its container is, and is never better accounted for.
  for thing in 0..4 {
    for n in 0..=4 {
      inner = period_at(built, label(thing), minute(n))
      outer = period_at(built, inner.containers.first() else continue, minute(n))
      expect inner.spot == outer.spot
      expect inner.status is not :confirmed or outer.status is :confirmed
    }
  }

  // Every finding shows in some timeline.
  var shown = Set<Size>()
  for thing in 0..4 {
    shown.add_all(
      timeline_of(built, label(thing), Span { from: minute(0), until: minute(4) + 1s }).findings
    )
  }

  expect shown.size == built.findings.size
}
