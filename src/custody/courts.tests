// Courts for generated tests to run on.
import random
import ../label { Label }
import ./ledger { Ledger }
import ./span { end_of_time, Span }
import ./statement { Act, Statement }
import ./stories { at }
import ./timeline { Period, timeline_of }

// There are few of each, so that steps often meet.
pub type Who = ann | bo | cy
pub type Room = vault | lab
pub type Thing = Int where 0 <= it < 4

pub fn name_of(thing: Thing) -> Label { "item-{thing}" }

pub fn minute(n: Int) -> Moment { at("08:00") + 1m * n }

pub fn stated(n: Int, author: Str, act: Act, thing: Thing, room: Str) -> Statement {
  Statement { author, act, item: name_of(thing), room, at: minute(n), recorded_at: minute(n) }
}

// Changes nothing unless the statement is an opening of something else.
pub fn with_missing(said: Statement, thing: Thing) -> Statement {
  if said.act is not :open or said.item == name_of(thing) { return said }
  Statement { ..said, missing: [name_of(thing)] }
}

// Every generated court begins with these: Ann takes each thing into the vault.
pub fn intakes() -> List<Statement> {
  List.filled_by(4, thing => stated(0, "ann", :intake, thing, "vault"))
}

pub fn without_intakes(said: [Statement]) -> List<Statement> {
  said.filter(one => one.act is not :intake)
}

pub fn period_at(built: Ledger, item: Str, when: Moment) -> Period {
  periods = timeline_of(built, item, Span { from: minute(0), until: end_of_time }).periods
  periods.first_where(period => period.span.has(when)) else panic("the periods cover all time")
}

// ### An honest court
// Here every thing has a holder and a room of its own, and a move updates all that's carried.

pub data Fact {
  holder: Who = :ann,
  room: Room = :vault,
  parent: Thing? = none,
  seal: Label? = none,
}

pub type World = [Fact; 4]

// As the intakes leave things.
const first_world: World = [Fact {}, Fact {}, Fact {}, Fact {}]

pub type Step =
  | carry(Thing, Room)
  | hand(Thing, Who, Room)
  | seal(Thing, [Bool; 4])
  | open(Thing)
  | witness(Thing, Who)

pub fn containers_of(world: World, thing: Thing) -> List<Label> {
  parent = world[thing].parent else return []
  [name_of(parent)] + containers_of(world, parent)
}

pub fn is_carried_with(world: World, thing: Thing, outer: Thing) -> Bool {
  thing == outer or containers_of(world, thing).has(name_of(outer))
}

fn carry(edit world: World, outer: Thing, holder: Who, room: Room) {
  for thing in 0..4 {
    if is_carried_with(world, thing, outer) { world[thing] = Fact { ..world[thing], holder, room } }
  }
}

// Takes the step in minute `n` if it's physically possible, and returns what people say about it.
fn take_step(edit world: World, step: Step, n: Int) -> List<Statement> {
  thing = match step {
    :carry(it, _) | :hand(it, _, _) | :seal(it, _) | :open(it) | :witness(it, _) => it
  }

  Fact { holder, room, parent, seal } = copy world[thing]
  match step {
    :witness(_, who) => [stated(n, who.name, :sight, thing, room.name)]
    :carry(_, to) if parent is none => {
      carry(edit world, thing, holder, to)
      [stated(n, holder.name, :sight, thing, to.name)]
    }
    :hand(_, who, to) if parent is none and who != holder => {
      carry(edit world, thing, who, to)
      [
        stated(n, holder.name, :release(who.name), thing, to.name),
        stated(n, who.name, :receive(holder.name), thing, to.name),
      ]
    }
    :seal(_, wanted) if parent is none and seal is none => {
      var contents = List<Label>()
      for other in 0..4 {
        is_at_hand = world[other].parent is none and world[other].holder == holder
        if other == thing or not is_at_hand or not wanted[other] { continue }
        world[other].parent = thing
        contents.push(name_of(other))
      }

      carry(edit world, thing, holder, room)
      world[thing].seal = "S{n}"
      [stated(n, holder.name, :seal("S{n}", contents), thing, room.name)]
    }
    :open(_) if parent is none and seal is some(number) => {
      world[thing].seal = none
      for edit fact in world {
        if fact.parent == thing { fact.parent = none }
      }

      [Statement { ..stated(n, holder.name, :open, thing, room.name), seal_found: :intact(number) }]
    }
    else => []
  }
}

// The world after each minute, and the statements in a shuffled order of posting.
pub fn honest_court(steps: [Step], seed: u64) -> (List<World>, List<Statement>) {
  var world = first_world
  var worlds: List<World> = [world], said = List<Statement>(), rng = random.new(seed)
  for i, step in steps {
    said += take_step(edit world, step, i + 1)
    worlds.push(world)
  }

  rng.shuffle(edit said)
  (worlds, intakes() + said)
}

// ### An honest court where handovers take time

// From `at` on, things are as `world` has them, but nobody holds what's `on_its_way`.
pub data Stage { at: Moment, world: World, on_its_way: Thing? = none }

// Records how things stand once a statement about this step is made. A second has just one stage,
// which is how it ends.
fn add_stage(edit stages: List<Stage>, world: World, step: Step, said: Statement) {
  on_its_way: Thing? = if said.act is :release(_) and step is :hand(thing, _, _) {
    thing
  } else {
    none
  }

  stages.retain(stage => stage.at < said.at)
  stages.push(Stage { at: said.at, world, on_its_way })
}

// A short delay is up to a minute, and a long one up to ten hours.
fn any_delay(edit rng: random.Rng, short_chance: F64) -> Duration {
  if rng.chance(short_chance) { 1s * rng.between(1, 60) } else { 1m * rng.between(1, 600) }
}

// The stages in order, and the statements in a shuffled order of posting. Each statement has a
// second to itself.
pub fn slow_handovers_court(
  edit rng: random.Rng,
  step_count: Size,
) -> (List<Stage>, List<Statement>) {
  var world = first_world
  var stages = List<Stage>(), said = List<Statement>(), now = minute(0)
  for n in 0..step_count {
    // One thing changes hands often, so that it often comes back.
    step: Step = if rng.chance(0.4) {
      :hand(0, Who.all[rng.below(3)], :vault)
    } else {
      any_step(edit rng)
    }

    for one in take_step(edit world, step, n) {
      now += any_delay(edit rng, short_chance: 0.7)
      dated = Statement { ..one, at: now }
      add_stage(edit stages, world, step, dated)
      said.push(dated)
    }
  }

  rng.shuffle(edit said)
  (stages, intakes() + said)
}

// ### An honest court with one busy second

// How things end up, and the statements in any order of posting that keeps each person's own. The
// second is minute 100, and a handover may be under way as it begins or ends.
pub fn one_busy_second_court(edit rng: random.Rng) -> (World, List<Statement>) {
  var world = first_world, said = List<Statement>()
  for n in 0..40 {
    step: Step = match any_step(edit rng) {
      :carry(_, _) => :hand(0, Who.all[rng.below(3)], :vault)
      :hand(thing, who, _) => :hand(thing, who, :vault)
      other => other
    }

    said += take_step(edit world, step, n)
    if step is :witness(thing, _) and world[thing].seal is none {
      said[said.size - 1].seal_found = :broken
    }
  }

  (first, last) = (rng.below(10), rng.between(10, 30))
  for i in 0..said.size { said[i].at = minute(100 + i - i.clamp(first, last)) }

  // To call a seal broken in the second that someone else opens it is to dispute that.
  agreed = said.filter(
    one => one.seal_found != :broken or not said.any(other => {
      other.act is :open
        and (other.item, other.at) == (one.item, one.at)
        and other.author != one.author
    })
  )

  (world, intakes() + interleaved(edit rng, agreed))
}

// Any order of posting that keeps each person's own.
fn interleaved(edit rng: random.Rng, said: [Statement]) -> List<Statement> {
  var authors = said.map(one => one.author), unposted = said.group_by(one => one.author)
  rng.shuffle(edit authors)
  authors.map(author => unposted[author].remove(0))
}

// ### An honest court with many busy seconds

// A stage for the end of each second, and the statements. Time mostly passes while something is on
// its way, and it may still be at the end.
pub fn many_busy_seconds_court(
  edit rng: random.Rng,
  step_count: Size,
) -> (List<Stage>, List<Statement>) {
  var world = first_world
  var stages = List<Stage>(), said = List<Statement>(), now = minute(1)
  (people, handovers_only) = (rng.between(2, 3), rng.float())
  for n in 0..step_count {
    step: Step = match any_step(edit rng) {
      _ if rng.chance(handovers_only) => :hand(0, Who.all[rng.below(people)], :vault)
      :carry(_, _) | :witness(_, _) => continue
      :hand(thing, _, _) => :hand(thing, Who.all[rng.below(people)], :vault)
      other => other
    }

    for one in take_step(edit world, step, n) {
      dated = Statement { ..one, at: now }
      add_stage(edit stages, world, step, dated)
      said.push(dated)
      if rng.chance(if one.act is :release(_) { 0.4 } else { 0.1 }) {
        now += any_delay(edit rng, short_chance: 0.5)
      }
    }
  }

  // The story breaks off before its last second.
  if stages.size > 1 { _ = stages.pop() }
  posted = said.filter(one => stages.any(stage => one.at <= stage.at))
  (stages, intakes() + interleaved(edit rng, posted))
}

// ### A court where two people help themselves to a third's thing

// `stolen` is that thing and all that was in it, which they first speak of having at `since`.
// `world` is how things end up. `is_still_sealed` if a conflict about it still waits for an
// opening.
pub data Robbery {
  victim: Who,
  stolen: List<Thing>,
  since: Moment,
  world: World,
  is_still_sealed: Bool,
  said: List<Statement>,
}

// All that's said is true, but nobody mentions the theft, and the victim is given nothing again.
// The thing may have been sealed up at any depth, and an opening may or may not show that it's
// gone.
pub fn robbed_court(edit rng: random.Rng) -> Robbery? {
  var world = first_world, said = intakes()
  for n in 1..10 {
    step: Step = if rng.chance(0.3) {
      :seal(rng.below(4), any_contents(edit rng))
    } else {
      any_step(edit rng)
    }

    said += take_step(edit world, step, n)
  }

  outer: Thing = rng.below(4)
  (victim, containers) = (world[outer].holder, containers_of(world, outer))
  world[outer].parent = none
  things: List<Thing> = [0, 1, 2, 3]
  stolen = things.filter(thing => is_carried_with(world, thing, outer))
  carry(edit world, outer, Who.all.filter(who => who != victim)[rng.below(2)], :lab)
  for n in 10..50 {
    step = any_step(edit rng)
    if step is :hand(_, who, _) and who == victim { continue }
    said += take_step(edit world, step, n)
  }

  first = try said.first_where(one => {
    one.at >= minute(10)
      and one.act is not :sight
      and (one.item == name_of(outer) or one.contents().has(name_of(outer)))
  })

  // Until it turns up, the record has it wherever its container goes.
  if not containers.is_empty() and said.any(one => {
    minute(10) <= one.at <= first.at and one.author == victim.name and one.act is :release(_)
  }) {
    return none
  }

  opening = said.find_where(one => {
    one.at >= minute(10) and one.act is :open and one.item == containers.first()
  })

  if opening is some(i) and said[i].at > first.at {
    if rng.chance(0.3) { said[i] = with_missing(said[i], outer) }
    if rng.chance(0.3) { said[i].seal_found = :broken }
  }

  // An intact seal also conflicts with a thief's sealing of the thing, for as long as that stands.
  last_sealing = said.find_last_where(one => one.contents().has(name_of(outer)))
  is_still_sealed = if opening is some(i) {
    world[outer].parent is not none
      and last_sealing is some(j)
      and j < i
      and said[i].seal_found != :broken
  } else {
    not containers.is_empty()
  }

  Robbery { victim, stolen, since: first.at, world, is_still_sealed, said }
}

// ### A court where people say anything, often at the same time

pub type Minute = Int where 0 <= it <= 4

pub type Saying =
  | release(Who)
  | receive(Who)
  | hand(Who, Minute)
  | seal(Bool, [Bool; 4])
  | open(Bool, Thing?)
  | sight

pub type Sayings = List<(Minute, Who, Saying, Thing, Room)>

pub fn any_statements(sayings: Sayings) -> List<Statement> {
  var said = intakes()
  for (n, who, saying, thing, room) in sayings {
    base = stated(n, who.name, :sight, thing, room.name)
    said.push(match saying {
      :release(to) | :hand(to, _) => Statement { ..base, act: :release(to.name) }
      :receive(from) => Statement { ..base, act: :receive(from.name) }
      :seal(number, wanted) => {
        contents = [0, 1, 2, 3].filter(other => wanted[other] and other != thing)
        Statement { ..base, act: :seal("{number}", contents.map(other => name_of(other))) }
      }
      :open(number, lost) => {
        opening = Statement { ..base, act: :open, seal_found: :intact("{number}") }
        if lost is some(other) { with_missing(opening, other) } else { opening }
      }
      :sight => base
    })

    if saying is :hand(to, later) {
      said.push(stated(later, to.name, :receive(who.name), thing, room.name))
    }
  }

  said
}

// ### A court whose people tell two stories
// Arbitrary statements put nearly everything in dispute, which leaves little confirmed custody to
// test. Here each of two stories is possible by itself, and they have a common beginning.

// The shortest come first, so that a failure is easy to read.
pub fn split_courts(seed: u64, count: Size) -> List<List<Statement>> {
  var rng = random.new(seed)
  List.filled_by(count, i => split_court(edit rng, 3 + 16 * i / count))
}

fn split_court(edit rng: random.Rng, step_count: Int) -> List<Statement> {
  var worlds: List<World> = [first_world, first_world], said = List<Statement>(), n = 1
  split = rng.below(step_count)
  for i in 0..step_count {
    side = rng.below(2)
    var told = List<Statement>()
    while told.is_empty() { told = take_step(edit worlds[side], any_step(edit rng), n) }
    if i < split { worlds[1 - side] = worlds[side] }

    // Now and then someone forgets to post, has the time wrong, or misses something.
    for one in told {
      if rng.chance(0.05) { continue }
      slip = if rng.chance(0.1) { rng.between(-1, 3) } else { 0 }
      dated = Statement { ..one, at: minute(n + slip) }
      said.push(if rng.chance(0.2) { with_missing(dated, rng.below(4)) } else { dated })
    }

    if rng.chance(0.85) { n += 1 }
  }

  if rng.chance(0.5) { rng.shuffle(edit said) }
  intakes() + said
}

pub fn any_step(edit rng: random.Rng) -> Step {
  (thing, who, room) = (rng.below(4), Who.all[rng.below(3)], Room.all[rng.below(2)])
  match rng.below(10) {
    0 => :carry(thing, room)
    1 => :witness(thing, who)
    2 | 3 => :seal(thing, any_contents(edit rng))
    4..=6 => :hand(thing, who, room)
    else => :open(thing)
  }
}

fn any_contents(edit rng: random.Rng) -> [Bool; 4] {
  [rng.chance(0.4), rng.chance(0.4), rng.chance(0.4), rng.chance(0.4)]
}
