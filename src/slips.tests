// Generated courts with corrections, checked against a plain model of the two records.
import random
import time { Timestamp }
import ./audit
import ./correction { Correction, Decision, Replacement }
import ./custody/courts { intakes, minute, name_of, period_at, Room, split_courts, without_intakes }
import ./custody/replay { ledger_of }
import ./custody/span { Span }
import ./custody/statement { Statement }
import ./dossier { of_court, of_item }
import ./inventory
import ./item_report
import ./label { Label }
import ./replies { CorrectionReply, period_reply, PeriodReply }
import ./state { id_at, State, state_of }

pub data Line { id: Text, slot: Text, said: Statement }

// `approved` has each approved correction's id, and the items that it names.
pub data Model {
  state: State,
  original: List<Line>,
  standing: List<Line>,
  approved: List<(Text, List<Label>)> = [],
}

fn said_in(lines: [Line]) -> List<Statement> { lines.map(line => line.said) }

// Each court has this many requests. Most are approved, and some correct an earlier replacement.
pub fn corrected_courts(seed: u64, count: Size, requests: Size = 5) -> List<Model> {
  var rng = random.new(seed), models = List<Model>()
  spare = split_courts(~seed, 4).flat_map(without_intakes)
  for told in split_courts(seed, count) {
    // A replacement may name an item that was registered after the statement that it replaces.
    said = if rng.chance(0.5) { without_intakes(told) + intakes() } else { told }
    lines = List.filled_by(said.size, i => Line { id: id_at(i), slot: id_at(i), said: said[i] })
    var model = Model { state: state_of(said), original: lines, standing: lines }
    for n in 0..requests { model.correct(edit rng, n, spare + without_intakes(told)) }
    models.push(model)
  }

  models
}

fn Model.correct(edit self, edit rng: random.Rng, n: Int, spare: [Statement]) {
  open = @standing.filter(line => {
    line.said.act is not :intake and @state.corrections.count_by(it => it.statement, line.id) == 0
  })

  line = rng.choice(open) else return
  said = Statement { ..spare[rng.below(spare.size)], author: line.said.author }
  replacement = if rng.chance(0.7) { some(Replacement { id: "r{n}", said }) } else { none }
  decision = Decision { is_approval: rng.chance(0.9), by: "di", at: minute(99) }
  is_decided = rng.chance(0.9)
  @state.corrections.insert("c{n}", Correction {
    author: said.author,
    reason: "A slip",
    recorded_at: minute(99),
    statement: line.id,
    place: line.slot,
    replacement,
    decision: if is_decided { decision } else { none },
  })

  if not is_decided or not decision.is_approval { return }

  position = @standing.find(line) else panic("it came from there")
  var items = [line.said.item] + line.said.contents() + line.said.missing
  if replacement is some(new) {
    @standing[position] = Line { id: new.id, slot: line.slot, said }
    items += [said.item] + said.contents() + said.missing
  } else {
    _ = @standing.remove(position)
  }

  @approved.push(("c{n}", items))
}

const things: List<Label> = ["item-0", "item-1", "item-2", "item-3"]

fn half_hour() -> Span { Span { from: minute(0), until: minute(30) } }

test "a second is as the standing record has it, and confirmed just if both records agree" (
  seed: u64,
) {
  set_time_limit(5m)
  for model in corrected_courts(seed, 8) {
    original = ledger_of(said_in(model.original))
    standing = ledger_of(said_in(model.standing))
    court = of_court(model.state)
    expect court.standing.ids == model.standing.map(line => line.id)
    expect court.standing.ledger.findings == standing.findings

    var corrected_seconds = 0
    for item in things {
      report = item_report.of(of_item(model.state, item), item, half_hour())
      expect report == item_report.of(court, item, half_hour())
      expect report.unbroken == report.periods.all(period => period.status is :confirmed)

      // An early receipt's dispute ends one second into a minute. All else changes on the minute.
      for n in 0..60 {
        (when, seconds) = if n % 2 == 0 { (minute(n / 2), 1) } else { (minute(n / 2) + 1s, 59) }
        var due = period_at(standing, item, when)
        before = period_at(original, item, when)
        agrees = before.status is :confirmed
          and (before.spot, before.containers) == (due.spot, due.containers)
        if due.status is :confirmed and not agrees {
          due.status = :corrected
          corrected_seconds += seconds
        }

        shown = report.periods.last_where(period => period.from <= Timestamp.of(when))
          else panic("the periods begin at the intake")
        expect shown == PeriodReply { ..period_reply(due), from: shown.from, until: shown.until }
      }
    }

    expect audit.of(court, half_hour(), _ => true).seconds.corrected == corrected_seconds
  }
}

// The corrections that name one of these items, or one that either record links to them.
fn Model.bearing_on(self, items: [Label]) -> List<Text> {
  var linked = Set.of(items)
  for _ in things {
    for line in @original + @standing {
      named = [line.said.item] + line.said.contents() + line.said.missing
      if named.any(item => linked.has(item)) { linked.extend(named) }
    }
  }

  @approved.filter(((_, named)) => named.any(item => linked.has(item))).map(((id, _)) => id)
}

fn ids_of(corrections: [CorrectionReply]) -> List<Text> { corrections.map(it => it.id) }

fn windows() -> List<Span> {
  [half_hour()] + List.filled_by(8, i => Span { from: minute(2 * i - 1), until: minute(2 * i) })
}

test "a report lists just the corrections linked to what either record puts in it" (
  seed: u64,
  room: Room,
) {
  set_time_limit(5m)
  for model in corrected_courts(seed, 8) {
    court = of_court(model.state)
    records = [
      of_court(state_of(said_in(model.original))),
      of_court(state_of(said_in(model.standing))),
    ]
    for window in windows() {
      stocked = records
        .map(record => inventory.of(record, room.name, window))
        .flat_map(stock => (stock.items + stock.uncertain).map(listing => listing.item))
      expect ids_of(inventory.of(court, room.name, window).corrections) == model.bearing_on(stocked)

      at_court = things.filter(_ => minute(0) < window.until)
      expect ids_of(audit.of(court, window, _ => false).corrections) == model.bearing_on(at_court)
      for item in things {
        expect ids_of(item_report.of(court, item, window).corrections)
          == model.bearing_on(at_court.filter(it => it == item))
      }
    }
  }
}

test "a report that doesn't list a correction is just what it would be without it" (
  seed: u64,
  room: Room,
) {
  set_time_limit(5m)
  for model in corrected_courts(seed, 8, requests: 1) {
    (before, after) = (of_court(state_of(said_in(model.original))), of_court(model.state))
    for window in windows() {
      stock = inventory.of(after, room.name, window)
      expect stock.corrections.size == 1 or stock == inventory.of(before, room.name, window)
      totals = audit.of(after, window, _ => true)
      expect totals.corrections.size == 1 or totals == audit.of(before, window, _ => true)
      for item in things {
        report = item_report.of(after, item, window)
        expect report.corrections.size == 1 or report == item_report.of(before, item, window)
      }
    }
  }
}
