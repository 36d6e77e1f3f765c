// The three reports, checked against each other and against the reports on parts of their window.
import time { Timestamp }
import ./custody/courts { minute, name_of, split_courts }
import ./custody/statement { Statement }
import ./custody/stories { at, story }
import ./custody/totals { Totals }
import ./inventory { Listing }
import ./item_report { HolderReply, ItemReport }
import ./replies { FindingReply, PeriodReply, StatementReply }
import ./slips { corrected_courts }
import ./state { state_of }

fn dossier_of(said: [Statement]) -> dossier.Dossier { dossier.of_court(state_of(said)) }

// This many courts with no corrections, and as many with some.
fn dossiers(seed: u64, count: Size) -> List<dossier.Dossier> {
  split_courts(seed, count).map(said => dossier_of(said))
    + corrected_courts(seed, count).map(model => dossier.of_court(model.state))
}

// ### A window and its parts

data Cut { whole: Span, first: Span, second: Span }

// Cuts a court's time in two at each statement, and between each and the next.
fn cuts(said: [Statement]) -> List<Cut> {
  whole = Span { from: minute(-1), until: minute(30) }
  Set.of(said.flat_map(one => [one.at, one.at + 30s])).map(middle => Cut {
    whole,
    first: Span { ..whole, until: middle },
    second: Span { ..whole, from: middle },
  })
}

// Puts two lists of periods end to end, and mends any period that was cut in two.
fn joined(first: [PeriodReply], second: [PeriodReply]) -> List<PeriodReply> {
  if first.last() is some(last)
      and second.first() is some(next)
      and next == PeriodReply { ..last, from: last.until, until: next.until } {
    return first[..first.size - 1] + [PeriodReply { ..last, until: next.until }] + second[1..]
  }

  first + second
}

// The same for holders. An entry that was cut in two is unbroken if both parts are.
fn joined_holders(first: [HolderReply], second: [HolderReply]) -> List<HolderReply> {
  if first.last() is some(last)
      and second.first() is some(next)
      and (last.holder, last.until) == (next.holder, next.from) {
    mended = HolderReply { ..last, until: next.until, unbroken: last.unbroken and next.unbroken }
    return first[..first.size - 1] + [mended] + second[1..]
  }

  first + second
}

fn is_union<T: Equal>(whole: [T], first: [T], second: [T]) -> Bool {
  whole.all(it => first.has(it) or second.has(it))
    and first.all(it => whole.has(it))
    and second.all(it => whole.has(it))
}

fn listed(listings: [Listing], item: Label) -> List<PeriodReply> {
  listings.filter(listing => listing.item == item).flat_map(listing => listing.periods)
}

test "a timeline is made of the timelines of its parts" (seed: u64, thing: courts.Thing) {
  set_time_limit(5m)
  item = name_of(thing)
  for court in dossiers(seed, 4) {
    for cut in cuts(court.standing.statements) {
      whole = item_report.of(court, item, cut.whole)
      first = item_report.of(court, item, cut.first)
      second = item_report.of(court, item, cut.second)
      expect whole.periods == joined(first.periods, second.periods)
      expect whole.holders == joined_holders(first.holders, second.holders)
      expect whole.unbroken == ((first.unbroken or first.periods.is_empty()) and second.unbroken)
      expect is_union(whole.findings, first.findings, second.findings)
      expect is_union(whole.statements, first.statements, second.statements)
    }
  }
}

test "an inventory is made of the inventories of its parts" (seed: u64, room: courts.Room) {
  set_time_limit(5m)
  for court in dossiers(seed, 4) {
    for cut in cuts(court.standing.statements) {
      whole = inventory.of(court, room.name, cut.whole)
      first = inventory.of(court, room.name, cut.first)
      second = inventory.of(court, room.name, cut.second)
      for item in court.standing.ledger.histories.keys() {
        expect listed(whole.items, item)
          == joined(listed(first.items, item), listed(second.items, item))
        expect listed(whole.uncertain, item)
          == joined(listed(first.uncertain, item), listed(second.uncertain, item))
      }

      expect is_union(whole.findings, first.findings, second.findings)
      expect is_union(whole.statements, first.statements, second.statements)
    }
  }
}

test "an audit is made of the audits of its parts" (seed: u64) {
  set_time_limit(5m)
  for court in dossiers(seed, 4) {
    for cut in cuts(court.standing.statements) {
      whole = audit.of(court, cut.whole, _ => true)
      first = audit.of(court, cut.first, _ => true)
      second = audit.of(court, cut.second, _ => true)
      expect whole.seconds == Totals {
        confirmed: first.seconds.confirmed + second.seconds.confirmed,
        unconfirmed: first.seconds.unconfirmed + second.seconds.unconfirmed,
        disputed: first.seconds.disputed + second.seconds.disputed,
        unaccounted: first.seconds.unaccounted + second.seconds.unaccounted,
        corrected: first.seconds.corrected + second.seconds.corrected,
      }

      expect is_union(
        whole.unmatched_handovers, first.unmatched_handovers, second.unmatched_handovers,
      )
      expect is_union(whole.seal_mismatches, first.seal_mismatches, second.seal_mismatches)
      expect is_union(whole.conflicts, first.conflicts, second.conflicts)
      expect is_union(whole.statements, first.statements, second.statements)
    }
  }
}

test "an item is uncertain in a room from the dispute about that room, and not an earlier one" {
  court = dossier_of(story([
    "08:00 ann intake knife vault",
    "08:30 bo sight knife courtroom",
    "12:00 ann sight knife vault",
    "12:30 cy sight knife lab",
  ]))
  lab = inventory.of(court, "lab", Span { from: at("00:00"), until: at("20:00") })
  expect listed(lab.uncertain, "knife").map(period => period.from) == [Timestamp.of(at("12:00"))]
}

test "a timeline that begins as its item is taken out has the opening" {
  court = dossier_of(story([
    "08:00 ann intake knife vault",
    "08:00 ann intake box vault",
    "09:00 ann seal box vault S1 knife",
    "10:00 ann open box vault S1",
  ]))
  knife = item_report.of(court, "knife", Span { from: at("10:00"), until: at("20:00") })
  expect knife.statements.map(said => said.kind) == ["open"]
}

test "an item that two others pass between them stays in its holder's inventory, as uncertain" {
  court = dossier_of(story([
    "08:00 ann intake knife vault",
    "09:00 bo release knife lab cy",
    "09:00 cy receive knife lab bo",
    "09:01 cy release knife lab bo",
    "09:01 bo receive knife lab cy",
  ]))
  later = Span { from: at("11:00"), until: at("11:00:01") }
  (lab, vault) = (inventory.of(court, "lab", later), inventory.of(court, "vault", later))
  expect (lab.items.size, lab.uncertain.size) == (1, 0)
  expect (vault.items.size, vault.uncertain.size) == (0, 1)
}

// ### One report and another

test "an inventory lists just what the timelines put in its room" (seed: u64, room: courts.Room) {
  set_time_limit(5m)
  for court in dossiers(seed, 4) {
    for cut in cuts(court.standing.statements) {
      second = Span { from: cut.second.from, until: cut.second.from + 1s }
      stock = inventory.of(court, room.name, second)
      var findings = List<FindingReply>()
      for item in court.standing.ledger.histories.keys() {
        report = item_report.of(court, item, second)
        [period] = report.periods else panic("a second is one period")
        is_here = period.room == room.name
        may_be_here =
          not is_here and (period.last_seen_in == room.name or has_dispute_in(report, room.name))
        expect listed(stock.items, item) == report.periods.filter(_ => is_here)
        expect listed(stock.uncertain, item) == report.periods.filter(_ => may_be_here)
        if is_here or may_be_here { findings += report.findings }
      }

      expect is_union(stock.findings, findings, []) and has_all_sides(stock.statements, findings)
    }
  }
}

fn has_dispute_in(report: ItemReport, room: Str) -> Bool {
  report.findings.any(finding => {
    finding.problem is not :unmatched_release | :unmatched_receipt
      and report.statements.any(said => said.room == room and finding.statements.has(said.id))
  })
}

fn has_all_sides(shown: [StatementReply], findings: [FindingReply]) -> Bool {
  findings.all(finding => finding.statements.all(id => shown.any(said => said.id == id)))
}

fn length(totals: Totals) -> Duration {
  Totals { confirmed, unconfirmed, disputed, unaccounted, corrected } = totals
  1s * (confirmed + unconfirmed + disputed + unaccounted + corrected)
}

test "an audit has every finding, and just the exhibits whose custody is broken" (
  seed: u64,
  are_exhibits: [Bool; 4],
) {
  set_time_limit(5m)
  day = Span { from: at("00:00"), until: at("20:00") }
  exhibits = [0, 1, 2, 3].filter(thing => are_exhibits[thing]).map(thing => name_of(thing))
  for court in dossiers(seed, 8) {
    report = audit.of(court, day, item => exhibits.has(item))
    expect report.exhibits.map(exhibit => exhibit.item)
      == exhibits.filter(item => not item_report.of(court, item, day).unbroken)

    // Each was taken in at 08:00.
    expect length(report.seconds) == 12h * exhibits.size
    expect report.exhibits.all(exhibit => length(exhibit.seconds) == 12h)
    expect report.exhibits.sum(exhibit => exhibit.seconds.unaccounted) == report.seconds.unaccounted

    findings = report.unmatched_handovers + report.seal_mismatches + report.conflicts
    expect findings.size == court.standing.ledger.findings.size
      and has_all_sides(report.statements, findings)
    expect (report.seal_mismatches + report.conflicts).all(finding => finding.statements.size >= 2)
    for i, one in court.standing.statements {
      is_unmatched =
        one.act is :release(_) | :receive(_) and court.standing.ledger.partners[i] is none
      expect report.unmatched_handovers.any(
        finding => finding.statements == [court.standing.ids[i]]
      ) == is_unmatched
    }
  }
}
