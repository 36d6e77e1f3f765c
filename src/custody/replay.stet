// Goes through statements in the order that they happened, and builds the ledger.
import ../label { Label }
import ./handovers
import ./ledger { Doubt, Finding, History, Keeper, Ledger, Move, Problem, Spot }
import ./span { end_of_time, Span }
import ./statement { Statement }

type Replay {
  statements: [Statement],
  partners: List<Size?>,
  tracks: Map<Label, Track> = Map(),
  findings: List<Finding> = [],
}

// What's known of one item so far.
type Track { history: History = History {} }

// `statements` are in the order that they were posted. None is dated before its item's intake.
pub fn ledger_of(statements: [Statement]) -> Ledger {
  var replay = Replay { statements, partners: handovers.partners(statements) }
  for position in replay.order() { replay.apply(position) }

  var histories = Map<Label, History>()
  for item, track in replay.tracks { histories[item] = track.history }
  Ledger { histories, findings: replay.findings, partners: replay.partners }
}

// When a statement takes effect. That's its own time, except for a release whose receipt is
// earlier.
fn Replay.time(self, position: Size) -> Moment {
  said = @statements[position]
  if said.act is :release(_) and @partners[position] is some(receipt) {
    return min(said.at, @statements[receipt].at)
  }

  said.at
}

// Ties go in the order of posting. But a handover that takes no time is one step, which comes where
// its first side was posted, so it doesn't matter who was quicker to report it.
fn Replay.order(self) -> List<Size> {
  List<Size>.filled_by(@statements.size, position => position).sorted_by(position => {
    time = @time(position)
    partner = @partners[position] else position
    turn = if @time(partner) == time { min(position, partner) } else { position }
    (time, turn, @statements[position].act is :receive(_))
  })
}

fn Replay.track(self, item: Str) -> edit Track {
  @tracks.get(item) else panic("an item's intake comes before its other statements")
}

fn Replay.apply(edit self, position: Size) {
  said = @statements[position]
  match said.act {
    :intake => {
      @tracks[said.item] = Track {}
      @give(said.item, :held(said.author), position)
    }
    :release(to) => @release(said, to, position)
    :receive(_) => @receive(said, position)
    :seal(_, _) | :open | :sight => {}
  }
}

fn Replay.release(edit self, said: Statement, to: Str, position: Size) {
  if @partners[position] is none { @report(said.item, :unmatched_release, [position]) }
  @give(said.item, :released(said.author, to), position)
}

fn Replay.receive(edit self, said: Statement, position: Size) {
  @give(said.item, :held(said.author), position)
  release = @partners[position] else return @report(said.item, :unmatched_receipt, [position])
  @settle(said.item, Span { from: @time(release), until: said.at })
}

fn Replay.give(edit self, item: Str, keeper: Keeper, position: Size) {
  move = Move { at: @time(position), spot: Spot { room: @statements[position].room, keeper } }
  @track(item).history.moves.push(move)
}

// Puts an item in doubt, from the earliest of the statements that show the problem.
fn Replay.report(edit self, item: Str, problem: Problem, statements: [Size]) {
  from = statements.map(position => @time(position)).min() else panic("a finding has a statement")
  doubt = Doubt { finding: @findings.size, span: Span { from, until: end_of_time } }
  @track(item).history.doubts.push(doubt)
  @findings.push(Finding { problem, statements: Set.of(statements).keys().sorted() })
}

// Two people agree on who has the item, which ends the doubts that arose before their handover.
fn Replay.settle(edit self, item: Str, handover: Span) {
  for i in 0..@track(item).history.doubts.size {
    doubt = @track(item).history.doubts[i]
    if doubt.span.until != end_of_time { continue }
    if @findings[doubt.finding].statements.all(position => @time(position) < handover.from) {
      @track(item).history.doubts[i].span.until = handover.until
    }
  }
}
