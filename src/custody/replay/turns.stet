// When each statement takes effect, and in what order.
part of replay

// When a statement takes effect. That's its own time, except for a release whose receipt is
// earlier.
fn Replay.time(self, position: Size) -> Moment {
  said = @statements[position]
  if said.act is :release(_) and @partners[position] is some(receipt) {
    return min(said.at, @statements[receipt].at)
  }

  said.at
}

// Ties go in the order of posting, after any intakes. But a handover that takes no time is one
// step, which comes where its first side was posted.
fn Replay.posting_order(self, position: Size) -> (Moment, Bool, Size, Bool) {
  time = @time(position)
  act = @statements[position].act
  partner = @partners[position] else position
  posted = if @time(partner) == time { min(position, partner) } else { position }
  (time, act is not :intake, posted, act is :receive(_))
}

// The order to apply the next second's statements in.
fn Replay.in_order(self, together: [Size]) -> List<Size> {
  ordering.in_order(@statements, @partners, together, item => {
    if @histories.has(item) { @outermost(item).0 } else { item }
  })
}

fn Replay.turn(self, position: Size) -> Turn { (@time(position), @ranks[position]) }

fn Replay.first_turn(self, statements: [Size]) -> Turn {
  claim every cited in statements {
    cited < @statements.size and result.0 <= @statements[cited].at
  }

  statements.map(position => @turn(position)).min() else panic("a finding has a statement")
}

fn Replay.last_turn(self, finding: Finding) -> Turn {
  claim every cited in finding.statements { cited < @statements.size and @turn(cited) <= result }
  claim any cited in finding.statements { @turn(cited) == result }

  finding.statements.map(position => @turn(position)).max() else panic("a finding has a statement")
}
