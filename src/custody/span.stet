// A stretch of time that includes `from` and not `until`.
pub data Span { from: Moment, until: Moment }

// These are beyond any time that a request can name. A span that lasts until `end_of_time` hasn't
// ended yet.
pub const start_of_time = Moment.from_seconds(-(1 << 38))
pub const end_of_time = Moment.from_seconds(1 << 38)

pub fn Span.has(self, at: Moment) -> Bool { @from <= at < @until }

pub fn Span.overlaps(self, other: Span) -> Bool {
  max(@from, other.from) < min(@until, other.until)
}

pub fn Span.seconds(self) -> Int { @until.seconds() - @from.seconds() }

// The parts of this span that any of the others cover, in order, and each as long as it can be.
pub fn Span.parts_in(self, others: [Span]) -> List<Span> {
  claim every at: Moment {
    result.any(part => part.has(at)) == (@has(at) and others.any(other => other.has(at)))
  }

  var parts = List<Span>()
  for other in others.sorted_by(span => span.from) {
    part = Span { from: max(@from, other.from), until: min(@until, other.until) }
    if part.until <= part.from { continue }
    if parts.last() is some(last) and last.from <= part.from <= last.until {
      parts[parts.size - 1].until = max(last.until, part.until)
    } else {
      parts.push(part)
    }
  }

  parts
}
