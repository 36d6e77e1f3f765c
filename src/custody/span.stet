// A stretch of time that includes `from` and not `until`.
pub data Span { from: Moment, until: Moment }

// These are beyond any time that a request can name. A span that lasts until `end_of_time` hasn't
// ended yet.
pub const start_of_time = Moment.from_seconds(-(1 << 38))
pub const end_of_time = Moment.from_seconds(1 << 38)

pub fn Span.has(self, at: Moment) -> Bool { @from <= at < @until }

pub fn Span.overlaps(self, other: Span) -> Bool {
  max(@from, other.from) < min(@until, other.until)
}

pub fn Span.seconds(self) -> Int { @until.seconds() - @from.seconds() }

pub spec fn covers(spans: [Span], at: Moment) -> Bool {
  any span in spans { span.has(at) }
}

// None is empty, and each ends before the next begins.
pub spec fn are_in_order(spans: [Span]) -> Bool {
  every j in 0..spans.size {
    spans[j].from < spans[j].until and every i in 0..j { spans[i].until < spans[j].from }
  }
}

// The parts of this span that any of the others cover, in order, and each as long as it can be.
pub fn Span.parts_in(self, others: [Span]) -> List<Span> {
  claim every at: Moment { covers(result, at) == (@has(at) and covers(others, at)) }
  claim every part in result { part.from < part.until }

  merged(others.map(other => Span {
    from: max(@from, other.from),
    until: min(@until, other.until),
  }))
}

// The same time, in as few spans as possible.
pub fn merged(spans: [Span]) -> List<Span> {
  claim every at: Moment { covers(result, at) == covers(spans, at) }
  claim are_in_order(result)

  in_order = spans.sorted_by(span => span.from)
  var parts = List<Span>()
  for done, span in in_order {
    invariant every at: Moment { covers(parts, at) == covers(in_order[..done], at) }
    invariant if parts.last() is some(last) {
      every later in in_order[done..] { last.from <= later.from }
    }

    if span.from < span.until { add_span(edit parts, span) }
  }

  parts
}

fn add_span(edit spans: List<Span>, span: Span) {
  claim every at: Moment { covers(spans, at) == (covers(old spans, at) or span.has(at)) }

  if spans.last() is some(last) and last.from <= span.from <= last.until {
    spans[spans.size - 1].until = max(last.until, span.until)
  } else {
    spans.push(span)
  }
}
