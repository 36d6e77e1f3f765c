// A stretch of time that includes `from` and not `until`.
pub data Span { from: Moment, until: Moment }

// These are beyond any time that a request can name. A span that lasts until `end_of_time` hasn't
// ended yet.
pub const start_of_time = Moment.from_seconds(-(1 << 38))
pub const end_of_time = Moment.from_seconds(1 << 38)

pub fn Span.has(self, at: Moment) -> Bool { @from <= at < @until }

pub fn Span.overlaps(self, other: Span) -> Bool {
  max(@from, other.from) < min(@until, other.until)
}

pub fn Span.seconds(self) -> Int { @until.seconds() - @from.seconds() }
