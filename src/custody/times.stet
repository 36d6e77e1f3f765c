// Some of the time of each of many items.
import ../label { Label }
import ./span { are_in_order, covers, merged, Span }

pub type SpansByItem = Map<Label, List<Span>>

pub spec fn spans_have(spans: SpansByItem, item: Str, at: Moment) -> Bool {
  spans.get(item) is some(own) and covers(own, at)
}

pub type Times { by_item: SpansByItem }
  claim every _, spans in @by_item { are_in_order(spans) }

// The spans may overlap, and come in any order.
pub fn Times.new(spans: SpansByItem) -> Times {
  claim every item: Label {
    every at: Moment { result.has(item, at) == spans_have(spans, item, at) }
  }

  var by_item: SpansByItem = Map()
  for item, own in spans { by_item[item] = merged(own) }
  Times { by_item }
}

pub spec fn Times.has(self, item: Str, at: Moment) -> Bool { spans_have(@by_item, item, at) }

// Those of an item's spans that overlap the window.
pub fn Times.during(self, item: Str, window: Span) -> [Span] {
  from self
  claim are_in_order(result) and every span in result { span.overlaps(window) }
  claim every at: Moment {
    if window.has(at) { covers(result, at) == @has(item, at) }
  }

  spans = @by_item.get(item) else return []
  if window.until <= window.from { return [] }
  unended = spans[spans.partition_point(span => span.until <= window.from)..]
  unended[..unended.partition_point(span => span.from < window.until)]
}

pub fn Times.overlaps(self, item: Str, window: Span) -> Bool {
  claim every at: Moment {
    if window.has(at) and @has(item, at) { result }
  }

  not @during(item, window).is_empty()
}

// Whether an item's time has the window's first moment. Ends the window where that changes.
pub fn Times.has_start(self, item: Str, edit window: Span) -> Bool {
  require window.from < window.until
  claim window.from == old window.from and window.from < window.until <= old window.until
  claim every at: Moment {
    if window.has(at) { @has(item, at) == result }
  }

  first = @during(item, window).first() else return false
  has_begun = first.from <= window.from
  window.until = min(window.until, if has_begun { first.until } else { first.from })
  has_begun
}
