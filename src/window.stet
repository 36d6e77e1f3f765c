// The time that a report is asked about.
import error
import time
import zone { Zone }
import server/http
import ./custody/span { end_of_time, Span, start_of_time }

// A day in the court's time zone, one second, or a range.
pub data Window { date: time.Date?, at: Moment?, from: Moment?, until: Moment? }

pub const all_time = Window { date: none, at: none, from: none, until: none }

// A blank `date=` is refused, and not taken for all time.
pub Window is http.Query { null_is_none = false }

// The whole seconds that the window touches. Nobody can vouch for the future, so the last of them
// is at most the current one.
pub fn Window.span(self, court: Zone, now: Moment) -> Span {
  asked = match (@date, @at, @from, @until) {
    (some(date), none, none, none) => Span {
      from: court.start_of_day(date),
      until: date.plus_days(1).map(next => court.start_of_day(next)) else end_of_time,
    }
    (none, some(at), none, none) => second_of(at)
    (none, none, from, until) => Span {
      from: from else start_of_time,
      until: until else end_of_time,
    }
    else => fail error.bad_request("Ask by date, by at, or by from and until.", code: "bad_window")
  }

  error.check(asked.from < asked.until, "from has to be before until.", code: "bad_window")
  if asked.from > now {
    fail error.new(422, "That time is still to come.", code: "in_future")
  }

  Span {
    from: asked.from.round_down(1s),
    until: min(asked.until.round_up(1s), second_of(now).until),
  }
}

fn second_of(at: Moment) -> Span {
  Span { from: at.round_down(1s), until: at.round_down(1s) + 1s }
}
