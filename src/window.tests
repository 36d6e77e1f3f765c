import tzdata

fn asked(window: Window) -> Span {
  chicago = tzdata.load("America/Chicago") else panic("it's a zone")
  window.span(chicago, moment("2027-06-01T12:00:00.5Z"))
}

fn moment(text: Str) -> Moment { time.parse(text) else panic("it's a time") }

fn day(text: Str) -> Window { Window { ..all_time, date: time.Date.parse(text) } }

test "a date is the court's own day, however long that is" {
  expect asked(day("2027-03-01"))
    == Span { from: moment("2027-03-01T06:00:00Z"), until: moment("2027-03-02T06:00:00Z") }
  expect asked(day("2027-03-14")).seconds() == 23 * 3_600
}

test "a window ends with the current second" {
  window =
    each(all_time, day("2027-06-01"), Window { ..all_time, until: moment("9999-01-01T00:00:00Z") })
  expect asked(window).until == moment("2027-06-01T12:00:01Z")
}

test "a window that's in the future, empty or asked for in two ways is refused" {
  noon = moment("2027-03-01T12:00:00Z")
  expect asked(day(each("2027-06-02", "9999-12-31"))) fails error.Error { status: 422, .. }
  expect asked(Window { ..all_time, from: noon, until: noon }) fails error.Error { status: 400, .. }
  expect asked(Window { ..day("2027-03-01"), at: noon }) fails error.Error { status: 400, .. }
}
