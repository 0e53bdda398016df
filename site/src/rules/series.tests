test "a date that has no data becomes a missing day" {
  first = Date { year: 2001, month: 2, day: 29 }
  last = Date { year: 2001, month: 3, day: 1 }
  known = Map.of([first, last], date => (date, Weather { date, high: 3100 }))
  series = Series(:thirty_day, first, last, known)
  expect series.days.map(day => day.date.iso()) == ["2001-02-29", "2001-02-30", "2001-03-01"]
  expect series.days.map(day => day.high) == [some(3100), none, some(3100)]
  expect series.has(:high) and not series.has(:rain)
}

test "a series knows its years" {
  first = Date { year: 1999, month: 12, day: 31 }
  series = Series(:standard, first, Date { year: 2001, month: 1, day: 1 }, Map())
  expect series.days.size == 368
  expect series.years() == Years { first: 1999, last: 2001 }
}

test "a series runs to its last date, even if that has no data" {
  first = Date { year: 2001, month: 12, day: 30 }
  known = Map.of([first], date => (date, Weather { date, high: 3100 }))
  expect Series(:standard, first, first, known).days.size == 1
  expect Series(:standard, first, Date { year: 2002, month: 1, day: 1 }, known).days
      .map(day => day.date.iso())
    == ["2001-12-30", "2001-12-31", "2002-01-01"]
}
