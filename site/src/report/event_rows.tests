import ../rules/calendar { Date }
import ../rules/definition { Definition, Season }
import ../rules/helpers { hot_for, series_from }
import ../rules/scan { Scan }

fn are_marked(series: Series, definition: Definition) -> List<Bool> {
  scan = Scan(series, definition)
  event_rows(series, Comparison(scan, scan)).map(row => row.may_be_longer)
}

test "an event that begins with both the series and the season can't have been longer" {
  series = series_from(:standard, Date { year: 2001, month: 7, day: 1 }, "###.")
  in_july = Definition { ..hot_for(3), season: Season { first: 7, last: 7 } }
  expect are_marked(series, in_july) == [false, false]
}
