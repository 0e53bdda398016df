import sim { Sim }
import ../rules/calendar { Calendar, Date, Month }
import ../rules/definition { Definition, Season }
import ../rules/helpers { hot_for, series_from_picture }
import ../rules/scan { Scan }
import ../rules/spells { Breaks }

fn are_marked(series: Series, definition: Definition) -> List<Bool> {
  scan = Scan(series, definition)
  event_rows(series, Comparison(scan, scan)).map(row => row.may_be_longer)
}

test "an event that begins with both the series and the season can't have been longer" {
  series = series_from_picture(:standard, Date { year: 2001, month: 7, day: 1 }, "###.")
  in_july = Definition { ..hot_for(3), season: Season { first: 7, last: 7 } }
  expect are_marked(series, in_july) == [false, false]
}

test "the days outside a series are marked just as missing days inside it would be" (
  calendar: Calendar,
  season: Season?,
  breaks: Breaks?,
) {
  // The record begins near the start of a month, and ends near the end of that one.
  month: Month = 1 + Sim.below(12)
  first = Date { year: 2004, month, day: 1 + Sim.below(2) }
  length = calendar.days_in_month(2004, month) - first.day + Sim.below(3)
  picture = List.filled_by(length, _ => "{["#", "#", "."][Sim.below(3)]}").join("")

  new_year = Date { year: 2003, month: 1, day: 1 }
  lead = "?".repeat(calendar.days_in_year(2003) + calendar.day_of_year(first))
  padded = series_from_picture(calendar, new_year, lead + picture + "?".repeat(40))
  definition = Definition { ..hot_for(1), season, breaks }
  expect are_marked(series_from_picture(calendar, first, picture), definition)
    == are_marked(padded, definition)
}
