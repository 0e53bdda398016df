// Writes tables for the other tests, and says why one is refused.
import ../rules/calendar { Calendar, Date }
import ./cells { Unit }
import ./pasted { Pasted, read_series }

// Writes a row for every real day of these years, each with the same "high,low,rain".
pub fn rows_for(first_year: Int, last_year: Int, readings: Str) -> Text {
  table_of(:standard, first_year, last_year, _ => "{readings}")
}

// Writes a row for each day of these years, unless `cells_on` gives none for it.
pub fn table_of(
  calendar: Calendar,
  first_year: Int,
  last_year: Int,
  cells_on: fn(Date) -> Text?,
) -> Text {
  var text = "", date = Date { year: first_year, month: 1, day: 1 }
  while date.year <= last_year {
    if cells_on(date) is some(cells) { text.add("{date.iso()},{cells}\n") }
    date = calendar.next(date)
  }

  text
}

pub fn refusal_of(
  text: Str,
  calendar: Calendar? = none,
  temperature_unit: Unit = :celsius,
  rain_unit: Unit = :millimeters,
) -> Text {
  pasted = Pasted { text, calendar, temperature_unit, rain_unit }
  _ = read_series(pasted) catch problem { return problem.reason }
  "It was read."
}
