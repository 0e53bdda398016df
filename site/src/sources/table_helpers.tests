// Writes tables for the other tests to read.
import ../rules/calendar { Calendar, Date }

// Writes a row for every real day of these years, each with the same "high,low,rain".
pub fn rows_for(first_year: Int, last_year: Int, readings: Str) -> Text {
  table_of(:standard, first_year, last_year, _ => "{readings}")
}

// Writes a row for each day of these years, unless `cells_on` gives none for it.
pub fn table_of(
  calendar: Calendar,
  first_year: Int,
  last_year: Int,
  cells_on: fn(Date) -> Text?,
) -> Text {
  var text = "", date = Date { year: first_year, month: 1, day: 1 }
  while date.year <= last_year {
    if cells_on(date) is some(cells) { text.add("{date.iso()},{cells}\n") }
    date = calendar.next(date)
  }

  text
}
