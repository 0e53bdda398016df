// Series for the other tests to work on.
import ./calendar { Calendar, Date }
import ./series { Series, Weather }

// Builds whole years, with the weather that `weather_on` gives for each date.
pub fn series_of(calendar: Calendar, first_year: Int, last_year: Int, weather_on: fn(Date) -> Weather) -> Series {
  first = Date { year: first_year, month: 1, day: 1 }
  last = Date { year: last_year, month: 12, day: calendar.days_in_month(last_year, 12) }
  var known = Map<Date, Weather>(), date = first
  while date <= last {
    known[date] = weather_on(date)
    date = calendar.next(date)
  }

  Series(calendar, first, last, known)
}
