// Puts the rows in order in a calendar, which is guessed if none was chosen.
part of pasted

// This is room for any station's record or a long model run, and it catches most mistyped years.
const max_years = 300

fn series_of(entries: [Entry], chosen: Calendar?) -> Series fails Unreadable {
  claim succeeds == is_usable(entries, chosen)
  claim if succeeds { holds_just(result, entries) }
  claim if succeeds and chosen is some(calendar) { result.calendar == calendar }

  dates = dates_of(entries)
  first = dates.first() else fail Unreadable { reason: "There are no days to read yet." }
  last = dates[dates.size - 1]
  if last.year - first.year >= max_years {
    fail Unreadable {
      reason: "The dates run from {first.iso()} to {last.iso()}, and the page takes {max_years} years at most.",
    }
  }

  calendar = chosen else guess_calendar(dates)
  if chosen is none and calendar is :all_leap and stray_leap_day(entries) is some(stray) {
    fail at_line(
      stray.line,
      "{stray.weather.date.iso()} isn't a real date. Remove that line or choose the calendar.",
    )
  }

  series = Series(calendar, first, last, by_date(entries, calendar))
  prove every entry in entries {
    any day in series.days { day.date == entry.weather.date }
  }

  if not Measure.all.any(measure => series.has(measure)) {
    fail Unreadable { reason: "Every reading is missing." }
  }

  series
}

fn dates_of(entries: [Entry]) -> List<Date> { entries.map(entry => entry.weather.date).sorted() }

fn by_date(entries: [Entry], calendar: Calendar) -> Map<Date, Weather> fails Unreadable {
  claim succeeds == can_be_dated(entries, calendar)
  claim if succeeds { is_by_date(result, entries) }

  var known = Map<Date, Weather>()
  for at, entry in entries {
    invariant can_be_dated(entries[..at], calendar) and is_by_date(known, entries[..at])

    date = entry.weather.date
    if not calendar.has(date) {
      fail at_line(entry.line, "{date.iso()} isn't a date in the {calendar.label.lower_ascii()}.")
    }

    if known.has(date) { fail at_line(entry.line, "{date.iso()} is there twice.") }
    known[date] = entry.weather
  }

  known
}

// A station may lose one 29 February, so it takes two skipped dates to suggest a model's calendar.
fn guess_calendar(sorted_dates: [Date]) -> Calendar {
  claim every calendar: Calendar {
    if every date in sorted_dates { calendar.has(date) } {
      every date in sorted_dates { result.has(date) }
    }
  }

  possible = Calendar.all.filter(calendar => sorted_dates.all(date => calendar.has(date)))
  possible.last_where(calendar => skips_explained(calendar, sorted_dates) >= 2)
    else possible.first()
    else :standard
}

// Counts the neighboring dates that follow each other in this calendar, and not in the real one.
fn skips_explained(calendar: Calendar, sorted_dates: [Date]) -> Int {
  var count = 0
  for at in 1..sorted_dates.size {
    (before, date) = (sorted_dates[at - 1], sorted_dates[at])
    if date == calendar.next(before) and date != Calendar.standard.next(before) { count += 1 }
  }

  count
}

// The 366-day calendar adds a missing day to each year that has no 29 February. So unless more
// years have one that isn't real than plainly skip it, this returns the first row that has one.
fn stray_leap_day(entries: [Entry]) -> Entry? {
  claim if result is some(stray) {
    date = stray.weather.date
    entries.has(stray) and date.month == 2 and date.day == 29 and not Calendar.standard.has(date)
  }

  known = Set.of(entries.map(entry => entry.weather.date))
  var years_with = 0, years_without = 0
  for year in Set.of(entries.map(entry => entry.weather.date.year)) {
    leap_day = Date { year, month: 2, day: 29 }
    if Calendar.standard.has(leap_day) { continue }
    if known.has(leap_day) {
      years_with += 1
    } else if known.has(Date { year, month: 2, day: 28 })
        and known.has(Date { year, month: 3, day: 1 }) {
      years_without += 1
    }
  }

  if years_with > years_without { return none }
  entries.first_where(entry => is_unreal_leap_day(entry.weather.date))
}

fn is_unreal_leap_day(date: Date) -> Bool {
  Calendar.all_leap.has(date) and not Calendar.standard.has(date)
}
