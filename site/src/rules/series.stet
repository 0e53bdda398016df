// A daily climate series.
import json { Json }
import ./calendar { Calendar, Date, Month }
import ./spells { Span }

// A reading, in hundredths of a degree Celsius or of a millimeter. Whole numbers make a tie with a
// threshold exact, which is where "above" and "at least" part ways.
pub type Reading = Int where -1_000_000 <= it <= 1_000_000

// `least` and `most` are wide of anything that has been measured or that a model should give.
pub table Measure | label: Str    | unit: Str | least: Reading | most: Reading {
  high            | "Daily high"  | "°C"      | -10_000        | 7_000
  low             | "Nightly low" | "°C"      | -10_000        | 7_000
  rain            | "Rain"        | "mm"      | 0              | 300_000
}

pub Measure is Json

// A reading that's none is missing.
pub data Weather { date: Date, high: Reading? = none, low: Reading? = none, rain: Reading? = none }

pub fn Weather.reading(self, measure: Measure) -> Reading? {
  match measure {
    :high => @high
    :low => @low
    :rain => @rain
  }
}

pub fn Weather.with_reading(self, measure: Measure, reading: Reading?) -> Weather {
  match measure {
    :high => Weather { ..self, high: reading }
    :low => Weather { ..self, low: reading }
    :rain => Weather { ..self, rain: reading }
  }
}

// This is a range of years, with both ends included.
pub data Years is Json { first: Int, last: Int } where first <= last

pub fn Years.has(self, year: Int) -> Bool { @first <= year <= @last }
pub fn Years.count(self) -> Int { @last - @first + 1 }

pub type Series { pub readonly calendar: Calendar, pub readonly days: List<Weather> }
  claim not @days.is_empty()
  claim every day in @days { @calendar.has(day.date) }
  // Days that are next to each other in the list are next to each other in time. So a date that
  // has no data is a missing day, and never a gap that closes up.
  claim every i in 1..@days.size { @days[i].date == @calendar.next(@days[i - 1].date) }
  // No date is there twice.
  claim every later in 0..@days.size {
    every earlier in 0..later { @days[earlier].date < @days[later].date }
  }
  // No day lies outside the years of the first and the last.
  claim every day in @days {
    @days[0].date.year <= day.date.year <= @days[@days.size - 1].date.year
  }

// Builds the series from `first` to `last`. A date that isn't in `known` has no readings.
pub fn Series.new(
  calendar: Calendar,
  first: Date,
  last: Date,
  known: Map<Date, Weather>,
) -> Series {
  proved require calendar.has(first) and calendar.has(last) and first <= last
  claim result.calendar == calendar and result.days[0].date == first
  claim result.days[result.days.size - 1].date == last

  // No part of a record is dropped.
  claim every date: Date {
    if calendar.has(date) and first <= date <= last {
      any day in result.days { day.date == date }
    }
  }

  claim every day in result.days {
    every measure: Measure {
      day.reading(measure) == known.get(day.date)?.reading(measure)
    }
  }

  var days = List<Weather>(), date = first
  loop {
    invariant every day in days {
      every measure: Measure {
        day.reading(measure) == known.get(day.date)?.reading(measure)
      }
    }

    invariant every earlier: Date {
      if calendar.has(earlier) and first <= earlier < date {
        any day in days { day.date == earlier }
      }
    }

    days.push(if known.get(date) is some(day) { Weather { ..day, date } } else { Weather { date } })
    if date >= last { return Series { calendar, days } }
    date = calendar.next(date)
  }
}

pub fn Series.years(self) -> Years {
  Years { first: @days[0].date.year, last: @days[@days.size - 1].date.year }
}

// Returns the years that have a day of the series, when a year starts in `first_month`.
pub fn Series.years_from(self, first_month: Month) -> Years {
  claim every day in @days { result.has(day.date.year_from(first_month)) }

  Years {
    first: @days[0].date.year_from(first_month),
    last: @days[@days.size - 1].date.year_from(first_month),
  }
}

// Returns the month of the day before the first.
pub fn Series.month_before(self) -> Month {
  first = @days[0].date
  if first.day > 1 { first.month } else if first.month > 1 { first.month - 1 } else { 12 }
}

// Returns the month of the day after the last.
pub fn Series.month_after(self) -> Month { @calendar.next(@days[@days.size - 1].date).month }

pub fn Series.has(self, measure: Measure) -> Bool {
  @days.any(day => day.reading(measure) is not none)
}

pub fn Series.peak_high(self, span: Span) -> Reading? {
  @days[span.first..span.last + 1].filter_map(day => day.high).max()
}

// Returns those of the positions from `first` to `last` that the series has.
pub fn Series.span_within(self, first: Int, last: Int) -> Span? {
  (from, to) = (max(first, 0), min(last, @days.size - 1))
  if from <= to { Span { first: from, last: to } } else { none }
}

// Returns the days from one date to another, if the series has any of them.
pub fn Series.span_between(self, first: Date, last: Date) -> Span? {
  claim every at, day in @days {
    (result is some(span) and span.first <= at <= span.last) == (first <= day.date <= last)
  }

  @span_within(
    @days.partition_point(day => day.date < first),
    @days.partition_point(day => day.date <= last) - 1,
  )
}
