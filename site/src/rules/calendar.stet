// Dates in the real calendar, and in the three others that climate models use. A model's dates,
// such as 30 February, don't fit `time.Date`.
import json { Json }

pub type Month = Int where 1 <= it <= 12
pub type Day = Int where 1 <= it <= 31

// `places` is the length of the seasonal cycle, which is the same in every year.
pub table Calendar | places: Size | label: Str {
  standard         | 365          | "Standard calendar"
  no_leap          | 365          | "365-day calendar"
  all_leap         | 366          | "366-day calendar"
  thirty_day       | 360          | "360-day calendar"
}

pub Calendar is Json

pub data Date { year: Int, month: Month, day: Day }
pub Date is Ordered

pub fn Date.iso(self) -> Text {
  "{@year.zero_pad(4)}-{@month.zero_pad(2)}-{@day.zero_pad(2)}"
}

// A year that starts in `first_month` has the number of the calendar year that it starts in.
pub fn Date.year_from(self, first_month: Month) -> Int {
  claim (result, first_month) <= (@year, @month) and (@year - 1, @month) < (result, first_month)

  if @month >= first_month { @year } else { @year - 1 }
}

// Returns the first day of each month of such a year, in order.
pub fn months_of(year: Int, first_month: Month) -> List<Date> {
  claim result.size == 12
  claim every at, date in result {
    date.day == 1 and date.year * 12 + date.month == year * 12 + first_month + at
  }

  List.filled_by(12, at => {
    since_january = first_month - 1 + at
    Date { year: year + since_january / 12, month: since_january % 12 + 1, day: 1 }
  })
}

// These are the days before each month, in a year that has no leap day.
const days_before = [0, 31, 59, 90, 120, 151, 181, 212, 243, 273, 304, 334]

fn Calendar.has_leap_day(self, year: Int) -> Bool {
  match self {
    :standard => year % 4 == 0 and (year % 100 != 0 or year % 400 == 0)
    :all_leap => true
    :no_leap | :thirty_day => false
  }
}

pub fn Calendar.days_in_month(self, year: Int, month: Month) -> Day {
  if self is :thirty_day { return 30 }
  match month {
    2 => if @has_leap_day(year) { 29 } else { 28 }
    4 | 6 | 9 | 11 => 30
    else => 31
  }
}

pub fn Calendar.days_in_year(self, year: Int) -> Size {
  if self is :thirty_day { 360 } else if @has_leap_day(year) { 366 } else { 365 }
}

pub fn Calendar.has(self, date: Date) -> Bool { date.day <= @days_in_month(date.year, date.month) }

pub fn Calendar.next(self, date: Date) -> Date {
  claim @has(result) and date < result

  // No date is skipped.
  claim every other: Date { not (@has(other) and date < other < result) }

  if date.day < @days_in_month(date.year, date.month) { return Date { ..date, day: date.day + 1 } }
  if date.month < 12 {
    return Date { year: date.year, month: date.month + 1, day: 1 }
  }

  Date { year: date.year + 1, month: 1, day: 1 }
}

// 1 January is day 0.
pub fn Calendar.day_of_year(self, date: Date) -> Size {
  if self is :thirty_day { return (date.month - 1) * 30 + date.day - 1 }
  leap_days = if date.month > 2 and @has_leap_day(date.year) { 1 } else { 0 }
  days_before[date.month - 1] + leap_days + date.day - 1
}

// Returns a date's place in the seasonal cycle, which doesn't depend on its year. A real leap day
// is too rare to have a place of its own, so it shares that of 28 February.
pub fn Calendar.place(self, date: Date) -> Size {
  claim if @has(date) { result < @places }

  if self is not :standard { return @day_of_year(date) }
  day = if date.month == 2 { min(date.day, 28) } else { date.day }
  days_before[date.month - 1] + day - 1
}

// The places go round the year in step with the dates, so a window of places is a window of days.
pub proof fn places_follow_the_dates(calendar: Calendar, date: Date) {
  require calendar.has(date) and date.year < Int.max_value()

  spec next = calendar.next(date)
  spec is_real_leap_day = calendar is :standard and next.month == 2 and next.day == 29

  claim (calendar.place(date) == 0) == (date.month == 1 and date.day == 1)
  claim calendar.place(next)
    == if is_real_leap_day {
      calendar.place(date)
    } else {
      (calendar.place(date) + 1) % calendar.places
    }
}

// The chart lays its rows out by these two, so they have to agree with the dates of a series.
pub proof fn days_are_numbered_in_order(calendar: Calendar, date: Date) {
  require calendar.has(date) and date.year < Int.max_value()

  spec next = calendar.next(date)

  claim if next.year == date.year {
    calendar.day_of_year(next) == calendar.day_of_year(date) + 1
  } else {
    calendar.day_of_year(next) == 0
      and calendar.days_in_year(date.year) == calendar.day_of_year(date) + 1
  }
}

const month_names: List<Text> = [
  "January", "February", "March", "April", "May", "June", "July", "August", "September", "October",
  "November", "December",
]

pub fn month_name(month: Month) -> Str { month_names[month - 1] }
