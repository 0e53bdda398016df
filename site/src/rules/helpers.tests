// Series, verdicts and a definition for the other tests to work on.
import ./calendar { Calendar, Date }
import ./definition { Condition, Definition, Minimum, MinimumDays }
import ./series { Series, Weather, Years }
import ./spells { Verdict }

// Builds whole years, with the weather that `weather_on` gives for each date.
pub fn series_of_years(
  calendar: Calendar,
  first_year: Int,
  last_year: Int,
  weather_on: fn(Date) -> Weather,
) -> Series {
  first = Date { year: first_year, month: 1, day: 1 }
  last = Date { year: last_year, month: 12, day: calendar.days_in_month(last_year, 12) }
  var known = Map<Date, Weather>(), date = first
  while date <= last {
    known[date] = weather_on(date)
    date = calendar.next(date)
  }

  Series(calendar, first, last, known)
}

// Builds a series of the days from `first` on. In the picture, "#" is a hot, dry day with a warm
// night, "." is a cool, wet one, and "?" is missing.
pub fn series_from_picture(calendar: Calendar, first: Date, picture: Str) -> Series {
  var known = Map<Date, Weather>(), date = first
  for at, mark in picture.bytes {
    if at > 0 { date = calendar.next(date) }
    if mark == '#' {
      known[date] = Weather { date, high: 3500, low: 2200, rain: 0 }
    }

    if mark == '.' {
      known[date] = Weather { date, high: 2000, low: 1000, rain: 500 }
    }
  }

  Series(calendar, first, date, known)
}

// In the picture, "#" counts, "." falls short, "?" is missing and "_" is out of season.
pub fn verdicts_of(picture: Str) -> List<Verdict> {
  picture.bytes.map(mark => match mark {
    '#' => Verdict.counts
    '.' => :falls_short
    '?' => :missing
    '_' => :out_of_season
    else => panic("that mark is no verdict")
  })
}

// A day counts if it's above 30 °C.
pub fn hot_for(days: MinimumDays) -> Definition {
  Definition {
    hot_days: Condition { threshold: :fixed(3000) },
    minimum: Minimum { days },
    reference: Years { first: 1991, last: 2020 },
  }
}
