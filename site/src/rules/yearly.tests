import sim { Sim }
import ./calendar { Date }
import ./definition { Condition, Season }
import ./helpers { hot_for, series_from_picture, series_of_years }
import ./series { Weather, Years }
import ./spells { Breaks }

test "a year has the whole of an event that begins in it, and the next has none of it" {
  highs: List<Reading?> = [3100, none, 3200, 3900]
  series = series_of_years(:thirty_day, 2001, 2002, date => Weather {
    date,
    high: highs.get((date.year - 2001) * 360 + Calendar.thirty_day.day_of_year(date) - 359)
      else 2000,
  })

  scan = Scan(series, Definition { ..hot_for(3), breaks: Breaks { days: 1, spans_missing: true } })
  expect figures_by_year(series, scan, 1, 90).map(it => it.tally) == [
    Tally { events: 1, days: 4, longest: 4, peak_high: 3900 },
    Tally { events: 0, days: 0, longest: none, peak_high: none },
  ]
}

test "readings without a threshold aren't data" {
  series = series_of_years(:standard, 2004, 2004, date => Weather { date, high: 3500 })
  definition = Definition {
    ..hot_for(3),
    hot_days: Condition { threshold: :year_round(900) },
    reference: Years { first: 1961, last: 1990 },
  }

  expect figures_by_year(series, Scan(series, definition), 1, 1)
    == [Figures { days_in_season: 366, days_with_data: 0, is_complete: false, tally: none }]
}

test "a dry spell with no highs has no peak" {
  series = series_of_years(:no_leap, 2001, 2001, date => Weather { date, rain: 0 })
  dry = Definition { ..hot_for(3), hot_days: none, dry_days: Condition { threshold: :fixed(100) } }
  expect figures_by_year(series, Scan(series, dry), 1, 100)[0].tally
    == Tally { events: 1, days: 365, longest: 365, peak_high: none }
}

// Walks through one year a day at a time, and looks each date up in the series.
fn plain_figures(series: Series, scan: Scan, first: Date, percent: Int) -> Figures {
  var in_season = 0, with_data = 0, lengths = List<Int>(), highs = List<Reading>(), date = first
  end = Date { ..first, year: first.year + 1 }
  while date < end {
    if scan.definition.is_in_season(date.month) {
      in_season += 1
      if series.span_between(date, date) is some(today) {
        if series.days[today.first].high is not none { with_data += 1 }
        for event in scan.events.filter(it => it.first == today.first) {
          lengths.push(event.last + 1 - event.first)
          highs.extend(series.days[event.first..event.last + 1].filter_map(day => day.high))
        }
      }
    }

    date = series.calendar.next(date)
  }

  tally = Tally {
    events: lengths.size,
    days: lengths.sum(),
    longest: lengths.max(),
    peak_high: highs.max(),
  }

  Figures {
    days_in_season: in_season,
    days_with_data: with_data,
    is_complete: with_data >= (in_season * percent).ceil_div(100),
    tally: if with_data > 0 { tally } else { none },
  }
}

test "each year's figures agree with a walk through its days" (
  calendar: Calendar,
  season: Season?,
  breaks: Breaks?,
  first_month: Month,
  percent: Percent,
) {
  // 2000 is a leap year and 2100 isn't. A gap can take in a whole year.
  first = Date {
    year: [1999, 2099][Sim.below(2)],
    month: 1 + Sim.below(12),
    day: 1 + Sim.below(28),
  }

  (gap_from, gap_days) = (Sim.below(500), Sim.below(500))
  var known = Map<Date, Weather>(), date = first
  for at in 0..Sim.below(1000) {
    if not (gap_from <= at < gap_from + gap_days) and Sim.below(10) > 0 {
      known[date] = Weather { date, high: 2500 + Sim.below(800) }
    }

    date = calendar.next(date)
  }

  series = Series(calendar, first, date, known)
  scan = Scan(series, Definition { ..hot_for(2), season, breaks })
  starts = List
    .filled_by(6, at => Date { year: first.year - 1 + at, month: first_month, day: 1 })
    .filter(start => start <= date and first < Date { ..start, year: start.year + 1 })
  expect figures_by_year(series, scan, first_month, percent)
    == starts.map(start => plain_figures(series, scan, start, percent))
}
