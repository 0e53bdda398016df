import ./calendar { Date }
import ./definition { Condition, Season }
import ./helpers { hot_for, series_from_picture, series_of_years }
import ./means { MeanDays }
import ./series { Years }
import ./spells { BreakDays, Breaks }
import ./yearly { figures_by_year }

const july = Date { year: 2001, month: 7, day: 1 }

fn dates_of(series: Series, definition: Definition) -> List<Text> {
  Scan(series, definition).events
    .map(event => "{series.days[event.first].date.iso()} {series.days[event.last].date.iso()}")
}

fn count_by_year(series: Series, definition: Definition, first_month: Month) -> List<Int?> {
  figures_by_year(series, Scan(series, definition), first_month, 90).map(it => it.tally?.events)
}

fn count_in(picture: Str, definition: Definition) -> Int {
  Scan(series_from_picture(:standard, july, picture), definition).events.size
}

test "an event that crosses New Year is counted once, in the year that it begins in" {
  calendar = each(Calendar.all)
  series = series_from_picture(calendar, Date { year: 2000, month: 12, day: 27 }, ".########.")
  events = Scan(series, hot_for(3)).events
  expect events == [Span { first: 1, last: 8 }]
  expect count_by_year(series, hot_for(3), 1) == [1, 0]
}

test "a season can run over New Year, and its end stops an event" {
  series = series_of_years(:thirty_day, 2000, 2001, date => Weather { date, high: 3500 })
  summer = Definition { ..hot_for(3), season: Season { first: 11, last: 2 } }
  expect dates_of(series, summer)
    == ["2000-01-01 2000-02-30", "2000-11-01 2001-02-30", "2001-11-01 2001-12-30"]
  expect count_by_year(series, summer, 1) == [2, 1]
  expect count_by_year(series, summer, 7) == [1, 1, 1]
}

test "a missing day is neither hot nor dry" {
  dry = Definition { ..hot_for(3), hot_days: none, dry_days: Condition { threshold: :fixed(100) } }
  definition = each(hot_for(3), dry)
  bridging = Definition { ..definition, breaks: Breaks { days: 1, spans_missing: true } }
  expect count_in("###", definition) == 1
  expect count_in("???", definition) == 0
  expect count_in("#?#", bridging) == 0
  expect count_in("#?##", bridging) == 1
}

fn hot_on_average(averaged_over: MeanDays) -> Definition {
  Definition { ..hot_for(1), hot_days: Condition { threshold: :fixed(3000), averaged_over } }
}

test "a missing day isn't hot, however hot the days of its mean would be" {
  series = series_from_picture(:standard, july, "##?#")
  expect Scan(series, hot_on_average(each(2, 3, 7))).verdicts
    == [:counts, :counts, :missing, :counts]
}

test "a day is judged by its whole mean, whatever the season and the reference years" {
  series = series_from_picture(each(Calendar.all), Date { year: 2000, month: 12, day: 30 }, "..##")
  january = Definition {
    ..hot_on_average(4),
    season: Season { first: 1, last: 1 },
    reference: Years { first: 2001, last: 2001 },
  }

  scan = Scan(series, january)
  expect scan.tested_at(series, 3, :high) == 2750 and scan.verdicts[3] is :falls_short
}

test "the minimum can be of days in all, or of days in a row" {
  in_all = Definition { ..hot_for(3), breaks: Breaks { days: 1 } }
  in_a_row = Definition { ..in_all, minimum: Minimum { days: 3, is_in_a_row: true } }
  expect count_in("##.##", in_all) == 1
  expect count_in("##.##", in_a_row) == 0
  expect dates_of(series_from_picture(:standard, july, "#.###"), in_a_row)
    == ["2001-07-01 2001-07-05"]
}

test "a tie counts only if the wording says so" {
  includes_tie = each(false, true)
  hot = Definition { ..hot_for(1), hot_days: Condition { threshold: :fixed(3500), includes_tie } }
  dry = Definition { ..hot_for(1), dry_days: Condition { threshold: :fixed(0), includes_tie } }
  expect count_in("#", hot) == if includes_tie { 1 } else { 0 }
  expect count_in("#", dry) == if includes_tie { 1 } else { 0 }
}

test "a hot day with a cool night falls short, and one with no low is missing" {
  lows: List<Reading?> = [2100, 1900, none]
  series = series_of_years(:standard, 2001, 2001, date => Weather {
    date,
    high: 3500,
    low: lows[date.day % 3],
  })

  definition = Definition { ..hot_for(1), warm_nights: Condition { threshold: :fixed(2000) } }
  expect Scan(series, definition).verdicts[..3] == [:falls_short, :missing, :counts]
}

test "a percentile follows the reference years" {
  series = series_of_years(:no_leap, 2001, 2003, date => Weather { date, high: date.year })
  median = Definition { ..hot_for(3), hot_days: Condition { threshold: :seasonal(500, 7) } }
  early = Definition { ..median, reference: Years { first: 1990, last: 2001 } }
  late = Definition { ..median, reference: Years { first: 2002, last: 2002 } }
  outside = Definition { ..median, reference: Years { first: 1961, last: 1990 } }
  expect dates_of(series, early) == ["2002-01-01 2003-12-31"]
  expect dates_of(series, late) == ["2003-01-01 2003-12-31"]
  expect Scan(series, outside).verdicts.all(verdict => verdict is :missing)
}

test "an event may be longer if a gap in the data is within its reach" {
  (picture, break_days, expected) = each(
    (".###.", 0, false),
    ("###.", 0, true),
    (".###?", 0, true),
    ("?.###..", 0, false),
    ("?.###..", 1, true),
    ("?..###..", 1, false),
  )
  breaks = BreakDays.of(break_days).map(days => Breaks { days })
  series = series_from_picture(:standard, july, picture)
  scan = Scan(series, Definition { ..hot_for(3), breaks })
  expect scan.may_be_longer(series, scan.events[0]) == expected
}

type Mark = hot | cool | unknown
type FewDays = Int where 1 <= it <= 3

test "an event may be longer just if hot weather in the gaps would lengthen it" (
  marks: List<Mark>,
  break_days: FewDays?,
  spans_missing: Bool,
) {
  picture = ".{marks.map(mark => "{["#", ".", "?"][Int(mark)]}").join("")}"
  breaks = break_days.map(days => Breaks { days, spans_missing })
  definition = Definition { ..hot_for(1), breaks }
  series = series_from_picture(:standard, july, picture)
  scan = Scan(series, definition)

  // The days on either side of the series are unknown too.
  filled = Scan(series_from_picture(:standard, july, "#{picture.replace("?", "#")}#"), definition)
  for event in scan.events {
    unchanged = Span { first: event.first + 1, last: event.last + 1 }
    expect scan.may_be_longer(series, event) == not filled.events.has(unchanged)
  }
}
