// Each definition's figures for each year, and whether the year has enough data to be compared.
import ./calendar { Calendar, Month, months_of }
import ./comparison { Comparison, Side }
import ./definition { Definition }
import ./scan { Scan }
import ./series { Reading, Series }
import ./spells { Span, Verdict }

pub type Percent = Int where 1 <= it <= 100

// What a year's events come to. `days` includes their breaks, and any days in later years.
pub data Tally { events: Int, days: Int, longest: Int?, peak_high: Reading? }

// A year without data has no tally, so it can't be read as a year without events.
pub data Figures { days_in_season: Int, days_with_data: Int, is_complete: Bool, tally: Tally? }
  where tally is not none or not is_complete

pub data Year { number: Int, a: Figures, b: Figures }

pub fn Year.figures(self, side: Side) -> Figures {
  if side is :a { @a } else { @b }
}

// Returns each year that has a day of the series, in order.
pub fn years_of(
  series: Series,
  comparison: Comparison,
  first_month: Month,
  percent: Percent,
) -> List<Year> {
  claim every at, year in result { year.number == series.years_from(first_month).first + at }
  claim every side: Side {
    result.map(year => year.figures(side))
      == figures_by_year(series, comparison.scan(side), first_month, percent)
  }

  first_year = series.years_from(first_month).first
  a = figures_by_year(series, comparison.scan(:a), first_month, percent)
  b = figures_by_year(series, comparison.scan(:b), first_month, percent)
  List.filled_by(a.size, at => Year { number: first_year + at, a: a[at], b: b[at] })
}

internal fn figures_by_year(
  series: Series,
  scan: Scan,
  first_month: Month,
  percent: Percent,
) -> List<Figures> {
  require scan.verdicts.size == series.days.size
  claim result.size == series.years_from(first_month).count()
  claim every at, figures in result {
    are_figures_of(figures, series.years_from(first_month).first + at, series, scan, first_month)
      and figures.is_complete == (100 * figures.days_with_data >= percent * figures.days_in_season)
  }

  // A year without data never reads as 0, and is never complete.
  claim every figures in result {
    (figures.tally is none) == (figures.days_with_data == 0)
      and not (figures.is_complete and figures.tally is none)
  }

  // No event, and no day of one, is lost or counted twice.
  claim result.sum(figures => figures.tally?.events else 0) == scan.events.size
  claim result.sum(figures => figures.tally?.days else 0) == days_of(scan.events)

  first_year = series.years_from(first_month).first
  events = events_by_year(series, scan.events, first_month)
  with_data = data_by_year(series, scan.verdicts, first_month)

  // An event begins on a day with data, so a year without a tally has no event to lose.
  prove every at in 0..events.size { with_data[at] > 0 or events[at].is_empty() } by {
    if events[at].first() is some(event) {
      prove scan.events.has(event) and is_in_year(series, event.first, first_year + at, first_month)
      has_data(series, scan.verdicts, event.first, first_year + at, first_month)
    }
  }

  by_year = List.filled_by(events.size, at => {
    in_season = days_in_season(series.calendar, scan.definition, first_year + at, first_month)
    Figures {
      days_in_season: in_season,
      days_with_data: with_data[at],
      is_complete: 100 * with_data[at] >= percent * in_season,
      tally: if with_data[at] == 0 { none } else { tally_of(series, events[at]) },
    }
  })

  prove by_year.map(figures => figures.tally?.days else 0) == events.map(group => days_of(group))
  by_year
}

// Whether these are the counts of just this year's days, and of the events that begin in it.
spec fn are_figures_of(
  figures: Figures,
  year: Int,
  series: Series,
  scan: Scan,
  first_month: Month,
) -> Bool {
  events = scan.events.filter(event => is_in_year(series, event.first, year, first_month))
  figures.days_with_data == days_with_data(series, scan.verdicts, year, first_month)
    and (figures.tally?.events else 0) == events.size
    and (figures.tally?.days else 0) == days_of(events)
}

spec fn is_in_year(series: Series, at: Int, year: Int, first_month: Month) -> Bool {
  series.days.get(at) is some(day) and day.date.year_from(first_month) == year
}

spec fn days_with_data(series: Series, verdicts: [Verdict], year: Int, first_month: Month) -> Int {
  range_list(0, verdicts.size).count(
    at => is_in_year(series, at, year, first_month)
      and verdicts.get(at) is some(:counts | :falls_short)
  )
}

proof fn has_data(series: Series, verdicts: [Verdict], at: Size, year: Int, first_month: Month) {
  require verdicts.get(at) == :counts and is_in_year(series, at, year, first_month)
  claim days_with_data(series, verdicts, year, first_month) > 0

  prove range_list(0, verdicts.size)[at] == at
}

spec fn days_of(events: [Span]) -> Int { events.sum(event => event.length()) }

// An event belongs, whole, to the year that it begins in.
fn events_by_year(series: Series, events: [Span], first_month: Month) -> List<List<Span>> {
  claim result.size == series.years_from(first_month).count()
  claim every at, group in result {
    year = series.years_from(first_month).first + at
    group == events.filter(event => is_in_year(series, event.first, year, first_month))
  }

  claim result.sum(group => group.size) == events.size
  claim result.sum(group => days_of(group)) == days_of(events)

  years = series.years_from(first_month)
  var groups = List.filled(years.count(), List<Span>())
  for event in events {
    groups[series.days[event.first].date.year_from(first_month) - years.first].push(event)
  }

  groups
}

// Counts each year's days that are in season, and have all that the definition needs.
fn data_by_year(series: Series, verdicts: [Verdict], first_month: Month) -> List<Int> {
  claim result.size == series.years_from(first_month).count()
  claim every at, count in result {
    count
      == days_with_data(series, verdicts, series.years_from(first_month).first + at, first_month)
  }

  years = series.years_from(first_month)
  var counts = List.filled(years.count(), 0)
  for at, verdict in verdicts {
    if verdict is :counts | :falls_short {
      counts[series.days[at].date.year_from(first_month) - years.first] += 1
    }
  }

  counts
}

// This goes by the calendar, so it includes any days that are outside the series.
fn days_in_season(
  calendar: Calendar,
  definition: Definition,
  year: Int,
  first_month: Month,
) -> Int {
  claim result > 0

  months_of(year, first_month)
    .filter(first => definition.is_in_season(first.month))
    .sum(first => Int(calendar.days_in_month(first.year, first.month)))
}

fn tally_of(series: Series, events: [Span]) -> Tally {
  Tally {
    events: events.size,
    days: events.sum(event => event.length()),
    longest: events.map(event => event.length()).max(),
    peak_high: events.filter_map(event => series.peak_high(event)).max(),
  }
}
