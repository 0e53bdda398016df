// Lays a comparison out in rows, one for each year. Everything is measured in positions in the
// series, so a row is just a window on it.
import ../rules/calendar { Calendar, Date, Month }
import ../rules/comparison { Comparison, Event, Outcome, Side }
import ../rules/definition { Definition, Season }
import ../rules/fates { overlapping }
import ../rules/scan { Scan, count_by_year }
import ../rules/series { Series }
import ../rules/spells { Span, Verdict, find_spells }

// The part of an event that's in one row.
pub data Piece { event: Event, shown: Span }

// One definition's half of a row. `counting` has every run of days that count, in an event or not.
pub data Lane {
  side: Side,
  pieces: List<Piece>,
  counting: List<Span>,
  missing: List<Span>,
  count: Int,
}

// `start` is negative if the series begins partway through the row, and `recorded` is the part of
// the row that the series covers.
pub data YearRow {
  key year: Int,
  start: Int,
  width: Int,
  month_starts: List<Int>,
  recorded: Span?,
  lanes: List<Lane>,
}

// Returns the days of each event that has this outcome, or shares a day with one that has.
pub fn spans_involved(comparison: Comparison, outcome: Outcome) -> Set<Span> {
  rival = comparison.scan(outcome.side.other())
  var spans = Set<Span>()
  for event in comparison.events {
    if event.outcome() != outcome { continue }
    spans.add(event.span)
    for counterpart in overlapping(rival.events, event.span) { spans.add(counterpart) }
  }

  spans
}

// The rows leave out any months at the ends of the year that both definitions ignore.
pub fn months_shown(a: Definition, b: Definition) -> Season {
  claim result.first <= result.last
  claim every month: Month {
    if a.is_in_season(month) or b.is_in_season(month) { result.has(month) }
  }

  whole_year = Season { first: 1, last: 12 }
  (one, other) = (a.season else whole_year, b.season else whole_year)
  if one.first > one.last or other.first > other.last { return whole_year }
  Season { first: min(one.first, other.first), last: max(one.last, other.last) }
}

pub fn year_rows(series: Series, comparison: Comparison, months: Season) -> List<YearRow> {
  // There's a row for each year, and it counts just the events that begin in that year.
  claim result.size == series.years().count()
  claim every at, row in result {
    row.year == series.years().first + at
      and row.lanes.size == 2
      and counts_its_own(row.lanes[0], :a, row.year, series, comparison)
      and counts_its_own(row.lanes[1], :b, row.year, series, comparison)
  }

  var rows = empty_rows(series, months)
  for side in Side.all { add_lanes(edit rows, series, comparison, side) }
  rows
}

spec fn counts_its_own(
  lane: Lane,
  side: Side,
  year: Int,
  series: Series,
  comparison: Comparison,
) -> Bool {
  lane.side == side
    and lane.count == comparison.scan(side).events
      .count(event => series.days.get(event.first)?.date.year == year)
}

fn empty_rows(series: Series, months: Season) -> List<YearRow> {
  claim result.size == series.years().count()
  claim every at, row in result {
    row.year == series.years().first + at and row.lanes.is_empty()
  }

  (calendar, years) = (series.calendar, series.years())
  var rows = List<YearRow>(), new_year = 0 - calendar.day_of_year(series.days[0].date)
  for year in years.first..=years.last {
    var month_starts = List<Int>(), end = 0
    for month in months.first..=months.last {
      month_starts.push(new_year + calendar.day_of_year(Date { year, month, day: 1 }))
      end = month_starts[month_starts.size - 1] + calendar.days_in_month(year, month)
    }

    start = month_starts[0]
    recorded = series.span_within(start, end - 1)
    rows.push(YearRow { year, start, width: end - start, month_starts, recorded, lanes: [] })
    new_year += calendar.days_in_year(year)
  }

  rows
}

fn add_lanes(edit rows: List<YearRow>, series: Series, comparison: Comparison, side: Side) {
  claim rows.size == old rows.size
  claim every at, row in rows {
    row.year == (old rows)[at].year
      and row.lanes.size == (old rows)[at].lanes.size + 1
      and (every lane in 0..row.lanes.size - 1 { row.lanes[lane] == (old rows)[at].lanes[lane] })
      and counts_its_own(
        row.lanes[row.lanes.size - 1],
        side,
        series.years().first + at,
        series,
        comparison,
      )
  }

  scan = comparison.scan(side)
  events = comparison.events.filter(event => event.side == side)
  counts = count_by_year(series, scan.events)
  (counting, missing) = (scan.runs_of(:counts), scan.runs_of(:missing))
  for at, edit row in rows {
    var lane = Lane { side, pieces: [], counting: [], missing: [], count: counts[at] }
    if row.recorded is some(window) {
      lane.pieces =
        events.filter_map(event => event.span.within(window).map(shown => Piece { event, shown }))
      lane.counting = counting.filter_map(run => run.within(window))
      lane.missing = missing.filter_map(run => run.within(window))
    }

    row.lanes.push(lane)
  }
}
