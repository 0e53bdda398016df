// Lays a comparison out in the rows of the chart, one for each year. Everything is measured in
// positions in the series, so a row is just a window on it.
import ../rules/calendar { Calendar, Date, Month, months_of }
import ../rules/comparison { Comparison, Event, Outcome, Side }
import ../rules/definition { Definition }
import ../rules/fates { overlapping }
import ../rules/series { Series }
import ../rules/spells { Span }
import ../rules/yearly { Figures, Year }

// The part of an event that's in one row.
pub data Piece { event: Event, shown: Span }

// One definition's half of a row. `counting` has every run of days that count, in an event or not.
pub data Lane {
  side: Side,
  pieces: List<Piece>,
  counting: List<Span>,
  missing: List<Span>,
  figures: Figures,
}

// `start` is negative if the series begins partway through the row, and `recorded` is the part of
// the row that the series covers.
pub data ChartRow {
  key year: Int,
  start: Int,
  width: Int,
  month_starts: List<Int>,
  recorded: Span?,
  lanes: List<Lane>,
}

// Returns the days of each event that has this outcome, or shares a day with one that has.
pub fn spans_involved(comparison: Comparison, outcome: Outcome) -> Set<Span> {
  rival = comparison.scan(outcome.side.other())
  var spans = Set<Span>()
  for event in comparison.events {
    if event.outcome() != outcome { continue }
    spans.add(event.span)
    for counterpart in overlapping(rival.events, event.span) { spans.add(counterpart) }
  }

  spans
}

// The rows leave out any months at the ends of the year that both definitions ignore.
pub fn months_shown(a: Definition, b: Definition, first_month: Month) -> List<Month> {
  // The months follow one another, and never go on into the next year.
  claim not result.is_empty()
  claim every at in 1..result.size {
    result[at] == result[at - 1] % 12 + 1 and result[at] != first_month
  }

  claim every month: Month {
    if a.is_in_season(month) or b.is_in_season(month) { result.has(month) }
  }

  months: List<Month> = List.filled_by(12, at => (first_month - 1 + at) % 12 + 1)
  first = months.find_where(month => a.is_in_season(month) or b.is_in_season(month))
  last = months.find_last_where(month => a.is_in_season(month) or b.is_in_season(month))
  (some(from), some(to)) = (first, last) else panic("a season has a month")
  months[from..to + 1]
}

// `years` are all those of the series, when a year starts in `first_month`.
pub fn chart_rows(
  series: Series,
  comparison: Comparison,
  years: [Year],
  first_month: Month,
  months: [Month],
) -> List<ChartRow> {
  // There's a row for each year, and it has that year's own figures.
  claim result.size == years.size
  claim every at, row in result {
    row.year == years[at].number
      and row.lanes.size == 2
      and row.lanes[0].side is :a
      and row.lanes[1].side is :b
      and row.lanes[0].figures == years[at].a
      and row.lanes[1].figures == years[at].b
  }

  (a, b) = (marks_of(comparison, :a), marks_of(comparison, :b))
  var rows = List<ChartRow>()
  var position = 0 - days_into_year(series.calendar, series.days[0].date, first_month)
  for year in years {
    var month_starts = List<Int>(), end = 0
    for first in months_of(year.number, first_month) {
      length = series.calendar.days_in_month(first.year, first.month)
      if months.has(first.month) {
        month_starts.push(position)
        end = position + length
      }

      position += length
    }

    start = month_starts[0]
    recorded = series.span_within(start, end - 1)
    lanes: List<Lane> = [a.lane_in(year, recorded), b.lane_in(year, recorded)]
    rows.push(ChartRow {
      year: year.number,
      start,
      width: end - start,
      month_starts,
      recorded,
      lanes,
    })
  }

  rows
}

fn days_into_year(calendar: Calendar, date: Date, first_month: Month) -> Int {
  first = Date { year: date.year_from(first_month), month: first_month, day: 1 }
  days = calendar.day_of_year(date) - calendar.day_of_year(first)
  if first.year == date.year { days } else { days + calendar.days_in_year(first.year) }
}

// What there is to draw for one definition, over the whole series.
data Marks { side: Side, events: List<Event>, counting: List<Span>, missing: List<Span> }

fn marks_of(comparison: Comparison, side: Side) -> Marks {
  scan = comparison.scan(side)
  Marks {
    side,
    events: comparison.events.filter(event => event.side == side),
    counting: scan.runs_of(:counts),
    missing: scan.runs_of(:missing),
  }
}

fn Marks.lane_in(self, year: Year, recorded: Span?) -> Lane {
  figures = year.figures(@side)
  window = recorded else return Lane { side: @side, pieces: [], counting: [], missing: [], figures }
  Lane {
    side: @side,
    pieces: @events.filter_map(event => event.span.within(window)
      .map(shown => Piece { event, shown })),
    counting: @counting.filter_map(run => run.within(window)),
    missing: @missing.filter_map(run => run.within(window)),
    figures,
  }
}
