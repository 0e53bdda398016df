import sim { Sim }
import ../rules/definition { Season }
import ../rules/helpers { hot_for, series_from_picture }
import ../rules/scan { Scan }
import ../rules/spells { Breaks }
import ../rules/yearly { years_of }

const all_months: List<Month> = [1, 2, 3, 4, 5, 6, 7, 8, 9, 10, 11, 12]

fn laid_out(
  series: Series,
  comparison: Comparison,
  first_month: Month,
  months: [Month],
) -> List<ChartRow> {
  chart_rows(series, comparison, years_of(series, comparison, first_month, 90), first_month, months)
}

fn rows_of(series: Series, months: [Month]) -> List<ChartRow> {
  laid_out(series, Comparison(Scan(series, hot_for(3)), Scan(series, hot_for(9))), 1, months)
}

test "an event that crosses New Year has a piece in each row, and is counted in the first" {
  series = series_from_picture(:thirty_day, Date { year: 2000, month: 12, day: 28 }, ".#####.#??")
  [before, after] = rows_of(series, all_months) else panic("there are two years")
  expect (before.start, before.width, after.start) == (-357, 360, 3)
  expect before.lanes[0].pieces.map(it => it.shown) == [Span { first: 1, last: 2 }]
  expect after.lanes[0].pieces.map(it => it.shown) == [Span { first: 3, last: 5 }]
  expect (before.lanes[0].figures.tally?.events, after.lanes[0].figures.tally?.events) == (1, 0)
  expect after.lanes[1].pieces.is_empty()
  expect after.lanes[1].counting == [Span { first: 3, last: 5 }, Span { first: 7, last: 7 }]
  expect after.lanes[1].missing == [Span { first: 8, last: 9 }]
}

test "a row can show just some months, which the series needn't reach" {
  series = series_from_picture(:standard, Date { year: 2004, month: 1, day: 1 }, "###")
  [row] = rows_of(series, [2, 3]) else panic("there's one year")
  expect (row.start, row.width) == (31, 60) and row.month_starts == [31, 60]
  expect row.recorded is none
}

// Returns the days that these spans of a row cover.
fn days_in(spans: [Span]) -> List<Int> {
  spans.flat_map(span => List.filled_by(span.length(), at => span.first + at))
}

test "each day is drawn once, in its own year and month" (
  calendar: Calendar,
  seasons: (Season?, Season?),
  first_month: Month,
) {
  picture =
    List.filled_by(1 + Sim.below(250), _ => "{["###", "##.", "#?#", "..."][Sim.below(4)]}").join("")
  series = series_from_picture(
    calendar,
    Date { year: 2003, month: 1 + Sim.below(12), day: 1 + Sim.below(28) },
    picture,
  )
  a = Definition { ..hot_for(3), season: seasons.0 }
  b = Definition { ..hot_for(2), season: seasons.1 }
  comparison = Comparison(Scan(series, a), Scan(series, b))
  months = months_shown(a, b, first_month)
  rows = laid_out(series, comparison, first_month, months)
  years = series.days.map(day => (day.date.year * 12 + day.date.month - first_month) / 12)
  expect Set.of(rows.map(row => row.year)) == Set.of(years)
  for end in [months[0], months[months.size - 1]] {
    expect a.is_in_season(end) or b.is_in_season(end)
  }

  for row in rows {
    for at in days_in(if row.recorded is some(span) { [span].list() } else { [] }) {
      date = series.days[at].date
      expect years[at] == row.year
        and row.month_starts[(date.month - months[0] + 12) % 12] + date.day - 1 == at
    }
  }

  for side in Side.all {
    scan = comparison.scan(side)
    lanes = rows.map(row => row.lanes[Int(side)])
    expect days_in(lanes.flat_map(lane => lane.pieces.map(piece => piece.shown)))
      == days_in(scan.events)

    in_season = List
      .filled_by(picture.size, at => at)
      .filter(at => scan.definition.is_in_season(series.days[at].date.month))
    expect days_in(lanes.flat_map(lane => lane.counting))
      == in_season.filter(at => picture[at] == '#')
    expect days_in(lanes.flat_map(lane => lane.missing))
      == in_season.filter(at => picture[at] == '?')
  }
}

test "a piece is picked out just if its whole event has the outcome, or shares a day with one" (
  outcome: Outcome,
  sides_are_swapped: Bool,
) {
  picture = List.filled_by(16, _ => "{["#", "#", "."][Sim.below(3)]}").join("")
  series = series_from_picture(:standard, Date { year: 2003, month: 12, day: 24 }, picture)
  strict = Scan(series, hot_for(2))
  lenient = Scan(series, Definition { ..hot_for(3), breaks: Breaks { days: 1 } })
  comparison = if sides_are_swapped {
    Comparison(lenient, strict)
  } else {
    Comparison(strict, lenient)
  }

  for row in laid_out(series, comparison, 1, all_months) {
    for piece in row.lanes.flat_map(lane => lane.pieces) {
      expect spans_involved(comparison, outcome).has(piece.event.span) == comparison.events.any(
        it => it.outcome() == outcome and it.span.overlaps(piece.event.span)
      )
    }
  }
}
