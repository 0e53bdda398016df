// Each definition's means and trends, over just the years that are complete for both.
import ./comparison { Side }
import ./yearly { Tally, Year }

pub const years_for_a_trend = 10

// These are in hundredths of an event, and of a day.
pub data Rates { events: Int, days: Int }

// The means are for a year, and the trends for a decade.
pub data Summary { means: Rates?, trends: Rates? }

pub fn comparable(years: [Year]) -> List<Year> {
  years.filter(year => year.a.is_complete and year.b.is_complete)
}

pub fn summarize(years: [Year], side: Side) -> Summary {
  spec complete = years.count(year => year.a.is_complete and year.b.is_complete)
  claim (result.means is none) == (complete == 0)
  claim (result.trends is none) == (complete < 10)

  summary_over(comparable(years), side)
}

// A year that's incomplete for either definition might as well not be there, whatever it holds.
pub proof fn incomplete_years_never_enter(years: [Year], at: Size, others: [Year], side: Side) {
  require at < years.size and others == years[..at] + years[at + 1..]
  require not years[at].a.is_complete or not years[at].b.is_complete
  claim summarize(years, side) == summarize(others, side)
}

data Point { year: Int, value: Int }

fn summary_over(years: [Year], side: Side) -> Summary {
  events = years.map(year => Point { year: year.number, value: tally_in(year, side).events })
  days = years.map(year => Point { year: year.number, value: tally_in(year, side).days })
  Summary {
    means: if years.is_empty() { none } else { Rates { events: mean(events), days: mean(days) } },
    trends: if years.size < years_for_a_trend {
      none
    } else {
      Rates { events: trend(events), days: trend(days) }
    },
  }
}

fn tally_in(year: Year, side: Side) -> Tally {
  year.figures(side).tally else panic("a complete year has data")
}

fn mean(points: [Point]) -> Int { hundredths(points.sum(point => point.value), points.size) }

// This is the least-squares slope, times ten. Whole numbers keep a half exact until it's rounded.
fn trend(points: [Point]) -> Int {
  (years, values) = (points.sum(point => point.year), points.sum(point => point.value))
  covariation = points.size * points.sum(point => point.year * point.value) - years * values
  variation = points.size * points.sum(point => point.year * point.year) - years * years
  hundredths(10 * covariation, variation)
}

fn hundredths(numerator: Int, denominator: Int) -> Int {
  require denominator > 0

  // It's the nearest hundredth, and of two that are as near, the one that's further from zero.
  spec error = 2 * (result * denominator - 100 * numerator)
  claim if numerator >= 0 {
    -denominator < error <= denominator
  } else {
    -denominator <= error < denominator
  }

  rounded = (200 * numerator.abs() + denominator) / (2 * denominator)
  if numerator < 0 { -rounded } else { rounded }
}
