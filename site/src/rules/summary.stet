// Each definition's means and trends, over just the years that are complete for both.
import ./comparison { Side }
import ./yearly { Tally, Year }

pub const years_for_a_trend = 10

// These are in hundredths of an event, and of a day.
pub data Rates { events: Int, days: Int }

// The means are for a year, and the trends for a decade.
pub data Summary { means: Rates?, trends: Rates? }

pub fn comparable(years: [Year]) -> List<Year> {
  years.filter(year => year.a.is_complete and year.b.is_complete)
}

pub fn summarize(years: [Year], side: Side) -> Summary {
  spec complete = years.filter(year => year.a.is_complete and year.b.is_complete)

  // Nothing depends on a year that's incomplete for either definition, whatever it holds.
  claim result == summary_over(complete, side)

  claim (result.means is none) == complete.is_empty()
  claim (result.trends is none) == (complete.size < 10)
  claim if result.means is some(means) {
    is_rounded(
      means.events,
      complete.sum(year => year.figures(side).tally?.events else 0),
      complete.size,
    )
      and is_rounded(
        means.days,
        complete.sum(year => year.figures(side).tally?.days else 0),
        complete.size,
      )
  }

  summary_over(comparable(years), side)
}

data Point { year: Int, value: Int }

fn summary_over(years: [Year], side: Side) -> Summary {
  events = years.map(year => Point { year: year.number, value: tally_in(year, side).events })
  days = years.map(year => Point { year: year.number, value: tally_in(year, side).days })
  Summary {
    means: if years.is_empty() { none } else { Rates { events: mean(events), days: mean(days) } },
    trends: if years.size < years_for_a_trend {
      none
    } else {
      Rates { events: trend(events), days: trend(days) }
    },
  }
}

fn tally_in(year: Year, side: Side) -> Tally {
  year.figures(side).tally else panic("a complete year has data")
}

fn mean(points: [Point]) -> Int { hundredths(points.sum(point => point.value), points.size) }

// This is the least-squares slope, times ten. Whole numbers keep a half exact until it's rounded.
fn trend(points: [Point]) -> Int {
  (years, values) = (points.sum(point => point.year), points.sum(point => point.value))
  covariation = points.size * points.sum(point => point.year * point.value) - years * values
  variation = points.size * points.sum(point => point.year * point.year) - years * years
  hundredths(10 * covariation, variation)
}

fn hundredths(numerator: Int, denominator: Int) -> Int {
  require denominator > 0
  claim is_rounded(result, numerator, denominator)

  rounded = (200 * numerator.abs() + denominator) / (2 * denominator)
  if numerator < 0 { -rounded } else { rounded }
}

// It's the nearest hundredth, and of two that are as near, the one that's further from zero.
spec fn is_rounded(rounded: Int, numerator: Int, denominator: Int) -> Bool {
  error = 2 * (rounded * denominator - 100 * numerator)
  if numerator >= 0 {
    -denominator < error <= denominator
  } else {
    -denominator <= error < denominator
  }
}
