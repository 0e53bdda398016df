// Which years of a series have readings to take a percentile of.
import ./series { Measure, Series, Years }

// A year has a measure if at least one of its days has that reading.
pub spec fn year_has(series: Series, year: Int, measure: Measure) -> Bool {
  any day in series.days { day.date.year == year and day.reading(measure) is not none }
}

// Returns those of `years` that have the measure.
pub fn years_with(series: Series, measure: Measure, years: Years) -> Set<Int> {
  claim every year: Int {
    result.has(year) == (years.first <= year <= years.last and year_has(series, year, measure))
  }

  var found = Set<Int>()
  for day in series.days {
    if years.has(day.date.year) and day.reading(measure) is not none { found.add(day.date.year) }
  }

  found
}

// Whether a year that's both in `years` and between the series' first and last lacks the measure.
pub fn has_gap(series: Series, measure: Measure, years: Years) -> Bool {
  claim result == any year in series.years().first..=series.years().last {
    years.has(year) and not year_has(series, year, measure)
  }

  found = years_with(series, measure, years)
  for year in series.years().first..=series.years().last {
    if years.has(year) and not found.has(year) { return true }
  }

  false
}

spec fn year_has_all(series: Series, year: Int, measures: [Measure]) -> Bool {
  every measure in measures { year_has(series, year, measure) }
}

pub spec fn is_unbroken(series: Series, measures: [Measure], first: Int, last: Int) -> Bool {
  every year in first..=last { year_has_all(series, year, measures) }
}

// The run is longer than `first` to `last`, or is as long and begins no later.
spec fn is_no_worse(run: Years?, first: Int, last: Int) -> Bool {
  run is some(it)
    and (it.last - it.first > last - first
      or (it.last - it.first == last - first and it.first <= first))
}

// Returns the longest run of years that have all these measures, and the earliest on a tie.
pub fn longest_unbroken(series: Series, measures: [Measure]) -> Years? {
  claim if result is some(run) { is_unbroken(series, measures, run.first, run.last) }
  claim every first in series.years().first..=series.years().last {
    every last in first..=series.years().last {
      if is_unbroken(series, measures, first, last) { is_no_worse(result, first, last) }
    }
  }

  years = series.years()
  found = measures.map(measure => years_with(series, measure, years))
  var longest: Years? = none, start = years.first
  for year in years.first..=years.last {
    invariant years.first <= start <= year and is_unbroken(series, measures, start, year - 1)
    invariant start == years.first or not year_has_all(series, start - 1, measures)
    invariant if longest is some(run) {
      run.first <= start and is_unbroken(series, measures, run.first, run.last)
    }

    invariant every first in years.first..year {
      every last in first..year {
        if is_unbroken(series, measures, first, last) { is_no_worse(longest, first, last) }
      }
    }

    prove found.all(it => it.has(year)) == year_has_all(series, year, measures)
    if found.all(it => it.has(year)) {
      run = Years { first: start, last: year }
      if run.count() > (longest?.count() else 0) { longest = run }
    } else {
      start = year + 1
    }
  }

  longest
}
