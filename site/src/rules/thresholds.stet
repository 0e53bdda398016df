// Works out what a threshold comes to on each day of the year.
import json { Json }
import sorted
import ./calendar { Calendar, Date }
import ./coverage { year_has }
import ./means { MeanDays, averaged, is_in_range, mean_at }
import ./series { Measure, Reading, Series, Weather, Years }

part pools

// A percentile in tenths, so that 975 is the 97.5th.
pub type Percentile = Int where 1 <= it <= 999

// The widest window in common use is 31 days.
pub const max_reach = 15

// How many days on each side of a date are pooled with it.
pub type Reach = Int where 0 <= it <= max_reach

pub type Threshold =
  | fixed(value: Reading)
  | seasonal(percentile: Percentile, reach: Reach)
  | year_round(percentile: Percentile)

pub Threshold is Json

// Returns the threshold's value at each place in the seasonal cycle. That's none wherever the
// reference years have no readings to take a percentile of.
pub fn limits_for(
  series: Series,
  measure: Measure,
  threshold: Threshold,
  reference: Years,
  over: MeanDays,
) -> List<Reading?> {
  claim result.size == series.calendar.places
  claim if threshold is :fixed(value) {
    every limit in result { limit == value }
  }

  // A percentile is of just the means that belong in its pool, from every reference year.
  claim if threshold.percentile() is some(percentile) {
    every place, limit in result {
      is_percentile(
        limit,
        means_pooled_at(series, measure, threshold, reference, over, place),
        percentile,
      )
    }
  }

  // Over one day, those are the readings themselves.
  claim if over == 1 and threshold.percentile() is some(percentile) {
    every place, limit in result {
      is_percentile(limit, pool_at(series, measure, threshold, reference, place), percentile)
    }
  }

  proof pools_are_of_reference_days(series, measure, threshold, reference)

  // The years are chosen before the means are taken, so that none reaches into an earlier year.
  days = averaged(reference_days(series, reference), measure, over)
  prove every place in 0..series.calendar.places {
    means_pooled_at(series, measure, threshold, reference, over, place)
      == readings_near(series.calendar, days, measure, threshold, place)
  } by {
    means_are_pooled(
      series.calendar,
      reference_days(series, reference),
      days,
      measure,
      threshold,
      reference,
      over,
      place,
      days.size,
    )
  }

  limits_from(series.calendar, days, measure, threshold)
}

pub fn reference_days(series: Series, reference: Years) -> List<Weather> {
  series.days.filter(day => reference.has(day.date.year))
}

// Two series that agree in the reference years get the same thresholds, whatever they hold in any
// other year, and however far they run.
pub proof fn only_reference_years_matter(
  a: Series,
  b: Series,
  measure: Measure,
  threshold: Threshold,
  reference: Years,
  over: MeanDays,
) {
  require a.calendar == b.calendar
  require a.days.filter(day => reference.first <= day.date.year <= reference.last)
    == b.days.filter(day => reference.first <= day.date.year <= reference.last)

  claim limits_for(a, measure, threshold, reference, over)
    == limits_for(b, measure, threshold, reference, over)
}

// This is given only the reference days, so that no window can reach past them.
fn limits_from(
  calendar: Calendar,
  days: [Weather],
  measure: Measure,
  threshold: Threshold,
) -> List<Reading?> {
  proved require every day in days { calendar.has(day.date) }
  claim result.size == calendar.places
  claim if threshold is :fixed(value) {
    every limit in result { limit == value }
  }

  claim if threshold.percentile() is some(percentile) {
    every place, limit in result {
      is_percentile(limit, readings_near(calendar, days, measure, threshold, place), percentile)
    }
  }

  match threshold {
    :fixed(value) => List.filled(calendar.places, some(value))
    :year_round(percentile) => {
      readings = days.filter_map(day => day.reading(measure))
      List.filled(calendar.places, percentile_of(readings, percentile))
    }
    :seasonal(percentile, reach) => {
      by_place = readings_by_place(calendar, days, measure)
      prove every place in 0..calendar.places {
        is_permutation(
          joined(by_place, place - reach, place + reach + 1),
          readings_near(calendar, days, measure, threshold, place),
        )
      } by {
        window_is_pooled(calendar, days, measure, by_place, percentile, reach, place)
      }

      List.filled_by(
        calendar.places,
        place => percentile_of(pool(by_place, place, reach), percentile),
      )
    }
  }
}

fn readings_by_place(calendar: Calendar, days: [Weather], measure: Measure) -> List<List<Reading>> {
  claim is_by_place(result, calendar, days, measure)

  var by_place = List.filled(calendar.places, List<Reading>())
  for day in days {
    if day.reading(measure) is some(reading) { by_place[calendar.place(day.date)].push(reading) }
  }

  by_place
}

// The window wraps round the year, so that late December is pooled with early January.
fn pool(by_place: [List<Reading>], place: Int, reach: Reach) -> List<Reading> {
  claim result == joined(by_place, place - reach, place + reach + 1)

  var pooled = List<Reading>()
  for nearby in place - reach..=place + reach {
    invariant pooled == joined(by_place, place - reach, nearby)

    pooled.extend(by_place[nearby.floor_mod(by_place.size)])
  }

  pooled
}

// Returns the nearest-rank percentile, which is the least reading that has at least that share of
// the readings at or below it.
fn percentile_of(readings: [Reading], percentile: Percentile) -> Reading? {
  claim (result is none) == readings.is_empty()
  claim if result is some(limit) {
    readings.has(limit)
      and readings.count(reading => reading <= limit) * 1000 >= percentile * readings.size
      and readings.count(reading => reading < limit) * 1000 < percentile * readings.size
  }

  if readings.is_empty() { return none }
  rank = (percentile * readings.size).ceil_div(1000)

  // Selecting is several times quicker than sorting. Its library doesn't prove that it finds the
  // right item, so the answer is checked.
  var ranked = readings.list()
  sorted.select_nth(edit ranked, rank - 1, (a, b) => a < b)
  selected = ranked[rank - 1]
  is_right = readings.count(reading => reading < selected)
    < rank
    <= readings.count(reading => reading <= selected)
  if is_right { selected } else { readings.sorted()[rank - 1] }
}
