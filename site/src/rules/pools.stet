// Says which readings a percentile is taken of, and proves that the code pools just those. Nothing
// here is built.
part of thresholds

// Whether a date's reading belongs to the percentile at one place in the seasonal cycle.
spec fn is_pooled(
  calendar: Calendar,
  threshold: Threshold,
  reference: Years,
  place: Int,
  date: Date,
) -> Bool {
  reference.first <= date.year <= reference.last
    and is_near(calendar, threshold, calendar.place(date), place)
}

pub spec fn pool_at(
  series: Series,
  measure: Measure,
  threshold: Threshold,
  reference: Years,
  place: Int,
) -> [Reading] {
  series.days.filter_map(
    day => if is_pooled(series.calendar, threshold, reference, place, day.date) {
      day.reading(measure)
    } else {
      none
    }
  )
}

// The means are taken as if the series had only the reference years.
pub spec fn means_pooled_at(
  series: Series,
  measure: Measure,
  threshold: Threshold,
  reference: Years,
  over: MeanDays,
  place: Int,
) -> [Reading] {
  days = series.days.filter(day => reference.first <= day.date.year <= reference.last)
  range_list(0, days.size)
    .filter_map(at => if is_pooled(series.calendar, threshold, reference, place, days[at].date) {
      mean_at(days, at, measure, over)
    } else {
      none
    })
}

// Whether a reading of this year is in the pool of any date's percentile.
pub spec fn uses_year(
  series: Series,
  measure: Measure,
  threshold: Threshold,
  reference: Years,
  year: Int,
) -> Bool {
  any day in series.days {
    day.date.year == year
      and day.reading(measure) is not none
      and any place in 0..series.calendar.places {
        is_pooled(series.calendar, threshold, reference, place, day.date)
      }
  }
}

// A percentile leaves out no reference year that has its measure, and takes in no other year.
pub proof fn uses_each_reference_year(
  series: Series,
  measure: Measure,
  threshold: Threshold,
  reference: Years,
) {
  claim every year: Int {
    uses_year(series, measure, threshold, reference, year)
      == (reference.first <= year <= reference.last and year_has(series, year, measure))
  }

  prove every day in series.days {
    reference.has(day.date.year)
      == is_pooled(series.calendar, threshold, reference, series.calendar.place(day.date), day.date)
  }
}

// Nobody is held to a percentile that wasn't measured in the reference years.
pub proof fn percentiles_were_measured(
  series: Series,
  measure: Measure,
  threshold: Threshold,
  reference: Years,
) {
  require threshold is not :fixed(_)
  claim every limit in limits_for(series, measure, threshold, reference, 1) {
    limit is none or any day in series.days {
      reference.first <= day.date.year <= reference.last and day.reading(measure) == limit
    }
  }
}

// Nor to a percentile of means that's beyond all that was measured in them.
pub proof fn percentiles_of_means_are_in_range(
  series: Series,
  measure: Measure,
  threshold: Threshold,
  reference: Years,
  over: MeanDays,
) {
  require threshold is not :fixed(_)

  spec days = series.days.filter(day => reference.first <= day.date.year <= reference.last)

  claim every limit in limits_for(series, measure, threshold, reference, over) {
    if limit is some(value) { is_in_range(value, days, measure) }
  }

  spec means = averaged(days, measure, over)
  prove every limit in limits_for(series, measure, threshold, reference, over) {
    limit is none or any day in means { day.reading(measure) == limit }
  }
}

// Like is compared with like. The mean that's pooled for a day is the one that it's judged by,
// unless that takes in a day before the reference years.
pub proof fn pooled_means_are_those_judged(
  series: Series,
  measure: Measure,
  reference: Years,
  over: MeanDays,
) {
  spec days = series.days.filter(day => reference.first <= day.date.year <= reference.last)
  spec before = series.days.partition_point(day => day.date.year < reference.first)

  claim days == series.days[before..before + days.size]
  claim every at in 0..days.size {
    if at >= over - 1 or before == 0 {
      mean_at(days, at, measure, over) == mean_at(series.days, before + at, measure, over)
    }
  }

  // The days are in order, so those of the reference years follow one another.
  spec end = series.days.partition_point(day => day.date.year <= reference.last)
  years_are_a_slice(series.days, reference, before, end)
}

proof fn years_are_a_slice(days: [Weather], reference: Years, from: Int, to: Int) {
  require 0 <= from <= to <= days.size
  require every at, day in days {
    (from <= at < to) == (reference.first <= day.date.year <= reference.last)
  }

  claim days.filter(day => reference.first <= day.date.year <= reference.last) == days[from..to]

  if not days.is_empty() {
    last = days.size - 1
    years_are_a_slice(days[..last], reference, min(from, last), min(to, last))
  }
}

spec fn readings_near(
  calendar: Calendar,
  days: [Weather],
  measure: Measure,
  threshold: Threshold,
  place: Int,
) -> [Reading] {
  days.filter_map(day => if is_near(calendar, threshold, calendar.place(day.date), place) {
    day.reading(measure)
  } else {
    none
  })
}

// A window is measured the shorter way round the year.
spec fn is_near(calendar: Calendar, threshold: Threshold, one: Int, other: Int) -> Bool {
  :seasonal(_, reach) = threshold else return true
  apart = (one - other).abs()
  min(apart, calendar.places - apart) <= reach
}

pub spec fn Threshold.percentile(self) -> Percentile? {
  match self {
    :fixed(_) => none
    :seasonal(percentile, _) | :year_round(percentile) => percentile
  }
}

// The nearest rank is the least reading that has at least that share of them at or below it.
pub spec fn is_percentile(limit: Reading?, readings: [Reading], percentile: Int) -> Bool {
  value = limit else return readings.is_empty()
  readings.has(value)
    and readings.count(reading => reading <= value) * 1000 >= percentile * readings.size
    and readings.count(reading => reading < value) * 1000 < percentile * readings.size
}

// Returns the readings at the places in `from..to`, which may run over either end of the year.
spec fn readings_in(
  calendar: Calendar,
  days: [Weather],
  measure: Measure,
  from: Int,
  to: Int,
) -> [Reading] {
  days.filter_map(day => if is_within(calendar.place(day.date), calendar.places, from, to) {
    day.reading(measure)
  } else {
    none
  })
}

spec fn is_within(place: Int, places: Int, from: Int, to: Int) -> Bool {
  from <= place < to or from <= place - places < to or from <= place + places < to
}

spec fn readings_at(
  calendar: Calendar,
  days: [Weather],
  measure: Measure,
  place: Int,
) -> [Reading] {
  days.filter_map(day => if calendar.place(day.date) == place {
    day.reading(measure)
  } else {
    none
  })
}

spec fn is_by_place(
  by_place: [List<Reading>],
  calendar: Calendar,
  days: [Weather],
  measure: Measure,
) -> Bool {
  by_place.size == calendar.places and every place, readings in by_place {
    readings == readings_at(calendar, days, measure, place)
  }
}

spec fn joined(by_place: [List<Reading>], from: Int, to: Int) -> [Reading] {
  decreases to - from

  if to <= from or by_place.is_empty() { return [] }
  joined(by_place, from, to - 1) + by_place[(to - 1).floor_mod(by_place.size)]
}

proof fn pools_are_of_reference_days(
  series: Series,
  measure: Measure,
  threshold: Threshold,
  reference: Years,
) {
  spec days = series.days.filter(day => reference.first <= day.date.year <= reference.last)
  claim every place in 0..series.calendar.places {
    pool_at(series, measure, threshold, reference, place)
      == readings_near(series.calendar, days, measure, threshold, place)
  } by {
    years_can_be_chosen_first(series.calendar, series.days, measure, threshold, reference, place)
  }
}

proof fn years_can_be_chosen_first(
  calendar: Calendar,
  days: [Weather],
  measure: Measure,
  threshold: Threshold,
  reference: Years,
  place: Int,
) {
  claim days.filter_map(day => if is_pooled(calendar, threshold, reference, place, day.date) {
    day.reading(measure)
  } else {
    none
  })
    == readings_near(
      calendar,
      days.filter(day => reference.first <= day.date.year <= reference.last),
      measure,
      threshold,
      place,
    )

  if not days.is_empty() {
    years_can_be_chosen_first(calendar, days[..days.size - 1], measure, threshold, reference, place)
  }
}

// Pooling the first `count` of the averaged days pools those days' means.
proof fn means_are_pooled(
  calendar: Calendar,
  days: [Weather],
  means: [Weather],
  measure: Measure,
  threshold: Threshold,
  reference: Years,
  over: MeanDays,
  place: Int,
  count: Int,
) {
  require 0 <= count <= days.size and means.size == days.size
  require every day in days { reference.has(day.date.year) }
  require every at, day in means {
    day.date == days[at].date and day.reading(measure) == mean_at(days, at, measure, over)
  }

  decreases count
  claim range_list(0, count)
      .filter_map(at => if is_pooled(calendar, threshold, reference, place, days[at].date) {
        mean_at(days, at, measure, over)
      } else {
        none
      })
    == readings_near(calendar, means[..count], measure, threshold, place)

  if count > 0 {
    means_are_pooled(calendar, days, means, measure, threshold, reference, over, place, count - 1)
  }
}

proof fn window_is_pooled(
  calendar: Calendar,
  days: [Weather],
  measure: Measure,
  by_place: [List<Reading>],
  percentile: Percentile,
  reach: Reach,
  place: Int,
) {
  require 0 <= place < calendar.places and is_by_place(by_place, calendar, days, measure)
  require every day in days { calendar.has(day.date) }
  claim is_permutation(
    joined(by_place, place - reach, place + reach + 1),
    readings_near(calendar, days, measure, :seasonal(percentile, reach), place),
  )

  places_are_joined(calendar, days, measure, by_place, place - reach, place + reach + 1)
  prove readings_in(calendar, days, measure, place - reach, place + reach + 1)
    == readings_near(calendar, days, measure, :seasonal(percentile, reach), place)
}

proof fn places_are_joined(
  calendar: Calendar,
  days: [Weather],
  measure: Measure,
  by_place: [List<Reading>],
  from: Int,
  to: Int,
) {
  require -max_reach <= from <= to <= calendar.places + max_reach and to - from <= calendar.places
  require is_by_place(by_place, calendar, days, measure)
  require every day in days { calendar.has(day.date) }
  decreases to - from
  claim is_permutation(joined(by_place, from, to), readings_in(calendar, days, measure, from, to))

  if from < to {
    places_are_joined(calendar, days, measure, by_place, from, to - 1)
    window_grows(calendar, days, measure, from, to - 1, (to - 1).floor_mod(calendar.places))
  }
}

// A window that takes in one more place gains that place's readings, and no others.
proof fn window_grows(
  calendar: Calendar,
  days: [Weather],
  measure: Measure,
  from: Int,
  to: Int,
  place: Int,
) {
  require -max_reach <= from <= to < calendar.places + max_reach and to - from < calendar.places
  require 0 <= place < calendar.places and is_within(place, calendar.places, to, to + 1)
  require every day in days { calendar.has(day.date) }
  claim is_permutation(
    readings_in(calendar, days, measure, from, to) + readings_at(calendar, days, measure, place),
    readings_in(calendar, days, measure, from, to + 1),
  )

  if not days.is_empty() {
    window_grows(calendar, days[..days.size - 1], measure, from, to, place)
  }
}
