// The running mean that a clause can test in place of a day's reading.
import ./series { Measure, Reading, Weather }

// How many days a mean is over, ending with its own.
pub type MeanDays = Int where 1 <= it <= max_mean_days

pub const max_mean_days = 7

// A day that lacks its own reading has no mean, or the days before it could make it count as hot.
pub fn mean_at(days: [Weather], at: Size, measure: Measure, over: MeanDays) -> Reading? {
  require at < days.size
  claim never panics
  claim (result is none) == (days[at].reading(measure) is none)
  claim if result is some(mean) { is_mean(mean, readings_ending(days, at, measure, over)) }
  claim if over == 1 or at == 0 { result == days[at].reading(measure) }

  // Averaging makes no day hotter or cooler than all the days of its mean.
  claim if result is some(mean) {
    is_in_range(mean, days[max(at + 1 - over, 0)..at + 1], measure)
  }

  own = try days[at].reading(measure)
  var total: Int = own, count = 1
  for earlier in max(at - over + 1, 0)..at {
    spec taken = days[max(at - over + 1, 0)..earlier].filter_map(day => day.reading(measure))

    invariant count == 1 + taken.size and total == own + taken.sum(reading => Int(reading))

    total += days[earlier].reading(measure) else continue
    count += 1
  }

  rounded = (2 * total.abs() + count) / (2 * count)
  if total < 0 { -rounded } else { rounded }
}

spec fn readings_ending(days: [Weather], at: Int, measure: Measure, over: Int) -> [Reading] {
  days[max(at + 1 - over, 0)..at + 1].filter_map(day => day.reading(measure))
}

// It's the nearest hundredth, and of two that are as near, the one that's further from zero.
spec fn is_mean(mean: Int, readings: [Reading]) -> Bool {
  total = readings.sum(reading => Int(reading))
  error = 2 * (mean * readings.size - total)
  if total >= 0 {
    -readings.size < error <= readings.size
  } else {
    -readings.size <= error < readings.size
  }
}

pub spec fn is_in_range(value: Int, days: [Weather], measure: Measure) -> Bool {
  (any day in days { day.reading(measure) is some(reading) and reading <= value })
    and any day in days { day.reading(measure) is some(reading) and reading >= value }
}

// A day's mean never depends on a later day.
pub proof fn later_days_never_matter(
  a: [Weather],
  b: [Weather],
  at: Size,
  measure: Measure,
  over: MeanDays,
) {
  require at < a.size and at < b.size and a[..at + 1] == b[..at + 1]
  claim mean_at(a, at, measure, over) == mean_at(b, at, measure, over)
}

// Returns the same days, with each one's mean in place of its reading of this measure.
pub fn averaged(take days: List<Weather>, measure: Measure, over: MeanDays) -> List<Weather> {
  claim result.size == days.size
  claim every at, day in result {
    day.date == days[at].date and day.reading(measure) == mean_at(days, at, measure, over)
  }

  claim every day in result {
    if day.reading(measure) is some(mean) { is_in_range(mean, days, measure) }
  }

  if over == 1 { return days }
  List.filled_by(days.size, at => days[at].with_reading(measure, mean_at(days, at, measure, over)))
}
