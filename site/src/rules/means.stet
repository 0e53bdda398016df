// The running mean that a clause can test in place of a day's reading.
import ./series { Measure, Reading, Weather }

// How many days a mean is over, ending with its own.
pub type MeanDays = Int where 1 <= it <= max_mean_days

pub const max_mean_days = 7

// A day that lacks its own reading has no mean, or the days before it could make it count as hot.
pub fn mean_at(days: [Weather], at: Size, measure: Measure, over: MeanDays) -> Reading? {
  own = try days[at].reading(measure)
  var total: Int = own, count = 1
  for earlier in max(at - over + 1, 0)..at {
    total += days[earlier].reading(measure) else continue
    count += 1
  }

  rounded = (2 * total.abs() + count) / (2 * count)
  if total < 0 { -rounded } else { rounded }
}

// Returns the same days, with each one's mean in place of its reading of this measure.
pub fn averaged(take days: List<Weather>, measure: Measure, over: MeanDays) -> List<Weather> {
  if over == 1 { return days }
  List.filled_by(days.size, at => days[at].with_reading(measure, mean_at(days, at, measure, over)))
}
