// Checks the scan against a slow, plain reading of the same wording. The two share no code.
import sim { Sim }
import ../sources/invent { Recipe, invent }
import ./calendar { Calendar, Date }
import ./definition { Condition, Definition, Minimum, Season }
import ./means { MeanDays }
import ./scan { Scan }
import ./series { Measure, Series, Years }
import ./spells { Breaks }
import ./thresholds { Threshold }

// Counts the days from the start of the year, with a real leap day as another 28 February.
fn plain_place(calendar: Calendar, date: Date) -> Int {
  lengths = match calendar {
    :thirty_day => [30; 12]
    :all_leap => [31, 29, 31, 30, 31, 30, 31, 31, 30, 31, 30, 31]
    else => [31, 28, 31, 30, 31, 30, 31, 31, 30, 31, 30, 31]
  }

  lengths[..date.month - 1].sum() + min(date.day, lengths[date.month - 1])
}

// A day with no reading of its own has no mean. No day before `first_year` is used.
fn plain_mean(series: Series, at: Int, measure: Measure, over: Int, first_year: Int) -> Int? {
  _ = try series.days[at].reading(measure)
  readings = series.days[max(at + 1 - over, 0)..at + 1]
    .filter(day => day.date.year >= first_year)
    .filter_map(day => day.reading(measure))
  (F64(readings.sum(it => Int(it))) / F64(readings.size)).round().to_int()
}

fn plain_limit(
  series: Series,
  definition: Definition,
  measure: Measure,
  condition: Condition,
  date: Date,
) -> Int? {
  (percentile, reach) = match condition.threshold {
    :fixed(value) => return Int(value)
    :seasonal(percentile, reach) => (Int(percentile), Int(reach))
    :year_round(percentile) => (Int(percentile), 366)
  }

  here = plain_place(series.calendar, date)
  var pool = List<Int>()
  for at, day in series.days {
    if day.date.year < definition.reference.first or day.date.year > definition.reference.last {
      continue
    }

    apart = (plain_place(series.calendar, day.date) - here).abs()
    if min(apart, series.calendar.places - apart) <= reach
        and plain_mean(series, at, measure, condition.averaged_over, definition.reference.first)
          is some(mean) {
      pool.push(mean)
    }
  }

  for below, reading in pool.sorted() {
    if (below + 1) * 1000 >= percentile * pool.size { return reading }
  }

  none
}

fn plain_is_in_season(season: Season, month: Int) -> Bool {
  var current = Int(season.first)
  while current != month and current != season.last { current = current % 12 + 1 }
  current == month
}

// Writes "#" for a day that counts, "." for one that a break may span, and "|" for any other.
fn plain_mark(series: Series, definition: Definition, at: Int) -> Text {
  day = series.days[at]
  if definition.season is some(season) and not plain_is_in_season(season, day.date.month) {
    return "|"
  }

  unknown = if definition.breaks is some(breaks) and breaks.spans_missing { "." } else { "|" }
  var mark = "#"
  for (measure, clause) in [
    (Measure.high, definition.hot_days),
    (Measure.low, definition.warm_nights),
    (Measure.rain, definition.dry_days),
  ] {
    condition = clause else continue
    mean = plain_mean(series, at, measure, condition.averaged_over, 0) else return unknown
    limit = plain_limit(series, definition, measure, condition, day.date) else return unknown
    margin = if measure is :rain { limit - mean } else { mean - limit }
    if margin < (if condition.includes_tie { 0 } else { 1 }) { mark = "." }
  }

  mark
}

fn plain_events(series: Series, definition: Definition) -> List<(Int, Int)> {
  var picture = List.filled_by(series.days.size, at => plain_mark(series, definition, at)).join("")

  // The breaks that are tolerated become "-". Two passes catch those that share a day between them.
  for length in 1..=(definition.breaks?.days else 0) {
    for _ in 0..2 {
      picture = picture.replace("#{".".repeat(length)}#", "#{"-".repeat(length)}#")
    }
  }

  var events = List<(Int, Int)>(), at = 0
  for spell in picture.replace(".", "|").split('|') {
    days = definition.minimum.days
    counted = if definition.minimum.is_in_a_row { spell } else { spell.replace("-", "") }
    if counted.contains("#".repeat(days)) { events.push((at, at + spell.size - 1)) }
    at += spell.size + 1
  }

  events
}

fn pick_condition(fixed: Int, averaged_over: Int) -> Condition {
  percentile = 300 + Sim.below(500)
  threshold = match Sim.below(3) {
    0 => Threshold.fixed(fixed)
    1 => :seasonal(percentile, Sim.below(16))
    else => :year_round(percentile)
  }

  Condition { threshold, includes_tie: Sim.below(2) == 0, averaged_over }
}

type Few = Int where 1 <= it <= 4

test "the scan agrees with a plain reading of the wording" (
  seed: u32,
  calendar: Calendar,
  season: Season?,
  days: Few,
  is_in_a_row: Bool,
  break_days: Few?,
  spans_missing: Bool,
  high_days: MeanDays?,
  low_days: MeanDays?,
) {
  set_time_limit(120s)
  series = invent(Recipe { calendar, first_year: 2003, years: 3, missing_percent: 10, seed })
  measures = 1 + Sim.below(7)
  first_year = 2002 + Sim.below(4)
  definition = Definition {
    hot_days: if (measures & 1) != 0 { pick_condition(1500, high_days else 1) } else { none },
    warm_nights: if (measures & 2) != 0 { pick_condition(500, low_days else 1) } else { none },
    dry_days: if (measures & 4) != 0 { pick_condition(100, 1) } else { none },
    minimum: Minimum { days, is_in_a_row },
    breaks: break_days.map(it => Breaks { days: it, spans_missing }),
    season,
    reference: Years { first: first_year, last: first_year + Sim.below(2) },
  }

  found = Scan(series, definition).events.map(event => (Int(event.first), Int(event.last)))
  expect found == plain_events(series, definition)
}
