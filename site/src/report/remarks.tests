import sim { Sim }
import ../rules/calendar { Calendar }
import ../rules/definition { Condition, Season }
import ../rules/helpers { series_of_years }
import ../rules/series { Weather }
import ../rules/thresholds { Threshold, limits_for }
import ../sources/pasted { Pasted, read_series }
import ../sources/table_helpers { rows_for }
import ../state/presets { Preset }

fn shown(table: Text, definition: Definition) -> Text {
  series = read_series(Pasted { text: table }) catch error { panic("{error.reason}") }
  shown_for(series, definition)
}

// Returns the remark on the reference years as the card shows it, with "!" before a warning.
fn shown_for(series: Series, definition: Definition) -> Text {
  remark = remark_on(series, Scan(series, definition), :reference) else return ""
  mark = if remark.is_warning { "! " } else { "" }
  offer = remark.better_years.map(years => " Use {years_text(years)}") else ""
  "{mark}{remark.text}{offer}"
}

fn ctx90(first: Int = 1961, last: Int = 1990) -> Definition {
  Preset.ctx90.definition(Years { first, last })
}

fn highs(first: Int, last: Int) -> Text { rows_for(first, last, "25,NA,NA") }
fn gapped() -> Text { highs(1950, 1960) + highs(1990, 2020) }

test "a gap is counted against all the chosen years" {
  (first, last, expected) = each(
    (1961, 1990, "! Daily high: readings in only 1 of these 30 years. Use 1990–2019"),
    (1941, 1970, "! Daily high: readings in only 11 of these 30 years. Use 1990–2019"),
    (1970, 1980, "! Daily high: no readings in these years. Use 1990–2019"),
    (1931, 1940, "! The series has none of these years. Use 1990–2019"),
    (1990, 2019, ""),
  )

  expect shown(gapped(), ctx90(first: first, last: last)) == expected
}

test "one reading is enough for a year to have a measure" {
  expect shown(gapped() + "1975-07-01,25,NA,NA", ctx90())
    == "! Daily high: readings in only 2 of these 30 years. Use 1990–2019"
}

test "only a measure that's tested by a percentile is judged" {
  table = rows_for(1950, 1984, "NA,NA,0") + rows_for(1985, 2020, "25,NA,0")
  expect shown(table, ctx90())
    == "! Daily high: readings in only 6 of these 30 years. Use 1985–2014"

  by_rain = Definition {
    ..ctx90(),
    hot_days: Condition { threshold: :fixed(3000) },
    dry_days: Condition { threshold: :year_round(750) },
  }

  expect shown(table, by_rain) == ""
}

test "each measure has its own sentence, and nothing is offered if no year has them all" {
  table = highs(1961, 1975) + rows_for(1976, 1990, "NA,15,NA")
  expect shown(table, Preset.no_relief.definition(Years { first: 1961, last: 1990 }))
    == "! Daily high: readings in only 15 of these 30 years."
      + " Nightly low: readings in only 15 of these 30 years."
}

test "the earliest of the longest runs is offered" {
  expect shown(highs(1961, 1970) + highs(1981, 1990), ctx90())
    == "! Daily high: readings in only 20 of these 30 years. Use 1961–1970"
}

test "runs are compared before they're cut to 30 years" {
  expect shown(highs(1940, 1970) + highs(1972, 2003), ctx90())
    == "! Daily high: readings in only 29 of these 30 years. Use 1972–2001"
}

test "a series that's only too short says which years it has" {
  expect shown(highs(1981, 2000), ctx90())
    == "! The series has only 1981–1990 of these years. Use 1981–2000"
}

test "a link may have any reference years" {
  expect shown(gapped(), ctx90(first: Int.min_value(), last: Int.max_value()))
    == "! Daily high: readings in only 42 of these 18446744073709551616 years. Use 1990–2019"
}

// Picks whether a year has a high, a low and rain.
fn pick_year(gaps_in_100: Int) -> List<Bool> {
  List.filled_by(3, _ => Sim.below(100) >= gaps_in_100)
}

// A slow, plain reading of the rule, for a series that has `held[0]` in 2000, and so on.
fn plain_remark(held: [List<Bool>], judged: [Int], first: Int, last: Int) -> Text {
  end = 1999 + held.size
  inside = List.filled_by(held.size, at => 2000 + at).filter(year => first <= year <= last)
  var sentences = List<Text>()
  for measure in judged {
    label = ["Daily high", "Nightly low", "Rain"][measure]
    count = inside.count(year => held[year - 2000][measure])
    if count == inside.size { continue }
    amount = if count == 0 {
      "no readings in these"
    } else {
      "readings in only {count} of these {last - first + 1}"
    }

    sentences.push("{label}: {amount} years.")
  }

  if inside.is_empty() { sentences.push("The series has none of these years.") }
  if sentences.is_empty() and (first < 2000 or last > end) {
    sentences.push("The series has only {plain_years(inside[0], inside.size)} of these years.")
  }

  if sentences.is_empty() {
    return if inside.size < 10 { "So few years give rough percentiles." } else { "" }
  }

  for length in reverse 1..=held.size {
    for from in 0..=held.size - length {
      if held[from..from + length].all(year => judged.all(measure => year[measure])) {
        return "! {sentences.join(" ")} Use {plain_years(2000 + from, min(length, 30))}"
      }
    }
  }

  "! {sentences.join(" ")}"
}

fn plain_years(first: Int, count: Int) -> Text {
  if count == 1 { "{first}" } else { "{first}–{first + count - 1}" }
}

test "the remark agrees with a plain reading of the rule" (calendar: Calendar) {
  set_time_limit(120s)
  gaps_in_100 = [0, 2, 20, 70][Sim.below(4)]
  held = List.filled_by(1 + Sim.below([4, 45][Sim.below(2)]), _ => pick_year(gaps_in_100))
  month = 1 + Sim.below(12)
  series = series_of_years(calendar, 2000, 1999 + held.size, date => {
    [high, low, rain] = held[date.year - 2000].map(
      is_held => if is_held and date.month == month and date.day == 1 { some(100) } else { none }
    ) else panic("there are three measures")
    Weather { date, high, low, rain }
  })

  // One measure has a percentile, and each of the others has any kind of condition, or none.
  kinds = [
    some(Condition { threshold: :year_round(900) }),
    Condition { threshold: :seasonal(900, 2) },
    Condition { threshold: :fixed(0) },
    none,
  ]
  sure = Sim.below(3)
  picked = List.filled_by(3, measure => Sim.below(if measure == sure { 2 } else { 4 }))
  first = 1997 + Sim.below(held.size + 5)
  last = first + Sim.below(held.size + 3)
  definition = Definition {
    ..ctx90(first: first, last: last),
    hot_days: kinds[picked[0]],
    warm_nights: kinds[picked[1]],
    dry_days: kinds[picked[2]],
  }

  judged = [0, 1, 2].filter(measure => picked[measure] < 2)
  expect shown_for(series, definition) == plain_remark(held, judged, first, last)
}

// A month's days all have the same rain, or none has a reading.
table Rainfall | reading: Reading? {
  unknown      | none
  dry          | 0
  wet          | 500
}

test "Dry days adds its warning to any other just when a day in season has to be below 0 mm" (
  months: [Rainfall; 3],
  includes_tie: Bool,
  season: Season?,
) {
  threshold = each(Threshold.fixed(-1), :fixed(0), :fixed(1), :seasonal(750, 0), :year_round(500))
  series = series_of_years(:thirty_day, 2001, 2001, date => Weather {
    date,
    high: 0,
    rain: months[(date.month - 1) / 4].reading,
  })

  // Hot days are tested against 0 too, which is no cause to warn.
  lenient = Definition {
    ..ctx90(first: 2001, last: 2001),
    hot_days: Condition { threshold: :fixed(0) },
    dry_days: Condition { threshold, includes_tie: true },
    season,
  }

  scan = Scan(series, Definition { ..lenient, dry_days: Condition { threshold, includes_tie } })
  limits = limits_for(series, :rain, threshold, lenient.reference, 1)
  meets_zero = series.days.any(
    day => lenient.is_in_season(day.date.month) and limits[series.calendar.place(day.date)] == 0
  )

  otherwise = remark_on(series, Scan(series, lenient), :dry_days)
  remark = remark_on(series, scan, :dry_days)
  expect remark_on(series, scan, :hot_days) is none
  expect otherwise?.text.contains("below 0 mm") != true
  if meets_zero and not includes_tie {
    expect remark is some(it)
      and it.is_warning
      and it.text.starts_with(otherwise?.text else "")
      and it.text.contains("No day can be below 0 mm. Try “at most”")
  } else {
    expect remark == otherwise
  }
}
