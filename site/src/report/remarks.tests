import ../page_helpers { rows_for }
import ../rules/definition { Condition }
import ../sources/pasted { Pasted, read_series }
import ../state/presets { Preset }

// Returns the remark on the reference years as the card shows it, with "!" before a warning.
fn shown(table: Text, definition: Definition) -> Text {
  series = read_series(Pasted { text: table }) catch error { panic("{error.reason}") }
  remark = remark_on(series, Scan(series, definition), :reference) else return ""
  mark = if remark.is_warning { "! " } else { "" }
  offer = remark.better_years.map(years => " Use {years_text(years)}") else ""
  "{mark}{remark.text}{offer}"
}

fn ctx90(first: Int = 1961, last: Int = 1990) -> Definition {
  Preset.ctx90.definition(Years { first, last })
}

fn highs(first: Int, last: Int) -> Text { rows_for(first, last, "25,NA,NA") }
fn gapped() -> Text { highs(1950, 1960) + highs(1990, 2020) }

test "a gap is counted against all the chosen years" {
  (first, last, expected) = each(
    (1961, 1990, "! Daily high: readings in only 1 of these 30 years. Use 1990–2019"),
    (1941, 1970, "! Daily high: readings in only 11 of these 30 years. Use 1990–2019"),
    (1970, 1980, "! Daily high: no readings in these years. Use 1990–2019"),
    (1931, 1940, "! The series has none of these years. Use 1990–2019"),
    (1990, 2019, ""),
  )

  expect shown(gapped(), ctx90(first: first, last: last)) == expected
}

test "one reading is enough for a year to have a measure" {
  expect shown(gapped() + "1975-07-01,25,NA,NA", ctx90())
    == "! Daily high: readings in only 2 of these 30 years. Use 1990–2019"
}

test "only a measure that's tested by a percentile is judged" {
  table = rows_for(1950, 1984, "NA,NA,0") + rows_for(1985, 2020, "25,NA,0")
  expect shown(table, ctx90())
    == "! Daily high: readings in only 6 of these 30 years. Use 1985–2014"

  by_rain = Definition {
    ..ctx90(),
    hot_days: Condition { threshold: :fixed(3000) },
    dry_days: Condition { threshold: :year_round(750) },
  }

  expect shown(table, by_rain) == ""
}

test "each measure has its own sentence, and nothing is offered if no year has them all" {
  table = highs(1961, 1975) + rows_for(1976, 1990, "NA,15,NA")
  expect shown(table, Preset.no_relief.definition(Years { first: 1961, last: 1990 }))
    == "! Daily high: readings in only 15 of these 30 years."
      + " Nightly low: readings in only 15 of these 30 years."
}

test "the earliest of the longest runs is offered" {
  expect shown(highs(1961, 1970) + highs(1981, 1990), ctx90())
    == "! Daily high: readings in only 20 of these 30 years. Use 1961–1970"
}

test "runs are compared before they're cut to 30 years" {
  expect shown(highs(1940, 1970) + highs(1972, 2003), ctx90())
    == "! Daily high: readings in only 29 of these 30 years. Use 1972–2001"
}

test "a series that's only too short says which years it has" {
  expect shown(highs(1981, 2000), ctx90())
    == "! The series has only 1981–1990 of these years. Use 1981–2000"
}

test "a link may have any reference years" {
  expect shown(gapped(), ctx90(first: Int.min_value(), last: Int.max_value()))
    == "! Daily high: readings in only 42 of these 18446744073709551616 years. Use 1990–2019"
}
