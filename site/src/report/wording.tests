import ../rules/definition { Minimum, Season }
import ../rules/helpers { hot_for }
import ../rules/spells { Breaks }

expect [3000, 2950, 25, 5, 0, -50, -1205].map(it => number_text(it))
  == ["30", "29.5", "0.25", "0.05", "0", "-0.5", "-12.05"]

expect [10, 120, 220, 930, 900, 915].map(it => ordinal(it))
  == ["1st", "12th", "22nd", "93rd", "90th", "91.5th"]

test "a range of dates repeats nothing" {
  first = Date { year: 2003, month: 11, day: 28 }
  expect dates_text(first, first) == "28 Nov 2003"
  expect dates_text(first, Date { ..first, day: 30 }) == "28–30 Nov 2003"
  expect dates_text(first, Date { ..first, month: 12 }) == "28 Nov – 28 Dec 2003"
  expect dates_text(first, Date { ..first, year: 2004 }) == "28 Nov 2003 – 28 Nov 2004"
}

expect sentence(hot_for(1)) == "A heat wave is at least 1 day with high above 30 °C; no breaks."

test "a sentence has every clause" {
  definition = Definition {
    hot_days: Condition { threshold: :seasonal(900, 7) },
    warm_nights: Condition { threshold: :year_round(975), includes_tie: true },
    dry_days: Condition { threshold: :fixed(20) },
    minimum: Minimum { days: 4, is_in_a_row: true },
    breaks: Breaks { days: 2, spans_missing: true },
    season: Season { first: 11, last: 3 },
    reference: Years { first: 1961, last: 1990 },
  }

  expect sentence(definition)
    == "A hot, dry spell is at least 4 days in a row with "
      + "high above the 90th percentile for the date (15-day window), "
      + "low at least the 97.5th percentile of the whole year and rain below 0.2 mm; "
      + "breaks of up to 2 days, missing days included; from November to March; "
      + "percentiles from 1961–1990."
}

test "a sentence names each clause's own mean" {
  definition = Definition {
    ..hot_for(3),
    hot_days: Condition { threshold: :fixed(3000), includes_tie: true, averaged_over: 3 },
    warm_nights: Condition { threshold: :year_round(900), averaged_over: 2 },
  }

  expect sentence(definition)
    == "A heat wave is at least 3 days with 3-day mean high at least 30 °C and "
      + "2-day mean low above the 90th percentile of the whole year; "
      + "no breaks; percentiles from 1991–2020."
}

expect [year_label(2003, 1), year_label(2003, 2), year_label(1999, 12)]
  == ["2003", "2003–04", "1999–00"]

expect [-5, 0, 870].map(change_text) == ["−0.05", "0.00", "+8.70"]
