import ../fixtures/worked_example { worked_setup, worked_table }
import ../rules/calendar { Date }
import ../rules/definition { Condition, Definition, Minimum, Season }
import ../rules/helpers { hot_for, series_from_picture }
import ../rules/means { MeanDays }
import ../rules/series { Years }
import ../rules/spells { Breaks }
import ../rules/thresholds { Threshold }
import ../sources/pasted { Pasted, read_series }

fn stories(series: Series, a: Definition, b: Definition) -> List<Text> {
  comparison = Comparison(Scan(series, a), Scan(series, b))
  comparison.events.filter(event => event.side is :a).map(event => story(series, comparison, event))
}

fn stories_in(picture: Str, a: Definition, b: Definition) -> List<Text> {
  stories(series_from_picture(:standard, Date { year: 2003, month: 7, day: 28 }, picture), a, b)
}

test "each fate has its story" {
  series = read_series(Pasted { text: worked_table(), calendar: :thirty_day })
  expect stories(series, worked_setup().a, worked_setup().b) == [
    "B finds an event with the same first and last day.",
    "B splits it into 2 events. B counts 6 of its 8 days (2 too cool at night).",
    "B misses it. B counts 0 of its 3 days (3 too cool at night).",
    "B finds an event with the same first and last day.",
    "B merges it with 1 other, into one event of 6–13 Jan 2001. B tolerates the 1 day in between.",
    "B merges it with 1 other, into one event of 6–13 Jan 2001. B tolerates the 1 day in between.",
    "B dates it 24–26 Jan 2001. B counts 3 of its 4 days (1 too cool at night).",
  ]
}

test "a miss says how near the rival came" {
  lenient = Definition { ..hot_for(3), breaks: Breaks { days: 1, spans_missing: true } }
  in_a_row = Definition { ..lenient, minimum: Minimum { days: 4, is_in_a_row: true } }
  expect stories_in("###", hot_for(3), hot_for(5)) == [
    "B misses it. Each of its days counts for B. B needs at least 5 days, and its best spell here has 3.",
  ]
  expect stories_in("##?#.#", lenient, in_a_row) == [
    "B misses it. B counts 4 of its 6 days (1 without data, 1 too cool by day). "
      + "B needs at least 4 days in a row, and its best spell here has 2.",
  ]
}

test "a season and a counted day are given as reasons" {
  august = Definition { ..hot_for(3), season: Season { first: 8, last: 8 } }
  lenient = Definition { ..hot_for(3), breaks: Breaks { days: 1 } }
  expect stories_in("###", hot_for(3), august)
    == ["B misses it. B counts 0 of its 3 days (3 out of season)."]
  expect stories_in("###.#.###", hot_for(3), lenient)[0]
    .ends_with("Of the 3 days in between, B counts 1 and tolerates the rest.")
}

test "a day that fails twice is counted once" {
  lenient = Definition { ..hot_for(2), breaks: Breaks { days: 1 } }
  expect stories_in("##.##", lenient, hot_for(2).adding(:warm_nights))
    == ["B splits it into 2 events. B counts 4 of its 5 days (1 too cool by day and night)."]
}

test "“by day and night” is said only of a day that fails on just those two readings" {
  series =
    read_series(Pasted { text: "2003-08-01,25,15,5\n2003-08-02,25,15,5\n2003-08-03,25,15,5" })
  mild = Definition {
    ..hot_for(3),
    hot_days: Condition { threshold: :fixed(2000), includes_tie: true },
  }

  (high_over, low_over, dry_days, reason) = each<(MeanDays, MeanDays, Condition?, Text)>(
    (1, 1, none, "too cool by day and night"),
    (1, 1, Condition { threshold: :fixed(100) }, "too cool by day, too cool at night and too wet"),
    (1, 2, none, "too cool by day and too cool by the 2-day mean low"),
    (3, 1, none, "too cool by the 3-day mean high and too cool at night"),
  )

  rival = Definition {
    ..hot_for(3),
    hot_days: Condition { threshold: :fixed(3000), includes_tie: true, averaged_over: high_over },
    warm_nights: Condition { threshold: :fixed(2000), includes_tie: true, averaged_over: low_over },
    dry_days,
  }

  expect stories(series, mild, rival) == ["B misses it. B counts 0 of its 3 days (3 {reason})."]
}

test "a day that falls short by a mean says which" {
  by_day = Condition { threshold: :fixed(3100), averaged_over: 3 }
  at_night = Condition { threshold: :fixed(2000), averaged_over: 2 }
  (hot_days, warm_nights, reasons) = each<(Condition?, Condition?, Text)>(
    (by_day, none, "1 of its 3 days (2 too cool by the 3-day mean high)"),
    (none, at_night, "2 of its 3 days (1 too cool by the 2-day mean low)"),
    (
      by_day,
      at_night,
      "1 of its 3 days (1 too cool by the 3-day mean high and too cool by the 2-day mean low, 1 too cool by the 3-day mean high)",
    ),
  )

  rival = Definition { ..hot_for(1), hot_days, warm_nights }
  expect stories_in("..###", hot_for(3), rival)[0].ends_with("B counts {reasons}.")
}

test "a day that fails on rain is too wet if it had any, and otherwise not below 0 mm" {
  rain = each("0", "0.004", "0.01", "5")
  series = read_series(Pasted { text: "2003-08-01,{each(20, 35)},{each(10, 22)},{rain}" })
  threshold = each(Threshold.fixed(-1), :fixed(0), :fixed(100), :seasonal(750, 7), :year_round(10))
  scan = Scan(series, Definition {
    ..hot_for(1).adding(:warm_nights),
    dry_days: Condition { threshold, includes_tie: each(false, true) },
    reference: Years { first: 2003, last: 2003 },
  })

  told = days_counted_text(series, scan, "B", Span { first: 0, last: 0 })
  (has_failed, had_rain) = (scan.falls_short_on(series, 0, :rain), rain is "0.01" | "5")
  expect told.contains("too wet") == (has_failed and had_rain)
  expect told.contains("not below 0 mm") == (has_failed and not had_rain)
}
