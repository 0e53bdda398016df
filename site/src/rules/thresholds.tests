import ./helpers { series_of_years }

expect percentile_of([], 900) is none
expect percentile_of([7], 1) == 7
expect percentile_of([50, 10, 40, 20, 30], 400) == 20
expect percentile_of([50, 10, 40, 20, 30], 401) == 30
expect percentile_of([50, 10, 40, 20, 30], 999) == 50

// Each reading spells its date, so 3 February of year 2 reads 20203.
fn dated(calendar: Calendar) -> Series {
  series_of_years(calendar, 1, 5, date => Weather {
    date,
    high: date.year * 10_000 + date.month * 100 + date.day,
  })
}

test "a window at either end of the year stays inside the reference years" {
  reference = Years { first: 2, last: 3 }
  highest = limits_for(dated(:no_leap), :high, :seasonal(999, 2), reference, 1)
  lowest = limits_for(dated(:no_leap), :high, :seasonal(1, 2), reference, 1)
  expect highest[0] == 31231 and highest[364] == 31231
  expect lowest[0] == 20101 and lowest[364] == 20101
}

test "a window reaches just so many days, in the series' own calendar" {
  reference = Years { first: 2, last: 2 }
  expect limits_for(dated(:no_leap), :high, :seasonal(999, 2), reference, 1)[57] == 20301
  expect limits_for(dated(:thirty_day), :high, :seasonal(999, 2), reference, 1)[57] == 20230
  expect limits_for(dated(:thirty_day), :high, :seasonal(1, 2), reference, 1)[57] == 20226
}

test "a leap day is pooled with 28 February" {
  limits = limits_for(dated(:standard), :high, :seasonal(999, 0), Years { first: 4, last: 4 }, 1)
  expect limits[58] == 40229 and limits[59] == 40301
}

test "a year-round percentile is the same on every day" {
  limits = limits_for(dated(:thirty_day), :high, :year_round(250), Years { first: 2, last: 3 }, 1)
  expect limits.all(limit => limit == 20630)
}

test "there's no percentile where the reference years have no readings" {
  threshold = each(Threshold.seasonal(900, 7), Threshold.year_round(900))
  expect limits_for(dated(:standard), :high, threshold, Years { first: 6, last: 9 }, 1)
    .all(it => it is none)
  expect limits_for(dated(:standard), :rain, threshold, Years { first: 1, last: 5 }, 1)
    .all(it => it is none)
}

test "a percentile's means don't reach back before the reference years" {
  threshold = each(Threshold.seasonal(1, 0), Threshold.year_round(1))
  limits = limits_for(dated(:thirty_day), :high, threshold, Years { first: 2, last: 3 }, 3)

  // With 29 and 30 December of year 1, the first day's mean would be 14187.
  expect limits[0] == 20101
}

test "a percentile's means run over each New Year inside the reference years" {
  limits = limits_for(dated(:thirty_day), :high, :seasonal(999, 0), Years { first: 2, last: 3 }, 3)
  expect limits[..3] == [24187, 27144, 30102]
}
