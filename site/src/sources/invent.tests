import ../rules/series { Years }

fn mean_high(series: Series, is_wanted: fn(Date) -> Bool) -> Int {
  highs = series.days.filter(day => is_wanted(day.date)).filter_map(day => day.high)
  highs.sum(high => Int(high)) / highs.size
}

test "a series has whole years of its calendar" {
  calendar = each(Calendar.all)
  series = invent(Recipe { calendar, first_year: 1999, years: 2 })
  expect series.years() == Years { first: 1999, last: 2000 }
  expect series.days.size == calendar.days_in_year(1999) + calendar.days_in_year(2000)
}

test "the seed decides the weather" {
  expect invent(Recipe { years: 1 }) == invent(Recipe { years: 1 })
  expect invent(Recipe { years: 1 }) != invent(Recipe { years: 1, seed: 2 })
}

test "summer is in January in the south, and in July elsewhere" {
  climate = each(Climate.all)
  series = invent(Recipe { climate, years: 3 })
  is_january_hotter =
    mean_high(series, date => date.month == 1) > mean_high(series, date => date.month == 7)
  expect is_january_hotter == (climate is :southern)
}

test "the last year is warmer by the warming" {
  steady = mean_high(invent(Recipe { years: 10, warming: 0 }), date => date.year == 2000)
  warmed = mean_high(invent(Recipe { years: 10, warming: 40 }), date => date.year == 2000)
  expect 375 <= warmed - steady <= 385
}

test "about the chosen share of days is missing, and the others are as they were" {
  whole = invent(Recipe { missing_percent: 0 })
  patchy = invent(Recipe { missing_percent: 20 })
  expect whole.days.all(day => day.high is not none)
  expect 18 <= patchy.days.count(day => day.high is none) * 100 / patchy.days.size <= 21
  for at, day in patchy.days { expect day.high is none or day == whole.days[at] }
}

test "a night is never warmer than its day" (recipe: Recipe) {
  for day in invent(Recipe { ..recipe, years: 1 }).days {
    if day.high is some(high) and day.low is some(low) { expect low < high }
  }
}
