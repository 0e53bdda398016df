import time

fn date(year: Int, month: Month, day: Day) -> Date { Date { year, month, day } }

expect Calendar.all.map(calendar => calendar.days_in_year(2000)) == [366, 365, 366, 360]
expect Calendar.all.map(calendar => calendar.days_in_year(1900)) == [365, 365, 366, 360]

test "February ends differently in each calendar" {
  expect Calendar.standard.next(date(2023, 2, 28)) == date(2023, 3, 1)
  expect Calendar.standard.next(date(2024, 2, 28)) == date(2024, 2, 29)
  expect Calendar.no_leap.next(date(2024, 2, 28)) == date(2024, 3, 1)
  expect Calendar.all_leap.next(date(2023, 2, 28)) == date(2023, 2, 29)
  expect Calendar.thirty_day.next(date(2023, 2, 29)) == date(2023, 2, 30)
}

test "a year of thirty-day months ends on 30 December" {
  expect Calendar.thirty_day.next(date(2023, 12, 30)) == date(2024, 1, 1)
  expect not Calendar.thirty_day.has(date(2023, 12, 31))
}

test "the standard calendar agrees with Stet's own dates" {
  var ours = date(1896, 1, 1), theirs = time.Date.of(1896, 1, 1) else panic("that's a date")
  while ours.year < 2005 {
    expect ours.iso() == "{theirs}"
    ours = Calendar.standard.next(ours)
    theirs = theirs.plus_days(1) else panic("that's a date")
  }
}

test "the days of a year are numbered in order" {
  calendar = each(Calendar.all)
  year = each(2023, 2024)
  var today = date(year, 1, 1)
  for number in 0..calendar.days_in_year(year) {
    expect calendar.day_of_year(today) == number
    today = calendar.next(today)
  }

  expect today == date(year + 1, 1, 1)
}

test "a date keeps its place in the seasons in a leap year" {
  expect Calendar.standard.place(date(2024, 2, 29)) == 58
  expect Calendar.standard.place(date(2024, 2, 28)) == 58
  expect Calendar.standard.place(date(2024, 3, 1)) == 59
  expect Calendar.standard.place(date(2023, 3, 1)) == 59
  expect Calendar.standard.place(date(2024, 12, 31)) == 364
  expect Calendar.all_leap.place(date(2023, 3, 1)) == 60
  expect Calendar.thirty_day.place(date(2023, 12, 30)) == 359
}

expect date(850, 2, 30).iso() == "0850-02-30"
