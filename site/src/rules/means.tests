import ./calendar { Date }

fn means_of(highs: [Reading?], over: MeanDays) -> List<Reading?> {
  days = highs.map(high => Weather { date: Date { year: 2001, month: 7, day: 1 }, high, low: 0 })
  List.filled_by(days.size, at => mean_at(days, at, :high, over))
}

test "a mean ends with its own day, and the first day is its own mean" {
  highs: List<Reading?> = [2000, 3600, 3600, 2700, 2000]
  expect means_of(highs, 1) == highs
  expect means_of(highs, 3) == [2000, 2800, 3067, 3300, 2767]
  expect means_of(highs, 7) == [2000, 2800, 3067, 2975, 2780]
}

test "a mean skips a missing day without reaching further back, and that day has none" {
  expect means_of([9000, 3000, none, 4000, none, none, 1000], 3)
    == [some(9000), 6000, none, 3500, none, none, 1000]
}

test "a half is rounded away from zero" {
  expect means_of([3000, 2999, 2999], 3) == [3000, 3000, 2999]
  expect means_of([-3000, -2999, -2999], 3) == [-3000, -3000, -2999]
  expect means_of([0, 1, -2], 2) == [0, 1, -1]
}

test "the most extreme readings have a mean" {
  extreme: Reading = each(-1_000_000, 1_000_000)
  expect means_of(List.filled(8, some(extreme)), 7).all(mean => mean == extreme)
}
