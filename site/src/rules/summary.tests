import sim { Sim }
import ./yearly { Figures }

expect [hundredths(1, 8), hundredths(-1, 8), hundredths(201, 200), hundredths(-1, 201)]
  == [13, -13, 101, 0]

fn figures(events: Int, days: Int, is_complete: Bool = true) -> Figures {
  tally = Tally { events, days, longest: none, peak_high: none }
  Figures { days_in_season: 365, days_with_data: 365, is_complete, tally }
}

test "a year that's incomplete for one definition is left out for both" {
  years = [
    Year { number: 2001, a: figures(1, 3), b: figures(2, 8) },
    Year { number: 2002, a: figures(9, 90), b: figures(9, 90, is_complete: false) },
    Year { number: 2003, a: figures(9, 90, is_complete: false), b: figures(9, 90) },
    Year { number: 2004, a: figures(2, 4), b: figures(0, 0) },
  ]
  expect summarize(years, :a) == Summary { means: Rates { events: 150, days: 350 }, trends: none }
  expect summarize(years, :b) == Summary { means: Rates { events: 100, days: 400 }, trends: none }
  expect summarize(years[1..3], :a) == Summary { means: none, trends: none }
}

// The least-squares slope is also the mean of every pair's slope, weighted by its run squared.
fn plain_trend(points: [(Int, Int)]) -> Int {
  var rises = 0, runs = 0
  for (year, value) in points {
    for (other_year, other_value) in points {
      rises += (year - other_year) * (value - other_value)
      runs += (year - other_year).pow(2)
    }
  }

  rises.mul_div(1000, runs, :half_up) else panic("the years differ")
}

test "a trend goes by the years' numbers, however many are left out between them" (side: Side) {
  first = [-1, 1961, 9699][Sim.below(3)]
  var years = List<Year>(), events = List<(Int, Int)>(), days = List<(Int, Int)>()
  for number in first..first + 10 + Sim.below(292) {
    (count, length) = (Sim.below(20), Sim.below(400))
    is_complete = number < first + 10 or Sim.below(3) > 0
    (own, rival) = (figures(count, length), figures(1, 1, is_complete: is_complete))
    years.push(
      if side is :a { Year { number, a: own, b: rival } } else { Year { number, a: rival, b: own } }
    )
    if is_complete {
      events.push((number, count))
      days.push((number, length))
    }
  }

  expect summarize(years, side).trends
    == Rates { events: plain_trend(events), days: plain_trend(days) }
}
