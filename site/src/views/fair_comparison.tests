import test_tabs { BrowserTab, css }
import ../fixtures/setups { twin_setup }
import ../fixtures/years { open_gappy_years, open_late_lows, open_three_spells }
import ../page_helpers { add_season, enter, open_saved }
import ../sources/table_helpers { table_of }

with test_tabs

fn status(tab: BrowserTab) -> Text { tab.texts(css(".fair > p"))[0] }
fn lines(tab: BrowserTab, side: Str) -> List<Text> { tab.texts(css(".summary.side-{side} p")) }

test "the means follow the year's first month, and the season" {
  tab = open_three_spells()
  expect status(tab) == "3 years are complete for both definitions. A trend takes ten."
  expect lines(tab, "a") == ["Mean: 1.00 events and 4.00 event days a year"]
  tab.type("Year starts in", "July")
  expect status(tab) == "2 years are complete for both definitions. A trend takes ten."
  expect lines(tab, "a") == ["Mean: 1.50 events and 6.00 event days a year"]
  for letter in ["A", "B"] { add_season(tab, letter, "November", "March") }
  expect lines(tab, "a") == ["Mean: 1.00 events and 3.50 event days a year"]
  expect lines(tab, "b") == lines(tab, "a")
}

test "the percent decides how many years are compared, and with none there are no means" {
  tab = open_gappy_years()
  for (percent, count) in [
    ("90", "1 year is"), ("89", "2 years are"), ("1", "2 years are"), ("91", "No year is"),
  ] {
    enter(tab, "A complete year's percent", percent)
    expect status(tab) == "{count} complete for both definitions. A trend takes ten."
    expect tab.count(css(".summary")) == if percent == "91" { 0 } else { 2 }
  }
}

test "a year that only one definition has data for is left out for both" {
  tab = open_late_lows()
  expect status(tab) == "1 year is complete for both definitions. A trend takes ten."
  expect lines(tab, "a") == ["Mean: 1.00 events and 5.00 event days a year"]
  expect lines(tab, "b") == ["Mean: 0.00 events and 0.00 event days a year"]
}

// Each of 2001–2012 that isn't left out has one hot spell, from 1 July.
fn open_julys(left_out: [Int], length_in: fn(Int) -> Int) -> BrowserTab {
  rows = table_of(:standard, 2001, 2012, date => {
    if left_out.has(date.year) { return none }
    if date.month == 7 and date.day <= length_in(date.year) { "35" } else { "20" }
  })

  open_saved(twin_setup(), "date,tmax\n{rows}")
}

test "ten complete years give a trend, which a gap between them doesn't steepen" {
  tab = open_julys([2005, 2006], year => year - 1998)
  expect status(tab) == "10 years are complete for both definitions."
  expect lines(tab, "a") == [
    "Mean: 1.00 events and 8.70 event days a year",
    "Trend: 0.00 events and +10.00 event days per decade",
  ]
}

test "nine complete years give means, but no trend" {
  tab = open_julys([2005, 2006, 2007], year => year - 1998)
  expect status(tab) == "9 years are complete for both definitions. A trend takes ten."
  expect lines(tab, "a") == ["Mean: 1.00 events and 8.67 event days a year"]
}

test "a trend can fall" {
  tab = open_julys([], year => 2015 - year)
  expect lines(tab, "b")[1] == "Trend: 0.00 events and −10.00 event days per decade"
}
