import test_tabs { BrowserTab, css }
import ../fixtures/years { open_gappy_years, open_late_lows, open_three_spells }
import ../page_helpers { add_season, download_events, download_years, enter, open_saved }
import ../state/examples { Example }

with test_tabs

const percent = "A complete year's percent"

fn row(tab: BrowserTab, number: Int) -> Text {
  tab.texts(css(".yearly tbody tr:nth-child({number}) > *")).join("|")
}

fn lines_for(tab: BrowserTab, letter: Str) -> List<Text> {
  download_years(tab).filter(line => line.starts_with("{letter},"))
}

test "the download has every year in order, A before B, however the table is sorted" {
  tab = open_three_spells()
  expect row(tab, 1) == "2001|A|365|365|Yes|0|0||"
  expect row(tab, 4) == "2002|B|365|365|Yes|2|7|4|36"
  tab.click("Longest")
  expect not row(tab, 1).starts_with("2001")
  expect download_years(tab) == [
    "definition,year,first_month,days_in_season,days_with_data,complete,events,event_days,longest_days,peak_high_c",
    "A,2001,1,365,365,true,0,0,,",
    "B,2001,1,365,365,true,0,0,,",
    "A,2002,1,365,365,true,2,7,4,36.00",
    "B,2002,1,365,365,true,2,7,4,36.00",
    "A,2003,1,365,365,true,1,5,5,31.00",
    "B,2003,1,365,365,true,1,5,5,31.00",
  ]
}

test "a year from July has the days of its season, even those outside the series" {
  tab = open_three_spells()
  tab.type("Year starts in", "July")
  expect row(tab, 1) == "2000–01|A|365|181|No|0|0||"
  expect lines_for(tab, "A") == [
    "A,2000,7,365,181,false,0,0,,", "A,2001,7,365,365,true,1,3,3,35.00",
    "A,2002,7,365,365,true,2,9,5,36.00", "A,2003,7,366,184,false,0,0,,",
  ]
  for letter in ["A", "B"] { add_season(tab, letter, "November", "March") }
  expect lines_for(tab, "A") == [
    "A,2000,7,151,90,false,0,0,,", "A,2001,7,151,151,true,1,3,3,35.00",
    "A,2002,7,151,151,true,1,4,4,36.00", "A,2003,7,152,61,false,0,0,,",
  ]
}

test "just 90 percent is complete, and a year without data is blank" {
  tab = open_gappy_years()
  expect lines_for(tab, "A")
    == ["A,2041,1,360,324,true,0,0,,", "A,2042,1,360,0,false,,,,", "A,2043,1,360,323,false,0,0,,"]
  expect [1, 3, 5].map(number => row(tab, number))
    == ["2041|A|360|324|Yes|0|0||", "2042|A|360|0|No data||||", "2043|A|360|323|No|0|0||"]
  enter(tab, percent, "89")
  expect row(tab, 5) == "2043|A|360|323|Yes|0|0||"
}

test "the percent is a whole number from 1 to 100" {
  tab = open_gappy_years()
  tab.focus(percent)
  tab.press("ctrl+a")
  for key in each("0", "101", "89.5").chars { tab.press("{key}") }
  tab.press("tab")
  expect tab.is_visible("A complete year's percent has to be a whole number, from 1 to 100.")
  expect tab.value(percent) == "90" and tab.is_disabled("Undo")
}

test "each definition has data only where it has every reading that it needs" {
  tab = open_late_lows()
  expect lines_for(tab, "B")
    == ["B,2001,1,365,0,false,,,,", "B,2002,1,365,0,false,,,,", "B,2003,1,365,365,true,0,0,,"]
  expect lines_for(tab, "A")[1] == "A,2002,1,365,365,true,2,7,4,36.00"
}

fn column_sum(lines: [Text], at: Int) -> Text {
  lines
    .sum(line => line.split(',').list()[at].to_int() else panic("each year has data"))
    .with_commas()
}

test "neither setting changes an event, and the years add up to the totals" {
  set_time_limit(240s)
  tab = open_saved(Example.moving_normal.setup(), "", calendar: :thirty_day)
  events = download_events(tab)
  enter(tab, percent, each("1", "100"))
  for month in 1..=12 {
    tab.type("Year starts in", "{month}")
    expect download_events(tab) == events
    for at, letter in ["A", "B"] {
      lines = lines_for(tab, letter)
      expect lines[1].contains(",{month},36")
      expect tab.texts(css(".total strong"))[at] == column_sum(lines, 6)
      expect tab.texts(css(".total small"))[at].starts_with("{column_sum(lines, 7)} days in all")
    }
  }
}

test "every column shows on a laptop" {
  tab = open_three_spells()
  tab.resize(1280, 800)
  tab.type("Year starts in", "July")
  panel = tab.bounding_box(css(".yearly"))
  last = tab.bounding_box(css(".yearly thead th:last-child"))
  expect last.x + last.width <= panel.x + panel.width
}
