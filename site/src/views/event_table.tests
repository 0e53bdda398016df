import test_tabs { BrowserTab, css, wait }
import ../fixtures/worked_example { worked_setup }
import ../fixtures/years { open_late_lows }
import ../page_helpers { download_events, open_saved, open_worked_example }
import ../rules/definition { Condition, Definition }
import ../rules/helpers { hot_for }
import ../rules/spells { Breaks }
import ../state/setup { Setup }

with test_tabs

fn row(tab: BrowserTab, number: Int) -> Text {
  tab.texts(css(".events tbody tr:nth-child({number}) > *")).join(" | ")
}

test "the table gives each event's figures, and opens it" {
  tab = open_worked_example()
  expect row(tab, 3) == "2000-12-07 | 2000-12-14 | A | 8 | 8 | 35 | – | Split by B"
  expect row(tab, 7) == "2000-12-22 | 2000-12-24 | B | 3 | 3 | 29 | – | Missed by A"
  tab.click("Open A's event of 2000-12-17")
  expect tab.texts(css(".close-up h2")) == ["17–19 Dec 2000"]
}

test "the download has every page of the table, in its order" {
  tab = open_worked_example()
  lines = download_events(tab)
  expect lines.size == 15
  expect lines[0]
    == "definition,first_day,last_day,days,days_that_count,peak_high_c,total_rain_mm,outcome,may_be_longer"
  expect lines[11] == "B,2001-01-06,2001-01-13,8,7,35.00,,Split by A,false"
}

test "an event with a missing day has no total of rain" {
  lenient = Definition { ..hot_for(2), breaks: Breaks { days: 1, spans_missing: true } }
  table = "2001-07-01,31,20,0.25\n2001-07-02,32.5,20,1\n2001-07-04,33,20,0"
  tab = open_saved(
    Setup { ..worked_setup(), a: hot_for(2), b: lenient },
    table,
    calendar: :thirty_day,
  )
  expect row(tab, 1) == "2001-07-01 | 2001-07-02 | A | 2+ | 2 | 32.5 | 1.25 | Redated by B"
  expect row(tab, 2) == "2001-07-01 | 2001-07-04 | B | 4+ | 3 | 33 | – | Redated by A"
}

test "the download has only the events that a search finds" {
  tab = open_worked_example()
  tab.type("Search", "missed")
  wait(1s)
  expect download_events(tab)[1..].map(line => "{line.first_bytes(12)}")
    == ["A,2000-12-17", "B,2000-12-22"]
}

test "no kind of missing day is counted as dry, or as no rain" {
  dry = Definition { ..hot_for(2), hot_days: none, dry_days: Condition { threshold: :fixed(100) } }
  lenient = Definition { ..dry, breaks: Breaks { days: 1, spans_missing: true } }
  gap = each("2001-07-03,\n", "2001-07-03\n", "2001-07-03,NA\n", "2001-07-03,-999\n", "")
  tab = open_saved(
    Setup { ..worked_setup(), a: dry, b: lenient },
    "date,rain\n2001-07-01,0\n2001-07-02,0.2\n{gap}2001-07-04,0\n2001-07-05,5",
    calendar: :thirty_day,
  )
  expect tab.texts(css(".total .noun")) == ["dry spell", "dry spell"]
  expect download_events(tab)[1..] == [
    "A,2001-07-01,2001-07-02,2,2,,0.20,Redated by B,true",
    "B,2001-07-01,2001-07-04,4,3,,,Redated by A,true",
  ]
}

test "the table and its download tell no data from a miss" {
  tab = open_late_lows()
  expect row(tab, 1) == "2002-01-10 | 2002-01-12 | A | 3 | 3 | 35 | – | No data for B"
  expect download_events(tab)[1..] == [
    "A,2002-01-10,2002-01-12,3,3,35.00,,No data for B,false",
    "A,2002-12-30,2003-01-02,4,4,36.00,,Missed by B,false",
    "A,2003-06-29,2003-07-03,5,5,31.00,,Missed by B,false",
  ]
}
