import test_tabs { css, open_tab }
import ./page_helpers { download_years, enter, open_short, open_worked_example, paste_table }

with test_tabs

test "the first visit draws a row for each year, and the rows add up to the totals" {
  set_time_limit(120s)
  tab = open_tab("/")
  years = tab.texts(css(".year"))
  expect years.size == 35 and years[0] == "1991" and years[34] == "2025"
  sums = ["a", "b"].map(
    side => tab.texts(css(".count.side-{side} b"))
      .sum(count => count.to_int() else panic("that's a count"))
  )
  expect tab.texts(css(".total strong")) == sums.map(sum => "{sum}")
}

const nine_days = """
  date,tmax
  2003-08-01,25
  2003-08-02,31
  2003-08-03,33
  2003-08-04,32
  2003-08-05,28
  2003-08-06,34
  2003-08-07,35
  2003-08-08,31
  2003-08-09,26
  """

test "the example in README.md runs as it's shown" {
  set_time_limit(120s)
  tab = open_tab("/")
  paste_table(tab, nine_days)
  for letter in ["A", "B"] {
    tab.click("Presets for {letter}")
    tab.click("Three days at 30 °C")
  }

  tab.click("Add Breaks to B")
  rows = [1, 2, 3].map(row => tab.texts(css(".events tbody tr:nth-child({row}) > *")).join(" | "))
  expect tab.texts(css(".total strong")) == ["2", "1"]
  expect rows == [
    "2003-08-02 | 2003-08-04 | A | 3 | 3 | 33 | – | Merged by B",
    "2003-08-02 | 2003-08-08 | B | 7+ | 6 | 35 | – | Split by A",
    "2003-08-06 | 2003-08-08 | A | 3 | 3 | 35 | – | Merged by B",
  ]
  expect tab.texts(css(".trials .words small")) == ["It merges 2."]
  expect download_years(tab)[1..]
    == ["A,2003,1,365,9,false,2,6,3,35.00", "B,2003,1,365,9,false,1,7,7,35.00"]
  expect tab.texts(css(".count")) == ["2 *", "1 *"]

  enter(tab, "A complete year's percent", "2")
  expect tab.texts(css(".count")) == ["2", "1"]
  expect tab.texts(css(".summary.side-a p")) == ["Mean: 2.00 events and 6.00 event days a year"]
  enter(tab, "A complete year's percent", "3")
  expect tab.texts(css(".count")) == ["2 *", "1 *"] and tab.count(css(".summary")) == 0
}

test "the page fits a phone, with the close-up open" {
  set_time_limit(120s)
  tab = open_short()
  tab.resize(360, 740)
  tab.click("Remove Season from A")
  tab.click("Walk through the events")
  expect not tab.overflows_horizontally(css("html"))
}

test "no run of random steps makes the page panic" {
  set_time_limit(240s)
  tab = open_worked_example()
  tab.run_random_steps(120)
}
