import test_tabs { css, open_tab }
import ./page_helpers { open_short, open_worked_example }

with test_tabs

test "the first visit draws a row for each year, and the rows add up to the totals" {
  set_time_limit(120s)
  tab = open_tab("/")
  years = tab.texts(css(".year"))
  expect years.size == 35 and years[0] == "1991" and years[34] == "2025"
  sums = ["a", "b"].map(
    side => tab.texts(css(".count.side-{side} b"))
      .sum(count => count.to_int() else panic("that's a count"))
  )
  expect tab.texts(css(".total strong")) == sums.map(sum => "{sum}")
}

test "the page fits a phone, with the close-up open" {
  set_time_limit(120s)
  tab = open_short()
  tab.resize(360, 740)
  tab.click("Remove Season from A")
  tab.click("Walk through the events")
  expect not tab.overflows_horizontally(css("html"))
}

test "no run of random steps makes the page panic" {
  set_time_limit(240s)
  tab = open_worked_example()
  tab.run_random_steps(120)
}
