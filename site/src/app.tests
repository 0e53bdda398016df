import test_tabs { css, open_tab }

test "the first visit draws a row for each year" with test_tabs {
  tab = open_tab("/")
  years = tab.texts(css(".year"))
  expect years.size == 35 and years[0] == "1991" and years[34] == "2025"
}
