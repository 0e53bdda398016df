import test_tabs { css, open_tab }
import ../page_helpers { open_worked_example }

with test_tabs

const longest_numbers: List<(Text, Text)> = [
  ("A's high threshold", "-99.99"),
  ("A's rain threshold", "2999.99"),
  ("A's low percentile", "99.9"),
  ("A's minimum duration", "365"),
  ("A's longest break", "30"),
  ("A's first reference year", "9998"),
  ("A's last reference year", "9999"),
  ("A complete year's percent", "100"),
]

test "every number field shows its longest number whole, with the focus and without" {
  set_time_limit(120s)
  tab = if each(true, false) { open_tab("/") } else { open_worked_example() }
  tab.resize(each(1400, 420), 900)
  for clause in ["Warm nights", "Dry days", "Breaks"] { tab.click("Add {clause} to A") }
  tab.type("A's low kind of threshold", "percentile of the year")

  // A field that's added to the page has to be listed above. The others are B's.
  fields = "input[type=number]"
  expect tab.count(css(fields)) - tab.count(css(".side-b {fields}")) == longest_numbers.size
  for (label, number) in longest_numbers {
    tab.type(label, number)
    expect tab.is_focused(label) and not tab.overflows_horizontally(label)
    tab.press("tab")
    expect tab.value(label) == number and not tab.overflows_horizontally(css(fields))
  }
}
