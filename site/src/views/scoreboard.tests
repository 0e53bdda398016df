import test_tabs { css }
import ../page_helpers { enter, open_worked_example, style_of }

with test_tabs

test "the totals and the outcomes are those that were worked out by hand" {
  tab = open_worked_example()
  expect tab.texts(css(".total strong")) == ["7", "7"]
  expect tab.texts(css(".total small"))
    == ["31 days in all, 8 in the longest", "29 days in all, 8 in the longest"]
  expect tab.texts(css(".outcomes button")) == [
    "2 Same in B", "1 Redated by B", "1 Split by B", "2 Merged by B", "1 Missed by B",
    "1 Missed by A",
  ]
}

test "swapping the sides turns merges into splits" {
  tab = open_worked_example()
  enter(tab, "B's longest break", "2")
  expect tab.texts(css(".total strong")) == ["7", "4"]
  expect tab.texts(css(".outcomes b")) == ["0", "1", "0", "5", "1", "1"]
  expect style_of(tab, ".shares .fate-merged") == "flex-grow:5"
  tab.click("Swap A and B")
  expect tab.texts(css(".total strong")) == ["4", "7"]
  expect tab.texts(css(".outcomes b")) == ["0", "1", "2", "0", "1", "1"]
}

test "a definition that finds nothing says why" {
  tab = open_worked_example()
  enter(tab, "A's minimum duration", "9")
  enter(tab, "B's high threshold", "40")
  expect tab.texts(css(".total small"))
    == ["No spell lasts long enough", "No day meets every clause"]
}

test "an outcome picks out its events and their counterparts, for as long as it has any" {
  tab = open_worked_example()
  tab.click("1 Split by B")
  expect tab.count(css(".side-a .event:not(.dimmed)")) == 1
  expect tab.count(css(".side-b .event:not(.dimmed)")) == 2
  tab.click("1 Split by B")
  expect tab.count(css(".dimmed")) == 0
  tab.click("1 Split by B")
  tab.click("Remove Warm nights from B")
  expect tab.count(css(".dimmed")) == 0 and tab.is_disabled("0 Split by B")
}
