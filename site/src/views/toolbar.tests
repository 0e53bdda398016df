import test_tabs { css, open_tab }
import ../page_helpers { enter, open_short, open_worked_example, paste_table }

with test_tabs

test "Undo and Redo go through rewordings, and skip one that changed nothing" {
  tab = open_worked_example()
  expect tab.is_disabled("Undo")
  enter(tab, "A's minimum duration", "4")
  enter(tab, "A's high threshold", "30.00")
  tab.click("Swap A and B")
  expect tab.texts(css(".total strong")) == ["7", "4"]
  tab.click("Undo")
  expect tab.texts(css(".total strong")) == ["4", "7"]
  tab.click("Undo")
  expect tab.value("A's minimum duration") == "3" and tab.is_disabled("Undo")
  tab.click("Redo")
  expect tab.texts(css(".total strong")) == ["4", "7"]
}

test "Undo brings back a table that was pasted over" {
  tab = open_worked_example()
  paste_table(tab, "1980-07-01,31")
  expect tab.texts(css(".year")) == ["1980"]
  tab.click("Undo")
  tab.reload()
  expect tab.texts(css(".year")) == ["2000", "2001"]
}

test "two tabs keep each other's changes, and neither can undo the other's" {
  first = open_short()
  second = open_tab("/")
  enter(first, "A's minimum duration", "7")
  enter(second, "B's minimum duration", "8")
  for tab in [first, second] {
    expect tab.value("A's minimum duration") == "7" and tab.value("B's minimum duration") == "8"
  }

  expect first.is_disabled("Undo") and second.is_enabled("Undo")
}

test "an example replaces the series and the definitions, until it's undone" {
  set_time_limit(120s)
  tab = open_worked_example()
  tab.click("Examples")
  tab.click("Summer at New Year")
  expect tab.has_text(css(".series"), "2041–2075 · 360-day calendar")
  expect tab.value("A's high threshold") == "32"
  expect tab.value("Year starts in") == "7"
  tab.click("Undo")
  expect tab.is_visible("Your own series") and tab.texts(css(".total strong")) == ["7", "7"]
}

test "a table that's pasted in one tab is scanned in the other, which can't undo it" {
  first = open_worked_example()
  second = open_tab("/")
  enter(first, "A's minimum duration", "1")
  paste_table(second, "1980-07-01,31")
  expect first.texts(css(".year")) == ["1980"] and first.texts(css(".total strong")) == ["1", "0"]
  expect first.is_disabled("Undo")
}

test "a number that's turned down leaves Redo as it was" {
  tab = open_worked_example()
  enter(tab, "B's minimum duration", "9")
  tab.click("Undo")
  tab.type("A's minimum duration", "36")
  tab.press("6")
  tab.press("tab")
  tab.click("Redo")
  expect (tab.value("A's minimum duration"), tab.value("B's minimum duration")) == ("3", "9")
}

test "an entry that comes to nothing leaves the whole history as it was" {
  set_time_limit(120s)
  tab = open_worked_example()
  for days in ["4", "5"] { enter(tab, "B's minimum duration", days) }
  tab.click("Undo")

  // Each of these passes through numbers that fit, and then is turned down or ends as it began.
  (label, keys) = each(
    ("A's minimum duration", "999"),
    ("A's high threshold", "30"),
    ("B's low threshold", "1.234"),
    ("B's longest break", "2.5"),
  )
  tab.focus(label)
  tab.press("ctrl+a")
  for key in keys.chars { tab.press("{key}") }
  tab.press("tab")

  tab.click("Redo")
  expect tab.value("B's minimum duration") == "5" and tab.is_disabled("Redo")
  for _ in 0..2 { tab.click("Undo") }
  expect tab.value("B's minimum duration") == "3" and tab.is_disabled("Undo")
}
