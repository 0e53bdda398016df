import test_tabs { css }
import ../fixtures/worked_example { worked_setup }
import ../fixtures/years { open_late_lows }
import ../page_helpers { enter, open_saved, open_worked_example, style_of }
import ../rules/definition { Condition, Definition }
import ../rules/helpers { hot_for }
import ../state/setup { Setup }

with test_tabs

test "the totals and the outcomes are those that were worked out by hand" {
  tab = open_worked_example()
  expect tab.texts(css(".total strong")) == ["7", "7"]
  expect tab.texts(css(".total small"))
    == ["31 days in all, 8 in the longest", "29 days in all, 8 in the longest"]
  expect tab.texts(css(".outcomes button")) == [
    "2 Same in B", "1 Redated by B", "1 Split by B", "2 Merged by B", "1 Missed by B",
    "1 Missed by A",
  ]
}

test "swapping the sides turns merges into splits" {
  tab = open_worked_example()
  enter(tab, "B's longest break", "2")
  expect tab.texts(css(".total strong")) == ["7", "4"]
  expect tab.texts(css(".outcomes b")) == ["0", "1", "0", "5", "1", "1"]
  expect style_of(tab, ".shares .fate-merged") == "flex-grow:5"
  tab.click("Swap A and B")
  expect tab.texts(css(".total strong")) == ["4", "7"]
  expect tab.texts(css(".outcomes b")) == ["0", "1", "2", "0", "1", "1"]
}

test "a definition that finds nothing says why" {
  tab = open_worked_example()
  enter(tab, "A's minimum duration", "9")
  enter(tab, "B's high threshold", "40")
  expect tab.texts(css(".total small"))
    == ["No spell lasts long enough", "No day meets every clause"]
}

test "an outcome picks out its events and their counterparts, for as long as it has any" {
  tab = open_worked_example()
  tab.click("1 Split by B")
  expect tab.count(css(".side-a .event:not(.dimmed)")) == 1
  expect tab.count(css(".side-b .event:not(.dimmed)")) == 2
  tab.click("1 Split by B")
  expect tab.count(css(".dimmed")) == 0
  tab.click("1 Split by B")
  tab.click("Remove Warm nights from B")
  expect tab.count(css(".dimmed")) == 0 and tab.is_disabled("0 Split by B")
}

test "an event that's both split and merged is counted once, as that" {
  // A finds 1–3 and 5–7 July by day, and B finds 1 and 3–5 July by night.
  by_night = Definition {
    ..hot_for(1),
    hot_days: none,
    warm_nights: Condition { threshold: :fixed(2000) },
  }

  days = ["35,22", "35,15", "35,22", "25,22", "35,22", "35,15", "35,15"]
  tab = open_saved(
    Setup { ..worked_setup(), b: by_night },
    List.filled_by(days.size, at => "2001-07-0{at + 1},{days[at]}").join("\n"),
    calendar: :thirty_day,
  )
  expect tab.texts(css(".outcomes button")) == [
    "0 Same in B", "0 Redated by B", "0 Split by B", "1 Merged by B", "1 Split and merged by B",
    "0 Missed by B", "0 Missed by A",
  ]
  tab.click("Walk through the events")
  expect tab.texts(css(".story")) == [
    "B splits it among 2 events, which take in others too. B counts 2 of its 3 days (1 too cool at night).",
  ]
  tab.click("Next event")
  expect tab.texts(css(".story"))
    == ["B merges it with 1 other, into one event of 3–5 Jul 2001. B counts the 1 day in between."]
}

test "a counterpart that crosses New Year is picked out in both years" {
  // A finds 28–30 December, and B carries on to 2 January.
  days = ["2000-12-28,35", "2000-12-29,35", "2000-12-30,35", "2001-01-01,29", "2001-01-02,29"]
  tab = open_saved(worked_setup(), days.map(day => "{day},22").join("\n"), calendar: :thirty_day)
  tab.click("1 Redated by B")
  expect tab.count(css(".side-b .event:not(.dimmed)")) == 2
}

test "an event isn't missed by a rival that has no data for it, unless it's out of its season" {
  tab = open_late_lows()
  expect tab.texts(css(".outcomes button"))[4..]
    == ["2 Missed by B", "1 No data for B", "0 Missed by A"]
  tab.click("1 No data for B")
  expect tab.attribute(css(".event:not(.dimmed)"), "class") == "event fate-no_data"
  expect tab.attribute(css("#year-2002 .fate-no_data"), "x") == "374"

  tab.click("Swap A and B")
  expect tab.texts(css(".outcomes button"))[4..]
    == ["0 Missed by B", "2 Missed by A", "1 No data for A"]

  tab.click("Swap A and B")
  tab.click("Add Season to B")
  tab.type("B's first month", "June")
  tab.type("B's last month", "August")
  expect tab.texts(css(".outcomes button"))[4..] == ["3 Missed by B", "0 Missed by A"]
}
