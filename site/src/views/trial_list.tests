import test_tabs { css, open_tab }
import ../fixtures/running_means { open_averaged }
import ../fixtures/worked_example { worked_setup }
import ../fixtures/years { open_late_lows }
import ../page_helpers { enter, open_saved, open_worked_example, style_of }
import ../rules/series { Years }
import ../sources/table_helpers { rows_for }
import ../state/presets { Preset }
import ../state/setup { Setup }

with test_tabs

test "each clause's effect is the one that was worked out by hand" {
  tab = open_worked_example()
  expect tab.texts(css(".trials .words b")) == ["Hot days", "Breaks", "Warm nights"]
  expect tab.texts(css(".trials .words p")) == [
    "high above 30 °C → high above 28 °C",
    "no breaks → breaks of up to 1 day",
    "any low → low above 20 °C",
  ]
  expect tab.texts(css(".trials .figures")) == ["+1 7 → 8", "−1 7 → 6", "±0 7 → 7"]
  expect tab.count(css(".fewer")) == 1
    and style_of(tab, ".trials li:nth-child(2) .fewer") == "width:50%"
  expect tab.texts(css(".trials .words small"))
    == ["It adds 1.", "It merges 2.", "It redates 1, splits 1 and drops 1."]
}

test "adopting every clause makes the two agree" {
  tab = open_worked_example()
  tab.click("Adopt B's Breaks")
  expect tab.texts(css(".total strong")) == ["6", "7"]
  tab.click("Adopt B's Hot days")
  tab.click("Adopt B's Warm nights")
  expect tab.is_visible("The two definitions say the same thing. Reword one to see what changes.")
  expect tab.is_visible("7 Same in B")
}

test "a clause can't be adopted if A would have nothing left to test" {
  tab = open_worked_example()
  tab.click("Remove Hot days from B")
  expect tab.is_visible("On its own, this would leave A with nothing to test.")
  expect not tab.is_visible("Adopt B's Hot days")
  tab.click("Adopt B's Warm nights")
  expect tab.is_visible("Adopt B's Hot days")
}

test "reference years are only tried when both definitions have percentiles" {
  tab = open_worked_example()
  tab.type("B's high kind of threshold", "percentile of the year")
  enter(tab, "B's first reference year", "2001")
  expect not tab.is_visible("Adopt B's Reference years")
  tab.type("A's high kind of threshold", "percentile of the year")
  expect tab.is_visible("percentiles from 1991–2020 → percentiles from 2001–2020")
}

test "a trial warns if its percentile rests on fewer years, unless a card already says so" {
  tab = open_saved(
    Setup {
      ..worked_setup(),
      a: Preset.ctx90.definition(Years { first: 2000, last: 2002 }),
      b: Preset.no_relief.definition(Years { first: 2002, last: 2002 }),
    },
    rows_for(2000, 2001, "25,NA") + rows_for(2002, 2002, "25,15"),
    calendar: :standard,
  )

  // Each card's own years are whole, but B's nights would be tried on A's years.
  expect tab.count(css(".definition .warning")) == 0
  expect tab.texts(css(".trials .warning"))
    == ["Percentiles from 2000–2002. Nightly low: readings in only 1 of these 3 years."]

  if each(true, false) {
    tab.click("Adopt B's Warm nights")
    tab.click("Add Breaks to B")
  } else {
    enter(tab, "B's first reference year", "2000")
  }

  expect tab.count(css("[data-clause=reference] .warning")) == 1
  expect tab.count(css(".trials .warning")) == 0
}

test "a clause can't judge an event that it has no data for, and adds one that A had none for" {
  tab = open_late_lows()
  expect tab.texts(css(".trials .words small")) == ["It drops 2 and can't judge 1."]
  tab.click("Swap A and B")
  expect tab.texts(css(".trials .words small")) == ["It adds 3."]
}

test "a mean is tried and adopted with its clause, and one Undo takes that back" {
  tab = open_averaged()
  expect tab.texts(css(".trials .words > *"))
    == ["Hot days", "high at least 30 °C → 3-day mean high at least 30 °C", "It adds 1."]
  tab.click("Adopt B's Hot days")
  expect tab.is_visible("1 Same in B") and tab.value("A's high averaged over") == "3"
  tab.click("Undo")
  expect tab.is_visible("1 Missed by A") and tab.value("A's high averaged over") == "1"
}
