import json
import test_tabs { BrowserTab, css }
import ../fixtures/setups { short_setup, twin_setup }
import ../fixtures/worked_example { worked_setup }
import ../page_helpers {
  add_season, enter, open_saved, open_short, open_worked_example, paste_table,
}
import ../rules/definition { Condition, Minimum, Season }
import ../rules/series { Years }
import ../rules/spells { Breaks }
import ../sources/table_helpers { rows_for, table_of }
import ../state/presets { Preset }
import ../state/setup { Setup }

with test_tabs

fn saved(tab: BrowserTab) -> Setup {
  json.decode<Setup>(tab.stored(:local, "setup") else return short_setup())
}

test "each field rewords its own clause, and leaves the rival alone" {
  tab = open_short()
  tab.click("Presets for A")
  tab.click("Three days at 30 °C")
  for clause in ["Warm nights", "Dry days", "Breaks", "Season"] { tab.click("Add {clause} to A") }
  tab.type("A's high kind of threshold", "percentile for the date")
  enter(tab, "A's high percentile", "92.5")
  tab.type("A's high window", "31-day window")
  tab.type("A's high comparison", "above")
  enter(tab, "A's low threshold", "-1.25")
  tab.type("A's rain kind of threshold", "percentile of the year")
  tab.type("A's rain comparison", "at most")
  enter(tab, "A's minimum duration", "6")
  tab.type("A's way of counting days", "in a row")
  enter(tab, "A's longest break", "2")
  tab.type("A's missing days", "even if missing")
  tab.type("A's first month", "November")
  tab.type("A's last month", "March")
  enter(tab, "A's first reference year", "2001")
  enter(tab, "A's last reference year", "2010")

  expect saved(tab).b == short_setup().b
  expect saved(tab).a == Definition {
    hot_days: Condition { threshold: :seasonal(925, 15) },
    warm_nights: Condition { threshold: :fixed(-125), includes_tie: true },
    dry_days: Condition { threshold: :year_round(750), includes_tie: true },
    minimum: Minimum { days: 6, is_in_a_row: true },
    breaks: Breaks { days: 2, spans_missing: true },
    season: Season { first: 11, last: 3 },
    reference: Years { first: 2001, last: 2010 },
  }

  tab.reload()
  expect tab.value("A's high percentile") == "92.5" and tab.value("A's low threshold") == "-1.25"
}

test "a number that doesn't fit is turned down, with the reason" {
  tab = open_short()
  enter(tab, "A's minimum duration", each("0", "366", "2.5", "", "1e400"))
  expect tab.is_visible("A's minimum duration has to be a whole number, from 1 to 365.")
  expect tab.value("A's minimum duration") == "3" and saved(tab) == short_setup()
}

test "a definition's last condition has no button to remove it" {
  tab = open_short()
  expect tab.is_visible("Remove Hot days from B")
  tab.click("Remove Warm nights from B")
  expect not tab.is_visible("Remove Hot days from B")
}

test "a reference year that passes the other takes it along" {
  tab = open_short()
  enter(tab, "B's first reference year", "2022")
  expect saved(tab).b.reference == Years { first: 2022, last: 2022 }
  enter(tab, "B's last reference year", "1999")
  expect saved(tab).b.reference == Years { first: 1999, last: 1999 }
}

test "a preset names its card until it's reworded" {
  tab = open_short()
  tab.click("Presets for B")
  tab.click("CTX90pct")
  expect tab.texts(css(".definition h2")) == ["Your definition", "CTX90pct"]
  enter(tab, "B's minimum duration", "4")
  expect tab.texts(css(".definition h2")) == ["Your definition", "The rival"]
}

test "the page still works when the browser can't save" {
  tab = open_short()
  tab.set_storage_full(true)
  enter(tab, "A's minimum duration", "4")
  expect tab.value("A's minimum duration") == "4"
}

test "a percentile says what it comes to" {
  tab = open_worked_example()
  tab.type("A's high kind of threshold", "percentile of the year")
  enter(tab, "A's first reference year", "2000")
  enter(tab, "A's last reference year", "2000")

  // December 2000 has ten days at 25 °C, three at 29 °C, five at 32 °C and twelve that are hotter.
  enter(tab, "A's high percentile", "60")
  expect tab.texts(css(".side-a .remark"))
    == ["Here that's 32 °C.", "So few years give rough percentiles."]
  enter(tab, "A's high percentile", "40")
  expect tab.is_visible("Here that's 29 °C.")
}

test "a clause that the series can't support says so, and offers a way out" {
  tab = open_worked_example()
  tab.click("Add Dry days to B")
  expect tab.is_visible("This series has no rain, so no day can count.")
  tab.type("A's high kind of threshold", "percentile for the date")
  expect tab.is_visible("The series has only 2000–2001 of these years.")
  enter(tab, "A's last reference year", "2000")
  expect tab.is_visible(
    "The reference years give no threshold for some dates, and a day without one can't count."
  )
  enter(tab, "A's last reference year", "1999")
  expect tab.is_visible("The series has none of these years.")
  expect tab.texts(css(".total strong")) == ["0", "0"]
  tab.click("Use 2000–2001")
  expect tab.count(css(".side-a .remark.warning")) == 0
}

test "a gap in the reference years is warned of, and the years that are offered mend it" {
  set_time_limit(120s)
  tab = open_saved(
    Setup { ..worked_setup(), a: Preset.ctx90.definition(Years { first: 1961, last: 1990 }) },
    rows_for(1950, 1960, "25") + rows_for(1990, 2020, "25"),
    calendar: :standard,
  )

  expect tab.texts(css(".side-a [data-clause=reference] .warning"))
    == ["Daily high: readings in only 1 of these 30 years. Use 1990–2019"]
  tab.click("Use 1990–2019")
  expect saved(tab).a.reference == Years { first: 1990, last: 2019 }
  expect tab.count(css(".side-a [data-clause=reference] .remark")) == 0
}

test "a number takes effect key by key, and is one step to undo" {
  tab = open_short()
  for (label, keys) in [("B's last reference year", "2010"), ("A's high threshold", "-2.05")] {
    tab.focus(label)
    tab.press("ctrl+a")
    for key in keys.chars { tab.press("{key}") }
    expect tab.value(label) == keys
  }

  expect saved(tab).b.reference == Years { first: 1991, last: 2010 }
  expect saved(tab).a.hot_days?.threshold == :fixed(-205)
  tab.click("Undo")
  tab.click("Undo")
  expect saved(tab) == short_setup() and tab.is_disabled("Undo")
}

test "an entry that goes out of range as it's typed leaves no trace" {
  tab = open_short()
  tab.type("A's minimum duration", "36")
  tab.press("6")
  tab.press("tab")
  expect tab.value("A's minimum duration") == "3" and saved(tab) == short_setup()
}

test "a percentile follows the card's reference years, from the first to the last" {
  // Each year has one high all year, and the hottest and coolest are those on either side.
  table = rows_for(2000, 2000, "10")
    + rows_for(2001, 2001, "21")
    + rows_for(2002, 2002, "22")
    + rows_for(2003, 2003, "40")
  tab = open_saved(
    Setup { ..worked_setup(), a: Preset.ctx90.definition(Years { first: 2001, last: 2002 }) },
    table,
    calendar: :standard,
  )
  tab.type("A's high kind of threshold", each("percentile for the date", "percentile of the year"))
  expect tab.value("A's high percentile") == "90"

  enter(tab, "A's high percentile", "99.9")
  expect tab.is_visible("Here that's 22 °C.")
  expect tab.texts(css(".count.side-a")) == ["0", "0", "0", "1"]
  enter(tab, "A's high percentile", "0.1")
  expect tab.is_visible("Here that's 21 °C.")
  expect tab.texts(css(".count.side-a")) == ["0", "0", "1", "0"]
}

const below_zero = "No day can be below 0 mm. Try “at most”, so that days with no rain count."

// 2001 has no rain in June to August, and 5 mm on every other day. Both sides want 15 dry days.
fn open_dry_summer() -> BrowserTab {
  rows = table_of(:standard, 2001, 2001, date => if 6 <= date.month <= 8 { "0" } else { "5" })
  both = Preset.dry_spell.definition(Years { first: 2001, last: 2001 })
  open_saved(Setup { ..worked_setup(), a: both, b: both }, "date,rain\n{rows}")
}

fn dry_warnings(tab: BrowserTab) -> List<Text> {
  tab.texts(css("[data-clause=dry_days] .remark.warning"))
}

test "a percentile of rain that comes to 0 mm warns, and no dry day is called too wet" {
  tab = open_dry_summer()
  expect tab.texts(css(".total strong")) == ["1", "1"] and dry_warnings(tab) == []
  tab.type("A's rain kind of threshold", "percentile for the date")
  expect tab.texts(css(".total strong")) == ["0", "1"]
  expect dry_warnings(tab) == ["Here that's 0 to 5 mm. {below_zero}"]
  tab.click("Walk through the events")
  expect tab.texts(css(".close-up h2")) == ["1 Jun – 31 Aug 2001"]
  expect tab.has_text(css(".story"), "A counts 8 of its 92 days (84 not below 0 mm).")
}

test "there's no such warning with “at most”, or in a season whose thresholds are above 0 mm" {
  tab = open_dry_summer()
  tab.type("A's rain kind of threshold", "percentile for the date")
  tab.type("A's rain comparison", "at most")
  expect dry_warnings(tab) == [] and tab.is_visible("Here that's 0 to 5 mm.")
  expect tab.texts(css(".total strong"))[0] == "1"
  expect tab.texts(css(".total small"))[0].starts_with("365 days in all")

  tab.type("A's rain comparison", "below")
  add_season(tab, "A", "October", "December")
  expect dry_warnings(tab) == [] and tab.is_visible("Here that's 5 mm.")
}

test "below a fixed 0 mm warns too" {
  tab = open_dry_summer()
  enter(tab, "A's rain threshold", "0")
  expect dry_warnings(tab) == [below_zero]
  tab.click("Walk through the events")
  expect tab.has_text(css(".story"), "A counts 0 of its 92 days (92 not below 0 mm).")
}

test "the warning of 0 mm is added to that of no rain, and a trial's line doesn't give it" {
  tab = open_saved(twin_setup(), "date,tmax\n2003-08-01,33\n2003-08-02,33\n2003-08-03,33")
  tab.click("Add Dry days to B")
  enter(tab, "B's rain threshold", "0")
  expect dry_warnings(tab) == ["This series has no rain, so no day can count. {below_zero}"]

  paste_table(tab, "date,tmax,rain\n2003-08-01,33,0\n2003-08-02,33,0\n2003-08-03,33,0")
  expect tab.texts(css(".side-b .remark.warning")) == [below_zero]
  expect tab.texts(css(".trials .words > *"))
    == ["Dry days", "any rain → rain below 0 mm", "It drops 1."]
}
