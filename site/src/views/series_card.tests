import test_tabs { BrowserTab, css }
import ../fixtures/setups { short_setup }
import ../fixtures/worked_example { worked_setup }
import ../page_helpers { open_paste_form, open_saved, open_short, open_worked_example, paste_table }
import ../sources/pasted { Pasted }
import ../state/setup { Setup }

with test_tabs

const model_run = "date,tasmax\n2050-02-29,303.15\n2050-02-30,304.65\n2050-03-02,305.15"

fn series_shown(tab: BrowserTab) -> List<Text> { tab.texts(css(".series > div > *")) }

test "a series can be invented in a model's calendar" {
  tab = open_short()
  tab.click("Change data")
  tab.type("Climate", "Maritime port")
  tab.type("Calendar", "360-day calendar")
  tab.type("First year", "2071")
  tab.type("Number of years", "2")
  tab.type("Missing days", "0")
  tab.click("Invent it")
  expect series_shown(tab)
    == ["Maritime port (invented)", "2071–2072 · 360-day calendar · 720 days, 0 with missing data"]
  expect tab.texts(css(".year")) == ["2071", "2072"]
}

test "a recipe that's out of range isn't used, and Cancel drops the draft" {
  tab = open_short()
  before = series_shown(tab)
  tab.click("Change data")
  tab.type("Climate", "Maritime port")
  tab.type("Number of years", each("0", "151", "many", ""))
  tab.click("Invent it")
  tab.click("Cancel")
  expect series_shown(tab) == before
  tab.click("Change data")
  expect tab.value("Number of years") == "2"
}

test "a pasted table is refused until its unit is right, and then outlasts a reload" {
  tab = open_short()
  open_paste_form(tab)
  expect tab.is_disabled("Use this series")
  tab.type("Daily table", model_run)
  expect tab.is_visible("Line 2: 303.15 is out of range for daily high (°C). Check the unit.")
  expect tab.is_disabled("Use this series")
  tab.type("Temperatures in", "Kelvin")
  expect tab.texts(css(".summary li"))
    == ["Daily high: 30 to 32 °C", "Nightly low: none", "Rain: none"]
  tab.click("Use this series")
  tab.reload()
  expect series_shown(tab)
    == ["Your own series", "2050 · 360-day calendar · 4 days, 1 with missing data"]
}

test "a look at the other tab keeps what was pasted" {
  tab = open_short()
  open_paste_form(tab)
  tab.type("Daily table", model_run)
  tab.click("Invent a series")
  tab.click("Paste your own")
  expect tab.value("Daily table") == model_run
}

test "a dropped file fills the field, unless it isn't text" {
  tab = open_short()
  tab.add_file("run.csv", "text/csv", model_run.bytes)
  tab.add_file("run.nc", "application/octet-stream", [0x89, 0xff, 0xfe])
  tab.add_file("excel.csv", "text/csv", concat(["date,tmax (", [0xb0], "C)\n2003-08-01,31"]))
  open_paste_form(tab)
  tab.drop_files("Daily table", ["run.csv"])
  expect tab.value("Daily table") == model_run
  tab.drop_files("Daily table", [each("excel.csv", "run.nc")])
  expect tab.is_visible("That file isn't UTF-8 text. Save it as “CSV UTF-8” first.")
}

test "a table that the browser has no room to save is still scanned" {
  tab = open_short()
  tab.set_storage_full(true)
  paste_table(tab, "1980-07-01,31")
  tab.click("Remove Season from A")
  expect tab.texts(css(".year")) == ["1980"]
}

test "an earlier table doesn't stand in for one that was too large to save" {
  set_time_limit(120s)
  tab = open_worked_example()
  tab.add_file("long.csv", "text/csv", "# {"padding ".repeat(750_000)}\n1980-07-01,31".bytes)
  tab.click("Change data")
  tab.drop_files("Daily table", ["long.csv"])
  tab.click("Use this series")
  expect tab.texts(css(".year")) == ["1980"]
  tab.reload()
  expect series_shown(tab)[0] == "Continental city (invented)"
  expect tab.has_text(css(".series .warning"), "Your own table couldn't be loaded")
  expect tab.has_text(css(".series .warning"), "It may have been too large to save.")
}

test "a saved table with a stray 29 February says so, and is taken once its calendar is chosen" {
  set_time_limit(120s)
  tab = open_saved(worked_setup(), "2001-02-29,20\n2002-02-28,20\n2002-03-01,20\n2002-03-31,20")
  reason = "Line 1: 2001-02-29 isn't a real date. Remove that line or choose the calendar."
  expect tab.texts(css(".series .warning")) == [
    "Your own table couldn't be loaded, so this series is invented. {reason} The table is still under Change data.",
  ]

  open_paste_form(tab)
  expect tab.is_visible(reason) and tab.is_disabled("Use this series")
  tab.type("Calendar", "366-day calendar")
  tab.click("Use this series")
  expect series_shown(tab)
    == ["Your own series", "2001–2002 · 366-day calendar · 398 days, 394 with missing data"]
}

test "a saved table that could be misread says why, and is kept in the dialog" {
  set_time_limit(120s)
  (table, reason) = each(
    ("# datetime,tmin,tmax\n2003-08-01,19.4,33.1", "Line 1: this comment doesn't match the rows"),
    ("date\t\ttmax\ttmin\n2003-08-01\t33.1\t19.4", "Line 2: “33.1” has no name above it."),
    ("date,prcp (in)\n2003-08-01,0.5", "Line 1: “prcp (in)” is in Inches"),
  )

  tab = open_saved(worked_setup(), table)
  expect series_shown(tab)[0] == "Continental city (invented)"
  expect tab.has_text(css(".series .warning"), "so this series is invented. {reason}")
  open_paste_form(tab)
  expect tab.value("Daily table") == table and tab.is_disabled("Use this series")
}

test "the card says what became of a saved table, if the setup uses one" {
  set_time_limit(120s)
  (good, bad) = ("date,prcp\n2003-08-01,0.5", "date,prcp (in)\n2003-08-01,0.5")
  lost = "It may have been too large to save. Open it again with Change data."
  refused = "Line 1: “prcp (in)” is in Inches, but the chosen unit is mm. Change one or the other. "
    + "The table is still under Change data."
  (meant, saved, explanation) = each<(Text, Text, Text?)>(
    (good, good, none),
    (bad, bad, refused),
    (good, bad, lost),
    (bad, good, lost),
    ("", "", lost),
  )

  uses_pasted = each(true, false)
  table_checksum = Pasted { text: meant }.checksum()
  tab = open_saved(Setup { ..short_setup(), uses_pasted, table_checksum }, saved)
  expect tab.texts(css(".series .warning"))
    == if uses_pasted and explanation is some(text) {
      ["Your own table couldn't be loaded, so this series is invented. {text}"]
    } else {
      []
    }

  // The dialog opens at the form for the series that's shown.
  is_own = uses_pasted and explanation is none
  expect series_shown(tab)[0]
    == if is_own { "Your own series" } else { "Continental city (invented)" }
  tab.click("Change data")
  expect tab.is_visible("Use this series") == is_own
}
