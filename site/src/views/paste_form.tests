import test_tabs { BrowserTab, css }
import ../fixtures/worked_example { worked_setup }
import ../page_helpers { download_events, open_worked_table }
import ../rules/definition { Condition, Definition }
import ../rules/helpers { hot_for }
import ../rules/series { Years }
import ../sources/table_helpers { rows_for }
import ../state/presets { Preset }
import ../state/setup { Setup }

with test_tabs

const codes_field = "Other codes for a missing day"

fn open_form(a: Definition = hot_for(3)) -> BrowserTab {
  tab = open_worked_table(Setup { ..worked_setup(), a })
  tab.click("Change data")
  tab.type("Calendar", "Go by the dates")
  tab
}

fn august_highs(highs: Str, separator: Str = ",") -> Text {
  var text = "date{separator}tmax"
  for at, high in highs.words().list() { text.add("\n2003-08-0{at + 1}{separator}{high}") }
  text
}

// Returns the first and last day of each event of A.
fn events_of_a(tab: BrowserTab) -> List<Text> {
  download_events(tab).filter(line => line.starts_with("A,")).map(line => "{line[2..23]}")
}

test "a station's own code makes no heat wave, and is undone and saved with the table" {
  set_time_limit(120s)
  tab = open_form(a: Preset.three_at_thirty.definition(Years { first: 1991, last: 2020 }))
  tab.type("Daily table", august_highs("70 99.9 99.90 99.9 71"))
  tab.type("Temperatures in", "°F")
  tab.click("Use this series")
  expect events_of_a(tab) == ["2003-08-02,2003-08-04"]

  tab.click("Change data")
  expect tab.value(codes_field) == "" and tab.count(css(".matches")) == 0
  tab.type(codes_field, "99.9")
  expect tab.texts(css(".matches")) == ["3 cells matched your codes."]
  expect tab.texts(css(".summary p")) == ["2003 · Standard calendar · 5 days, 3 with missing data"]
  tab.click("Use this series")
  expect tab.texts(css(".total strong"))[0] == "0"

  tab.click("Undo")
  expect events_of_a(tab) == ["2003-08-02,2003-08-04"]
  tab.click("Redo")
  expect tab.texts(css(".total strong"))[0] == "0"
  tab.reload()
  expect tab.is_visible("Your own series") and tab.texts(css(".total strong"))[0] == "0"
  tab.click("Change data")
  expect tab.value(codes_field) == "99.9"
}

test "a code can have a thousands comma, or be no number at all" {
  tab = open_form()
  tab.type("Daily table", august_highs("-9,999 *** 20 21", separator: ";"))
  expect tab.is_visible("Line 3: “***” isn't a number.")
  tab.type(codes_field, "-9,999 ***")
  expect tab.texts(css(".matches")) == ["2 cells matched your codes."]
  expect tab.texts(css(".summary p")) == ["2003 · Standard calendar · 4 days, 2 with missing data"]
  expect tab.texts(css(".summary li"))[0] == "Daily high: 20 to 21 °C"
}

test "a code matches a whole reading, and never a part of a date" {
  tab = open_form()
  tab.type("Daily table", "year,month,day,rain\n2003,1,1,1\n2003,1,2,0\n2003,1,3,10")
  tab.type(codes_field, "1")
  expect tab.texts(css(".matches")) == ["1 cell matched your codes."]
  expect tab.texts(css(".summary p")) == ["2003 · Standard calendar · 3 days, 1 with missing data"]
  expect tab.texts(css(".summary li"))[2] == "Rain: 0 to 10 mm"
}

test "a cell that matches a code doesn't raise a percentile" {
  tab = open_form(a: Definition {
    ..hot_for(1),
    hot_days: Condition { threshold: :year_round(900), includes_tie: true },
    reference: Years { first: 2003, last: 2003 },
  })

  threshold = css(".side-a [data-clause=hot_days] .remark")
  tab.type("Daily table", august_highs("20 21 22 23 55"))
  tab.click("Use this series")
  expect tab.has_text(threshold, "55 °C") and events_of_a(tab) == ["2003-08-05,2003-08-05"]

  tab.click("Change data")
  tab.type(codes_field, "55")
  tab.click("Use this series")
  expect tab.has_text(threshold, "23 °C") and events_of_a(tab) == ["2003-08-04,2003-08-04"]
}

test "matches are counted in a table that's refused, and a wrong code gets none" {
  tab = open_form()
  tab.type("Daily table", august_highs("*** *** 20"))
  tab.type(codes_field, "**")
  expect tab.texts(css("dialog [role=status] > p"))
    == ["0 cells matched your codes.", "Line 2: “***” isn't a number."]
  tab.type(codes_field, "*** 20")
  expect tab.texts(css("dialog [role=status] > p"))
    == ["3 cells matched your codes.", "Every reading is missing."]
}

test "a table that was saved before there were codes still loads, and has none" {
  tab = open_worked_table(Setup { ..worked_setup(), table_checksum: 3121176354 })
  tab.store(
    :local,
    "pasted",
    `{"text":"1980-07-01,31","temperature_unit":"celsius","rain_unit":"millimeters"}`,
  )
  tab.reload()
  expect tab.is_visible("Your own series") and tab.texts(css(".year")) == ["1980"]
  tab.click("Change data")
  expect tab.value(codes_field) == ""
}

test "a year of rain in inches isn't taken for a dry spell in mm" {
  tab = open_form(a: Preset.dry_spell.definition(Years { first: 1991, last: 2020 }))
  tab.click("Clear")
  tab.paste("Daily table", "date,prcp (in)\n{rows_for(2001, 2001, "0.5")}")
  expect tab.texts(css("dialog [role=status] > p"))
    == ["Line 1: “prcp (in)” is in Inches, but the chosen unit is mm. Change one or the other."]
  expect tab.is_disabled("Use this series") and tab.value("Rain in") == "millimeters"

  tab.type("Rain in", "Inches")
  expect tab.texts(css(".summary li"))[2] == "Rain: 12.7 mm"
  tab.click("Use this series")
  expect tab.is_visible("Your own series") and tab.texts(css(".total strong"))[0] == "0"
}
