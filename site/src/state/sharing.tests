import json
import test_tabs { BrowserTab, css, open_blank_tab, open_tab }
import ../fixtures/running_means { open_averaged }
import ../fixtures/setups { short_setup }
import ../fixtures/worked_example { worked_setup, worked_table }
import ../page_helpers {
  download_events, download_years, enter, open_saved, open_short, open_worked_example,
  open_worked_table, paste_table,
}
import ../rules/helpers { hot_for }
import ../rules/series { Years }
import ../sources/invent { Recipe }
import ../sources/pasted { Pasted }
import ./examples { Example }

with test_tabs

fn copied_address(tab: BrowserTab) -> Text {
  tab.click("Share")
  tab.click("Copy a link")
  "/?{(tab.copied() else "").cut('?').1 else ""}"
}

test "a link gives a colleague the same series and definitions, once" {
  sender = open_short()
  enter(sender, "B's minimum duration", "5")
  colleague = open_tab(copied_address(sender), browser: "colleague")
  expect colleague.texts(css(".count b")) == sender.texts(css(".count b"))
  expect colleague.value("B's minimum duration") == "5"
  enter(colleague, "B's minimum duration", "6")
  colleague.reload()
  expect colleague.value("B's minimum duration") == "6"
}

test "a link leaves out a pasted table, and opening it can be undone" {
  tab = open_worked_example()
  address = copied_address(tab)
  expect tab.is_visible("Link copied. It has the definitions, but not your data.")
  expect not address.contains("2000-12")
  enter(tab, "A's minimum duration", "9")
  tab.visit(address)
  tab.click("Use the link")
  expect tab.is_visible("Your own series") and tab.value("A's minimum duration") == "3"
  tab.click("Undo")
  expect tab.value("A's minimum duration") == "9"
}

test "a damaged link changes nothing" {
  tab = open_worked_example()
  address = copied_address(tab)
  tab.visit(each(address.first_bytes(80), address.replace("days%22%3A3", "days%22%3A0")))
  expect tab.is_visible("That link is damaged, so nothing was loaded from it.")
  expect tab.texts(css(".total strong")) == ["7", "7"]
}

test "both definitions can be copied as sentences" {
  tab = open_worked_example()
  tab.click("Share")
  tab.click("Copy both definitions as text")
  expect tab.copied()
    == "A: A heat wave is at least 3 days with high above 30 °C; no breaks.\n"
      + "B: A heat wave is at least 3 days with high above 28 °C and low above 20 °C; breaks of up to 1 day."
}

fn address_of(link: Setup) -> Text { "/?setup={json.encode(link).percent_encode()}" }

fn colleagues_link() -> Setup {
  Setup { recipe: Recipe { years: 1 }, a: hot_for(5), b: hot_for(2) }
}

fn work_shown(tab: BrowserTab) -> Text {
  "{tab.texts(css(".series h2"))[0]}, {tab.value("A's minimum duration")} days"
}

test "a link replaces my table and definitions only once I agree, and one Undo takes it back" {
  set_time_limit(120s)
  tab = open_worked_table(Setup { ..worked_setup(), a: hot_for(4) })
  other = open_tab("/")
  tab.visit(address_of(colleagues_link()))
  expect work_shown(other) == "Your own series, 4 days"
  expect tab.texts(css("dialog li")) == [
    "A: A heat wave is at least 5 days with high above 30 °C; no breaks.",
    "B: A heat wave is at least 2 days with high above 30 °C; no breaks.",
  ]
  expect tab.is_visible("It would also replace the series with an invented one.")

  // Enter shows that the focus starts on the harmless choice.
  match each("button", "escape", "enter", "reload") {
    "button" => tab.click("Keep mine")
    "escape" => tab.press("escape")
    "enter" => tab.press("enter")
    else => tab.reload()
  }

  expect not tab.is_visible("Use the link") and tab.is_disabled("Undo")
  expect work_shown(tab) == "Your own series, 4 days"

  tab.visit(address_of(colleagues_link()))
  tab.click("Use the link")
  for it in [tab, other] {
    expect work_shown(it) == "Continental city (invented), 5 days"
  }

  tab.click("Undo")
  for it in [tab, other] { expect work_shown(it) == "Your own series, 4 days" }
  expect tab.is_disabled("Undo")
}

test "a link asks nothing on a first visit, or when it's opened again" {
  set_time_limit(120s)
  tab = open_tab(address_of(colleagues_link()))
  for _ in 0..2 {
    expect not tab.is_visible("Use the link")
    expect work_shown(tab) == "Continental city (invented), 5 days"
    tab.visit(address_of(colleagues_link()))
  }
}

type MySeries = own | lost | invented | invented_after_own
type Difference = nothing | a | b | unused_reference | month | percent | recipe

fn saved_work(tab: BrowserTab) -> List<Text?> {
  [tab.stored(:local, "setup"), tab.stored(:local, "pasted")]
}

test "no link changes what's saved until I agree, and I'm asked just if it would" {
  set_time_limit(120s)
  (series, difference) = (each(MySeries.all), each(Difference.all))
  checksum = Pasted { text: worked_table(), calendar: :thirty_day }.checksum()
  mine = Setup {
    ..worked_setup(),
    recipe: Recipe { years: 1 },
    uses_pasted: series is :own | :lost,
    table_checksum: if series is :invented { none } else { checksum },
  }

  var link = Setup { ..mine, uses_pasted: each(false, true), table_checksum: none }
  match difference {
    :nothing => {}
    :a => link.a = hot_for(5)
    :b => link.b = hot_for(5)
    :unused_reference => link.a.reference = Years { first: 1961, last: 1990 }
    :month => link.first_month = 7
    :percent => link.complete_percent = 80
    :recipe => link.recipe.seed = 2
  }

  tab = open_saved(mine, if series is :lost { "" } else { worked_table() }, calendar: :thirty_day)
  before = saved_work(tab)
  tab.visit(address_of(link))
  expect saved_work(tab) == before and tab.is_disabled("Undo")

  replaces_series = not link.uses_pasted and (mine.uses_pasted or difference is :recipe)
  is_asked = replaces_series or difference is :a | :b | :unused_reference | :month | :percent
  expect tab.is_visible("Use the link") == is_asked
  if not is_asked { return }
  expect tab.is_visible("It would also replace the series with an invented one.") == replaces_series
  expect tab.is_visible("The series would stay as it is.") == not replaces_series

  tab.click("Use the link")
  used = json.decode<Setup>(tab.stored(:local, "setup") else "")
  with_series = if link.uses_pasted { mine } else { link }
  expect (used.a, used.b) == (link.a, link.b)
  expect (used.first_month, used.complete_percent) == (link.first_month, link.complete_percent)
  expect (used.recipe, used.uses_pasted) == (with_series.recipe, with_series.uses_pasted)
  tab.click("Undo")
  expect saved_work(tab) == before
}

test "anything beyond what a first visit shows is work, even if this release can't read it" {
  set_time_limit(120s)
  first = Example.two_scientists.setup()
  (key, text, is_work) = each(
    ("setup", json.encode(first), false),
    ("setup", json.encode(Setup { ..first, b: hot_for(3) }), true),
    ("setup", json.encode(Setup { ..first, recipe: Recipe { years: 1 } }), true),
    ("setup", `{"version":2}`, true),
    ("pasted", json.encode(Pasted { text: worked_table() }), true),
  )

  tab = open_blank_tab()
  tab.store(:local, key, text)
  before = saved_work(tab)
  tab.visit(address_of(colleagues_link()))
  expect tab.is_visible("Use the link") == is_work and (saved_work(tab) == before) == is_work
}

test "the question follows what another tab does meanwhile, and Undo brings that back" {
  tab = open_short()
  other = open_tab("/")
  tab.visit(address_of(Setup { ..colleagues_link(), recipe: Recipe { years: 2 } }))
  expect tab.is_visible("The series would stay as it is.")
  paste_table(other, "1980-07-01,31")
  enter(other, "A's minimum duration", "7")
  expect tab.is_visible("It would also replace the series with an invented one.")
  tab.click("Use the link")
  expect work_shown(other) == "Continental city (invented), 5 days"
  tab.click("Undo")
  expect work_shown(other) == "Your own series, 7 days"
}

fn settings(tab: BrowserTab) -> Text {
  "{tab.value("Year starts in")} {tab.value("A complete year's percent")}"
}

fn open_with_july_and_80() -> BrowserTab {
  tab = open_short()
  tab.type("Year starts in", "July")
  enter(tab, "A complete year's percent", "80")
  tab
}

test "the month and the percent are undone and saved, and a link brings them once it has said so" {
  tab = open_with_july_and_80()
  address = copied_address(tab)
  for _ in 0..2 { tab.click("Undo") }
  expect settings(tab) == "1 90"
  for _ in 0..2 { tab.click("Redo") }
  tab.reload()
  expect settings(tab) == "7 80"

  tab.type("Year starts in", "January")
  tab.visit(address)
  expect tab.texts(css("dialog p"))[1..]
    == ["The series would stay as it is.", "The year would start in July."]
  tab.click("Use the link")
  expect settings(tab) == "7 80"

  enter(tab, "A complete year's percent", "95")
  tab.visit(address)
  expect tab.texts(css("dialog p"))[2..]
    == ["A complete year would take data on 80 percent of its days in season."]
}

test "a link or a save from before there were these settings means January and 90" {
  tab = open_with_july_and_80()
  (a, b) = (json.encode(short_setup().a), json.encode(short_setup().b))
  older = `{"recipe":{"years":2},"uses_pasted":false,"a":` + a + `,"b":` + b + "}"
  if each(true, false) {
    tab.store(:local, "setup", older)
    tab.reload()
  } else {
    tab.visit("/?setup={older.percent_encode()}")
    expect tab.texts(css("dialog p"))[2..] == [
      "The year would start in January.",
      "A complete year would take data on 90 percent of its days in season.",
    ]
    tab.click("Use the link")
  }

  expect settings(tab) == "1 90" and tab.texts(css(".year")) == ["1991", "1992"]
}

test "a preset, a swap and a change of data keep both settings, and an example resets them" {
  set_time_limit(120s)
  tab = open_with_july_and_80()
  tab.click("Presets for A")
  tab.click("Fifteen dry days")
  tab.click("Swap A and B")
  paste_table(tab, "1980-07-01,31")
  expect settings(tab) == "7 80" and tab.texts(css(".year")) == ["1980–81"]
  tab.click("Change data")
  tab.click("Invent a series")
  tab.click("Invent it")
  expect settings(tab) == "7 80" and tab.texts(css(".year"))[0] == "1990–91"

  (example, expected) = each(("One cool day", "1 90"), ("Summer at New Year", "7 90"))
  tab.click("Examples")
  tab.click(example)
  expect settings(tab) == expected
}

test "two tabs keep each other's settings" {
  first = open_short()
  second = open_tab("/")
  first.type("Year starts in", "July")
  enter(second, "A complete year's percent", "80")
  expect settings(first) == "7 80" and settings(second) == "7 80"
}

fn averaging(tab: BrowserTab) -> Text {
  "{tab.value("A's high averaged over")} {tab.value("B's high averaged over")}"
}

test "a mean is saved, swapped and shared with its clause, and a preset gives 1" {
  tab = open_averaged()
  address = copied_address(tab)
  tab.reload()
  expect averaging(tab) == "1 3"
  tab.click("Swap A and B")
  expect averaging(tab) == "3 1"

  tab.visit(address)
  expect tab.texts(css("dialog li"))[1]
    == "B: A heat wave is at least 3 days with 3-day mean high at least 30 °C; no breaks."
  tab.click("Use the link")
  expect averaging(tab) == "1 3"
  expect tab.texts(css(".definition h2")) == ["Three days at 30 °C", "The rival"]

  tab.click("Presets for B")
  tab.click("Three days at 30 °C")
  expect averaging(tab) == "1 1"
}

test "a link is damaged if its mean isn't over 1 to 7 days, or is of dry days" {
  tab = open_averaged()
  (clause, days, is_damaged) = each(
    ("hot_days", "7", false),
    ("hot_days", "8", true),
    ("hot_days", "0", true),
    ("warm_nights", "2.5", true),
    ("dry_days", "1", false),
    ("dry_days", "3", true),
  )

  definition = `{"`
    + clause
    + `":{"threshold":{"fixed":100},"averaged_over":`
    + days
    + `},`
    + `"minimum":{"days":3},"reference":{"first":1991,"last":2020}}`
  link = `{"recipe":{},"a":` + definition + `,"b":` + definition + "}"
  tab.visit("/?setup={link.percent_encode()}")
  expect tab.is_visible("That link is damaged, so nothing was loaded from it.") == is_damaged
  expect tab.is_visible("Use the link") == not is_damaged and averaging(tab) == "1 3"
}

// The release before running means gave these downloads.
test "a link or a save from before there were means gives 1, and the same downloads" {
  older = `{"recipe":{},"uses_pasted":true,`
    + `"a":{"hot_days":{"threshold":{"fixed":3000},"includes_tie":true},`
    + `"minimum":{"days":3},"breaks":{"days":1},"reference":{"first":1991,"last":2020}},`
    + `"b":{"warm_nights":{"threshold":{"year_round":990},"includes_tie":false},`
    + `"minimum":{"days":3},"reference":{"first":2001,"last":2001}}}`
  tab = open_averaged()
  if each(true, false) {
    tab.store(:local, "setup", older)
    tab.reload()
  } else {
    tab.visit("/?setup={older.percent_encode()}")
    tab.click("Use the link")
  }

  expect tab.value("A's high averaged over") == "1" and tab.value("B's low averaged over") == "1"
  expect download_events(tab)[1..] == [
    "A,2001-07-10,2001-07-14,5,4,36.00,,Redated by B,false",
    "B,2001-07-10,2001-07-12,3,3,36.00,,Redated by A,false",
  ]
  expect download_years(tab)[1..] == [
    "A,2001,1,365,365,true,1,5,5,36.00", "B,2001,1,365,365,true,1,3,3,36.00",
    "A,2002,1,365,365,true,0,0,,", "B,2002,1,365,365,true,0,0,,",
  ]
}
