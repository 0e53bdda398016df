// Opens the page, and takes the steps that the page tests share.
import json
import test_tabs { BrowserTab, css, open_blank_tab, wait }
import ./fixtures/setups { short_setup }
import ./fixtures/worked_example { worked_setup, worked_table }
import ./rules/calendar { Calendar }
import ./sources/pasted { Pasted }
import ./state/setup { Setup }

// Opens the page in a browser that has this setup and this table saved.
pub fn open_saved(setup: Setup, table: Str, calendar: Calendar? = none) -> BrowserTab {
  tab = open_blank_tab()
  tab.store(:local, "pasted", json.encode(Pasted { text: table, calendar }))
  tab.store(:local, "setup", json.encode(setup))
  tab.visit("/")
  tab
}

pub fn open_worked_table(setup: Setup) -> BrowserTab {
  open_saved(setup, worked_table(), calendar: :thirty_day)
}

pub fn open_worked_example() -> BrowserTab { open_worked_table(worked_setup()) }

pub fn open_short() -> BrowserTab { open_saved(short_setup(), "", calendar: :thirty_day) }

pub fn enter(tab: BrowserTab, label: Str, text: Str) {
  tab.type(label, text)
  tab.press("enter")
}

pub fn add_season(tab: BrowserTab, letter: Str, first: Str, last: Str) {
  tab.click("Add Season to {letter}")
  tab.type("{letter}'s first month", first)
  tab.type("{letter}'s last month", last)
}

pub fn open_paste_form(tab: BrowserTab) {
  tab.click("Change data")
  tab.click("Paste your own")
}

pub fn paste_table(tab: BrowserTab, table: Str) {
  open_paste_form(tab)
  tab.type("Daily table", table)
  tab.click("Use this series")
}

pub fn download_events(tab: BrowserTab) -> List<Text> { download(tab, "Download CSV") }
pub fn download_years(tab: BrowserTab) -> List<Text> { download(tab, "Download yearly CSV") }

// Returns the lines of the file that this button downloads.
fn download(tab: BrowserTab, button: Str) -> List<Text> {
  earlier = tab.downloads().size
  tab.click(button)
  wait(200ms)  // A browser begins only ten downloads in 1.2 seconds.
  tab.downloads()[earlier].text().lines().map(line => "{line}")
}

// Returns an element's own style, with no spaces and no last semicolon.
pub fn style_of(tab: BrowserTab, selector: Str) -> Text {
  (tab.attribute(css(selector), "style") else "").replace(" ", "").trim_end_chars(";")
}
