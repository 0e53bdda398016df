// A small series with answers that were worked out by hand, for the page tests.
import json
import test_tabs { BrowserTab, css, open_blank_tab, wait }
import ./rules/calendar { Calendar, Date }
import ./rules/definition { Condition, Definition }
import ./rules/helpers { hot_for }
import ./rules/series { Years }
import ./rules/spells { Breaks }
import ./sources/invent { Recipe }
import ./sources/pasted { Pasted }
import ./state/examples { Example }
import ./state/presets { Preset }
import ./state/setup { Setup }

// The days run from 1 December 2000, in thirty-day months. "#" is a hot day with a warm night, "h"
// is a hot day with a cool night, "w" is only warm by day, "." is cool and "?" is missing.
//
//               December                      January
//               123456789012345678901234567890123456789012345678901234567890
// A's events:    ---  --------  ---        ------  --- ----         ----
// B's events:    ---  ---  ---       ---   ------  --------          ---
const picture = ".###..###hh###..hhh..www...######..###.####..#??##..h###...."

// A wants three days in a row above 30 °C. B wants three above 28 °C with nights above 20 °C, and
// tolerates a break of a day.
pub fn worked_setup() -> Setup {
  rival = Definition {
    ..hot_for(3),
    hot_days: Condition { threshold: :fixed(2800) },
    warm_nights: Condition { threshold: :fixed(2000) },
    breaks: Breaks { days: 1 },
  }

  Setup { recipe: Recipe {}, uses_pasted: true, a: hot_for(3), b: rival }
}

pub fn worked_table() -> Text {
  var text = "date,tmax,tmin", date = Date { year: 2000, month: 12, day: 1 }
  for mark in picture.bytes {
    readings = match mark {
      '#' => "{33 + date.day % 3},22"
      'h' => "32,18"
      'w' => "29,21"
      '.' => "25,15"
      else => "NA,NA"
    }

    text.add("\n{date.iso()},{readings}")
    date = Calendar.thirty_day.next(date)
  }

  text
}

pub fn open_worked_example(
  setup: Setup = worked_setup(),
  table: Text = worked_table(),
  calendar: Calendar? = :thirty_day,
) -> BrowserTab {
  tab = open_blank_tab()
  tab.store(:local, "pasted", json.encode(Pasted { text: table, calendar }))
  tab.store(:local, "setup", json.encode(setup))
  tab.visit("/")
  tab
}

// Writes a row for every real day of these years, each with the same "high,low,rain".
pub fn rows_for(first_year: Int, last_year: Int, readings: Str) -> Text {
  table_of(:standard, first_year, last_year, _ => "{readings}")
}

// Writes a row for each day of these years, unless `cells_on` gives none for it.
pub fn table_of(
  calendar: Calendar,
  first_year: Int,
  last_year: Int,
  cells_on: fn(Date) -> Text?,
) -> Text {
  var text = "", date = Date { year: first_year, month: 1, day: 1 }
  while date.year <= last_year {
    if cells_on(date) is some(cells) { text.add("{date.iso()},{cells}\n") }
    date = calendar.next(date)
  }

  text
}

// 2001–2003 has three hot spells: one in January, one over New Year and one over 1 July.
pub fn three_spells_high(date: Date) -> Int {
  day = date.iso()
  if "2002-01-10" <= day <= "2002-01-12" { return 35 }
  if "2002-12-30" <= day <= "2003-01-01" { return 33 }
  if day == "2003-01-02" { return 36 }
  if "2003-06-29" <= day <= "2003-07-03" { 31 } else { 20 }
}

// A and B are both "Three days at 30 °C".
pub fn twin_setup() -> Setup {
  both = Preset.three_at_thirty.definition(Years { first: 1991, last: 2020 })
  Setup { ..worked_setup(), a: both, b: both }
}

pub fn open_three_spells(setup: Setup = twin_setup()) -> BrowserTab {
  rows = table_of(:standard, 2001, 2003, date => "{three_spells_high(date)}")
  open_worked_example(setup: setup, table: "date,tmax\n{rows}", calendar: none)
}

// Of 360 days, 2041 has data on just 90 percent, 2042 on none, and 2043 on a day fewer than 2041.
pub fn open_gappy_years() -> BrowserTab {
  rows = table_of(:thirty_day, 2041, 2043, date => {
    is_missing = Calendar.thirty_day.day_of_year(date) < [36, 360, 37][date.year - 2041]
    if is_missing { "NA" } else { "20" }
  })

  open_worked_example(setup: twin_setup(), table: "date,tmax\n{rows}")
}

pub fn add_season(tab: BrowserTab, letter: Str, first: Str, last: Str) {
  tab.click("Add Season to {letter}")
  tab.type("{letter}'s first month", first)
  tab.type("{letter}'s last month", last)
}

// These are the three spells at a station whose lows begin in 2003. B wants warm nights too.
pub fn open_late_lows() -> BrowserTab {
  rows = table_of(
    :standard,
    2001,
    2003,
    date => "{three_spells_high(date)},{if date.year == 2003 { "10" } else { "NA" }}",
  )
  open_worked_example(
    setup: Setup { ..twin_setup(), b: twin_setup().b.adding(:warm_nights) },
    table: "date,tmax,tmin\n{rows}",
    calendar: none,
  )
}

// 2001–2002 has highs of 20 °C, but for 36, 36, 27, 36 and 36 from 10 July 2001. Its lows are 10
// °C, but for 25 on the first three of those days.
pub fn lull_table() -> Text {
  rows = table_of(:standard, 2001, 2002, date => match date.iso() {
    "2001-07-10" | "2001-07-11" => "36,25"
    "2001-07-12" => "27,25"
    "2001-07-13" | "2001-07-14" => "36,10"
    else => "20,10"
  })

  "date,tmax,tmin\n{rows}"
}

// A and B are both "Three days at 30 °C", but B's hot days are averaged over three.
pub fn open_averaged(table: Text = lull_table()) -> BrowserTab {
  tab = open_worked_example(setup: twin_setup(), table: table, calendar: none)
  tab.type("B's high averaged over", "3 days")
  tab
}

pub fn downloaded(tab: BrowserTab, button: Str = "Download yearly CSV") -> List<Text> {
  earlier = tab.downloads().size
  tab.click(button)
  wait(200ms)  // A browser begins only ten downloads in 1.2 seconds.
  tab.downloads()[earlier].text().lines().map(line => "{line}")
}

// This is the first visit's setup on a series of two years, which is quick to scan.
pub fn short_setup() -> Setup {
  Setup { ..Example.two_scientists.setup(), recipe: Recipe { years: 2 } }
}

pub fn open_short() -> BrowserTab { open_worked_example(setup: short_setup(), table: "") }

pub fn enter(tab: BrowserTab, label: Str, text: Str) {
  tab.type(label, text)
  tab.press("enter")
}

// Returns an element's own style, with no spaces and no last semicolon.
pub fn style_of(tab: BrowserTab, selector: Str) -> Text {
  (tab.attribute(css(selector), "style") else "").replace(" ", "").trim_end_chars(";")
}
