import test_tabs { BrowserTab, css }
import ../fixtures/years { open_gappy_years, open_late_lows, open_three_spells }
import ../page_helpers {
  add_season, download_events, enter, open_short, open_worked_example, style_of,
}

with test_tabs

// Returns each bar in a lane as its first day, its length and its fate.
fn bars(tab: BrowserTab, year: Int, side: Str) -> List<Text> {
  selector = "#year-{year} .side-{side} rect.event"
  List.filled_by(tab.count(css(selector)), at => {
    bar = css("{selector}:nth-of-type({at + 1})")
    ["x", "width", "class"]
      .map(name => tab.attribute(bar, name) else "")
      .join(" ")
      .replace("event fate-", "")
  })
}

test "each event is drawn on its own days, in the color of its fate" {
  tab = open_worked_example()
  expect tab.attribute(css("#year-2000 svg"), "viewBox") == "-330 0 360 16"
  expect tab.attribute(css("#year-2001 svg"), "viewBox") == "30 0 360 16"
  expect bars(tab, 2000, "a") == ["1 3 same", "6 8 split", "16 3 missed", "27 3 same"]
  expect bars(tab, 2001, "a") == ["30 3 same", "35 3 merged", "39 4 merged", "52 4 shifted"]
  expect bars(tab, 2000, "b")
    == ["1 3 same", "6 3 merged", "11 3 merged", "21 3 missed", "27 3 same"]
  expect bars(tab, 2001, "b") == ["30 3 same", "35 8 split", "53 3 shifted"]
  expect tab.attribute(css("#year-2001 .side-a .missing-days"), "d") == "M46 2h2v6H46z"
}

test "the event at New Year is counted in the year that it begins in" {
  tab = open_worked_example()
  expect tab.texts(css(".count.side-a")) == ["4 *", "3 *"]
  expect tab.texts(css(".count.side-b")) == ["5 *", "2 *"]
  expect style_of(tab, "#year-2001 .count.side-a i") == "width:60%"
  expect tab.count(css("#year-2000 .runs-on")) == 2 and tab.count(css("#year-2001 .runs-on")) == 0
}

test "months that neither definition looks at are left out" {
  tab = open_short()
  expect tab.texts(css(".months span")) == ["May", "Jun", "Jul", "Aug", "Sep"]
  tab.click("Remove Season from B")
  expect tab.count(css(".months span")) == 12
}

test "a year from July keeps New Year's event in one bar, and cuts the one over 1 July" {
  tab = open_three_spells()
  expect tab.value("Year starts in") == "1"
  events = download_events(tab)
  tab.type("Year starts in", "July")
  expect tab.texts(css(".year")) == ["2000–01", "2001–02", "2002–03", "2003–04"]
  expect tab.attribute(css("#year-2000 svg"), "viewBox") == "-184 0 365 16"
  expect bars(tab, 2002, "a") == ["728 4 same", "909 2 same"]
  expect bars(tab, 2003, "a") == ["911 3 same"]
  expect tab.count(css("#year-2002 .runs-on")) == 2 and tab.count(css(".runs-on")) == 2
  expect tab.texts(css(".count.side-a")) == ["0 *", "1", "2", "0 *"]
  expect download_events(tab) == events
}

test "a southern summer is shown whole, without the months on either side" {
  tab = open_three_spells()
  tab.type("Year starts in", "July")
  expect tab.is_visible("▸ Runs into the next year")
  for letter in ["A", "B"] { add_season(tab, letter, "November", "March") }
  expect tab.texts(css(".months span")) == ["Nov", "Dec", "Jan", "Feb", "Mar"]
  expect not tab.is_visible("▸ Runs into the next year")
}

test "a year without data has a dash, and any other incomplete one has a mark" {
  tab = open_gappy_years()
  expect tab.texts(css(".count.side-a")) == ["0", "–", "0 *"]
  enter(tab, "A complete year's percent", "1")
  expect tab.texts(css(".count.side-a")) == ["0", "–", "0"]
}

test "a year can have data for just one definition" {
  tab = open_late_lows()
  expect tab.texts(css(".count.side-a")) == ["0", "2", "1"]
  expect tab.texts(css(".count.side-b")) == ["–", "–", "0"]
}
