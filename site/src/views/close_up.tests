import test_tabs { BrowserTab, css, role, wait }
import ../fixtures/running_means { open_averaged }
import ../fixtures/worked_example { worked_setup }
import ../fixtures/years { open_late_lows }
import ../page_helpers { enter, open_saved, open_short, open_worked_example, style_of }
import ../sources/table_helpers { table_of }

with test_tabs

fn title(tab: BrowserTab) -> Text { tab.texts(css(".close-up .title > *")).join(" | ") }

// Reads a lane back as a picture, in which "#" and "-" are the days of events, "o" is another day
// that counts, and "?" is missing.
fn lane(tab: BrowserTab, side: Str) -> Text {
  days = ".verdicts.side-{side} .verdict"
  List
    .filled_by(tab.count(css(days)), at => {
      classes = tab.attribute(css("{days}:nth-of-type({at + 1})"), "class") else ""
      match classes.replace("verdict ", "") {
        "counts in-event" => "#"
        "falls_short in-event" => "-"
        "counts" => "o"
        "missing" => "?"
        else => "."
      }
    })
    .join("")
}

test "a walk visits each event of A, and the one that only B finds" {
  tab = open_worked_example()
  tab.click("Walk through the events")
  var seen: List<Text> = [title(tab)]
  while tab.attribute("Next event", "aria-disabled") != "true" {
    tab.press("right")
    seen.push(title(tab))
  }

  expect seen == [
    "A | 2–4 Dec 2000 | 3-day heat wave | Same in B",
    "A | 7–14 Dec 2000 | 8-day heat wave | Split by B",
    "A | 17–19 Dec 2000 | 3-day heat wave | Missed by B",
    "B | 22–24 Dec 2000 | 3-day heat wave | Missed by A",
    "A | 28 Dec 2000 – 3 Jan 2001 | 6-day heat wave | Same in B",
    "A | 6–8 Jan 2001 | 3-day heat wave | Merged by B",
    "A | 10–13 Jan 2001 | 4-day heat wave | Merged by B",
    "A | 23–26 Jan 2001 | 4-day heat wave | Redated by B",
  ]

  tab.click("Previous event")
  expect tab.texts(css(".place")) == ["7 of 8"]
  tab.press("escape")
  expect not tab.is_visible("Next event") and tab.is_focused("Walk through the events")
}

test "the close-up draws each day's weather, thresholds and verdicts" {
  tab = open_worked_example()
  tab.click("2 Merged by B")
  tab.click("Walk through these")

  // These are the days from 25 December to 24 January.
  expect lane(tab, "a") == "...######..###.####..o??oo..##"
  expect lane(tab, "b") == "...######..###-####..o??oo...#"

  // The scale runs from 14 to 36 °C, and the days begin with highs of 25, 25, 25 and 34.
  drawn = [
    ".measure-high .line",
    ".measure-low .line",
    ".measure-high .side-a",
    ".measure-high .side-b",
    ".measure-low .side-b",
  ].map(selector => tab.attribute(css(".plot {selector}"), "d") else "")
  expect drawn[0].starts_with("M0.5 50L1.5 50L2.5 50L3.5 9.1")
  expect drawn[0].contains("L21.5 9.1M24.5 9.1")
  expect drawn[1].starts_with("M0.5 95.5L1.5 95.5L2.5 95.5L3.5 63.6")
  expect drawn[2..].map(path => path.cut('h').0) == ["M0 27.3", "M0 36.4", "M0 72.7"]
  expect tab.texts(css(".dates span"))[..2] == ["27 Dec", "2 Jan"]
  expect tab.attribute(css(".hover-days span:nth-child(4)"), "data-tip") == """
    28 Dec 2000
    Daily high 34 °C (A's threshold 30, B's threshold 28)
    Nightly low 22 °C (B's threshold 20)
    A: counts
    B: counts
    """
}

test "the close-up stays on its days while a definition is reworded" {
  tab = open_worked_example()
  tab.click("1 Missed by B")
  tab.click("Walk through these")
  tab.click("Remove Warm nights from B")
  expect title(tab) == "A | 17–19 Dec 2000 | 3-day heat wave | Same in B"
  enter(tab, "A's minimum duration", "4")
  expect title(tab) == "B | 17–19 Dec 2000 | 3-day heat wave | Missed by A"
  enter(tab, "B's minimum duration", "4")
  expect tab.is_visible("Neither definition finds an event on these days now.")
  tab.click("Next event")
  expect title(tab).contains("28 Dec 2000")
}

test "the close-up goes when the series no longer has its days" {
  tab = open_worked_example()
  tab.click("Walk through the events")
  expect tab.is_visible("Next event")
  tab.click("Change data")
  tab.click("Invent a series")
  tab.type("First year", "2050")
  tab.type("Number of years", "1")
  tab.click("Invent it")
  expect not tab.is_visible("Next event")
}

test "a press near a bar opens it, in the lane that was pressed" {
  tab = open_worked_example()
  row = css("#year-2001 svg")
  for (day, y, expected) in [
    (40.5, 4.0, "A | 10–13 Jan"), (40.5, 12.0, "B | 6–13 Jan"), (200.0, 4.0, "A | 23–26 Jan"),
  ] {
    tab.point_at(row, day, y)
    tab.pointer_down()
    tab.pointer_up()
    expect title(tab).starts_with(expected)
  }
}

test "an event that lasts for years is drawn in part, and says so" {
  tab = open_short()
  tab.click("Remove Season from A")
  tab.click("Add Breaks to A")
  enter(tab, "A's high threshold", "-50")
  tab.click("Walk through the events")
  expect tab.count(css(".hover-days span")) <= 240
  tab.type("A's missing days", "even if missing")
  enter(tab, "A's longest break", "30")
  expect title(tab).contains("731-day heat wave")
  expect tab.count(css(".hover-days span")) == 240
  expect tab.has_text(css(".close-up"), "It goes on past the days shown.")
}

test "a seasonal threshold, the rain and the bands are each drawn on their own days" {
  tab = open_saved(
    worked_setup(),
    "2001-07-01,21,15,0\n2001-07-02,31,22,0.11\n2001-07-03,39,22,9.9\n2001-07-04,31,22,0\n2001-07-05,21,15,10",
    calendar: :thirty_day,
  )
  tab.click("Add Dry days to B")

  // With one year and a one-day window, each day's threshold is its own high.
  tab.type("B's high kind of threshold", "percentile for the date")
  tab.type("B's high window", "1-day window")
  tab.click("Remove Warm nights from B")
  tab.click("Walk through the events")

  // The scales run from 20 to 40 °C, and by square roots from 0 to 11 mm.
  expect tab.attribute(css(".measure-high .side-b"), "d") == "M0 95h1L1 45h1L2 5h1L3 45h1L4 95h1"
  expect tab.attribute(css(".measure-rain .bars"), "d")
      ?.contains("M1.2 100V90h0.6V100zM2.2 100V5.1h")
    == true
  expect style_of(tab, ".side-a .band") == "left:20%;width:60%"
}

test "the keyboard can read a day's figures" {
  tab = open_worked_example()
  tab.click("Walk through the events")
  tab.focus("Close the close-up")
  tab.press("tab")
  tab.press("right")
  wait(1s)
  expect tab.has_text(role(:tooltip), "3 Dec 2000")
  expect tab.has_text(role(:tooltip), "Daily high 33 °C (A's threshold 30, B's threshold 28)")
  expect title(tab).starts_with("A | 2–4 Dec 2000")
}

test "every tooltip is on something that takes the focus, and the arrows reach each day" {
  tab = open_worked_example()
  tab.click("Walk through the events")
  expect tab.count(css("[data-tip]:not(button):not([tabindex])")) == 0

  days = tab.count(css(".hover-days span"))
  tab.focus("Close the close-up")
  tab.press("tab")
  for _ in 0..days { tab.press("left") }
  for number in 1..=days {
    expect tab.is_focused(css(".hover-days span:nth-child({number})"))
    tab.press("right")
  }

  // The days are one stop for Tab, and the arrows never left the event.
  expect tab.count(css(".hover-days [tabindex='0']")) == 1
  expect tab.texts(css(".place")) == ["1 of 8"]
}

test "a walk visits an event that the rival has no data for, whichever side finds it" {
  tab = open_late_lows()
  (own, rival) = each(("A", "B"), ("B", "A"))
  if own == "B" { tab.click("Swap A and B") }
  tab.click("Walk through the events")
  expect title(tab) == "{own} | 10–12 Jan 2002 | 3-day heat wave | No data for {rival}"
  expect tab.texts(css(".story")) == [
    "{rival} can't judge it, for lack of a reading or a threshold. "
      + "{rival} counts 0 of its 3 days (3 without data).",
  ]
  expect tab.is_visible("1 of 3")
}

fn figures_of(tab: BrowserTab, day: Str) -> Text {
  tab.attribute(css(".hover-days [data-tip^='{day}']"), "data-tip") else ""
}

test "a day's figures give its reading, and the mean that it was judged by" {
  tab = open_averaged()
  tab.click("Walk through the events")
  expect title(tab) == "B | 11–15 Jul 2001 | 5-day heat wave | Missed by A"
  expect figures_of(tab, "12 Jul") == """
    12 Jul 2001
    Daily high 27 °C (A's threshold 30)
    B's 3-day mean high 33 °C (threshold 30)
    A: falls short
    B: counts
    """

  for offset, mean in ["25.33", "30.67", "33", "33", "33", "30.67", "25.33"] {
    expect figures_of(tab, "{10 + offset} Jul").contains("B's 3-day mean high {mean} °C")
  }
}

test "each definition has its own mean of each measure" {
  tab = open_averaged()
  tab.type("A's high averaged over", "2 days")
  tab.click("Add Warm nights to B")
  tab.type("B's low averaged over", "4 days")
  tab.click("Walk through the events")
  expect figures_of(tab, "13 Jul") == """
    13 Jul 2001
    Daily high 36 °C
    A's 2-day mean high 31.5 °C (threshold 30)
    B's 3-day mean high 33 °C (threshold 30)
    Nightly low 10 °C
    B's 4-day mean low 21.25 °C (threshold 20)
    A: counts
    B: counts
    """

  drawn = [".measure-high .mean.side-a", ".measure-high .mean.side-b", ".measure-low .mean.side-b"]
  expect drawn.all(it => tab.count(css(it)) == 1) and tab.count(css(".mean")) == 3
}

test "the mean is drawn beside the readings, and neither is drawn on a missing day" {
  tab = open_averaged(table: "2001-07-01,39\n2001-07-02,21\n2001-07-03,39\n2001-07-05,25")
  tab.click("Walk through the events")

  // The scale runs from 20 to 40 °C, and the means are 39, 30, 33, none and 32.
  expect tab.attribute(css(".measure-high > .line"), "d") == "M0.5 5L1.5 95L2.5 5M4.5 75"
  expect tab.attribute(css(".mean.side-b .line"), "d") == "M0.5 5L1.5 50L2.5 35M4.5 40"
  expect tab.count(css(".mean")) == 1 and tab.has_text(css(".key"), "the thin ones are means")
  expect lane(tab, "b") == "###?o"
  expect figures_of(tab, "4 Jul").contains("B's 3-day mean high missing")
}

test "the first mean that's drawn takes in days before those shown, and fits the scale" {
  rows = table_of(:standard, 2001, 2001, date => match date.iso() {
    "2001-06-28" => "-30"
    "2001-07-12" | "2001-07-13" | "2001-07-14" => "50"
    else => "30"
  })

  tab = open_averaged(table: rows)
  enter(tab, "A's high threshold", "40")
  enter(tab, "B's high threshold", "40")
  tab.click("Walk through the events")

  // The days shown begin on 29 June, whose mean is 10 °C. So the scale runs from 9 to 51 °C.
  expect tab.attribute(css(".hover-days span:first-child"), "data-tip") == figures_of(tab, "29 Jun")
  expect figures_of(tab, "29 Jun").contains("mean high 10 °C")
  expect tab.attribute(css(".mean .line"), "d")?.starts_with("M0.5 97.6L1.5 97.6L2.5 50") == true
}
