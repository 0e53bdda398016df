import test_tabs { BrowserTab, css }
import ../fixtures/running_means { open_averaged }
import ../page_helpers { add_season, download_years, enter }
import ../sources/table_helpers { table_of }

with test_tabs

// Returns each event's first and last day, definition, peak high and outcome.
fn events(tab: BrowserTab) -> List<Text> {
  columns = [1, 2, 3, 6, 8].map(number => tab.texts(css(".events tbody tr > :nth-child({number})")))
  List.filled_by(columns[1].size, at => columns.map(column => column[at]).join(" "))
}

test "a mean bridges a cooler day, and the peak is still a reading" {
  tab = open_averaged()
  expect events(tab) == ["2001-07-11 2001-07-15 B 36 Missed by A"]
  expect tab.texts(css("[data-clause=hot_days] .words > span:first-child"))
    == ["high", "3-day mean high"]
  tab.type("B's high averaged over", "2 days")
  expect events(tab) == ["2001-07-11 2001-07-14 B 36 Missed by A"]
  tab.type("B's high averaged over", "7 days")
  expect events(tab) == ["2001-07-14 2001-07-16 B 36 Missed by A"]
}

test "hot days and warm nights can be averaged over 1 to 7 days, and dry days can't" {
  tab = open_averaged()
  for clause in ["Warm nights", "Dry days"] { tab.click("Add {clause} to A") }
  for measure in ["high", "low"] {
    expect tab.value("A's {measure} averaged over") == "1"
    expect tab.texts(css(`[aria-label="A's ` + measure + ` averaged over"] option`))
      == ["1 day", "2 days", "3 days", "4 days", "5 days", "6 days", "7 days"]
  }

  expect tab.is_visible("A's rain threshold") and not tab.is_visible("A's rain averaged over")
}

test "warm nights have a mean of their own" {
  tab = open_averaged()
  tab.click("Add Warm nights to B")
  expect tab.texts(css(".total strong")) == ["0", "0"]
  tab.type("B's low averaged over", "3 days")
  expect events(tab) == ["2001-07-11 2001-07-13 B 36 Missed by A"]
}

test "a percentile is of the means" {
  tab = open_averaged()
  tab.type("B's high comparison", "above")
  tab.type("B's high kind of threshold", "percentile of the year")
  enter(tab, "B's high percentile", "99")
  enter(tab, "B's first reference year", "2001")
  enter(tab, "B's last reference year", "2001")
  expect tab.is_visible("Here that's 30.67 °C.")
  expect events(tab) == ["2001-07-12 2001-07-14 B 36 Missed by A"]
  tab.type("B's high averaged over", "1 day")
  expect tab.is_visible("Here that's 36 °C.") and tab.texts(css(".total strong")) == ["0", "0"]
}

test "a mean is rounded before it's tested" {
  tab = open_averaged(table: "2001-07-01,30\n2001-07-02,29.99\n2001-07-03,30")
  expect events(tab) == ["2001-07-01 2001-07-03 B 30 Missed by A"]
  tab.type("B's high comparison", "above")
  expect tab.texts(css(".total strong")) == ["0", "0"]
}

test "a mean follows a model's calendar over New Year, and takes in days out of season" {
  rows = table_of(:thirty_day, 2041, 2042, date => if "2041-12-28" <= date.iso() <= "2042-01-02" {
    "36"
  } else {
    "20"
  })

  tab = open_averaged(table: rows)
  expect events(tab)
    == ["2041-12-28 2042-01-02 A 36 Redated by B", "2041-12-29 2042-01-03 B 36 Redated by A"]
  expect download_years(tab).filter(line => line.starts_with("B,"))
    == ["B,2041,1,360,360,true,1,5,5,36.00", "B,2042,1,360,360,true,0,0,,"]
  add_season(tab, "B", "January", "March")
  expect events(tab)[1..] == ["2042-01-01 2042-01-03 B 36 Redated by A"]
}
