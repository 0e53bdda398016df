import test_tabs { BrowserTab, css, open_tab }
import ../page_helpers { enter, open_short, open_worked_example }

with test_tabs

fn copied_address(tab: BrowserTab) -> Text {
  tab.click("Share")
  tab.click("Copy a link")
  "/?{(tab.copied() else "").cut('?').1 else ""}"
}

test "a link gives a colleague the same series and definitions, once" {
  sender = open_short()
  enter(sender, "B's minimum duration", "5")
  colleague = open_tab(copied_address(sender), browser: "colleague")
  expect colleague.texts(css(".count b")) == sender.texts(css(".count b"))
  expect colleague.value("B's minimum duration") == "5"
  enter(colleague, "B's minimum duration", "6")
  colleague.reload()
  expect colleague.value("B's minimum duration") == "6"
}

test "a link leaves out a pasted table, and opening it can be undone" {
  tab = open_worked_example()
  address = copied_address(tab)
  expect tab.is_visible("Link copied. It has the definitions, but not your data.")
  expect not address.contains("2000-12")
  enter(tab, "A's minimum duration", "9")
  tab.visit(address)
  expect tab.is_visible("Your own series") and tab.value("A's minimum duration") == "3"
  tab.click("Undo")
  expect tab.value("A's minimum duration") == "9"
}

test "a damaged link changes nothing" {
  tab = open_worked_example()
  address = copied_address(tab)
  tab.visit(each(address.first_bytes(80), address.replace("days%22%3A3", "days%22%3A0")))
  expect tab.is_visible("That link is damaged, so nothing was loaded from it.")
  expect tab.texts(css(".total strong")) == ["7", "7"]
}

test "both definitions can be copied as sentences" {
  tab = open_worked_example()
  tab.click("Share")
  tab.click("Copy both definitions as text")
  expect tab.copied()
    == "A: A heat wave is at least 3 days with high above 30 °C; no breaks.\n"
      + "B: A heat wave is at least 3 days with high above 28 °C and low above 20 °C; breaks of up to 1 day."
}
