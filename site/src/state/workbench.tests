import test_tabs { BrowserTab, css, open_tab }
import ../fixtures/worked_example { worked_setup }
import ../page_helpers { enter, open_worked_table, paste_table }

with test_tabs

type Step = paste | paste_without_room | undo | undo_without_room | redo

fn paste_year(tab: BrowserTab, year: Int) { paste_table(tab, "{year}-07-01,31") }

fn press_if_enabled(tab: BrowserTab, label: Str) {
  if tab.is_enabled(label) { tab.click(label) }
}

test "the next visit scans the table that was in use, or says that it can't" {
  set_time_limit(120s)
  steps = [each(Step.all), each(Step.all)]
  tab = open_worked_table(Setup { ..worked_setup(), recipe: Recipe { years: 1 } })
  paste_year(tab, 1970)
  paste_year(tab, 1971)
  for at, step in steps {
    tab.set_storage_full(step is :paste_without_room | :undo_without_room)
    match step {
      :paste | :paste_without_room => paste_year(tab, 1980 + at)
      :undo | :undo_without_room => press_if_enabled(tab, "Undo")
      :redo => press_if_enabled(tab, "Redo")
    }
  }

  // A definition is small, so it's saved even where a table isn't.
  tab.set_storage_full(false)
  enter(tab, "A's minimum duration", "1")

  visit = open_tab("/")
  if visit.count(css(".series .warning")) == 0 {
    expect visit.texts(css(".year")) == tab.texts(css(".year"))
  } else {
    expect steps[1] is not :paste
      and steps.any(it => it is :paste_without_room | :undo_without_room)
    expect not visit.is_visible("Your own series")
  }
}
