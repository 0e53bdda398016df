// Hands the definitions to a colleague, as a link or as text, and takes in a colleague's link.
import browser
import json
import router
import widgets/toasts
import ../report/wording { sentence }
import ../rules/comparison { Side }
import ./setup { Setup }
import ./workbench

// This is a link that's waiting for an answer. It isn't saved, so a reload drops it.
pub var waiting_link: Setup? = none

// A link holds an invented series' recipe, and never a pasted table.
pub fn copy_link() {
  uses_pasted = workbench.table_status is :in_use(_)
  shared = Setup { ..workbench.setup, uses_pasted, table_checksum: none }
  encoded = json.encode(shared).percent_encode()
  notice = if uses_pasted {
    "Link copied. It has the definitions, but not your data."
  } else {
    "Link copied."
  }

  copy_text("{window.location.origin}/?setup={encoded}", notice)
}

pub fn copy_wording() {
  copy_text(sentences(workbench.setup).join("\n"), "Definitions copied.")
}

pub fn sentences(worded: Setup) -> List<Text> {
  Side.all.map(side => "{side.letter}: {sentence(worded.definition(side))}")
}

action copy_text(text: Text, notice: Text) {
  queue if running

  if await Clipboard.write(text) {
    toasts.show(notice, kind: :success)
  } else {
    toasts.show("This browser wouldn't copy it.", kind: :error)
  }
}

task open_link {
  text = router.query("setup") else return

  // The address is cleared, or a reload would undo whatever has been changed since.
  router.replace("/")
  shared = json.try_decode<Setup>(text) else {
    toasts.show("That link is damaged, so nothing was loaded from it.", kind: :error)
    return
  }

  if workbench.has_work and workbench.setup.with_link(shared) != workbench.setup {
    @waiting_link = shared
  } else {
    use_link(shared)
  }
}

pub fn use_link(link: Setup) {
  @waiting_link = none
  workbench.use_setup(workbench.setup.with_link(link))
  if link.uses_pasted {
    toasts.show(
      "The link had definitions, but not the sender's data. They're applied to the series here.",
      duration: 10s,
    )
  }
}

pub fn keep_mine() { @waiting_link = none }
