// Hands the definitions to a colleague, as a link or as text.
import browser
import json
import router
import widgets/toasts
import ../report/wording { sentence }
import ../rules/comparison { Side }
import ./setup { Setup }
import ./workbench

// A link holds an invented series' recipe, and never a pasted table.
pub fn copy_link() {
  shared = Setup { ..workbench.setup, uses_pasted: workbench.is_pasted, table_checksum: none }
  encoded = json.encode(shared).percent_encode()
  notice = if workbench.is_pasted {
    "Link copied. It has the definitions, but not your data."
  } else {
    "Link copied."
  }

  copy_text("{window.location.origin}/?setup={encoded}", notice)
}

pub fn copy_wording() {
  lines = Side.all.map(side => "{side.letter}: {sentence(workbench.setup.definition(side))}")
  copy_text(lines.join("\n"), "Definitions copied.")
}

action copy_text(text: Text, notice: Text) {
  queue if running

  if await Clipboard.write(text) {
    toasts.show(notice, kind: :success)
  } else {
    toasts.show("This browser wouldn't copy it.", kind: :error)
  }
}

task open_link {
  text = router.query("setup") else return

  // The address is cleared, or a reload would undo whatever has been changed since.
  router.replace("/")
  shared = json.try_decode<Setup>(text) else {
    toasts.show("That link is damaged, so nothing was loaded from it.", kind: :error)
    return
  }

  if shared.uses_pasted {
    workbench.use_setup(Setup { ..workbench.setup, a: shared.a, b: shared.b })
    toasts.show(
      "The link had definitions, but not the sender's data. They're applied to the series here.",
      duration: 10s,
    )
  } else {
    workbench.use_setup(shared)
  }
}
