// Says which series is being scanned, and opens a dialog to choose another.
import icons { Icon }
import widgets/dialog
import widgets/tabs
import ../report/wording { series_facts }
import ../state/workbench
import ./invent_form { InventForm }
import ./paste_form { PasteForm }

table Source | label: Str {
  invent     | "Invent a series"
  paste      | "Paste your own"
}

pub view SeriesCard() {
  var is_choosing = false
  live facts = series_facts(workbench.series)

  <section class="series" aria-label="Series">
    <div>
      <h2>
        if workbench.table_status is :in_use(_) {
          "Your own series"
        } else {
          "{workbench.setup.recipe.climate.label} (invented)"
        }
      </h2>
      <p>{@facts.join(" · ")}</p>
      match workbench.table_status {
        :unused | :in_use(_) => {}
        :refused(reason) => <TableWarning text="{reason} The table is still under Change data."/>
        :lost => <TableWarning text="It may have been too large to save. Open it again with Change data."/>
      }
    </div>
    <button class="small" on.click={@is_choosing = true}>
      <Icon name={icons.database}/>"Change data"
    </button>
    if @is_choosing { <SeriesDialog on.close={@is_choosing = false}/> }
  </section>
}

view TableWarning(text: Str) {
  <p class="warning" role="status">
    "Your own table couldn't be loaded, so this series is invented. {text}"
  </p>
}

// The drafts are kept here, so that a look at the other tab doesn't lose them.
view SeriesDialog(on.close) {
  var source = if workbench.table_status is :in_use(_) { Source.paste } else { :invent }
  var recipe = workbench.setup.recipe
  var table = workbench.pasted

  <dialog.AlertDialog class="series-dialog" aria-label="Choose a series" on.close={on.close()}>
    <tabs.Tabs
      id="source"
      aria-label="Source"
      items={Source.all}
      selected={@source}
      on.select={@source = value}
    >
      view label(choice) { {choice.label} }
    </tabs.Tabs>
    <tabs.Panel id="source">
      match @source {
        :invent => <InventForm recipe={edit @recipe} on.done={on.close()}/>
        :paste => <PasteForm table={edit @table} on.done={on.close()}/>
      }
    </tabs.Panel>
  </dialog.AlertDialog>
}
