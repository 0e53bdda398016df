// The page's state, which is saved in the browser, and what follows from it.
import storage
import extra/undo
import ../rules/calendar { Month }
import ../rules/comparison { Comparison, Side }
import ../rules/definition { Definition }
import ../rules/scan { Scan }
import ../rules/series { Series }
import ../rules/yearly { Percent, years_of }
import ../sources/invent { Recipe, invent }
import ../sources/pasted { Pasted, try_reading }
import ./examples { Example }
import ./setup { Setup }

// What became of the person's own table. The page shows an invented series unless that's in use.
pub type TableStatus =
  // The setup asks for an invented series.
  | unused
  | in_use(Series)
  // An earlier release may have saved a table that this one refuses.
  | refused(reason: Text)
  // No table is saved, or it isn't the one that the setup means.
  | lost

const first_setup = Example.two_scientists.setup()

// The steps of the history share one copy of a pasted table.
data Snapshot { setup: Setup, pasted: Frozen<Pasted> }

var history = undo.History<Snapshot>.new()

// This is the history as it was before the latest change, while that can still be taken back.
var history_before: undo.History<Snapshot>? = none

// An undo after another tab's change would erase that change, so the history ends there.
live store = storage.slot("setup", first_setup, on.outside_change: end_history())

live pasted_store = storage.slot("pasted", Pasted {}, on.outside_change: end_history())

pub live setup = @store.value
pub live pasted = @pasted_store.value
pub live can_undo = @history.can_undo()
pub live can_redo = @history.can_redo()

// Says whether there's more here than a first visit shows. A setup that this release can't read is
// still someone's work.
pub live has_work = @setup != first_setup or not @pasted.text.is_empty() or @store.is_unreadable

live shared_pasted = Frozen.of(@pasted)
live snapshot = Snapshot { setup: @setup, pasted: @shared_pasted }

// Each of these is worked out again only when its own part of the setup changes.
live recipe = @setup.recipe
live definition_a = @setup.a
live definition_b = @setup.b
pub live first_month = @setup.first_month
pub live complete_percent = @setup.complete_percent
live uses_pasted = @setup.uses_pasted
live attempt = try_reading(@pasted)
live checksum = @pasted.checksum()

live has_meant_table = not @pasted.text.is_empty()
  and (@setup.table_checksum is none or @setup.table_checksum == @checksum)

pub live table_status: TableStatus = if not @uses_pasted {
  :unused
} else if not @has_meant_table {
  :lost
} else {
  match @attempt {
    :read(own) => :in_use(own)
    :refused(reason) => :refused(reason)
  }
}

pub live series = if @table_status is :in_use(own) { own } else { invent(@recipe) }
live scan_a = Scan(@series, @definition_a)
live scan_b = Scan(@series, @definition_b)
pub live compared = Comparison(@scan_a, @scan_b)
pub live years = years_of(@series, @compared, @first_month, @complete_percent)

pub fn reword(side: Side, definition: Definition) {
  var changed = copy @setup
  changed.definition(side) = definition
  use_setup(changed)
}

pub fn swap_sides() { use_setup(Setup { ..@setup, a: @setup.b, b: @setup.a }) }

pub fn start_year_in(month: Month) { use_setup(Setup { ..@setup, first_month: month }) }

pub fn set_complete_percent(percent: Percent) {
  use_setup(Setup { ..@setup, complete_percent: percent })
}

pub fn use_invented(new_recipe: Recipe) {
  use_setup(Setup { ..@setup, recipe: new_recipe, uses_pasted: false })
}

pub fn use_pasted(table: Pasted) {
  changed = Setup { ..@setup, uses_pasted: true, table_checksum: table.checksum() }
  commit(Snapshot { setup: changed, pasted: Frozen.of(table) })
}

pub fn use_setup(changed: Setup) { commit(Snapshot { ..@snapshot, setup: changed }) }

pub fn undo_change() {
  @history_before = none
  var restored = copy @snapshot
  if @history.undo(edit restored) { save(restored) }
}

pub fn redo_change() {
  @history_before = none
  var restored = copy @snapshot
  if @history.redo(edit restored) { save(restored) }
}

// Undoes the latest change as if it had never been made, so that Redo is as it was too.
pub fn take_back() {
  earlier = replace(edit @history_before, none) else return
  undo_change()
  @history = earlier
}

fn end_history() {
  @history.clear()
  @history_before = none
}

fn commit(changed: Snapshot) {
  @history_before = none
  if changed == @snapshot { return }
  @history_before = @history
  @history.record(@snapshot)
  save(changed)
}

fn save(changed: Snapshot) {
  if changed.pasted != @snapshot.pasted { @pasted_store.set(changed.pasted.value) }
  var saved = copy changed.setup

  // A setup from before there were checksums trusts whichever table is saved. Undo can bring one
  // back while its table fails to save, and the next visit would then scan the wrong table.
  if saved.uses_pasted and saved.table_checksum is none {
    saved.table_checksum = changed.pasted.value.checksum()
  }

  @store.set(saved)
}
