// The page's state, which is saved in the browser, and what follows from it.
import storage
import ./comparison { Comparison, Side }
import ./definition { Definition }
import ./invent { Recipe, invent }
import ./pasted { Pasted, read_series }
import ./scan { Scan }
import ./series { Series }
import ./setup { Setup, first_setup }

live store = storage.slot("setup", first_setup())
live pasted_store = storage.slot("pasted", Pasted {})

pub live setup = @store.value
pub live pasted = @pasted_store.value

// Each of these is worked out again only when its own part of the setup changes.
live recipe = @setup.recipe
live definition_a = @setup.a
live definition_b = @setup.b
live own_series: Series? = read_series(@pasted) catch _ { none }
pub live is_pasted = @setup.uses_pasted and @own_series is not none
pub live series = if @is_pasted and @own_series is some(own) { own } else { invent(@recipe) }
live scan_a = Scan(@series, @definition_a)
live scan_b = Scan(@series, @definition_b)
pub live compared = Comparison(@scan_a, @scan_b)

pub fn reword(side: Side, definition: Definition) {
  @store.change(setup => setup.definition(side) = copy definition)
}

pub fn use_invented(new_recipe: Recipe) {
  @store.set(Setup { ..@setup, recipe: new_recipe, uses_pasted: false })
}

pub fn use_pasted(table: Pasted) {
  @pasted_store.set(table)
  @store.set(Setup { ..@setup, uses_pasted: true })
}

pub fn swap_sides() { @store.set(Setup { ..@setup, a: @setup.b, b: @setup.a }) }
