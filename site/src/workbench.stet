// The page's state, which is saved in the browser, and what follows from it.
import storage
import ./comparison { Comparison, Side }
import ./definition { Definition }
import ./invent { invent }
import ./scan { Scan }
import ./setup { Setup, first_setup }

live store = storage.slot("setup", first_setup())

pub live setup = @store.value

// Each of these is worked out again only when its own part of the setup changes.
live recipe = @setup.recipe
live definition_a = @setup.a
live definition_b = @setup.b
pub live series = invent(@recipe)
live scan_a = Scan(@series, @definition_a)
live scan_b = Scan(@series, @definition_b)
pub live compared = Comparison(@scan_a, @scan_b)

pub fn reword(side: Side, definition: Definition) {
  @store.change(setup => setup.definition(side) = copy definition)
}
