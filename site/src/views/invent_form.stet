import ../report/wording { number_text }
import ../rules/calendar { Calendar }
import ../sources/invent { Climate, Recipe }
import ../state/workbench

pub view InventForm(edit recipe: Recipe, on.done) {
  fn submit() {
    workbench.use_invented(@recipe)
    on.done()
  }

  <form on.submit={submit()}>
    <div class="field-grid">
      <label>
        "Climate"
        <select value={edit @recipe.climate}>
          for climate in Climate.all { <option value={climate.name}>{climate.label}</option> }
        </select>
      </label>
      <label>
        "Calendar"
        <select value={edit @recipe.calendar}>
          for calendar in Calendar.all { <option value={calendar.name}>{calendar.label}</option> }
        </select>
      </label>
      <label>
        "First year" <input inputmode="numeric" required value={edit @recipe.first_year}/>
      </label>
      <label>
        "Number of years" <input inputmode="numeric" required value={edit @recipe.years}/>
      </label>
      <label>
        "Warming from start to end: {number_text(@recipe.warming * 10)} °C"
        <input type="range" aria-label="Warming" min="0" max="80" value={edit @recipe.warming}/>
      </label>
      <label>
        "Missing days: about {@recipe.missing_percent}%"
        <input
          type="range"
          aria-label="Missing days"
          min="0"
          max="30"
          value={edit @recipe.missing_percent}
        />
      </label>
      <label>
        "Seed"
        <input inputmode="numeric" required value={edit @recipe.seed}/>
        <small>"Another seed gives other weather in the same climate."</small>
      </label>
    </div>
    <footer>
      <button class="primary">"Invent it"</button>
      <button type="button" on.click={on.done()}>"Cancel"</button>
    </footer>
  </form>
}
