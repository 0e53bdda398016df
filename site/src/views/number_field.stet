// A number inside a clause. It takes effect as it's typed. If it waited for the focus to leave, the
// page would shift under the very click that moved the focus.
import widgets/toasts
import ../state/workbench

// An entry that's under way. `is_applied` says that it's the latest step in the history.
data Entry { text: Text, number_before: Int, is_applied: Bool }

// The number is a whole number of units, and `places` of its digits come after the decimal point.
// An entry that doesn't fit is turned down with a reason, and the field goes back to its number.
pub view NumberField(
  label: Str,
  number: Int,
  least: Int,
  most: Int,
  places: Int = 0,
  on.change: Int,
) {
  var entry: Entry? = none
  live scale = 10.0.powi(places)

  // Each key takes back the one before, so a whole entry is one step to undo, and a half-typed
  // number leaves no trace.
  fn type(text: Str) {
    number_before = @entry?.number_before else number
    if @entry?.is_applied == true { workbench.take_back() }
    typed = parsed(text) else number_before
    @entry = Entry { text, number_before, is_applied: typed != number_before }
    if typed != number_before { on.change(typed) }
  }

  fn finish() {
    finished = replace(edit @entry, none) else return
    if parsed(finished.text) is not none { return }
    kind = if places == 0 {
      "a whole number"
    } else {
      "a number with up to {places.with_noun("decimal", "decimals")}"
    }

    toasts.show("{label} has to be {kind}, from {shown(least)} to {shown(most)}.", kind: :warning)
  }

  fn parsed(text: Str) -> Int? {
    units = (try text.to_float()) * @scale
    if units.is_near(units.round(), 0.000001) { units.round().to_int(least, most) } else { none }
  }

  fn shown(units: Int) -> Text {
    text = (F64(units) / @scale).to_fixed(places)
    if places == 0 { text } else { text.trim_end_chars("0").trim_end_chars(".") }
  }

  <input
    type="number"
    step="any"
    aria-label={label}
    style.width="{max(shown(number).size, 3) + 4}ch"
    value={@entry?.text else shown(number)}
    on.input={type(value)}
    on.change={finish()}
    on.blur={finish()}
  />
}
