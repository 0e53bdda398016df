// A number inside a sentence.
import widgets/toasts

// The number is a whole number of units, and `places` of its digits come after the decimal point.
// An entry that doesn't fit is turned down with a reason, and the field goes back to its value.
pub view NumberField(
  label: Str,
  number: Int,
  least: Int,
  most: Int,
  places: Int = 0,
  on.change: Int,
) {
  live scale = 10.0.powi(places)

  fn enter(typed: Str) {
    units = (typed.to_float() else F64.nan()) * @scale
    if units.is_near(units.round(), 0.000001)
        and units.round().to_int(least, most) is some(entered) {
      on.change(entered)
    } else {
      kind = if places == 0 {
        "a whole number"
      } else {
        "a number with up to {places.with_noun("decimal", "decimals")}"
      }

      toasts.show("{label} has to be {kind}, from {shown(least)} to {shown(most)}.", kind: :warning)
    }
  }

  fn shown(units: Int) -> Text {
    text = (F64(units) / @scale).to_fixed(places)
    if places == 0 { text } else { text.trim_end_chars("0").trim_end_chars(".") }
  }

  <input
    type="number"
    class="number-field"
    step="any"
    aria-label={label}
    style.width="{shown(number).size + 5}ch"
    value={shown(number)}
    on.change={enter(value)}
  />
}
