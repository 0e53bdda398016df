// The words and fields of each kind of clause.
import ../report/wording { days_text, relation_text, subject_text, tested_text }
import ../rules/calendar { Month, month_name }
import ../rules/comparison { Side }
import ../rules/definition { Condition, Definition, Minimum, Season, usual_limit }
import ../rules/means { max_mean_days }
import ../rules/series { Measure, Years }
import ../rules/spells { Breaks }
import ../rules/thresholds { Threshold, max_reach }
import ../state/workbench { reword }
import ./number_field { NumberField }

type Basis = fixed | seasonal | year_round

fn basis_of(threshold: Threshold) -> Basis {
  match threshold {
    :fixed(_) => :fixed
    :seasonal(_, _) => :seasonal
    :year_round(_) => :year_round
  }
}

// A percentile is kept when only its kind changes.
fn rebased(threshold: Threshold, basis: Basis, measure: Measure) -> Threshold {
  percentile = match threshold {
    :fixed(_) => if measure is :rain { 750 } else { 900 }
    :seasonal(percentile, _) | :year_round(percentile) => percentile
  }

  match basis {
    :fixed => :fixed(usual_limit(measure))
    :seasonal => :seasonal(percentile, 7)
    :year_round => :year_round(percentile)
  }
}

pub view ConditionFields(side: Side, definition: Definition, measure: Measure) {
  live name = "{side.letter}'s {subject_text(measure)}"

  fn set(condition: Condition) {
    reword(side, definition.with_condition(measure, condition) else panic("it has this condition"))
  }

  fn set_threshold(threshold: Threshold) {
    if definition.condition(measure) is some(condition) {
      set(Condition { ..condition, threshold })
    }
  }

  condition = definition.condition(measure) else return

  <span>{tested_text(measure, condition.averaged_over)}</span>
  <select
    aria-label="{@name} comparison"
    value={condition.includes_tie}
    on.change={set(Condition { ..condition, includes_tie: value })}
  >
    <option value="false">{relation_text(measure, false)}</option>
    <option value="true">{relation_text(measure, true)}</option>
  </select>
  <ThresholdNumber
    name={@name}
    measure={measure}
    threshold={condition.threshold}
    on.change={set_threshold(value)}
  />
  <select
    aria-label="{@name} kind of threshold"
    value={basis_of(condition.threshold)}
    on.change={set_threshold(rebased(condition.threshold, value, measure))}
  >
    <option value="fixed">{measure.unit}</option>
    <option value="seasonal">"percentile for the date"</option>
    <option value="year_round">"percentile of the year"</option>
  </select>
  if condition.threshold is :seasonal(percentile, reach) {
    <select
      aria-label="{@name} window"
      value={reach}
      on.change={set_threshold(:seasonal(percentile, value))}
    >
      for choice in 0..=max_reach {
        <option value={choice}>"{2 * choice + 1}-day window"</option>
      }
    </select>
  }
  if measure is not :rain {
    <span>
      "averaged over "
      <select
        aria-label="{@name} averaged over"
        value={condition.averaged_over}
        on.change={set(Condition { ..condition, averaged_over: value })}
      >
        for choice in 1..=max_mean_days { <option value={choice}>{days_text(choice)}</option> }
      </select>
    </span>
  }
}

view ThresholdNumber(name: Str, measure: Measure, threshold: Threshold, on.change: Threshold) {
  match threshold {
    :fixed(limit) => <NumberField
      label="{name} threshold"
      number={limit}
      least={measure.least}
      most={measure.most}
      places={2}
      on.change={on.change(:fixed(value))}
    />
    :seasonal(percentile, _) | :year_round(percentile) => <NumberField
      label="{name} percentile"
      number={percentile}
      least={1}
      most={999}
      places={1}
      on.change={on.change(
        if threshold is :seasonal(_, reach) { :seasonal(value, reach) } else { :year_round(value) }
      )}
    />
  }
}

pub view MinimumFields(side: Side, definition: Definition) {
  fn set(minimum: Minimum) { reword(side, Definition { ..definition, minimum }) }

  minimum = definition.minimum

  <span>"at least"</span>
  <NumberField
    label="{side.letter}'s minimum duration"
    number={minimum.days}
    least={1}
    most={365}
    on.change={set(Minimum { ..minimum, days: value })}
  />
  <span>
    if minimum.days == 1 { "such day" } else { "such days" }
  </span>
  if definition.breaks is not none or minimum.is_in_a_row {
    <select
      aria-label="{side.letter}'s way of counting days"
      value={minimum.is_in_a_row}
      on.change={set(Minimum { ..minimum, is_in_a_row: value })}
    >
      <option value="false">"in all"</option>
      <option value="true">"in a row"</option>
    </select>
  } else if minimum.days > 1 {
    <span>"in a row"</span>
  }
}

pub view BreaksFields(side: Side, definition: Definition) {
  fn set(breaks: Breaks) { reword(side, Definition { ..definition, breaks }) }

  breaks = definition.breaks else return

  <span>"up to"</span>
  <NumberField
    label="{side.letter}'s longest break"
    number={breaks.days}
    least={1}
    most={30}
    on.change={set(Breaks { ..breaks, days: value })}
  />
  <span>
    if breaks.days == 1 { "day," } else { "days," }
  </span>
  <select
    aria-label="{side.letter}'s missing days"
    value={breaks.spans_missing}
    on.change={set(Breaks { ..breaks, spans_missing: value })}
  >
    <option value="false">"none missing"</option>
    <option value="true">"even if missing"</option>
  </select>
}

pub view SeasonFields(side: Side, definition: Definition) {
  fn set(season: Season) { reword(side, Definition { ..definition, season }) }

  season = definition.season else return

  <MonthSelect
    label="{side.letter}'s first month"
    month={season.first}
    on.change={set(Season { ..season, first: value })}
  />
  <span>"to"</span>
  <MonthSelect
    label="{side.letter}'s last month"
    month={season.last}
    on.change={set(Season { ..season, last: value })}
  />
}

pub view MonthSelect(label: Str, month: Month, on.change: Month) {
  <select aria-label={label} value={month} on.change={on.change(value)}>
    for choice in 1..=12 { <option value={choice}>{month_name(choice)}</option> }
  </select>
}

// An end that's moved past the other takes it along, so the years can be entered in either order.
pub view ReferenceFields(side: Side, definition: Definition) {
  fn set(reference: Years) { reword(side, Definition { ..definition, reference }) }

  // A half-typed year may have moved the other end in what was last drawn, so this reads it anew.
  fn current() -> Years { workbench.setup.definition(side).reference }

  years = definition.reference

  <NumberField
    label="{side.letter}'s first reference year"
    number={years.first}
    least={0}
    most={9999}
    on.change={set(Years { first: value, last: max(value, current().last) })}
  />
  <span>"to"</span>
  <NumberField
    label="{side.letter}'s last reference year"
    number={years.last}
    least={0}
    most={9999}
    on.change={set(Years { first: min(value, current().first), last: value })}
  />
}
