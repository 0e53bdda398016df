// What a clause comes to in this series, and a warning where the data can't support it.
import ../rules/coverage { has_gap, is_unbroken, longest_unbroken, year_has, years_with }
import ../rules/definition { Clause, Condition, Definition }
import ../rules/scan { Scan }
import ../rules/series { Measure, Reading, Series, Years }
import ../rules/thresholds { Threshold, uses_each_reference_year, uses_year }
import ./wording { range_text, years_text }

part remark_proofs

// `better_years` are reference years to offer in place of the present ones.
pub data Remark { text: Text, is_warning: Bool = false, better_years: Years? = none }

// This is the length of a climate normal.
const usual_reference_years = 30
const few_years = 10

pub fn remark_on(series: Series, scan: Scan, clause: Clause) -> Remark? {
  // Whenever a percentile rests on fewer years than were chosen, there's a clause that warns.
  claim if clause is :reference and not rests_on_every_year(series, scan.definition) {
    scan.definition.has(:reference) and warns(result)
  }

  // There's no false alarm.
  claim if clause is :reference and scan.definition.has(:reference) and warns(result) {
    not rests_on_every_year(series, scan.definition)
  }

  if clause is :reference { return on_reference(series, scan.definition) }
  on_condition(series, scan, try clause.measure)
}

fn on_condition(series: Series, scan: Scan, measure: Measure) -> Remark? {
  claim if scan.definition.condition(measure) is some(condition) {
    warns(result)
      == (not series.has(measure)
        or holds_a_day_to(series, scan, measure, condition.threshold, none)
        or (measure is :rain
          and not condition.includes_tie
          and holds_a_day_to(series, scan, measure, condition.threshold, 0)))
  }

  condition = try scan.definition.condition(measure)
  limits = limits_in_season(series, scan, measure, condition.threshold)
  joined(on_limits(series, measure, condition, limits), on_zero_limit(measure, condition, limits))
}

// What a threshold comes to on the series' days in season, and whether any of them has none.
data SeasonLimits { known: List<Reading> = [], lacks_some: Bool = false }

fn limits_in_season(
  series: Series,
  scan: Scan,
  measure: Measure,
  threshold: Threshold,
) -> SeasonLimits {
  claim result.lacks_some == holds_a_day_to(series, scan, measure, threshold, none)
  claim every limit: Reading {
    result.known.has(limit) == holds_a_day_to(series, scan, measure, threshold, limit)
  }

  if threshold is :fixed(value) {
    is_ever_in_season = scan.verdicts.any(verdict => verdict is not :out_of_season)
    return SeasonLimits { known: if is_ever_in_season { [value] } else { [] } }
  }

  var known = List<Reading>(), lacks_some = false
  for at, verdict in scan.verdicts {
    if verdict is :out_of_season { continue }
    if scan.limit_at(series, at, measure) is some(limit) {
      known.push(limit)
    } else {
      lacks_some = true
    }
  }

  SeasonLimits { known, lacks_some }
}

fn on_limits(
  series: Series,
  measure: Measure,
  condition: Condition,
  limits: SeasonLimits,
) -> Remark? {
  if not series.has(measure) {
    return warning("This series has no {measure.label.lower_ascii()}, so no day can count.")
  }

  if condition.threshold is :fixed(_) { return none }
  if limits.lacks_some {
    dates = if limits.known.is_empty() { "any date" } else { "some dates" }
    return warning(
      "The reference years give no threshold for {dates}, and a day without one can't count."
    )
  }

  Remark { text: "Here that's {try range_text(limits.known, measure)}." }
}

fn on_zero_limit(measure: Measure, condition: Condition, limits: SeasonLimits) -> Remark? {
  if measure is not :rain or condition.includes_tie or not limits.known.has(0) { return none }
  warning("No day can be below 0 mm. Try “at most”, so that days with no rain count.")
}

fn warning(text: Str) -> Remark { Remark { text, is_warning: true } }

fn joined(first: Remark?, second: Remark?) -> Remark? {
  (some(one), some(other)) = (first, second) else return first else second
  Remark { text: "{one.text} {other.text}", is_warning: one.is_warning or other.is_warning }
}

fn on_reference(series: Series, definition: Definition) -> Remark? {
  measures = definition.percentile_measures()
  if shortfall_text(series, measures, definition.reference) is some(text) {
    return Remark { text, is_warning: true, better_years: years_to_offer(series, measures) }
  }

  if definition.reference.count() < few_years {
    Remark { text: "So few years give rough percentiles." }
  } else {
    none
  }
}

// Words the warning on the reference years for a definition that has no card to show them.
pub fn reference_warning(series: Series, definition: Definition) -> Text? {
  claim (result is none) == rests_on_every_year(series, definition)

  if not definition.uses_percentile() { return none }
  text = try shortfall_text(series, definition.percentile_measures(), definition.reference)
  "Percentiles from {years_text(definition.reference)}. {text}"
}

// Returns none if every reference year has all the measures.
fn shortfall_text(series: Series, measures: [Measure], reference: Years) -> Text? {
  claim if not measures.is_empty() {
    (result is none) == is_unbroken(series, measures, reference.first, reference.last)
  }

  lacking = measures.filter(measure => has_gap(series, measure, reference))
  if not lacking.is_empty() {
    return lacking.map(measure => gap_text(series, measure, reference)).join(" ")
  }

  years = series.years()
  (first, last) = (max(years.first, reference.first), min(years.last, reference.last))
  if first > last { return "The series has none of these years." }
  covered = Years { first, last }
  if covered == reference { return none }
  "The series has only {years_text(covered)} of these years."
}

fn gap_text(series: Series, measure: Measure, reference: Years) -> Text {
  count = years_with(series, measure, reference).size
  if count == 0 { return "{measure.label}: no readings in these years." }

  // A link can choose more years than an Int can count.
  chosen = i128(reference.last) - reference.first + 1
  "{measure.label}: readings in only {count} of these {chosen} years."
}

fn years_to_offer(series: Series, measures: [Measure]) -> Years? {
  run = try longest_unbroken(series, measures)
  Years { first: run.first, last: min(run.last, run.first + usual_reference_years - 1) }
}
