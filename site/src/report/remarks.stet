// What a clause comes to in this series, and a warning where the data can't support it.
import ../rules/coverage { has_gap, is_unbroken, longest_unbroken, year_has, years_with }
import ../rules/definition { Clause, Definition }
import ../rules/scan { Scan }
import ../rules/series { Measure, Reading, Series, Years }
import ../rules/thresholds { uses_each_reference_year, uses_year }
import ./wording { range_text, years_text }

part remark_proofs

// `better_years` are reference years to offer in place of the present ones.
pub data Remark { text: Text, is_warning: Bool = false, better_years: Years? = none }

// This is the length of a climate normal.
const usual_reference_years = 30
const few_years = 10

pub fn remark_on(series: Series, scan: Scan, clause: Clause) -> Remark? {
  // Whenever a percentile rests on fewer years than were chosen, there's a clause that warns.
  claim if clause is :reference and not rests_on_every_year(series, scan.definition) {
    scan.definition.has(:reference) and warns(result)
  }

  // There's no false alarm.
  claim if clause is :reference and scan.definition.has(:reference) and warns(result) {
    not rests_on_every_year(series, scan.definition)
  }

  if clause is :reference { return on_reference(series, scan.definition) }
  if clause is :dry_days { return on_dry_days(series, scan) }
  on_condition(series, scan, try clause.measure)
}

fn on_dry_days(series: Series, scan: Scan) -> Remark? {
  remark = on_condition(series, scan, :rain)
  if not asks_for_below_zero(series, scan) { return remark }
  warning = "No day can be below 0 mm. Try “at most”, so that days with no rain count."
  Remark { text: remark.map(other => "{other.text} {warning}") else warning, is_warning: true }
}

fn asks_for_below_zero(series: Series, scan: Scan) -> Bool {
  if (scan.definition.dry_days else return false).includes_tie { return false }
  for at, verdict in scan.verdicts {
    if verdict is not :out_of_season and scan.limit_at(series, at, :rain) == 0 { return true }
  }

  false
}

fn on_condition(series: Series, scan: Scan, measure: Measure) -> Remark? {
  claim if scan.definition.condition(measure) is some(condition) {
    warns(result)
      == (not series.has(measure)
        or (condition.threshold is not :fixed(_)
          and lacks_limit(series, scan, measure, scan.verdicts.size)))
  }

  if not series.has(measure) {
    return Remark {
      text: "This series has no {measure.label.lower_ascii()}, so no day can count.",
      is_warning: true,
    }
  }

  if (try scan.definition.condition(measure)).threshold is :fixed(_) { return none }
  var limits = List<Reading>(), lacks_some = false
  for at, verdict in scan.verdicts {
    invariant lacks_some == lacks_limit(series, scan, measure, at)

    if verdict is :out_of_season { continue }
    if scan.limit_at(series, at, measure) is some(limit) {
      limits.push(limit)
    } else {
      lacks_some = true
    }
  }

  if lacks_some {
    dates = if limits.is_empty() { "any date" } else { "some dates" }
    return Remark {
      text: "The reference years give no threshold for {dates}, and a day without one can't count.",
      is_warning: true,
    }
  }

  Remark { text: "Here that's {try range_text(limits, measure)}." }
}

fn on_reference(series: Series, definition: Definition) -> Remark? {
  measures = definition.percentile_measures()
  if shortfall_text(series, measures, definition.reference) is some(text) {
    return Remark { text, is_warning: true, better_years: years_to_offer(series, measures) }
  }

  if definition.reference.count() < few_years {
    Remark { text: "So few years give rough percentiles." }
  } else {
    none
  }
}

// Words the warning on the reference years for a definition that has no card to show them.
pub fn reference_warning(series: Series, definition: Definition) -> Text? {
  claim (result is none) == rests_on_every_year(series, definition)

  if not definition.uses_percentile() { return none }
  text = try shortfall_text(series, definition.percentile_measures(), definition.reference)
  "Percentiles from {years_text(definition.reference)}. {text}"
}

// Returns none if every reference year has all the measures.
fn shortfall_text(series: Series, measures: [Measure], reference: Years) -> Text? {
  claim if not measures.is_empty() {
    (result is none) == is_unbroken(series, measures, reference.first, reference.last)
  }

  lacking = measures.filter(measure => has_gap(series, measure, reference))
  if not lacking.is_empty() {
    return lacking.map(measure => gap_text(series, measure, reference)).join(" ")
  }

  years = series.years()
  (first, last) = (max(years.first, reference.first), min(years.last, reference.last))
  if first > last { return "The series has none of these years." }
  covered = Years { first, last }
  if covered == reference { return none }
  "The series has only {years_text(covered)} of these years."
}

fn gap_text(series: Series, measure: Measure, reference: Years) -> Text {
  count = years_with(series, measure, reference).size
  if count == 0 { return "{measure.label}: no readings in these years." }

  // A link can choose more years than an Int can count.
  chosen = i128(reference.last) - reference.first + 1
  "{measure.label}: readings in only {count} of these {chosen} years."
}

fn years_to_offer(series: Series, measures: [Measure]) -> Years? {
  run = try longest_unbroken(series, measures)
  Years { first: run.first, last: min(run.last, run.first + usual_reference_years - 1) }
}
