// What a clause comes to in this series, and a warning where the data can't support it.
import ../rules/definition { Clause }
import ../rules/scan { Scan }
import ../rules/series { Measure, Reading, Series, Years }
import ./wording { range_text, years_text }

// `better_years` are reference years to offer in place of the present ones.
pub data Remark { text: Text, is_warning: Bool = false, better_years: Years? = none }

// This is the length of a climate normal.
const usual_reference_years = 30
const few_years = 10

pub fn remark_on(series: Series, scan: Scan, clause: Clause) -> Remark? {
  if clause is :reference { return on_reference(series, scan.definition.reference) }
  on_condition(series, scan, try clause.measure)
}

fn on_condition(series: Series, scan: Scan, measure: Measure) -> Remark? {
  if not series.has(measure) {
    return Remark {
      text: "This series has no {measure.label.lower_ascii()}, so no day can count.",
      is_warning: true,
    }
  }

  if (try scan.definition.condition(measure)).threshold is :fixed(_) { return none }
  var limits = List<Reading>(), lacks_some = false
  for at, verdict in scan.verdicts {
    if verdict is :out_of_season { continue }
    if scan.limit_at(series, at, measure) is some(limit) {
      limits.push(limit)
    } else {
      lacks_some = true
    }
  }

  if lacks_some {
    dates = if limits.is_empty() { "any date" } else { "some dates" }
    return Remark {
      text: "The reference years give no threshold for {dates}, and a day without one can't count.",
      is_warning: true,
    }
  }

  Remark { text: "Here that's {try range_text(limits, measure)}." }
}

fn on_reference(series: Series, reference: Years) -> Remark? {
  years = series.years()
  usual = Years {
    first: years.first,
    last: min(years.last, years.first + usual_reference_years - 1),
  }

  (first, last) = (max(years.first, reference.first), min(years.last, reference.last))
  if first > last {
    return Remark {
      text: "The series has none of these years.",
      is_warning: true,
      better_years: usual,
    }
  }

  covered = Years { first, last }
  if covered != reference {
    text = "The series has only {years_text(covered)} of these years."
    return Remark { text, is_warning: true, better_years: usual }
  }

  if covered.count() < few_years {
    Remark { text: "So few years give rough percentiles." }
  } else {
    none
  }
}
