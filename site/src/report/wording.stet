// Puts numbers, dates and definitions into words.
import ../rules/calendar { Date, Month, month_name }
import ../rules/comparison { Outcome }
import ../rules/definition { Clause, Condition, Definition }
import ../rules/means { MeanDays }
import ../rules/series { Measure, Reading, Series, Years }
import ../rules/spells { Span }
import ../rules/thresholds { Percentile, Threshold }

// Writes a reading as a number with no needless zeros, such as 30 or 0.25.
pub fn number_text(reading: Int) -> Text {
  (sign, whole, hundredths) =
    (if reading < 0 { "-" } else { "" }, reading.abs() / 100, reading.abs() % 100)
  if hundredths == 0 { return "{sign}{whole}" }
  if hundredths % 10 == 0 {
    "{sign}{whole}.{hundredths / 10}"
  } else {
    "{sign}{whole}.{hundredths.zero_pad(2)}"
  }
}

// Writes both decimals, as in 8.70.
pub fn hundredths_text(hundredths: Int) -> Text {
  size = hundredths.abs()
  "{if hundredths < 0 { "−" } else { "" }}{size / 100}.{(size % 100).zero_pad(2)}"
}

pub fn change_text(hundredths: Int) -> Text {
  "{if hundredths > 0 { "+" } else { "" }}{hundredths_text(hundredths)}"
}

pub fn reading_text(reading: Reading, measure: Measure) -> Text {
  "{number_text(reading)} {measure.unit}"
}

pub fn years_text(years: Years) -> Text {
  if years.first == years.last { "{years.first}" } else { "{years.first}–{years.last}" }
}

// A year that starts after January is labeled as in "2003–04".
pub fn year_label(year: Int, first_month: Month) -> Text {
  if first_month == 1 { "{year}" } else { "{year}–{((year + 1) % 100).zero_pad(2)}" }
}

pub fn complete_years_text(count: Int) -> Text {
  years = if count == 0 { "No year is" } else { count.with_noun("year is", "years are") }
  "{years} complete for both definitions."
}

pub fn day_text(date: Date) -> Text { "{date.day} {month_name(date.month)[..3]}" }
pub fn date_text(date: Date) -> Text { "{day_text(date)} {date.year}" }

fn dates_text(first: Date, last: Date) -> Text {
  if first == last { return date_text(first) }
  if first.year != last.year { return "{date_text(first)} – {date_text(last)}" }
  if first.month != last.month { return "{day_text(first)} – {date_text(last)}" }
  "{first.day}–{date_text(last)}"
}

pub fn span_text(series: Series, span: Span) -> Text {
  dates_text(series.days[span.first].date, series.days[span.last].date)
}

pub fn days_text(count: Int) -> Text { count.with_noun("day", "days") }

// Joins items as in "a, b and c".
pub fn listed(items: [Text]) -> Text {
  last = items.last() else return ""
  if items.size == 1 { last } else { "{items[..items.size - 1].join(", ")} and {last}" }
}

fn ordinal(percentile: Percentile) -> Text {
  whole = percentile / 10
  ending = if percentile % 10 != 0 or whole / 10 == 1 {
    "th"
  } else {
    match whole % 10 {
      1 => "st"
      2 => "nd"
      3 => "rd"
      else => "th"
    }
  }

  "{number_text(percentile * 10)}{ending}"
}

pub table relation_text(measure: Measure, includes_tie: Bool) -> Str {
  :rain | false => "below"
  :rain | true  => "at most"
  _     | false => "above"
  _     | true  => "at least"
}

pub table subject_text(measure: Measure) -> Str {
  :high => "high"
  :low  => "low"
  :rain => "rain"
}

// Names what a clause tests, as in "high" or "3-day mean high".
pub fn tested_text(measure: Measure, over: MeanDays) -> Text {
  if over == 1 { subject_text(measure) } else { "{over}-day mean {subject_text(measure)}" }
}

fn threshold_text(threshold: Threshold, measure: Measure) -> Text {
  match threshold {
    :fixed(value) => reading_text(value, measure)
    :seasonal(percentile, reach) =>
      "the {ordinal(percentile)} percentile for the date ({2 * reach + 1}-day window)"
    :year_round(percentile) => "the {ordinal(percentile)} percentile of the whole year"
  }
}

fn condition_text(condition: Condition?, measure: Measure) -> Text {
  tested = condition else return "any {subject_text(measure)}"
  relation = relation_text(measure, tested.includes_tie)
  subject = tested_text(measure, tested.averaged_over)
  "{subject} {relation} {threshold_text(tested.threshold, measure)}"
}

// Returns what a definition says on one point, even if it has no such clause.
pub fn clause_text(definition: Definition, clause: Clause) -> Text {
  match clause {
    :hot_days => condition_text(definition.hot_days, :high)
    :warm_nights => condition_text(definition.warm_nights, :low)
    :dry_days => condition_text(definition.dry_days, :rain)
    :minimum => {
      days = days_text(definition.minimum.days)
      if definition.minimum.is_in_a_row { "at least {days} in a row" } else { "at least {days}" }
    }
    :breaks => {
      breaks = definition.breaks else return "no breaks"
      gaps = if breaks.spans_missing { ", missing days included" } else { "" }
      "breaks of up to {days_text(breaks.days)}{gaps}"
    }
    :season => {
      season = definition.season else return "all year"
      (first, last) = (month_name(season.first), month_name(season.last))
      if first == last { "in {first}" } else { "from {first} to {last}" }
    }
    :reference => "percentiles from {years_text(definition.reference)}"
  }
}

// Returns what the definition's events are called. An "s" makes each of these plural.
pub fn event_noun(definition: Definition) -> Str {
  if definition.dry_days is none { return "heat wave" }
  if definition.hot_days is none and definition.warm_nights is none {
    "dry spell"
  } else {
    "hot, dry spell"
  }
}

// Returns the whole definition as one sentence, to paste into a paper's methods.
pub fn sentence(definition: Definition) -> Text {
  present = Clause.all.filter(clause => definition.has(clause) or clause is :breaks)
  conditions = present
    .filter(clause => clause.measure is not none)
    .map(clause => clause_text(definition, clause))
  others = present
    .filter(clause => clause is :breaks | :season | :reference)
    .map(clause => clause_text(definition, clause))
  duration = clause_text(definition, :minimum)
  "A {event_noun(definition)} is {duration} with {listed(conditions)}; {others.join("; ")}."
}

// Returns the least and the greatest of some readings, as in "12 to 31.5 °C".
pub fn range_text(readings: [Reading], measure: Measure) -> Text? {
  (least, most) = (try readings.min(), try readings.max())
  if least == most {
    reading_text(most, measure)
  } else {
    "{number_text(least)} to {reading_text(most, measure)}"
  }
}

// A day is incomplete if it lacks a reading of a kind that other days have.
pub fn series_facts(series: Series) -> List<Text> {
  measures = Measure.all.filter(measure => series.has(measure))
  incomplete = series.days.count(day => measures.any(measure => day.reading(measure) is none))
  [
    years_text(series.years()),
    series.calendar.label,
    "{days_text(series.days.size)}, {incomplete.with_commas()} with missing data",
  ]
}

pub fn outcome_text(outcome: Outcome) -> Text {
  rival = outcome.side.other().letter
  match outcome.fate {
    :same => "Same in {rival}"
    :shifted => "Redated by {rival}"
    :split => "Split by {rival}"
    :merged => "Merged by {rival}"
    :regrouped => "Split and merged by {rival}"
    :missed => "Missed by {rival}"
    :no_data => "No data for {rival}"
  }
}
