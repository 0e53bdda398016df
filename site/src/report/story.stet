// Says in words what the rival definition does to one event, and why.
import ../rules/comparison { Comparison, Event }
import ../rules/definition { Definition }
import ../rules/fates { overlapping }
import ../rules/scan { Scan, longest_run }
import ../rules/series { Measure, Series, Weather }
import ../rules/spells { Span, find_spells }
import ./wording { clause_text, days_text, listed, span_text, tested_text }

pub fn story(series: Series, comparison: Comparison, event: Event) -> Text {
  rival = comparison.scan(event.side.other())
  letter = event.side.other().letter
  partners = overlapping(rival.events, event.span)
  counted = days_counted_text(series, rival, letter, event.span)
  match event.fate {
    :same => "{letter} finds an event with the same first and last day."
    :shifted => "{letter} dates it {span_text(series, partners[0])}. {counted}"
    :split => "{letter} splits it into {partners.size} events. {counted}"
    :merged => {
      others = overlapping(comparison.scan(event.side).events, partners[0]).size - 1
      dates = span_text(series, partners[0])
      "{letter} merges it with {others.with_noun("other", "others")}, into one event of {dates}. "
        + bridge(comparison, event, partners[0])
    }
    :regrouped =>
      "{letter} splits it among {partners.size} events, which take in others too. {counted}"
    :missed => "{letter} misses it. {counted}{shortfall(rival, letter, event.span)}"
    :no_data => "{letter} can't judge it, for lack of a reading or a threshold. {counted}"
  }
}

// Says how many of these days count for a definition, and what's wrong with the others. Each day
// is given one reason, so that the figures add up.
fn days_counted_text(series: Series, scan: Scan, letter: Str, span: Span) -> Text {
  var reasons = Map<Text, Int>()
  for at in span.first..=span.last {
    reasons.get_or_insert(reason_against(series, scan, at) else continue, 0) += 1
  }

  if reasons.is_empty() { return "Each of its days counts for {letter}." }
  given = reasons.map((reason, count) => "{count} {reason}").join(", ")
  "{letter} counts {scan.days_that_count(span)} of its {days_text(span.length())} ({given})."
}

fn reason_against(series: Series, scan: Scan, at: Int) -> Text? {
  match scan.verdicts[at] {
    :counts => none
    :missing => "without data"
    :out_of_season => "out of season"
    :falls_short => {
      faults = Measure.all.filter(measure => scan.falls_short_on(series, at, measure))
      complaints(scan.definition, series.days[at], faults)
    }
  }
}

fn complaints(definition: Definition, day: Weather, faults: [Measure]) -> Text {
  // These two share their words. Beside a mean or the rain, that could be misread.
  if faults is [:high, :low] and faults.all(measure => definition.averaged_over(measure) == 1) {
    return "too cool by day and night"
  }

  listed(faults.map(measure => complaint(definition, day, measure)))
}

fn complaint(definition: Definition, day: Weather, measure: Measure) -> Text {
  if measure is :rain and day.rain == 0 { return "not below 0 mm" }

  // A day can be hot, and still fall short by its mean.
  over = definition.averaged_over(measure)
  if over > 1 {
    "too cool by the {tested_text(measure, over)}"
  } else {
    complaint_of_reading(measure)
  }
}

table complaint_of_reading(measure: Measure) -> Str {
  :high => "too cool by day"
  :low  => "too cool at night"
  :rain => "too wet"
}

// Says how near a definition came to finding an event on these days, if it found a spell at all.
fn shortfall(scan: Scan, letter: Str, span: Span) -> Text {
  minimum = scan.definition.minimum
  spells = find_spells(scan.verdicts, scan.definition.breaks)
  lengths = overlapping(spells, span).map(spell => if minimum.is_in_a_row {
    longest_run(scan.verdicts[spell.first..spell.last + 1])
  } else {
    scan.days_that_count(spell)
  })

  best = lengths.max() else return ""
  " {letter} needs {clause_text(scan.definition, :minimum)}, and its best spell here has {best}."
}

// Says what holds the rival's one event together, on the days between this side's events.
fn bridge(comparison: Comparison, event: Event, merged: Span) -> Text {
  rival = comparison.scan(event.side.other())
  pieces = overlapping(comparison.scan(event.side).events, merged)
  var between = 0, counted = 0
  for at in 1..pieces.size {
    gap = rival.verdicts[pieces[at - 1].last + 1..pieces[at].first]
    between += gap.size
    counted += gap.count(verdict => verdict is :counts)
  }

  letter = event.side.other().letter
  if counted == 0 {
    return "{letter} tolerates the {days_text(between)} in between."
  }

  if counted == between {
    return "{letter} counts the {days_text(between)} in between."
  }

  "Of the {days_text(between)} in between, {letter} counts {counted} and tolerates the rest."
}
