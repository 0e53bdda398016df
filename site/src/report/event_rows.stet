// The figures for each event, as the table shows them and as they're downloaded.
import csv
import fields
import ../rules/comparison { Comparison, Event }
import ../rules/series { Measure, Reading, Series }
import ../rules/spells { Span }
import ./wording { outcome_text }

pub type Amount = Decimal(2)

// The dates are text, since a model's aren't all real dates. `position` is the event's place in its
// comparison.
pub data EventRow {
  position: Int,
  definition: Text,
  first_day: Text,
  last_day: Text,
  days: Int,
  days_that_count: Int,
  peak_high: Amount?,
  total_rain: Amount?,
  outcome: Text,
  may_be_longer: Bool,
}

pub EventRow is fields.Fields

pub fn event_rows(series: Series, comparison: Comparison) -> List<EventRow> {
  // Each event has one row, and no missing day is added up as a dry one.
  claim result.size == comparison.events.size
  claim every position, row in result {
    row.position == position
      and (row.total_rain is none) == lacks_rain(series, comparison.events[position].span)
  }

  List.filled_by(comparison.events.size, position => row_for(series, comparison, position))
}

spec fn lacks_rain(series: Series, span: Span) -> Bool {
  any at in span.first..=span.last { series.days.get(at)?.rain is none }
}

fn row_for(series: Series, comparison: Comparison, position: Int) -> EventRow {
  claim result.position == position
  claim (result.total_rain is none) == lacks_rain(series, comparison.events[position].span)

  event = comparison.events[position]
  scan = comparison.scan(event.side)
  days = series.days[event.span.first..event.span.last + 1]
  rain = days.filter_map(day => day.rain)
  prove (rain.size == days.size) == every day in days { day.rain is not none }
  EventRow {
    position,
    definition: event.side.letter,
    first_day: days[0].date.iso(),
    last_day: days[days.size - 1].date.iso(),
    days: days.size,
    days_that_count: scan.days_that_count(event.span),
    peak_high: series.peak_high(event.span).map(high => Amount.units(high)),
    // A total that left out missing days would make them look dry.
    total_rain: if rain.size == days.size { Amount.units(rain.sum(it => Int(it))) } else { none },
    outcome: outcome_text(event.outcome()),
    may_be_longer: scan.may_be_longer(series, event.span),
  }
}

pub fn events_csv(rows: [EventRow]) -> Text {
  var writer = csv.Writer.for_programs(',', line_ending: :lf)
  writer.write_row([
    "definition", "first_day", "last_day", "days", "days_that_count", "peak_high_c",
    "total_rain_mm", "outcome", "may_be_longer",
  ])
  for row in rows {
    writer.write_row([
      row.definition,
      row.first_day,
      row.last_day,
      "{row.days}",
      "{row.days_that_count}",
      row.peak_high?.text() else "",
      row.total_rain?.text() else "",
      row.outcome,
      "{row.may_be_longer}",
    ])
  }

  writer.take_text()
}
