// Chooses the event that the close-up shows, and the days around it.
import ../rules/comparison { Comparison, Event, Outcome, Side }
import ../rules/fates { overlapping }
import ../rules/series { Series }
import ../rules/spells { Span }

const margin_days = 6
const min_window_days = 31
const max_lead_days = 60
const max_window_days = 240

// With no outcome chosen, a walk visits each event of A, and those that only B finds.
pub fn stops(comparison: Comparison, outcome: Outcome?) -> List<Event> {
  comparison.events.filter(event => if outcome is some(wanted) {
    event.outcome() == wanted
  } else {
    event.side is :a or event.fate is :missed | :no_data
  })
}

// Returns an event on these days, and prefers one of the given side.
pub fn event_on(comparison: Comparison, span: Span, side: Side) -> Event? {
  comparison.events.filter(event => event.span.overlaps(span)).min_by(event => event.side != side)
}

// A bar can be thinner than a finger, so a press picks the nearest one, on either side.
pub fn nearest(events: [Event], at: Int, side: Side) -> Event? {
  events.min_by(
    event => (max(max(event.span.first - at, at - event.span.last), 0), event.side != side)
  )
}

// Returns the days to draw, which take in both sides' events there unless they're very long.
pub fn window_around(series: Series, comparison: Comparison, span: Span) -> Span {
  var first: Int = span.first, last: Int = span.last
  for side in Side.all {
    for event in overlapping(comparison.scan(side).events, span) {
      (first, last) = (min(first, event.first), max(last, event.last))
    }
  }

  margin = max(margin_days, (min_window_days - (last - first + 1)) / 2)
  from = max(max(first - margin, span.first - max_lead_days), 0)
  series.span_within(from, min(last + margin, from + max_window_days - 1))
    else panic("the span is in the series")
}
