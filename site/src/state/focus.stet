// What the person is looking at. None of this is saved.
import ../report/chart_rows { spans_involved }
import ../report/walk { event_on, stops }
import ../rules/calendar { Date }
import ../rules/comparison { Event, Outcome, Side }
import ../rules/spells { Span }
import ./workbench

// A pick is kept as dates, so the close-up stays on the same days while a definition is reworded.
data Pick { side: Side, first: Date, last: Date }

var chosen_outcome: Outcome? = none
var picked: Pick? = none

// A rewording can leave the chosen outcome with no events, and then nothing is picked out.
pub live outcome: Outcome? = if @chosen_outcome is some(chosen)
    and workbench.compared.count(chosen) > 0 {
  chosen
} else {
  none
}

pub live involved = @outcome.map(chosen => spans_involved(workbench.compared, chosen))

pub live days: Span? = if @picked is some(it) {
  workbench.series.span_between(it.first, it.last)
} else {
  none
}

pub live event: Event? = if @picked is some(it) and @days is some(span) {
  event_on(workbench.compared, span, it.side)
} else {
  none
}

pub live route = stops(workbench.compared, @outcome)
live position = @event?.span.first else @days?.first else 0
pub live previous = @route.last_where(stop => stop.span.first < @position)
pub live next = @route.first_where(stop => stop.span.first > @position)

pub fn step_to(chosen: Event) {
  first = workbench.series.days[chosen.span.first].date
  @picked = Pick { side: chosen.side, first, last: workbench.series.days[chosen.span.last].date }
  Window.scroll_into_view("year-{first.year_from(workbench.first_month)}")
}

pub fn open(chosen: Event) {
  step_to(chosen)
  Window.focus("close-up")
}

pub fn close() { @picked = none }

pub fn toggle_outcome(clicked: Outcome) {
  @chosen_outcome = if @outcome == clicked { none } else { clicked }
}

pub fn begin_walk() {
  if @route.first() is some(first) { open(first) }
}
