// One event, day by day. It stays at the bottom of the window while the years scroll behind it.
import icons { Icon }
import ../report/story { story }
import ../report/walk { window_around }
import ../report/wording { event_noun, outcome_text, span_text }
import ../rules/comparison { Event }
import ../rules/spells { Span }
import ../state/focus
import ../state/workbench
import ./day_chart { DayChart }

pub view CloseUp() {
  if focus.days is some(days) {
    <Details span={focus.event?.span else days}/>
  } else if not focus.route.is_empty() {
    <p class="invitation">
      <span>"Press any bar to see its days, and why the two definitions differ."</span>
      <button
        id="walk"
        class="small primary"
        on.click={
          focus.begin_walk()
          Window.focus("close-up")
        }
      >
        if focus.outcome is none { "Walk through the events" } else { "Walk through these" }
      </button>
    </p>
  }
}

view Details(span: Span) {
  fn step(to: Event?) {
    if to is some(stop) { focus.step_to(stop) }
  }

  fn close() {
    focus.close()
    if not focus.route.is_empty() { Window.focus("walk") }
  }

  <section
    id="close-up"
    class="close-up"
    aria-label="Close-up"
    tabindex="-1"
    on.keydown.left={step(focus.previous)}
    on.keydown.right={step(focus.next)}
    on.keydown.escape={close()}
  >
    <header>
      <Title span={span}/>
      <nav aria-label="Events">
        if focus.route.find_where(stop => stop == focus.event) is some(at) {
          <small class="place">"{at + 1} of {focus.route.size}"</small>
        }
        <button
          class="small ghost icon"
          aria-label="Previous event"
          aria-disabled={focus.previous is none}
          on.click={step(focus.previous)}
        >
          <Icon name={icons.chevron_left}/>
        </button>
        <button
          class="small ghost icon"
          aria-label="Next event"
          aria-disabled={focus.next is none}
          on.click={step(focus.next)}
        >
          <Icon name={icons.chevron_right}/>
        </button>
        <button class="small ghost icon" aria-label="Close the close-up" on.click={close()}>
          <Icon name={icons.x}/>
        </button>
      </nav>
    </header>
    <p class="story" role="status">
      if focus.event is some(event) {
        {story(workbench.series, workbench.compared, event)}
      } else {
        "Neither definition finds an event on these days now."
      }
    </p>
    window = window_around(workbench.series, workbench.compared, span)
    <DayChart window={window} start={span.first}/>
    if window.last < span.last { <p class="note">"It goes on past the days shown."</p> }
  </section>
}

view Title(span: Span) {
  <div class="title">
    if focus.event is some(event) {
      <span class="letter side-{event.side.name}">{event.side.letter}</span>
      <h2>{span_text(workbench.series, span)}</h2>
      <span class="muted">
        "{span.length().with_commas()}-day {event_noun(workbench.setup.definition(event.side))}"
      </span>
      <span class="fate side-{event.side.name} fate-{event.fate.name}">
        {outcome_text(event.outcome())}
      </span>
    } else {
      <h2>{span_text(workbench.series, span)}</h2>
    }
  </div>
}
