// Draws the events of both definitions, a year to a row.
import ../report/chart_rows { ChartRow, Lane, chart_rows, months_shown }
import ../report/walk { nearest }
import ../report/wording { year_label }
import ../rules/calendar { month_name }
import ../rules/comparison { Side }
import ../rules/spells { Span }
import ../state/focus
import ../state/workbench
import ./clause_fields { MonthSelect }

const lane_height = 6
const row_margin = 2
const row_height = 2 * (lane_height + row_margin)

pub view YearChart() {
  live months = months_shown(workbench.setup.a, workbench.setup.b, workbench.first_month)
  live rows = chart_rows(
    workbench.series, workbench.compared, workbench.years, workbench.first_month, @months,
  )
  live most_in_a_year =
    @rows.flat_map(row => row.lanes.filter_map(lane => lane.figures.tally?.events)).max() else 0

  <label class="setting">
    "Year starts in"
    <MonthSelect
      label="Year starts in"
      month={workbench.first_month}
      on.change={workbench.start_year_in(value)}
    />
  </label>
  <div
    class="year-chart"
    class.filtered={focus.outcome is not none}
    class.long-labels={workbench.first_month != 1}
  >
    <div class="year-row axis" aria-hidden="true">
      <span></span>
      <div class="months">
        for month in @months {
          <span>{month_name(month)[..1]}<small>{month_name(month)[1..3]}</small></span>
        }
      </div>
      <div class="counts">
        for side in Side.all { <span class="title side-{side.name}">{side.letter}</span> }
      </div>
    </div>
    for row in @rows { <Row row={row} most_in_a_year={@most_in_a_year}/> }
    <p class="key">
      <span><i class="swatch lanes"></i>"A's events above, B's below"</span>
      <span><i class="swatch faint"></i>"Days that count, but make no event"</span>
      if @months.size == 12 { <span>"▸ Runs into the next year"</span> }
      <span><i class="swatch gap"></i>"No data, or no threshold"</span>
      <span>"* Incomplete year"</span>
      <span>"– Year without data"</span>
    </p>
  </div>
}

view Row(row: ChartRow, most_in_a_year: Int) {
  live picked = if focus.event is some(event) and row.recorded is some(recorded) {
    event.span.within(recorded)
  } else {
    none
  }

  fn pick_nearest(press: PointerEvent) {
    at = row.start + (press.x / press.width * F64(row.width)).floor().to_int_clamped(0, row.width)
    side: Side = if press.y < press.height / 2.0 { :a } else { :b }
    events = row.lanes.flat_map(lane => lane.pieces.map(piece => piece.event))
    focus.open(nearest(events, at, side) else return)
  }

  <div id="year-{row.year}" class="year-row" class.current={@picked is not none}>
    <span class="year">{year_label(row.year, workbench.first_month)}</span>
    // The keyboard reaches the same events through the close-up and the table.
    <svg
      viewBox="{row.start} 0 {row.width} {row_height}"
      preserveAspectRatio="none"
      role="presentation"
      on.click={pick_nearest(event)}
    >
      if row.recorded is some(recorded) {
        <rect
          class="recorded"
          x={recorded.first}
          y={row_margin}
          width={recorded.length()}
          height={2 * lane_height}
        />
      }
      <path class="month-lines" d={row.month_starts[1..].map(x => "M{x} 0v{row_height}").join("")}/>
      for lane in row.lanes key lane.side { <LaneMarks lane={lane}/> }
      if @picked is some(span) {
        <rect class="picked" x={span.first} y="0" width={span.length()} height={row_height}/>
      }
    </svg>
    <div class="counts">
      for lane in row.lanes key lane.side {
        <Count lane={lane} most_in_a_year={most_in_a_year}/>
      }
    </div>
  </div>
}

view Count(lane: Lane, most_in_a_year: Int) {
  <span class="count side-{lane.side.name}">
    if lane.figures.tally is some(tally) {
      <b>"{tally.events}"</b>
      if not lane.figures.is_complete { <span role="img" aria-label="Incomplete year">"*"</span> }
      <i style.width="{100 * tally.events / max(most_in_a_year, 1)}%"></i>
    } else {
      <b role="img" aria-label="No data">"–"</b>
    }
  </span>
}

view LaneMarks(lane: Lane) {
  top = if lane.side is :a { row_margin } else { row_margin + lane_height }

  <g class="side-{lane.side.name}">
    <path class="missing-days" d={boxes(lane.missing, top)}/>
    <path class="counting-days" d={boxes(lane.counting, top)}/>
    for piece in lane.pieces key piece.shown.first {
      <rect
        class="event fate-{piece.event.fate.name}"
        class.dimmed={focus.involved is some(spans) and not spans.has(piece.event.span)}
        x={piece.shown.first}
        y={top}
        width={piece.shown.length()}
        height={lane_height}
      />
      if piece.event.span.last > piece.shown.last {
        <path class="runs-on" d="M{piece.shown.last + 1} {top}l3 3l-3 3z"/>
      }
    }
  </g>
}

fn boxes(spans: [Span], top: Int) -> Text {
  spans.map(span => "M{span.first} {top}h{span.length()}v{lane_height}H{span.first}z").join("")
}
