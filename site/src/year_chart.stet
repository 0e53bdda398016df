// Draws the events of both definitions, a year to a row.
import ./calendar { month_name }
import ./focus
import ./spells { Span }
import ./workbench
import ./year_rows { Lane, YearRow, months_shown, year_rows }

const row_height = 14.0
const lane_height = 5.5

pub view YearChart() {
  live months = months_shown(workbench.setup.a, workbench.setup.b)
  live rows = year_rows(workbench.series, workbench.compared, @months)
  live most_in_a_year = @rows.flat_map(row => row.lanes.map(lane => lane.count)).max() else 0

  <div class="year-chart">
    <div class="year-row axis" aria-hidden="true">
      <span></span>
      <div class="months">
        for month in @months.first..=@months.last { <span>{month_name(month)[..3]}</span> }
      </div>
      <span class="counts-title">"Events"</span>
    </div>
    for row in @rows { <Row row={row} most_in_a_year={@most_in_a_year}/> }
  </div>
}

view Row(row: YearRow, most_in_a_year: Int) {
  <div class="year-row" data-year={row.year}>
    <span class="year">"{row.year}"</span>
    <svg
      viewBox="{row.start} 0 {row.width} {row_height}"
      preserveAspectRatio="none"
      role="img"
      aria-label="Events in {row.year}"
    >
      if row.recorded is some(recorded) {
        <rect
          class="recorded"
          x={recorded.first}
          y="0.5"
          width={recorded.length()}
          height={row_height - 1.0}
        />
      }
      <path class="month-lines" d={row.month_starts[1..].map(x => "M{x} 0v{row_height}").join("")}/>
      for lane in row.lanes key lane.side { <LaneMarks row={row} lane={lane}/> }
    </svg>
    <div class="counts">
      for lane in row.lanes key lane.side {
        <span class="count side-{lane.side.name}">
          <b>"{lane.count}"</b>
          <i style.width="{100 * lane.count / max(most_in_a_year, 1)}%"></i>
        </span>
      }
    </div>
  </div>
}

view LaneMarks(row: YearRow, lane: Lane) {
  top = if lane.side is :a { 1.25 } else { 7.25 }

  <g class="side-{lane.side.name}">
    <path class="missing-days" d={boxes(lane.missing, top)}/>
    <path class="counting-days" d={boxes(lane.counting, top)}/>
    for piece in lane.pieces key piece.shown.first {
      <rect
        class="event fate-{piece.event.fate.name}"
        class.dimmed={focus.outcome is some(outcome) and not row.involves(piece, outcome)}
        x={piece.shown.first}
        y={top}
        width={piece.shown.length()}
        height={lane_height}
      />
    }
  </g>
}

fn boxes(spans: [Span], top: F64) -> Text {
  spans.map(span => "M{span.first} {top}h{span.length()}v{lane_height}H{span.first}z").join("")
}
