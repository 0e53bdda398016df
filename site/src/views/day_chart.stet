// Draws a few weeks of weather against both definitions' thresholds, and each one's verdicts.
import ../report/plots {
  bars_path, dots_path, line_path, rain_scale, steps_path, temperature_scale,
}
import ../report/wording { date_text, day_text, number_text, reading_text, tested_text }
import ../rules/comparison { Side }
import ../rules/fates { overlapping }
import ../rules/series { Measure, Reading }
import ../rules/spells { Span, Verdict }
import ../state/workbench

const max_date_labels = 6
const max_days_with_dots = 90

// The keyboard enters the days at `start`.
pub view DayChart(window: Span, start: Int) {
  live tested = Measure.all.filter(
    measure => Side.all.any(side => workbench.setup.definition(side).condition(measure) is not none)
  )
  live temperatures = @tested.filter(measure => measure is not :rain)

  <div
    class="day-chart"
    class.dense={window.length() > max_days_with_dots}
    style.--days={window.length()}
  >
    if not @temperatures.is_empty() { <Plot window={window} measures={@temperatures}/> }
    if @tested.has(:rain) { <Plot window={window} measures={[:rain]}/> }
    for side in Side.all { <Verdicts window={window} side={side}/> }
    <div class="dates" aria-hidden="true">
      step = window.length().ceil_div(max_date_labels)
      for offset in step / 2..window.length() by step {
        <span style.left="{100.0 * (F64(offset) + 0.5) / F64(window.length())}%">
          {day_text(workbench.series.days[window.first + offset].date)}
        </span>
      }
    </div>
    <DayReadouts key={start} window={window} start={start} measures={@tested}/>
  </div>
  <p class="key">
    if @tested.all(measure => sides_averaging(measure).is_empty()) {
      "The colored lines are thresholds, and the bands are events. "
    } else {
      "The thick colored lines are thresholds, the thin ones are means, and the bands are events. "
    }
    if window.length() > max_days_with_dots {
      "A stripe in a band is a break, and gray days are missing."
    } else {
      "A dot is a day that counts, and a ? is a missing one."
    }
  </p>
}

// The days are one stop for Tab, and the arrow keys move between them.
view DayReadouts(window: Span, start: Int, measures: List<Measure>) {
  var chosen = start
  live current = @chosen.clamp(window.first, window.last)

  fn step(key: KeyEvent, to: Int) {
    // Elsewhere in the close-up, the arrows go to another event.
    key.stop_propagation()
    if window.has(to) { Window.focus("day-{to}") }
  }

  <div class="hover-days" role="group" aria-label="Days">
    for at in window.first..=window.last {
      figures = readout(at, measures)
      <span
        id="day-{at}"
        role="img"
        aria-label={figures}
        tabindex={if at == @current { 0 } else { -1 }}
        data-tip={figures}
        data-tip-side="top"
        on.focus={@chosen = at}
        on.keydown.left.prevent={step(event, at - 1)}
        on.keydown.right.prevent={step(event, at + 1)}
      ></span>
    }
  </div>
}

fn readings_in(window: Span, measure: Measure) -> List<Reading?> {
  workbench.series.days[window.first..window.last + 1].map(day => day.reading(measure))
}

fn limits_in(window: Span, measure: Measure, side: Side) -> List<Reading?> {
  scan = workbench.compared.scan(side)
  List.filled_by(
    window.length(),
    offset => scan.limit_at(workbench.series, window.first + offset, measure),
  )
}

fn sides_averaging(measure: Measure) -> List<Side> {
  Side.all.filter(side => workbench.setup.definition(side).averaged_over(measure) > 1)
}

fn means_in(window: Span, measure: Measure, side: Side) -> List<Reading?> {
  scan = workbench.compared.scan(side)
  List.filled_by(
    window.length(),
    offset => scan.tested_at(workbench.series, window.first + offset, measure),
  )
}

// A mean can take in days before the window, so it may lie outside the readings that are drawn.
fn drawn_in(window: Span, measure: Measure) -> List<Reading?> {
  readings_in(window, measure)
    + Side.all.flat_map(side => limits_in(window, measure, side))
    + sides_averaging(measure).flat_map(side => means_in(window, measure, side))
}

view Plot(window: Span, measures: List<Measure>) {
  is_rain = measures.has(:rain)
  drawn = measures.flat_map(it => drawn_in(window, it)).filter_map(it => it)
  scale = if is_rain { rain_scale(drawn) } else { temperature_scale(drawn) }

  <div class="plot" class.rain={is_rain}>
    for tick in scale.ticks() {
      <span class="tick" style.top="{scale.y(tick)}%">
        "{number_text(tick)} {measures[0].unit}"
      </span>
    }
    <svg
      viewBox="0 0 {window.length()} 100"
      preserveAspectRatio="none"
      role="img"
      aria-label="{measures.map(it => it.label).join(" and ")}, against the thresholds"
    >
      <path
        class="grid"
        d={scale.ticks().map(tick => "M0 {scale.y(tick)}h{window.length()}").join("")}
      />
      for measure in measures {
        readings = readings_in(window, measure)
        <g class="measure-{measure.name}">
          if is_rain {
            <path class="bars" d={bars_path(readings, scale)}/>
          } else {
            <path class="line" d={line_path(readings, scale)}/>
            <path class="dots" d={dots_path(readings, scale)}/>
          }
          for side in Side.all {
            <path
              class="limit side-{side.name}"
              d={steps_path(limits_in(window, measure, side), scale)}
            />
          }
          for side in sides_averaging(measure) {
            means = means_in(window, measure, side)
            <g class="mean side-{side.name}">
              <path class="line" d={line_path(means, scale)}/>
              <path class="dots" d={dots_path(means, scale)}/>
            </g>
          }
        </g>
      }
    </svg>
  </div>
}

view Verdicts(window: Span, side: Side) {
  scan = workbench.compared.scan(side)

  <div class="verdicts side-{side.name}">
    <b class="tick">{side.letter}</b>
    for event in overlapping(scan.events, window) key event.first {
      shown = event.within(window) else continue
      <i
        class="band"
        class.cut-start={event.first < window.first}
        class.cut-end={event.last > window.last}
        style.left="{100.0 * F64(shown.first - window.first) / F64(window.length())}%"
        style.width="{100.0 * F64(shown.length()) / F64(window.length())}%"
      ></i>
    }
    for at in window.first..=window.last {
      <span
        class="verdict {scan.verdicts[at].name}"
        class.in-event={not overlapping(scan.events, Span { first: at, last: at }).is_empty()}
      ></span>
    }
  </div>
}

fn readout(at: Size, measures: [Measure]) -> Text {
  day = workbench.series.days[at]
  var lines: List<Text> = [date_text(day.date)]
  for measure in measures {
    lines.push(measure_readout(at, measure))
    for side in sides_averaging(measure) { lines.push(mean_readout(at, measure, side)) }
  }

  for side in Side.all {
    lines.push("{side.letter}: {verdict_text(workbench.compared.scan(side).verdicts[at])}")
  }

  lines.join("\n")
}

// A threshold is given beside what it tests, so one that tests a mean is left for that line.
fn measure_readout(at: Size, measure: Measure) -> Text {
  reading =
    workbench.series.days[at].reading(measure).map(it => reading_text(it, measure)) else "missing"
  limits = Side.all
    .filter(side => not sides_averaging(measure).has(side))
    .filter_map(
      side => workbench.compared.scan(side)
        .limit_at(workbench.series, at, measure)
        .map(limit => "{side.letter}'s threshold {number_text(limit)}")
    )
  if limits.is_empty() {
    "{measure.label} {reading}"
  } else {
    "{measure.label} {reading} ({limits.join(", ")})"
  }
}

fn mean_readout(at: Size, measure: Measure, side: Side) -> Text {
  scan = workbench.compared.scan(side)
  name = tested_text(measure, scan.definition.averaged_over(measure))
  mean = scan.tested_at(workbench.series, at, measure).map(it => reading_text(it, measure))
    else "missing"
  limit =
    scan.limit_at(workbench.series, at, measure).map(it => " (threshold {number_text(it)})") else ""
  "{side.letter}'s {name} {mean}{limit}"
}

table verdict_text(verdict: Verdict) -> Str {
  :counts        => "counts"
  :falls_short   => "falls short"
  :missing       => "can't be judged"
  :out_of_season => "out of season"
}
