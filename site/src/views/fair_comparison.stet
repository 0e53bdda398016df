// Both definitions' means and trends, over the same years.
import ../report/wording { change_text, complete_years_text, hundredths_text }
import ../rules/comparison { Side }
import ../rules/summary { comparable, summarize, years_for_a_trend }
import ../state/workbench

pub view FairComparison() {
  live count = comparable(workbench.years).size

  <div class="fair">
    <p role="status">
      <b>{complete_years_text(@count)}</b>
      if @count < years_for_a_trend { " A trend takes ten." }
    </p>
    <div class="summaries">
      for side in Side.all { <SideSummary side={side}/> }
    </div>
  </div>
}

view SideSummary(side: Side) {
  figures = summarize(workbench.years, side)
  means = figures.means else return

  <div class="summary side-{side.name}">
    <span class="letter">{side.letter}</span>
    <div>
      <p>
        "Mean: " <b>{hundredths_text(means.events)}</b> " events and "
        <b>{hundredths_text(means.days)}</b> " event days a year"
      </p>
      if figures.trends is some(trends) {
        <p>
          "Trend: " <b>{change_text(trends.events)}</b> " events and "
          <b>{change_text(trends.days)}</b> " event days per decade"
        </p>
      }
    </div>
  </div>
}
