// Each year's figures under both definitions.
import browser
import icons { Icon }
import extra/data_table { column }
import ../report/wording { number_text, year_label }
import ../report/yearly_table_rows { yearly_csv, yearly_table_rows }
import ../state/workbench
import ./fair_comparison { FairComparison }
import ./number_field { NumberField }

pub view YearlyTable() {
  var query = data_table.Query { page_size: 10 }
  live rows = yearly_table_rows(workbench.years)
  live columns = [
    column("year", "Year"),
    column("definition", "Definition"),
    column("days_in_season", "Days in season"),
    column("days_with_data", "Days with data"),
    column("is_complete", "Complete"),
    column("events", "Events"),
    column("event_days", "Event days"),
    column("longest_days", "Longest"),
    column("peak_high", "Peak °C"),
  ]
  live table = data_table.table(
    @rows,
    row => "{row.definition}{row.year}",
    @columns,
    @query,
    on.query: @query = value,
  )

  // The download has every year in order, however the table is sorted.
  fn download() {
    Files.download(File([yearly_csv(@rows, workbench.first_month)], "yearly.csv"))
  }

  <section class="panel stack yearly" aria-labelledby="yearly-title">
    <hgroup>
      <h2 id="yearly-title">"Year by year"</h2>
      <p>"An event belongs, whole, to the year that it begins in. Its days include its breaks."</p>
    </hgroup>
    <div class="row">
      <PercentSetting/>
      <button class="end" on.click={download()}>
        <Icon name={icons.download}/>"Download yearly CSV"
      </button>
    </div>
    <FairComparison/>
    <data_table.Table table={@table} label="Year by year">
      view cell(row, field) {
        match field {
          "year" => "{year_label(row.year, workbench.first_month)}"
          "is_complete" => if row.is_complete {
            "Yes"
          } else {
            <span class="incomplete">
              if row.events is none { "No data" } else { "No" }
            </span>
          }
          "peak_high" => "{row.peak_high.map(peak => number_text(peak.units)) else ""}"
          else => "{@table.cell_text(row, field)}"
        }
      }
    </data_table.Table>
    <data_table.Footer table={@table} label="Pages of years"/>
  </section>
}

view PercentSetting() {
  <p class="setting">
    "A complete year has data on at least"
    <NumberField
      label="A complete year's percent"
      number={workbench.complete_percent}
      least={1}
      most={100}
      on.change={workbench.set_complete_percent(value)}
    />
    "percent of its days in season."
  </p>
}
