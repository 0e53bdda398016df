import browser
import icons { Icon }
import extra/data_table { DataTable, column }
import ../report/event_rows { Amount, event_rows, events_csv }
import ../report/wording { number_text }
import ../state/focus
import ../state/workbench

pub view EventTable() {
  var query = data_table.Query { page_size: 10 }
  live rows = event_rows(workbench.series, workbench.compared)
  live columns = [
    column("first_day", "First day"),
    column("last_day", "Last day"),
    column("definition", "Definition", filter: true),
    column("days", "Days"),
    column("days_that_count", "Counted"),
    column("peak_high", "Peak °C"),
    column("total_rain", "Rain mm"),
    column("outcome", "Outcome", filter: true),
  ]
  live table =
    data_table.table(@rows, row => "{row.position}", @columns, @query, on.query: @query = value)

  fn download() {
    Files.download(File([events_csv(@table.matching_rows())], "events.csv"))
  }

  <section class="panel stack events" aria-labelledby="events-title">
    <hgroup>
      <h2 id="events-title">"Every event"</h2>
      <p>"A + marks an event that may have been longer, since data is missing just beside it."</p>
    </hgroup>
    <DataTable
      table={@table}
      label="Events"
      empty="Neither definition finds an event."
      cards={false}
    >
      view cell(row, field) {
        match field {
          "first_day" => <button
            class="link"
            aria-label="Open {row.definition}'s event of {row.first_day}"
            on.click={focus.open(workbench.compared.events[row.position])}
          >
            {row.first_day}
          </button>
          "days" => "{row.days}{if row.may_be_longer { "+" } else { "" }}"
          "peak_high" => "{amount_text(row.peak_high)}"
          "total_rain" => "{amount_text(row.total_rain)}"
          else => "{@table.cell_text(row, field)}"
        }
      }
      view buttons() {
        <button disabled={@table.total == 0} on.click={download()}>
          <Icon name={icons.download}/>"Download CSV"
        </button>
      }
    </DataTable>
  </section>
}

fn amount_text(amount: Amount?) -> Text { amount.map(it => number_text(it.units)) else "–" }
