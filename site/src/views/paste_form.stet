import uploads
import ../report/wording { range_text, series_facts }
import ../rules/calendar { Calendar }
import ../rules/series { Measure, Series }
import ../sources/cells { rain_units, temperature_units }
import ../sources/pasted { Pasted, count_coded_cells, try_reading }
import ../state/workbench

// A browser is slow to edit a longer text than this, so it's kept out of the field.
const max_editable_bytes = 600_000

// Three centuries of days fit in this, with plenty of other columns.
const max_file_bytes = 30_000_000

const sample =
  "date,tmax,tmin,rain\n2003-08-01,33.1,19.4,0\n2003-08-02,35.6,21.0,0\n2003-08-03,NA,22.3,1.2"

pub view PasteForm(edit table: Pasted, on.done) {
  var file_problem: Text? = none
  live preview = try_reading(@table)
  live coded_cells = count_coded_cells(@table)

  action open(file: File) {
    restart if running

    @file_problem = none
    if Files.size(file) > max_file_bytes {
      @file_problem = "That file is over 30 MB, which is too large for this page."
    } else if await Files.read_text(file) is some(text) {
      @table.text = text
    } else {
      @file_problem = "That file isn't UTF-8 text. Save it as “CSV UTF-8” first."
    }
  }

  fn submit() {
    workbench.use_pasted(@table)
    on.done()
  }

  <form on.submit={submit()}>
    <uploads.DropZone class="stack" on.files={for file in value { open(file) }}>
      <p class="muted">
        "One row a day, with a date and any of tmax, tmin and rain. Blanks, NA, −999 and dates that are left out are missing days. Nothing leaves your browser."
      </p>
      if @table.text.size <= max_editable_bytes {
        <textarea
          aria-label="Daily table"
          wrap="off"
          spellcheck="false"
          placeholder={sample}
          value={edit @table.text}
          on.input={@file_problem = none}
        ></textarea>
      } else {
        <p class="alert">"This table is too long to edit here."</p>
      }
      <div class="row">
        <uploads.FileButton
          class="small"
          accept=".csv,.tsv,.txt,text/*"
          multiple={false}
          on.files={for file in value { open(file) }}
        >
          "Open a file"
        </uploads.FileButton>
        <button
          type="button"
          class="small ghost"
          disabled={@table.text.is_empty()}
          on.click={@table.text = ""}
        >
          "Clear"
        </button>
      </div>
    </uploads.DropZone>
    <FormatFields table={edit @table}/>
    <label>
      "Other codes for a missing day"
      <input
        autocomplete="off"
        autocapitalize="off"
        spellcheck="false"
        placeholder="With spaces between them"
        value={edit @table.own_codes}
      />
    </label>
    if @file_problem is some(problem) { <p class="alert danger" role="alert">{problem}</p> }
    <div role="status">
      if @coded_cells is some(count) {
        <p class="matches" class.warning={count == 0}>
          "{count.with_noun("cell", "cells")} matched your codes."
        </p>
      }
      match @preview {
        :read(series) => <Summary series={series}/>
        :refused(reason) => if not @table.text.is_blank() { <p class="alert danger">{reason}</p> }
      }
    </div>
    <footer>
      <button class="primary" disabled={@preview is :refused(_)}>"Use this series"</button>
      <button type="button" on.click={on.done()}>"Cancel"</button>
    </footer>
  </form>
}

view FormatFields(edit table: Pasted) {
  <div class="field-grid narrow-fields">
    <label>
      "Calendar"
      <select value={edit @table.calendar}>
        <option value="">"Go by the dates"</option>
        for calendar in Calendar.all { <option value={calendar.name}>{calendar.label}</option> }
      </select>
    </label>
    <label>
      "Temperatures in"
      <select value={edit @table.temperature_unit}>
        for unit in temperature_units { <option value={unit.name}>{unit.label}</option> }
      </select>
    </label>
    <label>
      "Rain in"
      <select value={edit @table.rain_unit}>
        for unit in rain_units { <option value={unit.name}>{unit.label}</option> }
      </select>
    </label>
  </div>
}

// The ranges let a person see that a unit or a column is wrong before they rely on it.
view Summary(series: Series) {
  <div class="summary">
    <p>{series_facts(series).join(" · ")}</p>
    <ul>
      for measure in Measure.all {
        <li>
          "{measure.label}: {range_text(series.days.filter_map(day => day.reading(measure)), measure) else "none"}"
        </li>
      }
    </ul>
  </div>
}
