// Reads each row's date and readings, in the chosen units.
part of pasted

data Entry { line: Int, weather: Weather }

// The header could be the one that's wrong, so the choice of unit is left to the person.
fn refuse_other_units(table: Table, pasted: Pasted) fails Unreadable {
  claim succeeds == agrees_on_units(table, pasted)

  header = table.header else return
  for at, name in header.cells {
    some(:reading(measure)) = table.columns.get(at) else continue
    chosen = pasted.unit_for(measure)
    if units_in(name, measure).first_where(unit => unit != chosen) is some(stated) {
      fail at_line(
        header.line,
        "“{name.first_bytes(80)}” is in {stated.label}, but the chosen unit is {chosen.label}. Change one or the other.",
      )
    }
  }
}

fn read_entries(table: Table, pasted: Pasted) -> List<Entry> fails Unreadable {
  claim succeeds == every row in table.rows { can_be_read(row, table.columns, pasted) }
  claim if succeeds {
    result.size == table.rows.size
      and every at, entry in result { is_row(entry.weather, table.rows[at], table.columns, pasted) }
  }

  codes = OwnCodes(pasted.own_codes)
  table.rows.map(row => Entry {
    line: row.line,
    weather: read_weather(row, table.columns, pasted, codes),
  })
}

fn read_weather(row: Row, columns: [Column], pasted: Pasted, codes: OwnCodes) -> Weather
    fails Unreadable {
  proved require codes.typed == pasted.own_codes
  claim succeeds == can_be_read(row, columns, pasted)
  claim if succeeds { is_row(result, row, columns, pasted) }

  date = read_date(row.cell(columns, :date))
    else date_from(row.cell(columns, :year), row.cell(columns, :month), row.cell(columns, :day))
    else fail at_line(row.line, "there's no date here. Write one as 2003-08-01.")
  Weather {
    date,
    high: read_reading(row, columns, :high, pasted, codes),
    low: read_reading(row, columns, :low, pasted, codes),
    rain: read_reading(row, columns, :rain, pasted, codes),
  }
}

fn read_reading(
  row: Row,
  columns: [Column],
  measure: Measure,
  pasted: Pasted,
  codes: OwnCodes,
) -> Reading? fails Unreadable {
  text = row.cell(columns, :reading(measure))
  if codes.has(text) { return none }
  unit = pasted.unit_for(measure)
  match read_cell(text, measure, unit) {
    :reading(reading) => reading
    :missing => none
    :not_a_number => fail at_line(row.line, "“{text.first_bytes(30)}” isn't a number.")
    :implausible => fail at_line(
      row.line,
      "{text.first_bytes(30)} is out of range for {measure.label.lower_ascii()} ({unit.label}). Check the unit.",
    )
  }
}

fn Row.cell(self, columns: [Column], column: Column) -> Str {
  // A cell that a short row leaves out is blank, and so is one of a column that the table lacks.
  claim result == "" or any at, cell in @cells { columns.get(at) == column and cell == result }
  claim every at, cell in @cells {
    if columns.get(at) == column and not columns[..at].has(column) { result == cell }
  }

  @cells.get(columns.find(column) else return "") else ""
}
