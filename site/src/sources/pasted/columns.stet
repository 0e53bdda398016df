// Says what each column holds, by its name in the header or else by its place.
part of pasted

type Column = date | year | month | day | reading(Measure) | ignored

fn usual_columns(top: Row) -> List<Column> fails Unreadable {
  if top.cells.size > 4 {
    fail at_line(top.line, "with more than four columns, the table needs a header.")
  }

  [:date, :reading(:high), :reading(:low), :reading(:rain)]
}

fn named_columns(header: Row) -> List<Column> fails Unreadable {
  columns = header.cells.map(name => column_named(name))
  if not columns.has(:date) and not [Column.year, :month, :day].all(part => columns.has(part)) {
    fail at_line(
      header.line,
      "this should be a header with a “date” column, or begin with a date such as 2003-08-01.",
    )
  }

  if not columns.any(column => column is :reading(_)) {
    fail at_line(header.line, "no column is called tmax, tmin or rain.")
  }

  for at, column in columns {
    if column is :reading(measure) and columns[..at].has(column) {
      fail at_line(
        header.line,
        "two columns could be the {measure.label.lower_ascii()}. Rename one.",
      )
    }
  }

  columns
}

// Capitals, punctuation and whatever is in brackets are no part of the name.
fn column_named(name: Str) -> Column {
  letters =
    name.cut('(').0.cut('[').0.lower_ascii().bytes.filter(byte => byte is 'a'..='z' | '0'..='9')
  column_called(letters.utf8_lossy())
}

fn column_called(word: Str) -> Column {
  match word {
    "date" | "time" | "yyyymmdd" => :date
    "year" => :year
    "month" => :month
    "day" => :day
    "tmax" | "tasmax" | "tx" | "high" | "max" | "maxtemp" | "temperature2mmax" => :reading(:high)
    "tmin" | "tasmin" | "tn" | "low" | "min" | "mintemp" | "temperature2mmin" => :reading(:low)
    "rain" | "rainfall" | "pr" | "prcp" | "rr" | "precip" | "precipitation" | "precipitationsum" =>
      :reading(:rain)
    else => :ignored
  }
}

// A tab that only lines a name up with its readings still ends a cell, and moves the name off them.
fn refuse_unnamed_cells(header: Row, rows: [Row]) fails Unreadable {
  first = header.cells.find_where(name => not name.is_empty()) else return
  last = header.cells.find_last_where(name => not name.is_empty()) else return
  for row in rows {
    for at, cell in row.cells {
      if first < at < last and header.cells[at].is_empty() and not cell.is_empty() {
        fail at_line(
          row.line,
          "“{cell.first_bytes(30)}” has no name above it. The header has an unnamed column or an extra tab.",
        )
      }
    }
  }
}
