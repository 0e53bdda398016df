// Turns a pasted table into a series, or says what's wrong with it and where.
//
// Each step goes through the whole table before the next begins. So a table with several faults is
// refused for the first in this list, even if another is on an earlier line.
//
// 1. pasted/splitting: bad quotes, or a row with the wrong number of cells.
// 2. pasted/columns: columns that can't be named, and then a cell under no name.
// 3. pasted/comments: with no header, a comment that says that the columns are others.
// 4. pasted/rows: a header's other unit, and then a row with no date or a cell that's no reading.
// 5. pasted/dating: no rows, too many years, a stray 29 February, a date that isn't in the calendar
//    or is there twice, and lastly no reading at all.
import crc
import csv
import json { Json }
import unicode
import ../rules/calendar { Calendar, Date }
import ../rules/definition { Definition }
import ../rules/scan { Scan }
import ../rules/series { Measure, Reading, Series, Weather }
import ./cells {
  Cell, OwnCodes, Unit, date_from, is_own_code, marks_missing, read_cell, read_date, separators,
  units_in,
}

part pasted/splitting, pasted/columns, pasted/comments, pasted/rows, pasted/dating
part pasted/provenance

// With no `calendar`, it's worked out from the dates. `own_codes` has the person's other codes for
// a missing day as they typed them, with spaces between.
pub data Pasted is Json {
  text: Text = "",
  calendar: Calendar? = none,
  temperature_unit: Unit = :celsius,
  rain_unit: Unit = :millimeters,
  own_codes: Text = "",
}

// This is saved, so it mustn't change from one release to the next.
pub fn Pasted.checksum(self) -> u32 {
  choices = "{@calendar?.name else ""} {@temperature_unit.name} {@rain_unit.name}"

  // With no codes, this is the checksum that releases before them saved.
  codes = if @own_codes.is_empty() { "" } else { " {@own_codes}" }
  crc.crc32(crc.crc32(0, @text), choices + codes)
}

fn Pasted.unit_for(self, measure: Measure) -> Unit {
  if measure is :rain { @rain_unit } else { @temperature_unit }
}

pub data Unreadable { reason: Text }

fn at_line(line: Int, reason: Str) -> Unreadable { Unreadable { reason: "Line {line}: {reason}" } }

pub fn read_series(pasted: Pasted) -> Series fails Unreadable {
  claim if succeeds {
    read_table(pasted.text) returns table and is_read_from(result, table, pasted)
  }

  // No reading is taken in a unit that its header's known unit contradicts.
  claim if succeeds {
    read_table(pasted.text) returns table and agrees_on_units(table, pasted)
  }

  claim if succeeds and pasted.calendar is some(calendar) { result.calendar == calendar }

  claim succeeds == (read_table(pasted.text) returns table and can_be_used(table, pasted))

  table = read_table(pasted.text)
  refuse_other_units(table, pasted)
  series_of(read_entries(table, pasted), pasted.calendar)
}

// This is what `read_series` comes to, as a value that a page can keep.
pub type Attempt = read(Series) | refused(reason: Text)

pub fn try_reading(pasted: Pasted) -> Attempt {
  :read(read_series(pasted)) catch problem { :refused(problem.reason) }
}

// `rows` leaves out the header.
data Table { header: Row? = none, columns: List<Column> = [], rows: List<Row> = [] }

// Takes the first three steps. A table has no header if its first row begins with a date.
fn read_table(text: Str) -> Table fails Unreadable {
  var grid = read_grid(text)
  top = grid.rows.first() else return Table {}
  if read_date(top.cells[0]) is not none {
    columns = usual_columns(top)
    refuse_hidden_header(grid.comments, top, columns)
    return Table { columns, rows: take grid.rows }
  }

  header = grid.rows.remove(0)
  columns = named_columns(header)
  if grid.has_tabs { refuse_unnamed_cells(header, grid.rows) }
  Table { header, columns, rows: take grid.rows }
}

// Counts the readings' cells that match the person's own codes, even in a table that's then
// refused.
pub fn count_coded_cells(pasted: Pasted) -> Int? {
  if pasted.own_codes.is_blank() { return none }
  table = read_table(pasted.text) catch _ { return none }
  codes = OwnCodes(pasted.own_codes)
  table.rows.sum(
    row => Measure.all.count(measure => codes.has(row.cell(table.columns, :reading(measure))))
  )
}
