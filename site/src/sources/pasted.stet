// Turns a pasted table into a series, or says what's wrong with it and where.
import crc
import csv
import json { Json }
import unicode
import ../rules/calendar { Calendar, Date }
import ../rules/definition { Definition }
import ../rules/scan { Scan }
import ../rules/series { Measure, Reading, Series, Weather }
import ./cells {
  Cell, OwnCodes, Unit, date_from, is_own_code, marks_missing, read_cell, read_date, units_in,
}

part provenance

// With no `calendar`, it's worked out from the dates. `own_codes` has the person's other codes for
// a missing day as they typed them, with spaces between.
pub data Pasted is Json {
  text: Text = "",
  calendar: Calendar? = none,
  temperature_unit: Unit = :celsius,
  rain_unit: Unit = :millimeters,
  own_codes: Text = "",
}

// This is saved, so it mustn't change from one release to the next.
pub fn Pasted.checksum(self) -> u32 {
  choices = "{@calendar?.name else ""} {@temperature_unit.name} {@rain_unit.name}"

  // With no codes, this is the checksum that releases before them saved.
  codes = if @own_codes.is_empty() { "" } else { " {@own_codes}" }
  crc.crc32(crc.crc32(0, @text), choices + codes)
}

pub data Unreadable { reason: Text }

// This is room for any station's record or a long model run, and it catches most mistyped years.
const max_years = 300

data Row { line: Int, cells: List<Text> }
data Entry { line: Int, weather: Weather }

// `rows` includes any header, and `has_tabs` says that tabs were written between the cells.
data Grid { rows: List<Row> = [], has_tabs: Bool = false }

// `rows` leaves out the header.
data Table { header: Row? = none, columns: List<Column> = [], rows: List<Row> = [] }

pub fn read_series(pasted: Pasted) -> Series fails Unreadable {
  claim if succeeds {
    read_table(pasted.text) returns table and is_read_from(result, table, pasted)
  }

  // No reading is taken in a unit that its header's known unit contradicts.
  claim if succeeds {
    read_table(pasted.text) returns table and agrees_on_units(table, pasted)
  }

  claim if succeeds and pasted.calendar is some(calendar) { result.calendar == calendar }

  claim succeeds == (read_table(pasted.text) returns table and can_be_used(table, pasted))

  series_from(read_table(pasted.text), pasted)
}

// Counts the readings' cells that match the person's own codes, even in a table that's then
// refused.
pub fn count_coded_cells(pasted: Pasted) -> Int? {
  if pasted.own_codes.is_blank() { return none }
  table = read_table(pasted.text) catch _ { return none }
  codes = OwnCodes(pasted.own_codes)
  table.rows.sum(
    row => Measure.all.count(measure => codes.has(row.cell(table.columns, :reading(measure))))
  )
}

fn series_from(table: Table, pasted: Pasted) -> Series fails Unreadable {
  claim succeeds == can_be_used(table, pasted)
  claim if succeeds {
    is_read_from(result, table, pasted) and agrees_on_units(table, pasted)
  }

  claim if succeeds and pasted.calendar is some(calendar) { result.calendar == calendar }

  refuse_other_units(table, pasted)
  series_of(read_entries(table, pasted), pasted.calendar)
}

// The header could be the one that's wrong, so the choice of unit is left to the person.
fn refuse_other_units(table: Table, pasted: Pasted) fails Unreadable {
  claim succeeds == agrees_on_units(table, pasted)

  header = table.header else return
  for at, name in header.cells {
    some(:reading(measure)) = table.columns.get(at) else continue
    chosen = if measure is :rain { pasted.rain_unit } else { pasted.temperature_unit }
    if units_in(name, measure).first_where(unit => unit != chosen) is some(stated) {
      fail at_line(
        header.line,
        "“{name.first_bytes(80)}” is in {stated.label}, but the chosen unit is {chosen.label}. Change one or the other.",
      )
    }
  }
}

fn series_of(entries: [Entry], chosen: Calendar?) -> Series fails Unreadable {
  claim succeeds == is_usable(entries, chosen)
  claim if succeeds { holds_just(result, entries) }
  claim if succeeds and chosen is some(calendar) { result.calendar == calendar }

  dates = dates_of(entries)
  first = dates.first() else fail Unreadable { reason: "There are no days to read yet." }
  last = dates[dates.size - 1]
  if last.year - first.year >= max_years {
    fail Unreadable {
      reason: "The dates run from {first.iso()} to {last.iso()}, and the page takes {max_years} years at most.",
    }
  }

  calendar = chosen else guess_calendar(dates)
  if chosen is none and calendar is :all_leap and stray_leap_day(entries) is some(stray) {
    fail at_line(
      stray.line,
      "{stray.weather.date.iso()} isn't a real date. Remove that line or choose the calendar.",
    )
  }

  series = Series(calendar, first, last, by_date(entries, calendar))
  prove every entry in entries {
    any day in series.days { day.date == entry.weather.date }
  }

  if not Measure.all.any(measure => series.has(measure)) {
    fail Unreadable { reason: "Every reading is missing." }
  }

  series
}

fn dates_of(entries: [Entry]) -> List<Date> { entries.map(entry => entry.weather.date).sorted() }

fn by_date(entries: [Entry], calendar: Calendar) -> Map<Date, Weather> fails Unreadable {
  claim succeeds == can_be_dated(entries, calendar)
  claim if succeeds { is_by_date(result, entries) }

  var known = Map<Date, Weather>()
  for at, entry in entries {
    invariant can_be_dated(entries[..at], calendar) and is_by_date(known, entries[..at])

    date = entry.weather.date
    if not calendar.has(date) {
      fail at_line(entry.line, "{date.iso()} isn't a date in the {calendar.label.lower_ascii()}.")
    }

    if known.has(date) { fail at_line(entry.line, "{date.iso()} is there twice.") }
    known[date] = entry.weather
  }

  known
}

fn at_line(line: Int, reason: Str) -> Unreadable { Unreadable { reason: "Line {line}: {reason}" } }

// A station may lose one 29 February, so it takes two skipped dates to suggest a model's calendar.
fn guess_calendar(sorted_dates: [Date]) -> Calendar {
  claim every calendar: Calendar {
    if every date in sorted_dates { calendar.has(date) } {
      every date in sorted_dates { result.has(date) }
    }
  }

  possible = Calendar.all.filter(calendar => sorted_dates.all(date => calendar.has(date)))
  possible.last_where(calendar => skips_explained(calendar, sorted_dates) >= 2)
    else possible.first()
    else :standard
}

// The 366-day calendar adds a missing day to each year that has no 29 February. So unless more
// years have one that isn't real than plainly skip it, this returns the first row that has one.
fn stray_leap_day(entries: [Entry]) -> Entry? {
  claim if result is some(stray) {
    date = stray.weather.date
    entries.has(stray) and date.month == 2 and date.day == 29 and not Calendar.standard.has(date)
  }

  known = Set.of(entries.map(entry => entry.weather.date))
  var years_with = 0, years_without = 0
  for year in Set.of(entries.map(entry => entry.weather.date.year)) {
    leap_day = Date { year, month: 2, day: 29 }
    if Calendar.standard.has(leap_day) { continue }
    if known.has(leap_day) {
      years_with += 1
    } else if known.has(Date { year, month: 2, day: 28 })
        and known.has(Date { year, month: 3, day: 1 }) {
      years_without += 1
    }
  }

  if years_with > years_without { return none }
  entries.first_where(entry => is_unreal_leap_day(entry.weather.date))
}

fn is_unreal_leap_day(date: Date) -> Bool {
  Calendar.all_leap.has(date) and not Calendar.standard.has(date)
}

// Counts the neighboring dates that follow each other in this calendar, and not in the real one.
fn skips_explained(calendar: Calendar, sorted_dates: [Date]) -> Int {
  var count = 0
  for at in 1..sorted_dates.size {
    (before, date) = (sorted_dates[at - 1], sorted_dates[at])
    if date == calendar.next(before) and date != Calendar.standard.next(before) { count += 1 }
  }

  count
}

fn read_entries(table: Table, pasted: Pasted) -> List<Entry> fails Unreadable {
  claim succeeds == every row in table.rows { can_be_read(row, table.columns, pasted) }
  claim if succeeds {
    result.size == table.rows.size
      and every at, entry in result { is_row(entry.weather, table.rows[at], table.columns, pasted) }
  }

  codes = OwnCodes(pasted.own_codes)
  table.rows.map(row => Entry {
    line: row.line,
    weather: read_weather(row, table.columns, pasted, codes),
  })
}

fn read_table(written: Str) -> Table fails Unreadable {
  text = written.replace("\r\n", "\n").replace("\r", "\n")
  var grid = read_grid(text)
  top = grid.rows.first() else return Table {}
  if read_date(top.cells[0]) is not none {
    columns = usual_columns(top)
    refuse_hidden_header(text, top, columns)
    return Table { columns, rows: take grid.rows }
  }

  header = grid.rows.remove(0)
  columns = named_columns(header)
  if grid.has_tabs { refuse_unnamed_cells(header, grid.rows) }
  Table { header, columns, rows: take grid.rows }
}

// A tab that only lines a name up with its readings still ends a cell, and moves the name off them.
fn refuse_unnamed_cells(header: Row, rows: [Row]) fails Unreadable {
  first = header.cells.find_where(name => not name.is_empty()) else return
  last = header.cells.find_last_where(name => not name.is_empty()) else return
  for row in rows {
    for at, cell in row.cells {
      if first < at < last and header.cells[at].is_empty() and not cell.is_empty() {
        fail at_line(
          row.line,
          "“{cell.first_bytes(30)}” has no name above it. The header has an unnamed column or an extra tab.",
        )
      }
    }
  }
}

// Many programs write a header as a comment. A comment may as well be prose, so it's never trusted
// to name the columns, but nor is the table read against it.
fn refuse_hidden_header(text: Str, top: Row, assumed: [Column]) fails Unreadable {
  read_as = assumed[1..top.cells.size]
  for at, line in text.lines() {
    comment = line.trim().strip_prefix("#") else continue
    named = readings_in(comment)
    if (not named.is_empty() and named != read_as)
        or (at + 1 < top.line and is_other_header(comment, top, assumed)) {
      labels = Measure.all[..read_as.size].map(measure => ", {measure.label.lower_ascii()}")
      fail at_line(
        at + 1,
        "this comment doesn't match the rows, which are read as date{labels.join("")}. "
          + "Give the table a header, or remove the comment.",
      )
    }
  }
}

// A word has letters of any alphabet, or "Prévessin" would begin with a name for rain.
fn readings_in(comment: Str) -> List<Column> {
  unicode
    .split_where(comment, char => not unicode.is_word_char(char))
    .map(word => column_called(word.lower_ascii()))
    .filter(column => column is :reading(_))
}

// A header can disagree by a column that's no reading, as in "date, wind, tmax".
fn is_other_header(comment: Str, top: Row, assumed: [Column]) -> Bool {
  named = names_in(comment).map(name => column_named(name))
  named.first() == :date
    and (named.size == top.cells.size or named.any(column => column is :reading(_)))
    and named != assumed[..min(named.size, assumed.size)]
}

fn names_in(comment: Str) -> List<Text> {
  if [",", ";", "\t", "|"].first_where(mark => comment.contains(mark)) is some(mark) {
    return comment.trim().split_text(mark).list().map(name => "{name}")
  }

  comment.words().list().filter(word => word[0] is not '(' | '[').map(word => "{word}")
}

// Lines that begin with # are comments. They're blanked, so that the others keep their numbers.
fn read_grid(text: Str) -> Grid fails Unreadable {
  var lines: List<Text> = text.lines()
    .map(line => if line.trim().starts_with("#") or line.is_blank() { "" } else { line })
  top = lines.first_where(line => not line.is_empty()) else return Grid {}
  is_spaced = has_only_spaces_between_cells(top)
  if is_spaced { lines = lines.map(line => line.words().list().join("\t")) }
  table_text = lines.join("\n")

  separator = csv.guess_separator(table_text)
  var reader = csv.reader(table_text, separator), rows = List<Row>()
  while (reader.next() catch error {
    fail at_line(error.line, "this can't be split into cells. Check its quotes.")
  }) {
    row = Row { line: reader.line, cells: reader.row.map(cell => cell.trim()) }
    if row.cells.all(cell => cell.is_empty()) { continue }

    // With only spaces between cells, there's no telling which one a short row has left out.
    width = rows.first()?.cells.size else row.cells.size
    if row.cells.size > width or (is_spaced and row.cells.size < width) {
      fail at_line(row.line, "this has {row.cells.size} cells, and the first row has {width}.")
    }

    rows.push(row)
  }

  Grid { rows, has_tabs: separator == '\t' and not is_spaced }
}

// A comma is a decimal one if the row is plainly a date and then cells with spaces between them.
fn has_only_spaces_between_cells(line: Str) -> Bool {
  if [";", "\t", "|"].any(mark => line.contains(mark)) { return false }
  if not line.has(',') { return true }
  words = line.replace("\"", "").words().list().map(word => "{word}")

  // "2003-08-01 12,30" could as well be an hour and a reading.
  words.size > 2
    and read_date(words[0]) is not none
    and words.all(word => not word.has(',') or is_decimal_with_comma(word))
}

fn is_decimal_with_comma(word: Str) -> Bool {
  (whole, some(fraction)) = word.replace("−", "-").cut(',') else return false
  whole.to_int() is not none and fraction.parse_digits(10) is not none
}

type Column = date | year | month | day | reading(Measure) | ignored

fn usual_columns(top: Row) -> List<Column> fails Unreadable {
  if top.cells.size > 4 {
    fail at_line(top.line, "with more than four columns, the table needs a header.")
  }

  [:date, :reading(:high), :reading(:low), :reading(:rain)]
}

fn named_columns(header: Row) -> List<Column> fails Unreadable {
  columns = header.cells.map(name => column_named(name))
  if not columns.has(:date) and not [Column.year, :month, :day].all(part => columns.has(part)) {
    fail at_line(
      header.line,
      "this should be a header with a “date” column, or begin with a date such as 2003-08-01.",
    )
  }

  if not columns.any(column => column is :reading(_)) {
    fail at_line(header.line, "no column is called tmax, tmin or rain.")
  }

  for at, column in columns {
    if column is :reading(measure) and columns[..at].has(column) {
      fail at_line(
        header.line,
        "two columns could be the {measure.label.lower_ascii()}. Rename one.",
      )
    }
  }

  columns
}

// Capitals, punctuation and whatever is in brackets are no part of the name.
fn column_named(name: Str) -> Column {
  letters =
    name.cut('(').0.cut('[').0.lower_ascii().bytes.filter(byte => byte is 'a'..='z' | '0'..='9')
  column_called(letters.utf8_lossy())
}

fn column_called(word: Str) -> Column {
  match word {
    "date" | "time" | "yyyymmdd" => :date
    "year" => :year
    "month" => :month
    "day" => :day
    "tmax" | "tasmax" | "tx" | "high" | "max" | "maxtemp" | "temperature2mmax" => :reading(:high)
    "tmin" | "tasmin" | "tn" | "low" | "min" | "mintemp" | "temperature2mmin" => :reading(:low)
    "rain" | "rainfall" | "pr" | "prcp" | "rr" | "precip" | "precipitation" | "precipitationsum" =>
      :reading(:rain)
    else => :ignored
  }
}

fn Row.cell(self, columns: [Column], column: Column) -> Str {
  // A cell that a short row leaves out is blank, and so is one of a column that the table lacks.
  claim result == "" or any at, cell in @cells { columns.get(at) == column and cell == result }
  claim every at, cell in @cells {
    if columns.get(at) == column and not columns[..at].has(column) { result == cell }
  }

  @cells.get(columns.find(column) else return "") else ""
}

fn read_weather(row: Row, columns: [Column], pasted: Pasted, codes: OwnCodes) -> Weather
    fails Unreadable {
  proved require codes.typed == pasted.own_codes
  claim succeeds == can_be_read(row, columns, pasted)
  claim if succeeds { is_row(result, row, columns, pasted) }

  date = read_date(row.cell(columns, :date))
    else date_from(row.cell(columns, :year), row.cell(columns, :month), row.cell(columns, :day))
    else fail at_line(row.line, "there's no date here. Write one as 2003-08-01.")
  Weather {
    date,
    high: read_reading(row, columns, :high, pasted.temperature_unit, codes),
    low: read_reading(row, columns, :low, pasted.temperature_unit, codes),
    rain: read_reading(row, columns, :rain, pasted.rain_unit, codes),
  }
}

fn read_reading(
  row: Row,
  columns: [Column],
  measure: Measure,
  unit: Unit,
  codes: OwnCodes,
) -> Reading? fails Unreadable {
  text = row.cell(columns, :reading(measure))
  if codes.has(text) { return none }
  match read_cell(text, measure, unit) {
    :reading(reading) => reading
    :missing => none
    :not_a_number => fail at_line(row.line, "“{text.first_bytes(30)}” isn't a number.")
    :implausible => fail at_line(
      row.line,
      "{text.first_bytes(30)} is out of range for {measure.label.lower_ascii()} ({unit.label}). Check the unit.",
    )
  }
}
