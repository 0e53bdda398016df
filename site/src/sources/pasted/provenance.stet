// Says where each reading of a pasted series comes from, and proves that a missing cell never makes
// a day count. Nothing here is built.
part of pasted

// A day counts only if the table has a row for its date, with a number for each measure that's
// tested. So a date that's left out never counts, and nor does one with a mark for missing data or
// with one of the person's own codes.
pub proof fn missing_cells_never_count(pasted: Pasted, definition: Definition) {
  claim if read_table(pasted.text) returns table
      and read_series(pasted) returns series
      and Scan(series, definition) returns scan {
    every at, day in series.days {
      if scan.verdicts[at] is :counts {
        (any row in table.rows { date_in(row, table.columns) == day.date })
          and every row in table.rows {
            if date_in(row, table.columns) == day.date {
              has_data(row, table.columns, pasted, definition)
            }
          }
      }
    }
  }
}

// A percentile is taken from the days' readings alone, so a missing cell never enters one.
pub proof fn missing_cells_give_no_reading(pasted: Pasted, measure: Measure) {
  claim if read_table(pasted.text) returns table and read_series(pasted) returns series {
    every row in table.rows {
      every day in series.days {
        if date_in(row, table.columns) == day.date {
          (day.reading(measure) is none) == is_missing(row, table.columns, pasted, measure)
        }
      }
    }
  }
}

spec fn has_data(row: Row, columns: [Column], pasted: Pasted, definition: Definition) -> Bool {
  every measure: Measure {
    definition.condition(measure) is none or not is_missing(row, columns, pasted, measure)
  }
}

spec fn is_missing(row: Row, columns: [Column], pasted: Pasted, measure: Measure) -> Bool {
  text = row.cell(columns, :reading(measure))
  marks_missing(text, unit_of(pasted, measure)) or is_own_code(text, pasted.own_codes)
}

// A person's own code is missing. Any other cell is read just as it would be with no codes.
spec fn cell_in(row: Row, columns: [Column], pasted: Pasted, measure: Measure) -> Cell {
  text = row.cell(columns, :reading(measure))
  if is_own_code(text, pasted.own_codes) { return :missing }
  read_cell(text, measure, unit_of(pasted, measure))
}

// Each row is a day of the series, and every other day is missing.
spec fn is_read_from(series: Series, table: Table, pasted: Pasted) -> Bool {
  (every row in table.rows {
    any day in series.days { is_row(day, row, table.columns, pasted) }
  })
    and every day in series.days {
      day == Weather { date: day.date }
        or any row in table.rows { is_row(day, row, table.columns, pasted) }
    }
}

// The day has the row's date, and each of its readings is what that measure's own cell says.
spec fn is_row(day: Weather, row: Row, columns: [Column], pasted: Pasted) -> Bool {
  date_in(row, columns) == day.date and every measure: Measure {
    cell_in(row, columns, pasted, measure)
      == if day.reading(measure) is some(reading) { :reading(reading) } else { :missing }
  }
}

spec fn date_in(row: Row, columns: [Column]) -> Date? {
  if read_date(row.cell(columns, :date)) is some(date) { return date }
  date_from(row.cell(columns, :year), row.cell(columns, :month), row.cell(columns, :day))
}

spec fn unit_of(pasted: Pasted, measure: Measure) -> Unit {
  if measure is :rain { pasted.rain_unit } else { pasted.temperature_unit }
}

// Any known unit in the name of a reading's column is the one that the reading is taken in.
spec fn agrees_on_units(table: Table, pasted: Pasted) -> Bool {
  header = table.header else return true
  every at, name in header.cells {
    if table.columns.get(at) is some(:reading(measure)) {
      every unit in units_in(name, measure) { unit == unit_of(pasted, measure) }
    }
  }
}

spec fn holds_just(series: Series, entries: [Entry]) -> Bool {
  (every entry in entries { series.days.has(entry.weather) }) and every day in series.days {
    day == Weather { date: day.date } or any entry in entries { entry.weather == day }
  }
}

// The row has a date, and each of its cells is a reading or a mark for a missing one.
spec fn can_be_read(row: Row, columns: [Column], pasted: Pasted) -> Bool {
  date_in(row, columns) is not none and every measure: Measure {
    cell_in(row, columns, pasted, measure) is :reading(_) | :missing
  }
}

spec fn can_be_used(table: Table, pasted: Pasted) -> Bool {
  agrees_on_units(table, pasted)
    and read_entries(table, pasted) returns entries
    and is_usable(entries, pasted.calendar)
}

// Rows that could be read are refused only if they have no reading at all, run over more than 300
// years, have dates that don't fit a calendar, or have a stray 29 February and no chosen calendar.
spec fn is_usable(entries: [Entry], chosen: Calendar?) -> Bool {
  (any entry in entries {
    any measure: Measure { entry.weather.reading(measure) is not none }
  })
    and (every one in entries {
      every other in entries { one.weather.date.year - other.weather.date.year < 300 }
    })
    and any calendar: Calendar {
      (chosen is none or chosen == calendar) and can_be_dated(entries, calendar)
    }
    and not (chosen is none and suggests_all_leap(entries) and stray_leap_day(entries) is not none)
}

spec fn suggests_all_leap(entries: [Entry]) -> Bool {
  guess_calendar(dates_of(entries)) is :all_leap
}

// The calendar has each date, and no date is there twice.
spec fn can_be_dated(entries: [Entry], calendar: Calendar) -> Bool {
  every later, entry in entries {
    calendar.has(entry.weather.date)
      and every earlier in 0..later { entries[earlier].weather.date != entry.weather.date }
  }
}

spec fn is_by_date(known: Map<Date, Weather>, entries: [Entry]) -> Bool {
  (every entry in entries { known.get(entry.weather.date) == entry.weather })
    and every date, weather in known {
      weather.date == date and any entry in entries { entry.weather == weather }
    }
}
