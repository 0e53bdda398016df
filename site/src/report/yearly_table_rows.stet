// Each year's figures for each definition, as the table shows them and as they're downloaded.
import csv
import fields
import ../rules/calendar { Month }
import ../rules/comparison { Side }
import ../rules/yearly { Year }
import ./event_rows { Amount }

pub data YearlyTableRow {
  definition: Text,
  year: Int,
  days_in_season: Int,
  days_with_data: Int,
  is_complete: Bool,
  events: Int?,
  event_days: Int?,
  longest_days: Int?,
  peak_high: Amount?,
}

pub YearlyTableRow is fields.Fields

// The years stay in order, and each has A before B.
pub fn yearly_table_rows(years: [Year]) -> List<YearlyTableRow> {
  years.flat_map(year => Side.all.map(side => row_for(year, side)))
}

fn row_for(year: Year, side: Side) -> YearlyTableRow {
  // A year without data has four blanks, and never a 0.
  claim if year.figures(side).tally is none {
    result
      is YearlyTableRow { events: none, event_days: none, longest_days: none, peak_high: none, .. }
  }

  figures = year.figures(side)
  YearlyTableRow {
    definition: side.letter,
    year: year.number,
    days_in_season: figures.days_in_season,
    days_with_data: figures.days_with_data,
    is_complete: figures.is_complete,
    events: figures.tally?.events,
    event_days: figures.tally?.days,
    longest_days: figures.tally?.longest,
    peak_high: (figures.tally?.peak_high).map(high => Amount.units(high)),
  }
}

pub fn yearly_csv(rows: [YearlyTableRow], first_month: Month) -> Text {
  var writer = csv.Writer.for_programs(',', line_ending: :lf)
  writer.write_row([
    "definition", "year", "first_month", "days_in_season", "days_with_data", "complete", "events",
    "event_days", "longest_days", "peak_high_c",
  ])
  for row in rows {
    writer.write_row([
      row.definition,
      "{row.year}",
      "{first_month}",
      "{row.days_in_season}",
      "{row.days_with_data}",
      "{row.is_complete}",
      count_text(row.events),
      count_text(row.event_days),
      count_text(row.longest_days),
      row.peak_high?.text() else "",
    ])
  }

  writer.take_text()
}

fn count_text(count: Int?) -> Text { count.map(it => "{it}") else "" }
