// Splitting a table into cells and naming its columns isn't proved. So this writes drawn days out
// in drawn layouts, and reads them back.
import sim { Sim }
import ../rules/calendar { Calendar, Date }
import ../rules/series { Measure, Reading, Weather }
import ./cells { Unit, rain_units, temperature_units }
import ./pasted { Pasted, read_series }
import ./table_helpers { refusal_of }

table Separator | mark: Str {
  comma         | ","
  semicolon     | ";"
  tab           | "\t"
  bar           | "|"
  spaces        | "  "
}

table Ending | mark: Str {
  lf         | "\n"
  crlf       | "\r\n"
  cr         | "\r"
}

type Field = date | year | month | day | reading(Measure) | other

data Layout {
  separator: Separator,
  has_header: Bool,
  splits_date: Bool,
  has_decimal_comma: Bool,
  is_quoted: Bool,
  ending: Ending,
  has_own_codes: Bool,
}

const missing_marks: List<Text> = [
  "NA", "n/a", "NaN", "null", "M", "--", "-99", "−999", "-9999.0", "9999.9", "1e20", "9.96921e+36",
]

const own_marks: List<Text> = ["***", "55.55", "Fehlt"]

fn one_of(choices: [Text]) -> Text { choices[Sim.below(choices.size)] }

fn shuffled<T: Copy>(items: [T]) -> List<T> {
  var mixed = items.list()
  for at in 1..mixed.size { mixed.swap(at, Sim.below(at + 1)) }
  mixed
}

fn pick_reading(least: Int) -> Reading? {
  if Sim.below(3) == 0 { none } else { least + 25 * Sim.below(200) }
}

fn pick_fields(layout: Layout) -> List<Field> {
  readings = Measure.all.map(measure => Field.reading(measure))
  if not layout.has_header { return [Field.date].list() + readings }
  dates: List<Field> = if layout.splits_date { [:year, :month, :day] } else { [:date] }
  shuffled(dates + readings + [Field.other])
}

fn name_of(field: Field) -> Text {
  one_of(match field {
    :date => ["date", "DATE", "time"]
    :year => ["year", "Year"]
    :month => ["month", "Month"]
    :day => ["day", "Day"]
    :reading(:high) => ["tmax", "tasmax", "TX", "High", "MAX", "max_temp", "temperature_2m_max(°C)"]
    :reading(:low) => ["tmin", "tasmin", "TN", "Low", "MIN", "min_temp", "temperature_2m_min[°C]"]
    :reading(:rain) => [
      "rain", "Rainfall", "pr", "PRCP", "RR", "precip", "precipitation", "precipitation_sum",
    ]
    :other => ["wind", "tmean", "Q_TX"]
  })
}

fn cell_of(day: Weather, field: Field, layout: Layout) -> Text {
  match field {
    :date => day.date.iso().replace("-", one_of(["-", "/", ""]))
    :year => "{day.date.year}"
    :month => "{day.date.month}"
    :day => "{day.date.day}"
    :other => "45"
    :reading(measure) => {
      can_be_blank = layout.separator is not :spaces
      marks = if layout.has_own_codes and Sim.below(2) == 0 { own_marks } else { missing_marks }
      reading = day.reading(measure)
        else return if can_be_blank and Sim.below(2) == 0 { "" } else { one_of(marks) }
      number = (F64(reading) / 100.0).to_fixed(2)
      can_have_comma = layout.separator is not :comma or layout.is_quoted
      if layout.has_decimal_comma and can_have_comma { number.replace(".", ",") } else { number }
    }
  }
}

fn write_table(days: [Weather], layout: Layout) -> Text {
  fields = pick_fields(layout)
  var rows = shuffled(days).map(day => fields.map(field => cell_of(day, field, layout)))
  if layout.has_header { rows.insert(0, fields.map(field => name_of(field))) }
  var text = ""
  for cells in rows {
    if Sim.below(8) == 0 { text.add(one_of(["\n", "# A note, with; marks\n"])) }
    written = cells.map(cell => if layout.is_quoted { "\"{cell}\"" } else { cell })
    text.add(written.join(layout.separator.mark))
    text.add(layout.ending.mark)
  }

  text
}

test "a table reads back in any layout, with its missing days still missing" (
  calendar: Calendar,
  layout: Layout,
) {
  // The days run over New Year or the end of February, and the first has a reading.
  var date = Date { year: 2003, month: [12, 2][Sim.below(2)], day: 25 }
  var days = [Weather { date, high: 3000 }].list()
  for _ in 0..Sim.below(12) {
    date = calendar.next(date)
    (high, low, rain) = (pick_reading(-500), pick_reading(-2000), pick_reading(0))
    days.push(if Sim.below(4) == 0 { Weather { date } } else { Weather { date, high, low, rain } })
  }

  // A day with no readings may be left out, unless it's the last.
  written =
    days.filter(day => day != Weather { date: day.date } or day.date == date or Sim.below(2) == 0)
  text = write_table(written, layout)
  own_codes = if layout.has_own_codes { own_marks.join(" ") } else { "" }
  series = read_series(Pasted { text, calendar, own_codes }) catch problem {
    panic("{problem.reason}\n{text}")
  }

  expect series.days == days
}

const times_of_day: List<Text> = [
  "",
  "T12:00",
  "T00:00:00.000Z",
  "T12:00:00+01:00",
  " 12:00",
  " 9:00 AM",
  " 12:00:00 -0500 EST",
]

test "a row in any layout, under a header in any other, is read right or refused" {
  (of_header, of_row) = (each(Separator.all), each(Separator.all))
  time = each(times_of_day)
  (number, high) = each(("31", 3100), ("31.5", 3150), ("31,5", 3150), ("-3,5", -350), ("−3", -300))
  header = each("", "date{of_header.mark}tmax\n")

  // With no header, these would be a high and a low.
  if header.is_empty() and of_row is :comma and number.has(',') { return }

  text = "{header}2003-08-01{time}{of_row.mark}{number}\n2003-08-02{time}{of_row.mark}{number}"
  series = read_series(Pasted { text }) catch _ {
    is_plain = of_row is not :spaces and of_row == of_header and not number.has(',')
    expect not is_plain
    return
  }

  expect series.days.size == 2
  for day in series.days { expect day == Weather { date: day.date, high } }
}

test "under a header that's a comment, no reading is taken from another's column" (
  of_header: Separator,
  of_row: Separator,
) {
  usual = Measure.all.map(measure => Field.reading(measure))
  after_date = shuffled(usual + [Field.other])[..1 + Sim.below(3)].list()

  day = Weather { date: Date { year: 2003, month: 8, day: 1 }, high: 3300, low: 1900, rain: 200 }
  names = after_date.map(field => name_of(field) + one_of(["", " (unit)"]))
  cells = after_date.map(field => match field {
    :reading(measure) => "{(day.reading(measure) else 0) / 100}"
    else => "45"
  })

  text = "{one_of(["", "# A note\n\n"])}{one_of(["#", "# "])}"
    + "{one_of(["date", "TIME", "YYYYMMDD"])}{of_header.mark}{names.join(of_header.mark)}\n"
    + "{one_of(["", "# ----\n"])}2003-08-01{of_row.mark}{cells.join(of_row.mark)}"
  series = read_series(Pasted { text }) catch _ {
    expect after_date != usual[..after_date.size]
    return
  }

  for measure in Measure.all {
    expect series.days[0].reading(measure)
      == if after_date.has(:reading(measure)) { day.reading(measure) } else { none }
  }
}

// None of these is a name for a reading, though most have one inside them.
const other_words: List<Text> = [
  "datetime", "Datum", "2003", "tmean", "tmax2", "highway", "Maximilian", "Pré", "Prévessin",
  "Pr\u{30c}erov", "Łtx",
]

const word_breaks: List<Text> = [
  ",",
  ", ",
  ";",
  "\t",
  " ",
  "|",
  "/",
  "_",
  " (",
  ") ",
  "—",
  "\u{a0}",
]

// Writes a comment that names these readings in this order, among other words.
fn comment_naming(measures: [Measure]) -> Text {
  var words = measures.map(measure => name_of(:reading(measure)))
  for _ in 0..Sim.below(4) { words.insert(Sim.below(words.size + 1), one_of(other_words)) }
  one_of(["#", "# ", "## ", "  # "]) + words.map(word => word + one_of(word_breaks)).join("")
}

test "with no header, a table is refused at the first comment that names other readings" (
  separator: Separator,
  ending: Ending,
  has_header: Bool,
) {
  read_as = Measure.all[..1 + Sim.below(3)].list()
  cells = ["33", "19", "2"][..read_as.size].join(separator.mark)
  var lines = [1, 2, 3].map(day => "2003-08-0{day}{separator.mark}{cells}")
  if has_header {
    lines.insert(0, ["date", "tmax", "tmin", "rain"][..1 + read_as.size].join(separator.mark))
  }

  plain = read_series(Pasted { text: lines.join(ending.mark) })
  var misleading = List<Text>()
  for _ in 0..=Sim.below(3) {
    any_readings = List.filled_by(Sim.below(4), _ => Measure.all[Sim.below(3)])
    named = [read_as, shuffled(read_as), any_readings][Sim.below(3)]
    comment = comment_naming(named)
    lines.insert(Sim.below(lines.size + 1), comment)
    if not has_header and not named.is_empty() and named != read_as { misleading.push(comment) }
  }

  text = lines.join(ending.mark)
  if lines.find_where(line => misleading.has(line)) is some(at) {
    expect refusal_of(text).starts_with("Line {at + 1}: this comment doesn't match the rows")
  } else {
    expect read_series(Pasted { text }) == plain
  }
}

type Gap = Int where 0 <= it <= 2

// `gaps` says how many other cells come before each of the named ones, and after the last.
fn with_gaps(named: [Text], gaps: [Gap], other_in: fn(Int) -> Text) -> List<Text> {
  var cells = List<Text>()
  for place, gap in gaps {
    cells += List.filled_by(gap, _ => other_in(place))
    if named.get(place) is some(cell) { cells.push(cell) }
  }

  cells
}

test "between tabs, an unnamed column with names on both sides has to be blank" (
  separator: Separator,
  gaps: [Gap; 4],
  is_quoted: Bool,
) {
  // Between spaces, only quotes can make an empty cell.
  empty = if is_quoted or separator is :spaces { `""` } else { one_of(["", " "]) }
  var rows = [with_gaps(["date", "tmax", "tmin"], gaps, _ => empty)].list(), stray: Int? = none
  for day in 1..=3 {
    if Sim.below(4) == 0 { rows.push([one_of(["", "# A note"])]) }
    (filled, cell) = (Sim.below(8), one_of(["7", "NA", "x"]))
    named: List<Text> = ["2003-08-0{day}", "33", "19"]
    rows.push(with_gaps(named, gaps, place => if place == filled { cell } else { empty }))
    if separator is :tab and filled is 1 | 2 and gaps[filled] > 0 { stray = stray else rows.size }
  }

  text = rows.map(cells => cells.join(separator.mark)).join("\n")
  if stray is some(line) {
    expect refusal_of(text).starts_with("Line {line}: ")
    expect refusal_of(text).ends_with("The header has an unnamed column or an extra tab.")
  } else {
    expect read_series(Pasted { text }).days.map(day => [day.high, day.low])
      == List.filled(3, [some(3300), 1900])
  }
}

test "however many tabs line up a header and its rows, no reading is taken for another" {
  tabs = [each(1..=3), each(1..=3), each(1..=3), each(1..=3)].map(count => "\t".repeat(count))
  text = "date{tabs[0]}tmax{tabs[1]}tmin\n2003-08-01{tabs[2]}33{tabs[3]}19"
  series = read_series(Pasted { text }) catch _ {
    expect tabs[..2] != tabs[2..]
    return
  }

  expect series.days[0].high == 3300 and series.days[0].low == 1900
}

const known_units: List<(Text, Unit)> = [
  ("C", :celsius), ("°C", :celsius), ("degC", :celsius), ("0.1 °C", :tenths_celsius),
  ("F", :fahrenheit), ("°F", :fahrenheit), ("degF", :fahrenheit), ("K", :kelvin),
  ("mm", :millimeters), ("mm/day", :millimeters), ("0.1 mm", :tenths_millimeter), ("in", :inches),
  ("inch", :inches), ("inches", :inches), ("kg/m²/s", :flux), ("kg m-2 s-1", :flux),
]

// Puts a unit in brackets, in any case and with any spaces, and perhaps beside or inside others.
fn in_brackets(unit: Str) -> Text {
  cased = one_of([unit, unit.upper_ascii(), unit.lower_ascii()]).replace(" ", one_of(["", " "]))
  spaced = cased.char_list().map(char => "{one_of(["", "", " ", "\u{a0}"])}{char}").join("")
  one_of(["(?)", " [? ]", " (2 m) (?)", "[?] (daily)", " (at 2 m [?])"]).replace("?", spaced)
}

// Returns a number that is plausible weather in this unit.
fn cell_in(unit: Unit) -> Str {
  if unit is :kelvin { "300" } else { "0.01" }
}

test "a table is refused just if a reading's name has a known unit that isn't the chosen one" {
  (spelling, stated) = each(known_units)
  measure = each(Measure.all)
  choices = if measure is :rain { rain_units } else { temperature_units }
  chosen = each(choices)
  simulate(only: [], () => {
    name = name_of(:reading(measure)).cut('(').0.cut('[').0 + in_brackets(spelling)
    pasted = Pasted {
      text: "# A note\nwind (in) (K),date,{name}\n3,2003-08-01,{cell_in(chosen)}",
      temperature_unit: if measure is :rain { :fahrenheit } else { chosen },
      rain_unit: if measure is :rain { chosen } else { :flux },
    }

    if choices.has(stated) and stated != chosen {
      refusal = refusal_of(
        pasted.text,
        temperature_unit: pasted.temperature_unit,
        rain_unit: pasted.rain_unit,
      )
      expect refusal.starts_with(
        "Line 2: “{name}” is in {stated.label}, but the chosen unit is {chosen.label}."
      )
    } else {
      unmarked = pasted.text.replace(name, ["tmax", "tmin", "rain"][Int(measure)])
      expect read_series(pasted) == read_series(Pasted { ..pasted, text: unmarked })
    }
  })
}
