// Reads the dates and numbers in the cells of a pasted table.
import json { Json }
import unicode
import ../rules/calendar { Date, Day, Month }
import ../rules/series { Measure, Reading }

// A number becomes °C or mm by adding `offset` and then multiplying by `factor`.
pub table Unit      | label: Str     | offset: F64 | factor: F64 {
  celsius           | "°C"           | 0.0         | 1.0
  fahrenheit        | "°F"           | -32.0       | 5.0 / 9.0
  kelvin            | "Kelvin"       | -273.15     | 1.0
  tenths_celsius    | "Tenths of °C" | 0.0         | 0.1
  millimeters       | "mm"           | 0.0         | 1.0
  inches            | "Inches"       | 0.0         | 25.4
  tenths_millimeter | "Tenths of mm" | 0.0         | 0.1
  flux              | "kg/m²/s"      | 0.0         | 86_400.0
}

pub Unit is Json

pub const temperature_units = [Unit.celsius, :fahrenheit, :kelvin, :tenths_celsius]
pub const rain_units = [Unit.millimeters, :inches, :tenths_millimeter, :flux]

// Returns the known units of this measure that a column's name has in round or square brackets.
pub fn units_in(name: Str, measure: Measure) -> List<Unit> {
  plain = unicode.fold_simple(unicode.words(name).join(""))
  (bracketed(plain, '(', ')') + bracketed(plain, '[', ']'))
    .filter_map(text => unit_spelled(text))
    .filter(unit => rain_units.has(unit) == (measure is :rain))
}

fn bracketed(text: Str, open: Ascii, close: Ascii) -> List<Str> {
  text.split(open).list()[1..].filter(part => part.has(close)).map(part => part.cut(close).0)
}

table unit_spelled(text: Str) -> Unit? {
  "c" or "°c" or "degc"      => :celsius
  "0.1°c"                    => :tenths_celsius
  "f" or "°f" or "degf"      => :fahrenheit
  "k"                        => :kelvin
  "mm" or "mm/day"           => :millimeters
  "0.1mm"                    => :tenths_millimeter
  "in" or "inch" or "inches" => :inches
  "kg/m²/s" or "kgm-2s-1"    => :flux
  else                       => none
}

// Any of these can stand between a row's cells, and so can spaces alone.
pub const separators = [",", ";", "\t", "|"]

pub type Cell = reading(Reading) | missing | not_a_number | implausible

const missing_words: List<Text> = ["", "na", "n/a", "nan", "null", "none", "m", "-", "--", "_"]

const missing_codes = [
  -99.0, -99.9, -99.99, -99.999, -999.0, -999.9, -999.99, -999.999, -9999.0, -9999.9, 999.9, 9999.0,
  9999.9,
]

// Model output marks a missing value with 1e20, or with something larger still.
const least_fill_value = 1.0e19

pub fn read_cell(text: Str, measure: Measure, unit: Unit) -> Cell {
  // So a code for a missing day that isn't listed above is refused, unless it could be weather.
  claim if result is :reading(reading) { measure.least <= reading <= measure.most }

  // Every mark for a missing day is read as one, and nothing else is.
  claim (result is :missing) == marks_missing(text, unit)

  // A reading is the cell's own number, to the nearest hundredth. So no word is taken for a zero.
  claim if result is :reading(reading) {
    hundredths_in(text, unit) is some(exact) and is_nearest(reading, exact)
  }

  // A plausible number is never refused.
  claim if hundredths_in(text, unit) is some(exact)
      and F64(measure.least) <= exact <= F64(measure.most) {
    result is :reading(_) | :missing
  }

  if missing_words.has(text.lower_ascii()) { return :missing }
  number = read_number(text) else return :not_a_number
  if is_missing_code(number, unit) { return :missing }
  hundredths = (number + unit.offset) * unit.factor * 100.0
  :reading(nearest_reading(hundredths, measure) else return :implausible)
}

fn read_number(text: Str) -> F64? { text.replace(",", ".").replace("−", "-").to_float() }

fn nearest_reading(hundredths: F64, measure: Measure) -> Reading? {
  claim if result is some(reading) {
    measure.least <= reading <= measure.most and is_nearest(reading, hundredths)
  }

  claim if F64(measure.least) <= hundredths <= F64(measure.most) { result is not none }

  prove if hundredths.abs() >= 1.0e6 { hundredths.round().abs() >= 999_999.0 }
  try hundredths.round().to_int(measure.least, measure.most)
}

spec fn is_nearest(reading: Reading, hundredths: F64) -> Bool {
  (F64(reading) - hundredths).abs() <= 0.501
}

// No real text is too long to read, but a proof's text has no limit.
spec fn number_in(text: Str) -> F64? {
  plain = text.replace(",", ".").replace("−", "-")
  if plain.size <= Size.max_items() { plain.to_float() } else { none }
}

spec fn hundredths_in(text: Str, unit: Unit) -> F64? {
  number = number_in(text) else return none
  (number + unit.offset) * unit.factor * 100.0
}

// The marks are listed again here, so that one that's dropped from the code is noticed.
pub spec fn marks_missing(text: Str, unit: Unit) -> Bool {
  word = text.lower_ascii()
  if word == ""
      or word == "na"
      or word == "n/a"
      or word == "nan"
      or word == "null"
      or word == "none"
      or word == "m"
      or word == "-"
      or word == "--"
      or word == "_" {
    return true
  }

  number = number_in(text) else return false
  number == -999.0
    or number == -999.9
    or number == -999.99
    or number == -999.999
    or number == -9999.0
    or number == -9999.9
    or number == 999.9
    or number == 9999.0
    or number == 9999.9
    or number.abs() >= 1.0e19
    or number == -99.9
    or number == -99.99
    or number == -99.999
    or (unit is not :tenths_celsius and number == -99.0)
    or (unit is :inches and 99.0 <= number < 100.0)
    or (unit is :millimeters and 999.0 <= number < 1000.0)
    or (unit is :tenths_millimeter and 9999.0 <= number < 10_000.0)
}

// The cell is the same text as one of a person's codes, ignoring case, or the same number.
pub spec fn is_own_code(text: Str, codes: Str) -> Bool {
  any code in codes.words().list() {
    unicode.fold_simple(text) == unicode.fold_simple(code)
      or (number_in(text) is some(number) and number_in(code) == number)
  }
}

fn is_missing_code(number: F64, unit: Unit) -> Bool {
  // In tenths, -99 is an ordinary frost.
  if unit is :tenths_celsius and number == -99.0 { return false }
  if rain_code(unit) is some(code) and code <= number < code + 1.0 { return true }
  missing_codes.has(number) or number.abs() >= least_fill_value
}

// Each of these, with any decimals, is about a meter of rain or more. In other units it's ordinary.
table rain_code(unit: Unit) -> F64? {
  :inches            => 99.0
  :millimeters       => 999.0
  :tenths_millimeter => 9999.0
  else               => none
}

// A person's own codes for a missing day, worked out once to be compared with many cells.
pub type OwnCodes { pub readonly typed: Text, folded: List<Text>, numbers: List<F64?> }
  claim @folded == @typed.words().list().map(code => unicode.fold_simple(code))
  claim identical(@numbers, @typed.words().list().map(code => number_in(code)))

pub fn OwnCodes.new(typed: Str) -> OwnCodes {
  claim result.typed == typed

  codes = typed.words().list()
  OwnCodes {
    typed,
    folded: codes.map(code => unicode.fold_simple(code)),
    numbers: codes.map(code => read_number(code)),
  }
}

pub fn OwnCodes.has(self, text: Str) -> Bool {
  claim result == is_own_code(text, @typed)

  if @folded.is_empty() { return false }
  @folded.has(unicode.fold_simple(text))
    or (read_number(text) is some(number) and @numbers.has(number))
}

// Reads 2003-08-01, 2003/8/1 or 20030801, and ignores a time of day after it. Whether the date
// exists depends on the calendar, which isn't known yet.
pub fn read_date(text: Str) -> Date? {
  date = if text.has(':') { text.cut('T').0.cut(' ').0 } else { text }
  if date.size < text.size and not is_time_of_day(text[date.size..]) { return none }
  if date.size == 8 and date.parse_digits(10) is not none {
    return date_from(date[..4], date[4..6], date[6..])
  }

  [year, month, day] = date.replace("/", "-").split('-').list() else return none

  // A shorter year could be a day, as in 01/08/03.
  if year.size == 4 { date_from(year, month, day) } else { none }
}

// Whether this is just a time and its zone. A row that's split in the wrong place leaves a reading
// after them, which mustn't be ignored too.
fn is_time_of_day(text: Str) -> Bool {
  if separators.any(mark => text.contains(mark)) { return false }
  words = text.words().list()
  time = words.first() else return false
  time.has(':') and words[1..].all(word => word[0] is 'A'..='Z' | 'a'..='z' or is_utc_offset(word))
}

fn is_utc_offset(word: Str) -> Bool {
  digits = word.strip_prefix("+") else word.strip_prefix("-") else return false
  digits.replace(":", "").size == 4 and digits.replace(":", "").parse_digits(10) is not none
}

pub fn date_from(year: Str, month: Str, day: Str) -> Date? {
  if year.size > 4 { return none }
  Date {
    year: try year.parse_digits(10),
    month: try Month.of(try month.parse_digits(10)),
    day: try Day.of(try day.parse_digits(10)),
  }
}
