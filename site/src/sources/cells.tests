test "each unit is turned into hundredths of °C or mm" {
  expect read_cell("30.456", :high, :celsius) == :reading(3046)
  expect read_cell("−3,5", :low, :celsius) == :reading(-350)
  expect read_cell("86", :high, :fahrenheit) == :reading(3000)
  expect read_cell("303.15", :high, :kelvin) == :reading(3000)
  expect read_cell("305", :high, :tenths_celsius) == :reading(3050)
  expect read_cell("0.5", :rain, :inches) == :reading(1270)
  expect read_cell("12", :rain, :tenths_millimeter) == :reading(120)
  expect read_cell("1e-4", :rain, :flux) == :reading(864)
}

test "a code for a missing day is never a reading" {
  code =
    each("", "NA", "NaN", "M", "-999", "-9999", "-999.9", "9999.9", "999.9", "1e20", "9.96921e+36")
  expect read_cell(code, :high, each(temperature_units)) == :missing
  expect read_cell(code, :rain, each(rain_units)) == :missing
}

expect read_cell("-99", :low, :fahrenheit) == :missing
expect read_cell("-99", :low, :tenths_celsius) == :reading(-990)
expect read_cell("-99.9", :rain, :millimeters) == :missing
expect read_cell("99.99", :rain, :inches) == :missing
expect read_cell("99.99", :rain, :millimeters) == :reading(9999)
expect read_cell("99.99", :high, :fahrenheit) == :reading(3777)
expect read_cell("-1e-12", :rain, :flux) == :reading(0)
expect read_cell("-1", :rain, :millimeters) == :implausible
expect read_cell("303.15", :high, :celsius) == :implausible
expect read_cell("hot", :high, :celsius) == :not_a_number

test "a date can be written in several ways" {
  text = each("2003-02-30", "2003/2/30", "20030230", "2003-02-30T12:00:00", "2003-02-30 12:00")
  expect read_date(text) == Date { year: 2003, month: 2, day: 30 }
}

test "a date that's malformed, or could be read two ways, is refused" {
  expect read_date(
    each("01/08/03", "01/08/2003", "2003-13-01", "2003-01-32", "2003-01-01 30", "2003-01", "date")
  ) is none
}

test "no text makes a reader panic" (text: Text, measure: Measure, unit: Unit) {
  _ = read_cell(text, measure, unit)
  _ = read_date(text)
}

test "a row of nines is a reading only if it's weather that a station could well report" {
  sign = each("", "-")
  text = "{sign}{"9".repeat(each(2..=6))}{each("", ".0", ".9", ".99", ".999")}"
  if read_cell(text, :rain, each(rain_units)) is :reading(rain) { expect rain <= 10_000 }

  // What's left is about 99 °F, about 9.9 °C in tenths, and a frost of 99 whole tenths.
  unit = each(temperature_units)
  if read_cell(text, :low, unit) is :reading(low) {
    expect (unit is :fahrenheit and low > 0)
      or (unit is :tenths_celsius and (low > 0 or low == -990))
  }
}

test "a person's code matches the same text in any case, or the same number" {
  codes = OwnCodes("  99.9 -9,999\t***  Fehlt н/д 0 ")
  expect codes.has(each("99.9", "99,90", "+9.99e1", "−9,999", "***", "FEHLT", "Н/Д", "-0.0"))
  expect not codes.has(each("", "99", "99.91", "-99.9", "9.99", "**", "****", "fehlte", "10"))
}

test "only a known unit that's alone in its brackets counts" {
  expect units_in(each("tmax", "tmax F", "tmax (F", "tmax F)", "tmax (in F)", "tmax ()"), :high)
    == []
  expect units_in("tmax (°C) [K]", :high) == [:celsius, :kelvin]
}
