import sim { Sim }
import ../rules/definition { Condition }
import ../rules/helpers { hot_for }
import ../rules/series { Years }
import ../state/presets { Preset }
import ./invent { Recipe, invent }
import ./table_helpers { refusal_of, rows_for }

fn read(text: Str, calendar: Calendar? = none) -> Series { read_series(Pasted { text, calendar }) }

fn with_highs(dates: Str) -> Text { dates.words().list().map(date => "{date},30").join("\n") }

// Writes rows for 1 to 3 August, with the same cells after each date.
fn three_days(cells: Str, year: Int = 2003) -> Text {
  [1, 2, 3].map(day => "{year}-08-0{day}{cells}\n").join("")
}

// Returns the peak of each event of "Three days at 30 °C".
fn peaks(series: Series) -> List<Reading?> {
  definition = Preset.three_at_thirty.definition(Years { first: 1991, last: 2020 })
  Scan(series, definition).events.map(event => series.peak_high(event))
}

// Whole tables. The tests after these follow the reader's steps, so add a new one under its step.

test "the same days can be laid out in many ways" {
  text = each(
    "2003-08-01,35.5,21,0\n2003-08-02,36,,1.2",
    "\u{feff}Date;TX (°C);TN (°C);RR\r\n20030801;35,5;21;0\r\n20030802;36;-999;1,2\r\n;;;\r\n",
    "# A station\n\nyear month day rain tmin tmax\n2003  8 2 1.2 NA 36\n2003  8 1 0 21 35.5\n",
    "time\tpr\ttasmax\ttasmin\n2003-08-01 12:00:00\t0\t35.5\t21\n2003-08-02 12:00:00\t1.2\t36",
    "\"NAME\",\"DATE\",\"PRCP\",\"TMAX\",\"TMIN\"\n\"Paris, FR\",2003-08-01,0,35.5,21\n\"Paris, FR\",2003-08-02,1.2,36,",
  )

  expect read(text).days == [
    Weather { date: Date { year: 2003, month: 8, day: 1 }, high: 3550, low: 2100, rain: 0 },
    Weather { date: Date { year: 2003, month: 8, day: 2 }, high: 3600, rain: 120 },
  ]
}

test "an invented series reads back, calendar and all" {
  series = invent(Recipe { calendar: each(Calendar.all), years: 10, missing_percent: 0 })
  rows = series.days.map(
    day => "{day.date.iso()},{F64(day.high else 0) / 100.0},{F64(day.low else 0) / 100.0},{F64(day.rain else 0) / 100.0}"
  )
  expect read(rows.join("\n")) == series
}

test "the longest table that's allowed is read to its last day" {
  set_time_limit(120s)
  series = read(rows_for(1701, 2000, "31.5,NA,0"))
  expect series.days.size == 300 * 365 + 73
  expect series.days.all(day => day == Weather { date: day.date, high: 3150, rain: 0 })
}

test "a mistake is named, with its line" {
  expect refusal_of(" \n") == "There are no days to read yet."
  expect refusal_of("date,tmax") == "There are no days to read yet."
  expect refusal_of("date,tmax\n2003-08-01,NA") == "Every reading is missing."
  expect refusal_of("# Note\n\n2003-08-01,30\n2003-08-01,31")
    == "Line 4: 2003-08-01 is there twice."
  expect refusal_of("2003-08-01,hot") == "Line 1: “hot” isn't a number."
  expect refusal_of("2003-08-01,303.2")
    == "Line 1: 303.2 is out of range for daily high (°C). Check the unit."
  expect refusal_of("date,tmax\n1/8/2003,30")
    == "Line 2: there's no date here. Write one as 2003-08-01."
  expect refusal_of("date,wind\n2003-08-01,3") == "Line 1: no column is called tmax, tmin or rain."
  expect refusal_of("date,tx,high") == "Line 1: two columns could be the daily high. Rename one."
  expect refusal_of("2003-08-01 30 20\n2003-08-02 20")
    == "Line 2: this has 2 cells, and the first row has 3."
  expect refusal_of("date,tmax\n2003-08-01,30,5")
    == "Line 2: this has 3 cells, and the first row has 2."
  expect refusal_of("2003-08-01,\"30").starts_with("Line 1: this can't be split")
  expect refusal_of("2003-08-01,1,2,3,4").starts_with("Line 1: with more than four columns")
  expect refusal_of("hello").starts_with("Line 1: this should be a header")
  expect refusal_of(with_highs("2003-07-31"), calendar: :thirty_day)
    == "Line 1: 2003-07-31 isn't a date in the 360-day calendar."
  expect refusal_of(with_highs("1701-01-01 2000-12-31")) == "It was read."
  expect refusal_of(with_highs("1700-12-31 2000-01-01"))
    .ends_with("the page takes 300 years at most.")
}

test "a table with several faults is refused at the earliest step, whatever their lines" {
  lines: List<Text> = [
    "date\t\ttmax (°F)", "2003-08-01\t\thot", "2003-08-02\tx\t31", "2003-08-03\t\t31\t9",
  ]
  expect refusal_of(lines.join("\n")) == "Line 4: this has 4 cells, and the first row has 3."
  expect refusal_of(lines[..3].join("\n")) == unnamed_at(3, "x")
  expect refusal_of(lines[..2].join("\n"))
    == "Line 1: “tmax (°F)” is in °F, but the chosen unit is °C. Change one or the other."
  expect refusal_of(lines[..2].join("\n"), temperature_unit: :fahrenheit)
    == "Line 2: “hot” isn't a number."
}

test "no text makes the reader panic" (text: Text, more: Text) {
  _ = refusal_of(text)
  _ = refusal_of("date,tmax\n{text},{more}\n2003-08-01,{more}")
}

// Splitting the text into cells.

expect read("date,tmax\r2003-08-01,30\r2003-08-02,31\r").days.size == 2

test "a comma in the first row is a decimal one only if spaces plainly separate the cells" {
  text = each(
    "2003-08-01 30,5 −2,5",
    "2003-08-01, 30.5, -2.5",
    "2003-08-01 , 30.5 , -2.5",
    "2003-08-01 ,30.5 ,-2.5",
    "2003-08-01 12:00,30.5,-2.5",
  )

  expect read(text).days
    == [Weather { date: Date { year: 2003, month: 8, day: 1 }, high: 3050, low: -250 }]
}

expect refusal_of("2003-08-01 12,30").starts_with("Line 1: this should be a header")

test "a reading that follows a time of day isn't taken for part of it" {
  expect refusal_of("2003-08-01T12:00 30,5").starts_with("Line 1: this should be a header")
  expect refusal_of("date,tmax\n2003-08-01 12:00,30\n2003-08-02 12:00;31,5")
    == "Line 3: there's no date here. Write one as 2003-08-01."
}

// Naming the columns.

fn unnamed_at(line: Int, cell: Str) -> Text {
  "Line {line}: “{cell}” has no name above it. The header has an unnamed column or an extra tab."
}

test "a table that's lined up with tabs isn't read one column off" {
  rows = three_days("\t33.1\t19.4{each("", "\t")}")
  expect refusal_of("date\t\ttmax\ttmin\n{rows}") == unnamed_at(2, "33.1")
}

test "a column needs no name if it's blank, comes first, or isn't between tabs" {
  text = each(
    "date\t\ttmax\ttmin\n{three_days("\t\t33.1\t19.4")}",
    "\tdate\ttmax\n0\t2003-08-01\t33.1\n1\t2003-08-02\t33.1\n2\t2003-08-03\t33.1",
    "date,,tmax\n{three_days(",x,33.1")}",
  )

  expect peaks(read(text)) == [some(3310)]
}

test "a column is read by its name, even if that puts the low above the high" {
  (text, high, low) = each(
    ("date,tmax,tmin\n2003-08-01,19,33", 1900, 3300),
    ("date,min,tmax\n2003-08-01,45,33", 3300, 4500),
  )

  expect read(text).days.map(day => [day.high, day.low]) == [[some(high), low]]
}

// Comments in a table with no header.

fn comment_at(line: Int, columns: Str = "date, daily high, nightly low") -> Text {
  "Line {line}: this comment doesn't match the rows, which are read as {columns}. "
    + "Give the table a header, or remove the comment."
}

test "a header that's written as a comment isn't passed over" {
  names = each("date tmin tmax", "date tmean wind", "date, wind, tmax, tmin")
  expect refusal_of("# A station\n# {names}\n2003-08-01 19 33") == comment_at(2)
}

test "a comment that's prose, or agrees with the usual order, is passed over" {
  note = each("# Max and min by date", "# Date of download: 1 May", "# date, tmax, tmin", "#")
  expect read("{note}\n2003-08-01,33,19").days[0].low == 1900
}

test "a blank cell of the first row is still one of its readings" {
  expect read("# day,tmax,tmin,rain\n2003-08-01,33,,").days[0].high == 3300
  expect refusal_of("# day,tmax,tmin\n2003-08-01,33,19,")
    == comment_at(1, columns: "date, daily high, nightly low, rain")
}

test "a comment that names other readings is refused, however it names the date" {
  comment = each(
    "# datetime,tmin,tmax",
    "# Date/Time,tmin,tmax",
    "# Columns: date, tmin, tmax",
    "# Datum;TN;TX",
    "## date tmin tmax",
    "# datetime,tmean,tmax",
  )

  expect refusal_of("{comment}\n{three_days(",19.4,33.1")}") == comment_at(1)
}

test "rain under a comment doesn't become a heat wave" {
  expect refusal_of("# day,rain\n{three_days(",35")}") == comment_at(1, columns: "date, daily high")
}

test "a comment that names the same readings, or none, loses no heat wave" {
  comment = each("# datetime,tmax,tmin", "# Max and min by date", "# Paris")
  expect peaks(read("{comment}\n{three_days(",33.1,19.4")}")) == [some(3310)]
}

test "prose that names a reading is refused, unless the table has a header" {
  rows = three_days(",33.1,19.4")
  expect peaks(read("# Rain gauge moved\ndate,tmax,tmin\n{rows}")) == [some(3310)]
  expect refusal_of("# Rain gauge moved\n{rows}") == comment_at(1)
}

test "of two joined files, the second's commented header is checked too" {
  first = "# date,tmax,tmin\n{three_days(",33.1,19.4")}"
  second = "# date,tmin,tmax\n{three_days(",19.4,33.1", year: 2004)}"
  expect refusal_of(first + second) == comment_at(5)
}

test "a comment that lists other columns is refused above the first row, and ignored below it" {
  expect refusal_of("# date,tmean,wind\n2003-08-01,33,19") == comment_at(1)
  expect read("2003-08-01,33,19\n# date,tmean,wind").days
    == [Weather { date: Date { year: 2003, month: 8, day: 1 }, high: 3300, low: 1900 }]
}

test "too many columns are refused before any comment is" {
  expect refusal_of("# day,rain\n2003-08-01,1,2,3,4")
    == "Line 2: with more than four columns, the table needs a header."
}

// Units.

test "highs in °C aren't read as tenths" {
  text = "date,tmax [°C]\n{three_days(",33.1")}"
  expect read_series(Pasted { text, temperature_unit: :tenths_celsius }) fails Unreadable {
    reason: "Line 1: “tmax [°C]” is in °C, but the chosen unit is Tenths of °C. Change one or the other.",
  }
}

test "a header's unit may be the chosen one, and anything else in brackets is ignored" {
  (name, cell, temperature_unit) = each(
    ("tmax [°C]", "33.1", Unit.celsius),
    ("TX (0.1 °C)", "331", :tenths_celsius),
    ("tmax (2 m)", "33.1", :celsius),
  )

  text = "date,{name}\n{three_days(",{cell}")}"
  expect peaks(read_series(Pasted { text, temperature_unit })) == [some(3310)]
}

test "a unit in a comment is ignored" {
  expect read("# date,tmax (°F)\n2003-08-01,60").days[0].high == 6000
}

// Reading the rows, and their missing days.

test "a summary of the day from NOAA has no downpour on its missing days" {
  text = "DATE,MAX,MIN,PRCP\n2003-08-01,95.0,68.0,0.00\n2003-08-02,9999.9,9999.9,99.99"
  series = read_series(Pasted { text, temperature_unit: :fahrenheit, rain_unit: :inches })
  expect series.days[1] == Weather { date: Date { year: 2003, month: 8, day: 2 } }
}

test "a trace of rain is refused, and so is a model's rain that's just below zero" {
  expect refusal_of("date,prcp\n2003-08-01,T") == "Line 2: “T” isn't a number."
  expect refusal_of("time,pr\n2050-02-01,-1e-7", rain_unit: :flux)
    == "Line 2: -1e-7 is out of range for rain (kg/m²/s). Check the unit."
}

test "days that are marked 999 mm don't raise a percentile, and then count as dry" {
  series = read("date,rain\n2003-08-01,0\n2003-08-02,999\n2003-08-03,999.0\n2003-08-04,8")
  at_most_usual = Condition { threshold: :year_round(750), includes_tie: true }
  dry = Definition { ..hot_for(1), hot_days: none, dry_days: at_most_usual }
  expect Scan(series, dry).verdicts == [:counts, :missing, :missing, :counts]
}

test "a person's codes apply to each kind of reading as it's written, and to nothing else" {
  pasted = Pasted {
    text: "date,tmax,tmin,rain,wind\n20030801,50,50,50,50\n20030802,68,NA,-999,50\n20030803,10,,10,50",
    temperature_unit: :fahrenheit,
    rain_unit: :tenths_millimeter,
    own_codes: "50 20 1 na tmax date 20030802",
  }

  expect read_series(pasted).days.map(day => [day.high, day.low, day.rain])
    == [[none, none, none], [2000, none, none], [-1222, none, 100]]
  expect count_coded_cells(pasted) == 4
}

// Or a table with older codes could stand in for one whose save failed.
expect Pasted { own_codes: "99.9" }.checksum() != Pasted {}.checksum()

// Dates and calendars.

test "a date that's left out is a missing day" {
  expect read(with_highs("2003-12-31 2004-01-02")).days.map(day => day.high)
    == [some(3000), none, some(3000)]
}

test "the calendar is worked out from the dates" {
  expect read(with_highs("2003-02-30")).calendar == :thirty_day
  expect read(with_highs("2003-07-30 2003-08-01 2003-08-30 2003-09-01")).calendar == :thirty_day
  expect read(with_highs("2003-02-29 2003-03-31")).calendar == :all_leap
  expect read(with_highs("2000-02-28 2000-03-01 2004-02-28 2004-03-01")).calendar == :no_leap
  expect read(with_highs("2000-02-28 2000-03-01")).calendar == :standard
  expect read(with_highs("2000-02-28 2000-03-01"), calendar: :no_leap).days.size == 2
}

test "dates that fit no calendar are held to the standard one" {
  expect refusal_of("date,tmax\n2003-01-31,20\n2003-02-30,20")
    == "Line 3: 2003-02-30 isn't a date in the standard calendar."
}

fn stray_at(line: Int, date: Str) -> Text {
  "Line {line}: {date} isn't a real date. Remove that line or choose the calendar."
}

test "one stray 29 February doesn't make thirty real years a model's" {
  set_time_limit(120s)
  rows = rows_for(1991, 2020, "5")
    .lines()
    .map(row => if "02-20" <= row[5..10] <= "03-10" { row.replace(",5", ",0") } else { "{row}" })
  text = "date,rain\n{rows.join("\n")}"
  dry = Definition { ..hot_for(15), hot_days: none, dry_days: Condition { threshold: :fixed(100) } }
  expect Scan(read(text), dry).events.size == 30

  with_stray = "{text}\n2003-02-29,NA"
  expect refusal_of(with_stray) == stray_at(10_960, "2003-02-29")
  chosen = read(with_stray, calendar: :all_leap)
  expect chosen.days.size == 10_980 and chosen.days.count(day => day.rain is none) == 22
  expect Scan(chosen, dry).events.size == 8
}

test "a tie between years with and without 29 February is refused" {
  tied =
    "date,tmax\n" + with_highs("2001-02-28 2001-02-29 2001-03-01 2002-02-28 2002-03-01 2002-03-31")
  expect refusal_of(tied) == stray_at(3, "2001-02-29")
  expect read("{tied}\n2002-02-29,30").calendar == :all_leap
}

// Says which of the days at the end of one year's February have a row.
data EndOfFebruary { has_28th: Bool, has_29th: Bool, has_1_march: Bool }

test "the dates give the 366-day calendar just if most of the years that tell have its extra day" (
  ends: [EndOfFebruary; 6],
) {
  // The 31st rules out the 360-day calendar.
  var dates: List<Text> = ["2003-03-31"], unreal = List<Text>(), years_without = 0
  for at, year in [1900, 1999, 2000, 2001, 2003, 2004] {
    end = ends[at]
    for (has_row, day) in [
      (end.has_28th, "02-28"),
      (end.has_29th, "02-29"),
      (end.has_1_march, "03-01"),
    ] {
      if has_row { dates.insert(Sim.below(dates.size + 1), "{year}-{day}") }
    }

    if year is 2000 | 2004 { continue }
    if end.has_29th { unreal.push("{year}-02-29") }
    if end.has_28th and end.has_1_march and not end.has_29th { years_without += 1 }
  }

  text = with_highs(dates.join(" "))
  if dates.find_where(date => unreal.has(date)) is some(at) {
    if unreal.size > years_without {
      expect read(text).calendar == :all_leap
    } else {
      expect refusal_of(text) == stray_at(at + 1, dates[at])
      expect read(text, calendar: :all_leap).calendar == :all_leap
    }
  } else {
    expect read(text).calendar is :standard | :no_leap
  }
}

test "a stray 29 February counts once, and leaves the other guesses alone" {
  disagreeing = "2001-02-29 2002-02-28 2002-03-01"
  expect refusal_of(with_highs("{disagreeing} 2001-02-29")) == stray_at(1, "2001-02-29")
  expect read(with_highs("{disagreeing} 2003-02-30")).calendar == :thirty_day
  expect refusal_of(with_highs("{disagreeing} 2003-02-30 2003-03-31"))
    == "Line 1: 2001-02-29 isn't a date in the standard calendar."
}
