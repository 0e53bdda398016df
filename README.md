# Heat Wave Definition Builder

Two climate scientists can count different numbers of heat waves in the same data. On this page you
compose two definitions of a heat wave or a dry spell from clauses, and see what the wording does to
the events in a daily series. It runs in the browser, with no server.

It's written in Stet, whose pages are experimental. It has only been tried in Chromium.

    stet run --watch    # serves it at http://127.0.0.1:8080
    stet test           # runs the tests
    stet prove          # proves the claims
    stet release        # writes site/dist, to be served at the top of a site

## Using it

1. **Choose the data.** Invent a series, paste a table, or open a CSV file. The calendar can be the
   real one, or a model's of 365 days, 366 days or twelve thirty-day months.
2. **Word definitions A and B.** The clauses are hot days, warm nights, dry days, a minimum
   duration, tolerated breaks, a season and reference years. A threshold is fixed, a percentile for
   the date, or a percentile of the whole year. Hot days and warm nights can test a running mean.
   Presets and Examples give you somewhere to start.
3. **Read the years.** Each row has A's events above B's, and A's are colored by what B does to
   them. Press a bar to see its days against the thresholds, and why the two definitions differ.
   Point at a day for its figures, or reach it with Tab and the arrow keys.
4. **Find the words that matter.** The page gives A each of B's clauses alone, and counts again.
5. **Compare year by year.** That table has each year's figures, with means and trends above it.

Both tables download as CSV. Share copies a link, or the definitions as sentences. Your work is
saved in the browser, and Undo takes back your changes. A link asks before it changes that work.

A pasted table has a row for each day, in any order, over at most 300 years:

    date,tmax,tmin,rain
    2003-08-01,33.1,19.4,0

Commas, semicolons, tabs and spaces all work, and so do names such as `tasmax`, `TN` and `PRCP`, and
columns for the year, month and day. Blanks, `NA`, codes such as −999 and 1e20, and dates that are
left out are missing days. Any other code, such as 99.9 or `***`, goes in the dialog's "Other codes
for a missing day". Units are chosen there too, and never guessed.

A line that begins with `#` is a comment, and a table with no header is read in the order above.

## Tables that could be misread

The page refuses these, and gives the line. A table that was saved before one of these rules is held
to it too: the page gives the line, and keeps the table in the dialog.

- **A comment that names other readings, in a table with no header.** A comment's words are its runs
  of letters and digits, in any case. If any are names for a high, a low or rain, they must name
  exactly the readings that the first row is read as, in that order, blank cells included. The table
  is refused at the first comment where they don't, wherever it stands. So is one above the first
  row that lists the date and then other columns, as `# date,tmean,wind` does. Give the table a
  header, or remove the comment. With a real header, comments are ignored.
  - Prose can be refused too, such as `# Rain gauge moved` over highs and lows.
  - A comment in other words, such as `# Datum;Tiefstwert;Höchstwert`, goes unnoticed.
- **A cell under no name, in a table with tabs.** Each tab ends a cell, even one that only lines the
  columns up. So a column with no name, between two that have names, must be blank in every row, and
  the table is refused at the first row where it isn't. `NA` isn't blank.
  - An unnamed column before the first name or after the last is ignored, as is any in a table with
    another separator.
  - An extra tab in a row goes unnoticed if it moves a reading under another name, or if there's no
    header, since it looks just like a missing reading.
- **A header whose unit isn't the chosen one.** If a reading's name has a known unit in round or
  square brackets, and another is chosen, the table is refused at the header's line. The page never
  changes the choice for you. Ignoring case and spaces, it knows `C`, `°C`, `degC`, `0.1 °C`, `F`,
  `°F`, `degF` and `K` for a high or low. For rain it knows `mm`, `mm/day`, `0.1 mm`, `in`, `inch`,
  `inches`, `kg/m²/s` and `kg m-2 s-1`.
  - Anything else in brackets is ignored, such as `(2 m)`, `(Fahrenheit)` or `(in F)`. So is a unit
    in a comment, even one that stands for a header.
  - With only spaces between cells, a unit has to touch its name, as in `prcp(in)`, since a space
    begins another column.
  - Highs and lows share one choice, so a header that gives them different units is always refused.

## Running means

Hot days and Warm nights can each be **averaged over** 1 to 7 days, and 1 at first. Dry days can't.

- **The clause tests a day's mean** in place of its reading. The mean is over that many days, ending
  with that day, by the series' calendar and whatever their season. It uses whichever of them have a
  reading, so the series' first day is its own mean. It's rounded to a hundredth of °C, with halves
  away from zero, before it's tested.
- **A day that lacks its own reading has no mean,** since missing days never count as hot. It stays
  missing, however hot the days before it were, and enters no percentile.
- **A percentile is of these means too.** It comes only from the reference years, so the means that
  it pools leave out any earlier day, as if the series began with those years. That touches at most
  their first six days. Those days are still judged by their whole means.
- **Peak highs** stay the highest daily reading.
- **Above 1,** the page says "3-day mean high" for "high", and likewise for the low. The close-up
  draws each definition's mean as a thin line in its color, and gives it among a day's figures.
- **The choice is part of its clause,** and goes with it in a trial, Adopt, a swap, saving, Undo and
  links. Presets, examples, and older saves and links mean 1. A link is damaged if it averages over
  anything but 1 to 7 whole days, or averages dry days.

## A threshold of 0 mm

No day can be below 0 mm, and a percentile of rain often comes to just that.

- **Dry days warns** exactly when it says "below" and its threshold, fixed or not, is 0 mm on any of
  the series' days in season, even a missing one. It suggests "at most". That's added to whatever
  else the clause says, and the counts still follow your wording. A trial's line doesn't give this
  warning.
- **In explanations,** a day of 0 mm that fails on rain is "not below 0 mm", and never "too wet".

## Yearly figures

- **The year** starts in the month that you choose, January at first. One from July 2003 is labeled
  2003–04, and its number is 2003. Every year that has a day of the series gets a row. An event
  belongs, whole, to the year that it begins in. Reference years stay calendar years.
- **Days in season** go by the series' calendar, and include any outside the series. **Days with
  data** are those of them that have every reading and threshold that the definition needs.
- **A year is complete** if it has data on at least the percent of its days in season that you
  choose, a whole number from 1 to 100, and 90 at first. A year with no data has blank figures, and
  a dash in the chart. Any other incomplete year keeps its figures, with a * in the chart and a "No"
  in the table. Only the number of days matters, so at 90 a year can lack a whole month, even its
  hottest, and be complete.
- **Means and trends** use just the years that are complete for both definitions. A trend takes ten
  of them, and is the least-squares slope against the year's number, per decade. Both have two
  decimals, with halves rounded away from zero. No significance is tested, and nothing is scaled up
  for missing days.
- **No data isn't a miss.** An event that would be missed is "No data for B" (or A) if at least one
  of its days is in the rival's season, and the rival lacks data on all of those.
- **The month and the percent** change no event, outcome or threshold. They're saved, undone and
  put in a link with the definitions, and a link's question says when either would change. Older
  saves and links mean January and 90. Presets and a change of data keep both. Examples reset them,
  and "Summer at New Year" starts in July.

## The rules that it keeps

These are proved for every series and definition, by the claims in site/src/rules, sources and
report. The proofs cover what's worked out. That the page shows it, and does so for the series and
definitions that you chose, is only tested. A proof says nothing of a call that panics or never
ends.

### Events

- **Events under one definition never overlap.**
- **An event that crosses New Year is counted once,** whole, in the year that it begins in. That
  holds whichever month the year starts in, so the years' events and days add up to the totals.
- **Missing days never count as hot or dry.** A day counts exactly when it's in season, has every
  reading that the definition tests, and meets every threshold, by its mean if the clause is
  averaged. Only such days begin or end an event, or go toward its minimum. An event has a total of
  rain only if its days all have one.
- **No event is left out, and none is made up.** The events are exactly the whole spells that meet
  the minimum, in all or in a row, and have no break that the definition doesn't tolerate.
- **Split, merged and missed mean what the page says.** An event is missed if it shares no day with
  one of the rival's, unless the rule above gives it "No data". It's split if it shares days with
  several of the rival's events. It's merged if a rival's event shares days with both it and another
  of its own definition's. It can be both split and merged.
- **A comparison lists each event of each side once,** in order of their first days, and its count
  of each outcome is exact.
- **Giving A one of B's clauses changes no other,** except that a first percentile brings B's
  reference years. A clause brings its averaging. Which clauses are tried, and what's said of each,
  is only tested.

### Running means and thresholds

- **A running mean is the mean of the readings in its days,** rounded as above. After a gap, that
  may be a single reading. A day has a mean exactly when it has a reading, and that mean never
  depends on a later day or another clause.
- **The close-up is given the very means and thresholds that each day was judged by.**
- **Averaged over 1 day, a clause tests the reading itself,** and its percentile is of the readings.
- **Percentile thresholds come only from the reference years.** A percentile is the nearest rank of
  all the readings or means that those years have, or of those in a date's window. What other years
  hold never changes it. A mean that's pooled is the one that its day is judged by, unless that
  reaches back before the reference years.
- **The Reference years clause warns exactly when one of its years gives a percentile nothing.** One
  reading is enough for a year. So a table of summers gets no warning there, though its "percentile
  of the whole year" comes from summers alone.
- **Taking the years that are offered ends that warning.** The warning's words, its counts, and
  which years it offers are only tested.
- **Dry days has a warning exactly when the series has no rain readings, or a day in season has no
  threshold or would have to be below 0 mm.** So a day of 0 mm never fails on rain with no warning,
  unless a link that's edited by hand makes the threshold negative. Which warnings it gives, and
  their words, are only tested.

### Years

- **A year without data never reads as 0.** Its figures are blank, and it's never complete. Any
  other year has figures, and is complete exactly when it has data on at least your percent of its
  days in season. Its count of days with data is exact. Its count of days in season is only tested.
- **A year that's incomplete for either definition never enters a mean or a trend.** There are means
  as soon as one year is complete for both, and trends as soon as ten are. A mean is that of all
  those years, rounded as above. That a trend is the least-squares slope is only tested.

### Pasted tables

These proofs start from a table that's already split into cells, with its columns named. Splitting
it, naming the columns, refusing a comment or a cell under no name, reading a date, the units'
factors, the lengths of the months and which calendar is guessed are only tested. So check the
calendar and the ranges that the dialog shows.

- **A series has each date of its calendar once, from its first to its last.** So a gap stays a gap,
  if the calendar is the right one. A real record that's taken for a 365-day model's has no missing
  29 February, and an event can run over it.
- **Each row becomes the day of its date,** and each reading is its own cell's number, in the chosen
  unit.
- **No reading is taken in a unit that its header's known unit contradicts.** Finding the known
  units in a column's name is only tested.
- **A table's missing days stay missing.** A cell is missing exactly when it's blank, left off the
  end of its row, a mark that's listed in sources/cells.stet, or one of your own codes. Neither such
  a cell nor a date that's left out can make a day count for a definition that tests it, or enter a
  percentile. Your codes change how no other cell is read.
- **A code that the page doesn't know can pass for weather.** It's refused if it isn't a number, or
  is outside −100 to 70 °C or 0 to 3,000 mm. So −88.8 °C and 888.8 mm are readings until you name
  them.
- **A table's rows aren't refused without cause.** It takes a header with another unit than the
  chosen one, a row with no date that the page can read, a cell that's neither a reading nor a
  missing mark, no reading at all, more than 300 years, a date that's there twice, or dates that
  don't fit the calendar. With no calendar chosen, a stray 29 February is a cause too. Whether one
  is stray is only tested.

### What's only tested

Everything else is only tested. That includes an invented series' weather and outages, the
explanations, the + on an event that may be longer, peak highs, a year's longest event, the
downloads, saving, Undo and links. It also includes the small look-ups that the claims share with
the code, such as an event's length, and which reading and which clause belong to a measure.

The scan, the yearly figures and the trends are compared with slow, plain models on generated input.
Generated tables are written out in many layouts and read back, and the chart's rows are checked
against generated series. Page tests read the figures and drawings back against examples worked out
by hand.

The limits on the month, the percent, and a definition's and a recipe's numbers, and that dry days
aren't averaged, are checked at run time, when one is typed or is loaded from a link or from the
browser's storage. Only a typed threshold has to be plausible weather, and only a typed reference
year has to be from 0 to 9999, so a link that's edited by hand can go past those two.

## Choices that the brief left open

- A missing day ends an event, unless the definition lets a break include missing days.
- The minimum is of days that count, either in all or in a row. The end of a season ends an event.
- A window wraps round the year within the reference years, and a real 29 February shares the
  threshold of the 28th. There's no bootstrap for days inside the reference years, so presets named
  after published indices follow their wording, and may not match their software's counts.
- A percentile uses whichever reference years have its measure. If one between the series' first and
  last years lacks it, the warning says how many of all the chosen years have it, in a sentence for
  each such measure. Otherwise it says which of the years the series has. A measure with a fixed
  threshold isn't judged.
- Each of those warnings offers the longest run of years that have every measure that's tested by a
  percentile, the earliest on a tie, cut to its first 30. With no such year, it offers nothing.
- One reading is enough for a reference year. So with only 1 January in 29 of 30 years, July's
  percentiles rest on one year, and there's no warning.
- A trial of one of B's clauses can pair a percentile with the other side's reference years. Its line
  has the warning too, unless a card already gives the same one.
- A trial says "can't judge" of A's events that the new wording has no data for. It still "adds" an
  event that only the new wording finds, even where A had no data.
- A year's peak high is that of its events' days, breaks and days in the next year included. It's
  blank if none of them has a high, as with dry spells in a table of rain.
- The yearly download ignores how the table is sorted. The definitions' sentences leave out the
  month and the percent.
- A date that has no reference readings has no threshold, and is treated as missing.
- The + on an event is still for data that's missing just beside it. A day that was judged by a mean
  of fewer readings than you chose has data, and brings no +.
- A day's night is the low of the same date. Readings are rounded to a hundredth of °C or mm.
- Rain of 99 inches, 999 mm or 9999 tenths, with any decimals, is a missing day. In tenths of °C,
  −99 is a frost.
- Your own codes have spaces between them, so none can contain one. A high, low or rain matches a
  code if it's the same text, ignoring case, or the same number before any change of unit. Dates and
  headers never do. The codes are saved and undone with the table. A line that begins with `#` is
  still a comment, even if `#N/A` is a code.
- One list of codes serves all three measures, so a real reading that equals a code is missing too.
  The dialog counts the cells that match, including any that were missing anyway. Until you name
  it, 99.9 °F is a reading, and so is −9,999, whose comma is taken as a decimal one.
- It takes two skipped dates, or one that isn't real, for a table to be taken as a model's. The
  calendar can also be chosen.
- The dates give the 366-day calendar only if, of the years that aren't leap years, more have a row
  for 29 February than have rows for 28 February and 1 March and none between. Otherwise the table
  is refused at the first line whose date isn't real, until that's removed or the calendar is
  chosen. So one stray date still decides where no year speaks against it, as in a table of one
  year, and the 360-day calendar is guessed with no such count. A table that was saved before this
  rule is held to it too: the page gives the line, and keeps the table in the dialog.
- A first row such as `2003-08-01 12,30` is refused, since 12 could be an hour. A header settles it.
- Escape in the data dialog acts as Cancel, and drops a table that hasn't been used yet.
- A link has the definitions and an invented series' recipe, and never a pasted table.
- A link never changes your saved work until you agree, in any tab. The question shows its two
  definitions, and whether it would replace the series. Escape or a reload keeps yours. One Undo
  takes back "Use the link", but only in that tab, and until a reload or another tab's change.
- There's no question if the link changes nothing, or the page has just what a first visit shows.
  A table that's saved but not in use counts as more than that, though no link ever changes a table.

A rewording takes a tenth or two of a second on 35 years, and one to three seconds on 300. A change
of month or percent takes no longer. Each key of a code for a missing day takes about a second on
300 years. A browser saves about 5 MB, so a larger table has to be opened again after a reload or in
another tab. Until then the page says so, and shows an invented series.

## Other limits

- A low that's above its day's high is taken as it stands.
- A column called `min` is read as the low, even if it means minutes.
- Ditto marks act as quotes, so the rows after one lone `"`, up to the next, become missing days.
- A year of two digits in a `year` column is taken as it stands, so 99 and 00 are the years 99 and 0.
- Under `# date,tmax (°F)`, 60 is read as 60 °C if °C is chosen.
- A model's rain in kg/m²/s is all dry if it's read in mm, with no warning.
- A new table gets the last one's units, calendar and codes, even after Clear.
- `T` for a trace of rain isn't a number, so it's refused.
- A model's rain that's just below zero, such as -1e-7 kg/m²/s, is refused as out of range.
- A comma after one of your codes is part of it, so `99.9, 88.8` matches only 88.8.
- A 365-day model's run with only one leap year is taken as real, and gains a missing day.
- A real record that pads other years with `02-29,NA` is taken as a 366-day model's.
- One stray 31st in a 360-day table has a good line blamed, such as that of 30 February.
- Of several files that are dropped together, only the last is read.
- A gap can make a heat wave under a running mean, and the close-up doesn't say how many readings a
  mean has.
- A clause's field may drop a decimal comma, so that `0,2` becomes 2.
- The close-up shows at most 240 days, and can't be moved to a long event's later days.
- A touch screen can't get a day's figures in the close-up.
- A search for "Missed by B" also finds "Missed by A", in the download too. The Outcome filter is
  exact.

## The code

In site/src, `rules` finds and compares events and adds them up by year, `sources` reads or invents
a series, and `report` works out the words and the geometry. None of those has vars or views.
`state` has what's saved and what's picked, and `views` draws it. rules/pools.stet and
sources/pasted/provenance.stet hold only specifications and proofs.

It uses Stet's look, data table, dialog, tabs, menus, toasts, tooltips, uploads, icons and undo. It
leaves out range_slider, since reference years are typed exactly and may lie outside the series;
zoomable, since magnifying the years would show less than the close-up does; and sortable, since the
order of clauses means nothing. Stet has no part for charts, so those are SVG.
