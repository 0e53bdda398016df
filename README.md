# Heat Wave Definition Builder

Two climate scientists can count different numbers of heat waves in the same data. On this page you
compose two definitions of a heat wave or a dry spell from clauses, and see what the wording does to
the events in a daily series. The page draws the events by year, and shows which ones the rival
definition splits, merges or misses. It runs in the browser, with no server.

## Comparing two definitions

The page is written in Stet, whose pages are experimental, and it has only been tried in Chromium.
Start it from this folder, and open http://127.0.0.1:8080.

    stet run --watch

A first visit shows an invented series, and you can invent others. This example uses nine days of
your own instead.

1. Press **Change data** and then **Paste your own**. Paste this table, and press **Use this
   series**.

   ```
   date,tmax
   2003-08-01,25
   2003-08-02,31
   2003-08-03,33
   2003-08-04,32
   2003-08-05,28
   2003-08-06,34
   2003-08-07,35
   2003-08-08,31
   2003-08-09,26
   ```

2. On the cards of both A and B, press **Presets** and choose **Three days at 30 °C**.
3. On B's card, press **+ Breaks**, so that B tolerates one cooler day.

A now finds two heat waves, and B finds one, since it carries on over the 28 °C of 5 August. The
table "Every event" lists them.

| First day  | Last day   | Definition | Days | Counted | Peak °C | Rain mm | Outcome     |
|------------|------------|------------|------|---------|---------|---------|-------------|
| 2003-08-02 | 2003-08-04 | A          | 3    | 3       | 33      | –       | Merged by B |
| 2003-08-02 | 2003-08-08 | B          | 7+   | 6       | 35      | –       | Split by A  |
| 2003-08-06 | 2003-08-08 | A          | 3    | 3       | 35      | –       | Merged by B |

The + says that B's event may have been longer, since a break could have joined it to a hot day
outside the table. The rest of the page shows the same difference in other ways.

- **The chart** has a row for each year, with A's events above B's, and A's are colored by what B
  does to them. Press a bar for a close-up of its days, which says why the definitions differ. Point
  at a day there for its figures, or reach it with Tab and the arrow keys.
- **Which words make the difference?** has the trials, each of which gives A just one of B's clauses
  and counts again. Here the trial of Breaks says "It merges 2."
- **Year by year** has each year's figures, with means and trends. Nine days don't make a complete
  year, so the chart's counts have a *, and there are no means. Lower a complete year's percent to
  2, and A has a mean of 2.00 events and 6.00 event days.

Both tables download as CSV. **Share** copies a link, or the definitions as sentences, and
**Examples** has other disagreements to start from.

## What is proved, and what is only tested

The claims in site/src prove the statements below for every series and definition. They cover what's
worked out. That the page shows it, and does so for the series and definitions that you chose, is
only tested. A proof says nothing of a call that panics or never ends. The terms are explained under
[Rules and limits](#rules-and-limits).

### Proved about events

- **Events under one definition never overlap.**
- **An event that crosses New Year is counted once,** whichever month the year starts in. So the
  years' events and days add up to the totals.
- **Missing days never count as hot or dry.** A day counts exactly when it meets every clause, and
  an event has a total of rain only if its days all have one.
- **No event is left out, and none is made up.** The events are exactly the whole spells that meet
  the minimum, and have no break that the definition doesn't tolerate.
- **An event is called split, merged, missed or "No data" exactly when it is.** A comparison lists
  each event once, in order of their first days, and its count of each outcome is exact.
- **Giving A one of B's clauses changes no other,** except that a first percentile brings B's
  reference years. Which clauses are tried, and what's said of each, is only tested.

### Proved about means and thresholds

- **A running mean is the rounded mean of the readings in its days.** A day has a mean exactly when
  it has a reading, and that mean never depends on a later day or another clause. Averaged over 1
  day, a clause tests the reading itself, and its percentile is of the readings.
- **Percentile thresholds come only from the reference years.** Each is the nearest rank of all the
  readings or means that it should use, and what other years hold never changes it. Each of those
  means is the one that its day is judged by, unless that reaches back before the reference years.
- **The means and thresholds that the close-up is given are those that each day was judged by.**
- **Reference years and Dry days warn exactly when their rules say so.** Taking the years that are
  offered ends the warning on Reference years. A day of 0 mm never fails on rain with no warning,
  unless a link that's edited by hand makes the threshold negative. The warnings' words and counts,
  and which years are offered, are only tested.

### Proved about years

- **A year without data never reads as 0, and is never complete.** Any other year has figures, and
  is complete exactly when it reaches your percent. Its count of days with data is exact, but its
  count of days in season is only tested.
- **A year that's incomplete for either definition never enters a mean or a trend.** There are means
  and trends exactly when there are enough complete years, and a mean is the rounded mean of them
  all. That a trend is the least-squares slope is only tested.

### Proved about pasted tables

These proofs start from a table that's already split into cells, with its columns named. Splitting
it, naming the columns, refusing a comment or a cell under no name, reading a date, the units'
factors, the lengths of the months and which calendar is guessed are only tested. So check the
calendar and the ranges that the dialog shows.

- **A series has each date of its calendar once, from its first to its last.** So a gap stays a gap,
  if the calendar is the right one.
- **Each row becomes the day of its date,** and each reading is its own cell's number, in the chosen
  unit and within the allowed range.
- **No reading is taken in a unit that its header's known unit contradicts.** Finding the units in a
  column's name is only tested.
- **A table's missing days stay missing.** A cell is missing exactly when its rule says so, and your
  codes change how no other cell is read. Neither a missing cell nor a date that's left out can make
  a day count for a definition that tests it, or enter a percentile.
- **A table's rows aren't refused without cause.** It takes one of the faults in steps 4 and 5 under
  [Refusals](#refusals). Whether a 29 February is stray is only tested.

### Only tested

Everything else is only tested. That includes an invented series' weather and outages, the
explanations, the + on an event, peak highs, a year's longest event, the downloads, saving, Undo and
links. It also includes the small look-ups that the claims share with the code, such as an event's
length, and which reading and which clause belong to a measure.

The scan, the yearly figures and the trends are compared with slow, plain models on generated input.
Generated tables are written out in many layouts and read back, and the chart's rows are checked
against generated series. Page tests read the figures and drawings back against examples that were
worked out by hand, including the one above.

The limits on the month, the percent, and the numbers of a definition or an invented series are
checked at run time, whenever one is typed, or loaded from a link or the browser's storage. So is
the rule that dry days aren't averaged.

## Rules and limits

### Days and events

The clauses are hot days, warm nights, dry days, a minimum duration, tolerated breaks, a season and
reference years. The calendar is the real one, or a model's of 365 days, 366 days or twelve
thirty-day months.

- A day counts when it's in season, has every reading that the definition tests, and meets every
  threshold. Its night is the low of the same date.
- Only days that count begin or end an event, or go toward its minimum, which is either in all or in
  a row.
- The end of a season ends an event. So does a missing day, unless the definition lets a break
  include missing days.
- An event has a + if a day in season that's missing, or is outside the series, lies just beside it
  or within reach of a tolerated break.
- A clause's field may drop a decimal comma, so that `0,2` becomes 2 with no warning.

### Outcomes and trials

- An event is split if it shares days with several of the rival's. It's merged if a rival's event
  shares days with both it and another of its own definition's. It can be both.
- An event is missed if it shares no day with one of the rival's. It's "No data for B" (or A)
  instead if it has days in the rival's season, and the rival lacks data on all of those.
- A trial says "can't judge" of A's events that the new wording has no data for. It still "adds" an
  event that only the new wording finds, even where A had no data.
- The close-up shows at most 240 days, and can't be moved to a long event's later days.
- A touch screen can't get a day's figures in the close-up.
- A search for "Missed by B" also finds "Missed by A", and the download then has both. The Outcome
  filter is exact.

### Percentiles and reference years

A threshold is fixed, a percentile for the date, or a percentile of the whole year.

- A percentile is the nearest rank of the readings in the reference years, or of those in a date's
  window. Reference years are always calendar years.
- A window wraps round the year within the reference years, and a real 29 February shares the
  threshold of the 28th.
- There's no bootstrap for days inside the reference years. So presets that are named after
  published indices follow their wording, and may not match their software's counts.
- A date that has no reference readings has no threshold, and is treated as missing.
- A percentile uses whichever reference years have its measure, and Reference years warns if any of
  them lacks it. A measure with a fixed threshold isn't judged.
- If such a year lies between the series' first and last, the warning says how many of all the
  chosen years have the measure, in a sentence for each measure. Otherwise it says which of the
  years the series has.
- The warning offers the longest run of years that have every measure that's tested by a percentile,
  the earliest on a tie, cut to its first 30. With no such year, it offers nothing.
- One reading is enough for a reference year. So there's no warning if a "percentile of the whole
  year" comes from a table of summers, or if 29 of 30 years have only 1 January.
- A trial can pair a percentile with the other side's reference years. Its line then has the warning
  too, unless a card already gives the same one.

### Running means

Hot days and Warm nights can each be averaged over 1 to 7 days, and 1 at first. Dry days can't.

- The clause tests a day's mean in place of its reading. The mean is over that many days, ending
  with that day, by the series' calendar and whatever their season. It's rounded to a hundredth of
  °C, with halves away from zero.
- A day that lacks its own reading has no mean. It stays missing, however hot the days before it
  were, and enters no percentile.
- A mean uses whichever of its days have a reading, so the series' first day is its own mean. Such a
  day has data, and brings no +.
- A gap can therefore make a heat wave, and the close-up doesn't say how many readings a mean has.
- A percentile is of these means too. Those that it uses leave out any day before the reference
  years, which touches at most their first six days. Those days are still judged by their whole
  means.
- Peak highs are still daily readings.
- Above 1 day, the page says "3-day mean high" for "high", and likewise for the low. The close-up
  draws each definition's mean as a thin line in its color, and gives it among a day's figures.
- The choice goes with its clause in a trial, Adopt, a swap, saving, Undo and links. Presets and
  examples average over 1 day.

### Dry days

- Dry days warns if the series has no rain readings, or if a day in season has no threshold.
- It also warns if it says "below", and its threshold is 0 mm on any of the series' days in season,
  even a missing one. A percentile of rain often comes to that. This warning suggests "at most", and
  is added to whatever else the clause says. The counts still follow your wording.
- A trial's line doesn't warn of 0 mm.
- In explanations, a day of 0 mm that fails on rain is "not below 0 mm", and never "too wet".

### Years

- The year starts in the month that you choose, January at first. One from July 2003 is labeled
  2003–04, and its number is 2003. Every year that has a day of the series gets a row.
- An event belongs, whole, to the year that it begins in. So a year's peak high includes its events'
  breaks and their days in the next year. It's blank if none of those days has a high.
- Days in season go by the series' calendar, and include any outside the series. Days with data are
  those of them that have every reading and threshold that the definition needs.
- A year is complete if it has data on at least your percent of its days in season. That's a whole
  number from 1 to 100, and 90 at first. Only the number of days matters, so at 90 a year can lack
  its hottest month and be complete.
- A year with no data has blank figures, and a dash in the chart. Any other incomplete year keeps
  its figures, with a * in the chart and a "No" in the table.
- Means and trends use just the years that are complete for both definitions. A mean takes one such
  year, and a trend takes ten. A trend is the least-squares slope against the year's number, per
  decade.
- Both have two decimals, with halves rounded away from zero. No significance is tested, and nothing
  is scaled up for missing days.
- The month and the percent change no event, outcome or threshold, and the definitions' sentences
  leave them out. Presets and a change of data keep both. Examples reset them, and "Summer at New
  Year" starts in July.
- The yearly download ignores how the table is sorted.

### A table's layout

A table that's pasted, or opened from a file, has a row for each day, in any order.

    date,tmax,tmin,rain
    2003-08-01,33.1,19.4,0

- Commas, semicolons, tabs and spaces all work, and so do names such as `tasmax`, `TN` and `PRCP`,
  and columns for the year, month and day. A table with no header is read in the order above.
- A first row such as `2003-08-01 12,30` is refused, since 12 could be an hour. A header settles it.
- Each tab ends a cell, even one that only lines the columns up. So in a table with tabs, a column
  with no name between two that have names must be blank in every row, and `NA` isn't blank. Any
  other unnamed column is ignored.
- An extra tab in a row goes unnoticed if it moves a reading under another name, or if there's no
  header, since it looks just like a missing reading.
- A column called `min` is read as the low, even if it means minutes.
- A low that's above its day's high is taken as it stands.
- Ditto marks act as quotes, so the rows after a lone `"`, down to the next, become missing days.
- Of several files that are dropped together, only the last is read.

### Comments

A line that begins with `#` is a comment, even if `#N/A` is one of your codes. If the table has a
header, its comments are ignored. Otherwise it's refused at the first comment that breaks one of
two rules, until you give it a header or remove the comment.

- If any of a comment's words are names for a high, a low or rain, they must name exactly the
  readings that the first row is read as, in that order, blank cells included. A word is a run of
  letters and digits, in any case, and the comment can stand anywhere.
- A comment above the first row mustn't list the date and then other columns, as
  `# date,tmean,wind` does.

So prose can be refused too, such as `# Rain gauge moved` over highs and lows. A comment in other
words, such as `# Datum;Tiefstwert;Höchstwert`, goes unnoticed.

### Units

You choose the units in the dialog, and the page never guesses or changes them. Readings are rounded
to a hundredth of °C or mm.

- A table is refused if a reading's name has a known unit in round or square brackets, and another
  is chosen. Highs and lows share one choice, so their names can't give different units.
- Ignoring case and spaces, the known units of a high or low are `C`, `°C`, `degC`, `0.1 °C`, `F`,
  `°F`, `degF` and `K`. Those of rain are `mm`, `mm/day`, `0.1 mm`, `in`, `inch`, `inches`,
  `kg/m²/s` and `kg m-2 s-1`.
- Anything else in brackets is ignored, such as `(2 m)`, `(Fahrenheit)` or `(in F)`.
- A unit in a comment is ignored, so under `# date,tmax (°F)`, 60 is read as 60 °C if °C is chosen.
- With only spaces between cells, a unit has to touch its name, as in `prcp(in)`.
- A model's rain in kg/m²/s is all dry if it's read in mm, with no warning.
- A new table gets the last one's units, calendar and codes, even after Clear.

### Missing readings

- A date that's left out is missing. So is a cell that's blank, left off the end of its row, one of
  your own codes, or a mark such as `NA`, −999 or 1e20. site/src/sources/cells.stet lists the marks.
- Rain of 99 inches, 999 mm or 9999 tenths, with any decimals, is such a mark. In tenths of °C, −99
  is a frost.
- Any other cell has to be a number, from −100 to 70 °C or from 0 to 3,000 mm.
- So `T` for a trace of rain is refused, and so is a model's rain of -1e-7 kg/m²/s.
- A code that the page doesn't know can pass for weather. −88.8 °C, 888.8 mm and 99.9 °F are
  readings until you name them, and so is −9,999, whose comma is taken as a decimal one.
- You name your own codes under "Other codes for a missing day", with spaces between them. A high,
  low or rain matches a code if it's the same text, ignoring case, or the same number before any
  change of unit. Dates and headers never do.
- A code can't contain a space, and a comma after one is part of it, so `99.9, 88.8` matches only
  88.8.
- One list serves all three measures, so a real reading that equals a code is missing too. The
  dialog counts the cells that match, including any that were missing anyway.

### Dates and calendars

Unless you choose a table's calendar, it's guessed from the dates. The page names its guess, but
gives no warning.

- It takes two skipped dates, or one that isn't real, for a table to be taken as a model's.
- So a real record that lacks two 29 Februaries can be taken as a 365-day model's, and an event can
  then run over the gap.
- A 365-day model's run with only one leap year is taken as real, and gains a missing day.
- The dates give the 366-day calendar only if, of the years that aren't leap years, more have a row
  for 29 February than have rows for 28 February and 1 March and none between. Otherwise the first
  29 February that isn't real is refused as stray, until it's removed or the calendar is chosen.
- One stray date still decides where no year speaks against it, as in a table of one year, and the
  360-day calendar is guessed with no such count.
- A real record that pads its other years with `02-29,NA` is taken as a 366-day model's.
- Dates that fit no calendar are held to the real one, so one stray 31st in a 360-day table has a
  good line blamed, such as that of 30 February.
- In a `year` column, 99 and 00 are the years 99 and 0.

### Refusals

The page reads a table in these steps, and refuses it for the first fault in this list, even if
another is on an earlier line. It gives the line wherever there is one.

1. Splitting it into cells refuses bad quotes, and a row with more cells than the first. With only
   spaces between cells, it refuses a row with fewer too.
2. Naming the columns refuses more than four with no header, and a header that has no date, no
   reading or two columns for one reading. Then it refuses a cell under no name.
3. Checking the comments refuses one that breaks the rules above.
4. Reading the rows refuses a header with another unit than the chosen one. Then it refuses a row
   with no date that the page can read, or with a cell that's neither a reading nor missing.
5. Putting the days in order refuses no rows at all, more than 300 years, a stray 29 February, a
   date that doesn't fit the calendar or is there twice, and no reading at all.

### Saving, Undo and links

- Your work is saved in the browser, and Undo takes back your changes. That includes the month, the
  percent, and a table with its codes.
- Escape in the data dialog acts as Cancel, and drops a table that hasn't been used yet.
- A browser saves about 5 MB, so a larger table has to be opened again after a reload or in another
  tab. Until then the page says so, and shows an invented series.
- A saved table is held to refusals that are newer than it is. The page then gives the reason and
  the line, and keeps the table in the dialog.
- A link has the definitions, the month, the percent and an invented series' settings, but never a
  pasted table.
- A link never changes your saved work until you agree, in any tab. The question shows its two
  definitions, and whether it would change the series, the month or the percent. Escape or a reload
  keeps yours.
- One Undo takes back "Use the link", but only in that tab, and until a reload or another tab's
  change.
- There's no question if the link changes nothing, or the page has just what a first visit shows. A
  table that's saved but not in use counts as more than that, though no link ever changes a table.
- An older save or link that lacks these settings means January, 90 percent and no averaging.
- A link is damaged if it averages dry days, or averages over anything but 1 to 7 whole days.
- Only a typed threshold has to be plausible weather, and only a typed reference year has to be from
  0 to 9999. A link that's edited by hand can go past both.

### Speed

A rewording takes a tenth or two of a second on 35 years, and up to three seconds on 300. A change
of month or percent takes no longer. Each key of a code for a missing day takes about a second on
300 years.

## Working on the code

    stet test       # runs the tests
    stet prove      # proves the claims
    stet release    # writes site/dist, to be served at the top of a site

In site/src, `rules` finds and compares events and adds them up by year, `sources` reads or invents
a series, and `report` works out the words and the geometry. None of those has vars or views.
`state` has what's saved and what's picked, and `views` draws it. sources/pasted has a file for each
step of reading a table.

rules/pools.stet, sources/pasted/provenance.stet and report/remark_proofs.stet hold only
specifications and proofs. Those, and the tests' slow models, repeat some of the code on purpose, so
that one slip can't change both. The page tests share the steps in page_helpers.tests, and the
series in `fixtures`.

The page uses Stet's look, data table, dialog, tabs, menus, toasts, tooltips, uploads, icons and
undo. It leaves out range_slider, since reference years are typed exactly and may lie outside the
series; zoomable, since magnifying the years would show less than the close-up does; and sortable,
since the order of clauses means nothing. Stet has no part for charts, so those are SVG.
