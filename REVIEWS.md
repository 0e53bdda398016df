# Reviews

## 2027-01-09, of 9ab1212

All of this was tried on the built page, in Chromium.

- **The rules.** I compared 200 generated tables and pairs of definitions with a model that I wrote
  apart from the code. They had all four calendars, gaps, ties, means, percentiles, breaks and
  seasons. The events, outcomes, yearly figures, means, trends, trials' counts and the close-up's
  means and verdicts all agreed.
- **The page.** I tried numbers typed key by key, presses on bars, sorting and filters, a change of
  data under an open close-up, Undo, reloads, two tabs, damaged links, and a table too large to
  save. I found nothing wrong. On 300 years with 33,000 events, a rewording took 1.5 s.
- **Reading tables.** I pasted about 70 odd ones, and found both bugs there.

### Bugs

In both, A is "Three days at 30 °C". The dialog's ranges show the wrong figures, but nothing warns,
and "Use this series" takes the table.

**1. A header that's a comment can be passed over, so lows or rain are read as highs.** Paste:

    # datetime,tmin,tmax
    2003-08-01,19.4,33.1
    2003-08-02,19.4,33.1
    2003-08-03,19.4,33.1

It should be refused, as it is under `# date,tmin,tmax`. README.md says that a table "is refused if
a comment at its top looks like a header that says otherwise". The page takes it with highs of
19.4 °C and lows of 33.1 °C, and finds no heat wave where there's one.

The same happens under `# day,tmin,tmax`, `# Date/Time,tmin,tmax`, `# Columns: date, tmin, tmax`,
`# Datum;TN;TX` with semicolons, and `## date tmin tmax` with spaces. Under `# day,rain`, three days
of 35 mm become a heat wave with a peak of 35 °C.

**2. A table that's lined up with tabs is read from the wrong columns.** Paste this, where each ⇥ is
a tab. It takes two after `date` for the columns to line up, as they do in the page's own field.

    date⇥⇥tmax⇥tmin
    2003-08-01⇥33.1⇥19.4
    2003-08-02⇥33.1⇥19.4
    2003-08-03⇥33.1⇥19.4

It should give one heat wave with a peak of 33.1 °C, or else be refused. README.md says that tabs
work, and 33.1 stands right under `tmax`. The page drops the highs, takes the lows for highs, says
"0 with missing data", and finds no heat wave. With a `rain` column too, the rain becomes the lows.

### For the owner to decide

Each of these is allowed by README.md, or is left open, and could mislead someone. I saw each one.

- **A percentile "of the whole year" can come from part of it.** With only June to August of
  1991–2020 in a table, the 90th percentile went from 26.4 to 28.6 °C, and 239 heat waves became 0.
  The card gave no warning. Nor does it when 29 of the 30 years have only 1 January.
- **A gap can make a heat wave under a running mean.** July's highs are 20, except for 31 on the
  14th to 16th. Averaged over 7, there's no event. Make the 8th to 13th missing and there's one,
  whose "7-day means" are of one to three readings. The close-up doesn't give those counts.
- **A guessed calendar can close a gap, or open one.** The series card names the calendar, but
  doesn't warn. With "Fifteen dry days", and no rain from 21 February to 7 March:
  - A real record of 2004–2008 that lacks both its 29 Februaries is taken as a 365-day model's. So
    2004's spell runs over the missing day, and is counted.
  - A 365-day model's 2001–2007 is taken as real. So 2004 gains a missing day, and loses its spell.
  - A real record that pads each other year with `02-29,NA` is taken as a 366-day model's, and
    2001's spell is lost in the same way.
- **A model's rain is all dry until its unit is chosen.** `time,pr` with `3.4e-04` on every day,
  which is 29 mm, is taken in mm, and gives one dry spell of 365 days.
- **Codes with commas between them partly work.** In °F, `99.9, 88.8` matches only 88.8. The count
  of matches isn't 0, so it doesn't warn, and three days of 99.9 make a heat wave. Unnamed codes of
  −88.8 °C and 888.8 mm are readings too.
- **Of several files that are dropped together, only the last is read.** 1991–2000 and 2001–2010
  give a series of 2001–2010, with no word on the other file.
- **Ditto marks in a column of notes swallow rows.** If two rows end in a lone `"`, the second is
  taken as part of a quoted note. Its day goes missing, which lost a four-day heat wave.
- **Two-digit years are taken as they stand.** Under `year,month,day`, 99 and 00 give the years
  0–99, and a heat wave over that New Year is lost.
- **The close-up shows at most 240 days.** It says so, but can't be moved to a long event's later
  days, such as the one where the rival splits it.
- **A search for "Missed by B" also finds "Missed by A",** and the download then has both: 47 events
  on the first visit's page, where the scoreboard says 36. The Outcome filter is exact.

A year that lacks all of July is still complete, but the owner has already decided that.

## 2027-01-09, a second review, of c3312f3

The code is as it was above, so those two bugs are still open. I looked where that review didn't,
on the built page in Chromium, and found no new bug in a count.

- **Drawings, explanations and the download.** I compared 40 generated tables and pairs of
  definitions with a model of my own. They had all four calendars, gaps, frosts, means, breaks and
  seasons, and fixed thresholds only. It agreed with 2,783 downloaded events (peaks, rain and the
  +), the chart's bars and gaps, and 906 close-ups' marks, plotted highs and explanations' numbers.
- **Ways in.** I tried the form that invents a series, the years 0 and 1, links edited to huge years
  and thresholds, and files that have a byte-order mark, are in UTF-16, are cut short or are joined.
- **Handling.** I tried double clicks, the wheel, the keyboard, touch, a small phone in dark mode,
  and Back after another tab's change. No work was lost.
- **Size.** A 29 MB file of 300 years opened in a second. With three percentiles a side, 31-day
  windows and 7-day means, a rewording took 2 s.

### Bugs

**1. A complete year's percent can't be read when it's 100.** This one is small, and the figures
are right. Under "Year by year", type 100 for the percent and press Tab, in a window of 1400 by 900.

It should read "at least 100 percent", since README.md allows 1 to 100, and nothing else on the page
says which percent the means and trends go by. It reads "at least 1.. percent". While the field has
the focus it cuts off the 1, and looks like ".00". Two digits fit.

### For the owner to decide

Each of these is allowed by README.md, or is left open, and could mislead someone. I saw each one.

- **A percentile of rain can make the driest days "too wet".** Choose the example "Is drizzle
  rain?", and change A's "mm" to "percentile for the date". Summer's threshold is then 0 mm, and no
  day is below that. A's 206 dry spells become 38, with none in summer. Of 19 July to 6 August 1991,
  which had no rain at all, the close-up says "A counts 0 of its 19 days (19 too wet)". The card
  says "Here that's 0 to 2.1 mm", and doesn't warn. With "at most" there are 207.
- **A header's own unit is ignored, with no warning.** A year of 0.5 under `date,prcp (in)` is read
  as 0.5 mm a day. So it's one dry spell of 365 days, and the dialog's range looks plausible.
- **A new table gets the last one's unit,** even after Clear. Use a table in tenths of °C, and then
  open one with three days of 33.1. They're read as 3.31 °C, and there's no heat wave. The dialog
  shows the unit and the range, but doesn't warn.
- **Of two joined files, the second's commented header isn't checked.** With `# date,tmax,tmin` and
  its rows, and then `# date,tmin,tmax` and its rows, the second's lows are read as highs, and its
  heat wave is lost. The same line at the top is refused.
- **A decimal comma works in a table, but not in a clause.** In a browser that's set to English,
  typing `0,2` for the rain gives 2 mm. The field shows 2, and nothing warns.
- **A touch screen can't get a day's figures.** With touch emulated, neither a tap nor a long press
  on a day of the close-up shows them, and they're the only place that gives a day's mean.
