// Finds the events that a definition sees in a series.
import ./calendar { Calendar, Month }
import ./definition { Definition, Minimum }
import ./means { mean_at }
import ./series { Measure, Reading, Series, Weather }
import ./spells { Span, Verdict, are_apart, find_spells, is_spell, is_whole, longest_break }
import ./thresholds { limits_for }

// What a definition's thresholds come to at each place in the seasonal cycle. A list is empty if
// the definition doesn't test that measure.
pub type Limits { high: List<Reading?>, low: List<Reading?>, rain: List<Reading?> }

fn Limits.new(series: Series, definition: Definition) -> Limits {
  Limits {
    high: limits_on(:high, series, definition),
    low: limits_on(:low, series, definition),
    rain: limits_on(:rain, series, definition),
  }
}

fn limits_on(measure: Measure, series: Series, definition: Definition) -> List<Reading?> {
  condition = definition.condition(measure) else return []
  limits_for(series, measure, condition.threshold, definition.reference, condition.averaged_over)
}

pub fn Limits.on(self, measure: Measure) -> [Reading?] {
  match measure {
    :high => @high
    :low => @low
    :rain => @rain
  }
}

pub type Scan {
  pub readonly definition: Definition,
  pub readonly limits: Limits,
  // There's a verdict for each day of the series.
  pub readonly verdicts: List<Verdict>,
  pub readonly events: List<Span>,
}
  // Events under one definition never overlap.
  claim are_apart(@events)
  // An event is a whole spell, and never a piece of one, such as its days before New Year.
  claim every event in @events { is_spell(@verdicts, @definition.breaks, event) }
  claim every event in @events { is_whole(@verdicts, @definition.breaks, event) }
  claim every event in @events {
    @verdicts[event.first..event.last + 1].count(verdict => verdict is :counts)
      >= @definition.minimum.days
  }
  // The events are exactly the whole spells that last as long as the definition asks.
  claim every span: Span {
    @events.has(span)
      == (is_spell(@verdicts, @definition.breaks, span)
        and is_whole(@verdicts, @definition.breaks, span)
        and meets_minimum(@verdicts, span, @definition.minimum))
  }

pub fn Scan.new(series: Series, definition: Definition) -> Scan {
  claim result.definition == definition and result.verdicts.size == series.days.size
  claim every at in 0..series.days.size {
    (result.verdicts[at] is :counts) == meets_every_clause(series, definition, at)
  }

  // A missing reading never counts as hot or dry.
  claim every at, day in series.days {
    every measure: Measure {
      if definition.condition(measure) is not none and day.reading(measure) is none {
        result.verdicts[at] is not :counts
      }
    }
  }

  // These are the verdicts that can end a spell, so they're claimed exactly too.
  claim every at, day in series.days {
    if definition.is_in_season(day.date.month) {
      result.verdicts[at] is not :out_of_season
        and (result.verdicts[at] is :missing) == lacks_data(series, definition, day)
    } else {
      result.verdicts[at] is :out_of_season
    }
  }

  // The thresholds that the page shows are those that the days were judged by.
  claim every at, day in series.days {
    every measure: Measure {
      result.limit_at(series, at, measure)
        == if definition.condition(measure) is some(condition) {
          limits_for(
            series, measure, condition.threshold, definition.reference, condition.averaged_over,
          )[series.calendar.place(day.date)]
        } else {
          none
        }
    }
  }

  // So are its means, and each depends on no clause but its own.
  claim every at in 0..series.days.size {
    every measure: Measure {
      result.tested_at(series, at, measure)
        == if definition.condition(measure) is some(condition) {
          mean_at(series.days, at, measure, condition.averaged_over)
        } else {
          none
        }
    }
  }

  // No spell that lasts long enough is left out.
  claim result.events == find_spells(result.verdicts, definition.breaks)
    .filter(spell => lasts_long_enough(result.verdicts, spell, definition.minimum))

  limits = Limits(series, definition)
  verdicts = List.filled_by(series.days.size, at => judge(series, at, definition, limits))
  events = find_spells(verdicts, definition.breaks)
    .filter(spell => lasts_long_enough(verdicts, spell, definition.minimum))
  Scan { definition, limits, verdicts, events }
}

// This says in full what it takes for a day to count, including where its thresholds come from.
spec fn meets_every_clause(series: Series, definition: Definition, at: Size) -> Bool {
  day = series.days[at]
  definition.is_in_season(day.date.month) and every measure: Measure {
    if definition.condition(measure) is some(condition) {
      limits = limits_for(
        series, measure, condition.threshold, definition.reference, condition.averaged_over,
      )
      mean_at(series.days, at, measure, condition.averaged_over) is some(mean)
        and limits.get(series.calendar.place(day.date)) is some(some(limit))
        and ((condition.includes_tie and mean == limit)
          or if measure is :rain { mean < limit } else { mean > limit })
    }
  }
}

spec fn lacks_data(series: Series, definition: Definition, day: Weather) -> Bool {
  any measure: Measure {
    definition.condition(measure) is some(condition)
      and (day.reading(measure) is none
        or limits_for(
          series, measure, condition.threshold, definition.reference, condition.averaged_over,
        ).get(series.calendar.place(day.date)) is some(none))
  }
}

fn judge(series: Series, at: Size, definition: Definition, limits: Limits) -> Verdict {
  date = series.days[at].date
  if not definition.is_in_season(date.month) { return :out_of_season }
  place = series.calendar.place(date)
  var verdict = Verdict.counts
  for measure in Measure.all {
    condition = definition.condition(measure) else continue
    mean = mean_at(series.days, at, measure, condition.averaged_over) else return :missing
    limit = limits.on(measure)[place] else return :missing
    if not passes(measure, mean, limit, condition.includes_tie) { verdict = :falls_short }
  }

  verdict
}

fn passes(measure: Measure, reading: Reading, limit: Reading, includes_tie: Bool) -> Bool {
  if reading == limit { return includes_tie }
  if measure is :rain { reading < limit } else { reading > limit }
}

fn lasts_long_enough(verdicts: [Verdict], spell: Span, minimum: Minimum) -> Bool {
  claim result == meets_minimum(verdicts, spell, minimum)

  days = verdicts[spell.first..spell.last + 1]
  prove every from in 0..days.size {
    if is_run(days, from, from + minimum.days) {
      days.count(verdict => verdict is :counts) >= minimum.days
    }
  } by {
    run_is_counted(days, from, from + minimum.days)
  }

  days.count(verdict => verdict is :counts) >= minimum.days
    and (not minimum.is_in_a_row or longest_run(days) >= minimum.days)
}

spec fn meets_minimum(verdicts: [Verdict], spell: Span, minimum: Minimum) -> Bool {
  if spell.last >= verdicts.size { return false }
  days = verdicts[spell.first..spell.last + 1]
  if minimum.is_in_a_row {
    any from in 0..days.size { is_run(days, from, from + minimum.days) }
  } else {
    days.count(verdict => verdict is :counts) >= minimum.days
  }
}

spec fn is_run(verdicts: [Verdict], from: Int, to: Int) -> Bool {
  0 <= from <= to <= verdicts.size and every at in from..to { verdicts[at] is :counts }
}

proof fn run_is_counted(verdicts: [Verdict], from: Int, to: Int) {
  require is_run(verdicts, from, to)
  claim verdicts.count(verdict => verdict is :counts) >= to - from
}

// Returns the most days in a row that count.
pub fn longest_run(verdicts: [Verdict]) -> Int {
  claim any from in 0..=verdicts.size { is_run(verdicts, from, from + result) }
  claim every from in 0..verdicts.size { not is_run(verdicts, from, from + result + 1) }

  var longest = 0, run = 0
  for at, verdict in verdicts {
    invariant 0 <= run <= longest and is_run(verdicts, at - run, at)
    invariant run == at or verdicts[at - run - 1] is not :counts

    run = if verdict is :counts { run + 1 } else { 0 }
    longest = max(longest, run)
  }

  longest
}

pub fn Scan.days_that_count(self, span: Span) -> Int {
  @verdicts[span.first..span.last + 1].count(verdict => verdict is :counts)
}

// Returns the threshold that a day is held to, if there is one.
pub fn Scan.limit_at(self, series: Series, at: Int, measure: Measure) -> Reading? {
  try @limits.on(measure).get(series.calendar.place(series.days[at].date))
}

// Returns what a day's threshold is tested against, which over one day is just its reading.
pub fn Scan.tested_at(self, series: Series, at: Size, measure: Measure) -> Reading? {
  mean_at(series.days, at, measure, (try @definition.condition(measure)).averaged_over)
}

// Whether this measure is one of the reasons that a day falls short.
pub fn Scan.falls_short_on(self, series: Series, at: Int, measure: Measure) -> Bool {
  @verdicts[at] is :falls_short
    and @definition.condition(measure) is some(condition)
    and @tested_at(series, at, measure) is some(mean)
    and @limit_at(series, at, measure) is some(limit)
    and not passes(measure, mean, limit, condition.includes_tie)
}

// Whether a day that's missing, or is past the end of the series, could have extended an event.
pub fn Scan.may_be_longer(self, series: Series, event: Span) -> Bool {
  @meets_a_gap(event.first, -1, series.month_before())
    or @meets_a_gap(event.last, 1, series.month_after())
}

// `beyond` is the month of the first day outside the series, in this direction.
fn Scan.meets_a_gap(self, edge: Int, direction: Int, beyond: Month) -> Bool {
  for distance in 1..=longest_break(@definition.breaks) + 1 {
    verdict =
      @verdicts.get(edge + direction * distance) else return @definition.is_in_season(beyond)
    match verdict {
      :missing => return true
      :out_of_season => return false
      else => {}
    }
  }

  false
}

// Returns each unbroken run of the days that have this verdict.
pub fn Scan.runs_of(self, wanted: Verdict) -> List<Span> {
  claim every run in result {
    every at in run.first..=run.last { @verdicts.get(at) == wanted }
  }

  claim every at, verdict in @verdicts {
    if verdict == wanted {
      any run in result { run.has(at) }
    }
  }

  find_spells(@verdicts.map(it => if it == wanted { Verdict.counts } else { :falls_short }), none)
}
