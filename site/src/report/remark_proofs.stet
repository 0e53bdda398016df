// Says when a clause warns, and proves it. Nothing here is built.
part of remarks

// Taking the years that are offered never leaves a warning on that clause.
pub proof fn offered_years_end_the_warning(
  series: Series,
  before: Scan,
  after: Scan,
  offer: Years,
) {
  require before.definition.has(:reference)
  require remark_on(series, before, :reference) is some(remark) and remark.better_years == offer
  require after.definition == Definition { ..before.definition, reference: offer }

  claim not warns(remark_on(series, after, :reference))
}

// The warning is about the years that the thresholds really use.
pub proof fn warns_of_unused_years(series: Series, scan: Scan) {
  require scan.definition.has(:reference)

  spec reference = scan.definition.reference

  claim if remark_on(series, scan, :reference) returns remark {
    warns(remark) == any measure: Measure {
      scan.definition.condition(measure) is some(condition)
        and condition.threshold is not :fixed(_)
        and any year in reference.first..=reference.last {
          not uses_year(series, measure, condition.threshold, reference, year)
        }
    }
  }

  prove every measure: Measure {
    if scan.definition.condition(measure) is some(condition) {
      every year in reference.first..=reference.last {
        uses_year(series, measure, condition.threshold, reference, year)
          == year_has(series, year, measure)
      }
    }
  } by {
    if scan.definition.condition(measure) is some(tested) {
      uses_each_reference_year(series, measure, tested.threshold, reference)
    }
  }
}

pub proof fn warns_of_dry_days(series: Series, definition: Definition) {
  // Dry days warns exactly when there's no rain to test, or a day in season has no threshold, or
  // one would have to be below 0 mm.
  claim if definition.dry_days is some(condition)
      and Scan(series, definition) returns scan
      and remark_on(series, scan, :dry_days) returns remark {
    warns(remark)
      == (not series.has(:rain) or any at, day in series.days {
        definition.is_in_season(day.date.month)
          and (scan.limit_at(series, at, :rain) is none
            or (scan.limit_at(series, at, :rain) == 0 and not condition.includes_tie))
      })
  }

  // A day with no rain never fails on rain in silence. Only an edited link has a negative
  // threshold.
  claim if Scan(series, definition) returns scan
      and remark_on(series, scan, :dry_days) returns remark {
    every at, day in series.days {
      if day.rain == 0 and scan.falls_short_on(series, at, :rain) {
        warns(remark) or (scan.limit_at(series, at, :rain) is some(limit) and limit < 0)
      }
    }
  }
}

spec fn warns(remark: Remark?) -> Bool { remark is some(it) and it.is_warning }

// One of the days in season is held to this limit, or has no threshold if `limit` is none.
spec fn holds_a_day_to(
  series: Series,
  scan: Scan,
  measure: Measure,
  threshold: Threshold,
  limit: Reading?,
) -> Bool {
  any at, verdict in scan.verdicts {
    verdict is not :out_of_season
      and limit
        == if threshold is :fixed(value) { some(value) } else { scan.limit_at(series, at, measure) }
  }
}

// Each reference year gives at least one reading to each of the definition's percentiles.
spec fn rests_on_every_year(series: Series, definition: Definition) -> Bool {
  every measure: Measure {
    if definition.condition(measure) is some(condition) and condition.threshold is not :fixed(_) {
      every year in definition.reference.first..=definition.reference.last {
        year_has(series, year, measure)
      }
    }
  }
}
