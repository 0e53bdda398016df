// A definition of a heat wave or a dry spell, made of clauses.
import json { Json }
import ./calendar { Month }
import ./means { MeanDays }
import ./series { Measure, Reading, Years }
import ./spells { Breaks }
import ./thresholds { Threshold }

part clauses

// A temperature has to be above its threshold, and rain below. `includes_tie` turns "above" into
// "at least", and "below" into "at most". A day is tested by its mean over `averaged_over` days.
pub data Condition is Json {
  threshold: Threshold,
  includes_tie: Bool = false,
  averaged_over: MeanDays = 1,
}

pub type MinimumDays = Int where 1 <= it <= 365

// Only the days that count go toward the minimum, and never those of a break.
pub data Minimum is Json { days: MinimumDays, is_in_a_row: Bool = false }

// A season runs over New Year if it ends in an earlier month than it begins in.
pub data Season is Json { first: Month, last: Month }

pub fn Season.has(self, month: Month) -> Bool {
  claim result == ((month - @first + 12) % 12 <= (@last - @first + 12) % 12)

  if @first <= @last { @first <= month <= @last } else { month >= @first or month <= @last }
}

// A definition tests at least one measure, and never averages rain.
pub data Definition is Json {
  hot_days: Condition? = none,
  warm_nights: Condition? = none,
  dry_days: Condition? = none,
  minimum: Minimum,
  breaks: Breaks? = none,
  season: Season? = none,
  reference: Years,
}
  where (hot_days is not none or warm_nights is not none or dry_days is not none)
    and (dry_days?.averaged_over else 1) == 1

pub fn Definition.condition(self, measure: Measure) -> Condition? {
  match measure {
    :high => @hot_days
    :low => @warm_nights
    :rain => @dry_days
  }
}

// This is 1 for a measure that isn't tested.
pub fn Definition.averaged_over(self, measure: Measure) -> MeanDays {
  @condition(measure)?.averaged_over else 1
}

pub fn Definition.is_in_season(self, month: Month) -> Bool {
  if @season is some(season) { season.has(month) } else { true }
}
