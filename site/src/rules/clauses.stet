// Adds, removes and trades the clauses of a definition, one at a time.
part of definition

pub table Clause | label: Str        | measure: Measure? {
  hot_days       | "Hot days"        | :high
  warm_nights    | "Warm nights"     | :low
  dry_days       | "Dry days"        | :rain
  minimum        | "Duration"        | none
  breaks         | "Breaks"          | none
  season         | "Season"          | none
  reference      | "Reference years" | none
}

pub fn Definition.percentile_measures(self) -> List<Measure> {
  Measure.all.filter(measure => @condition(measure) is some(it) and it.threshold is not :fixed(_))
}

pub fn Definition.uses_percentile(self) -> Bool { not @percentile_measures().is_empty() }

// The reference years are only part of a definition that has a percentile.
pub fn Definition.has(self, clause: Clause) -> Bool {
  match clause {
    :hot_days => @hot_days is not none
    :warm_nights => @warm_nights is not none
    :dry_days => @dry_days is not none
    :minimum => true
    :breaks => @breaks is not none
    :season => @season is not none
    :reference => @uses_percentile()
  }
}

// Returns none if the definition would have nothing left to test.
pub fn Definition.with_condition(self, measure: Measure, condition: Condition?) -> Definition? {
  claim if result is some(changed) {
    every other: Measure {
      changed.condition(other) == if other == measure { condition } else { @condition(other) }
    }
  }

  hot_days = if measure is :high { condition } else { @hot_days }
  warm_nights = if measure is :low { condition } else { @warm_nights }
  dry_days = if measure is :rain { condition } else { @dry_days }
  if hot_days is none and warm_nights is none and dry_days is none { return none }
  Definition { ..self, hot_days, warm_nights, dry_days }
}

// Returns this definition with one clause worded as `other` has it. A first percentile brings its
// reference years along, since it would mean something else without them.
pub fn Definition.borrowing(self, clause: Clause, other: Definition) -> Definition? {
  // So a trial shows the effect of that clause alone.
  claim if result is some(changed) {
    every kept: Clause {
      kept is :reference
        or are_worded_alike(kept, changed, if kept == clause { other } else { self })
    }
  }

  // The years are kept even while no percentile uses them, since a later one will.
  claim if result is some(changed) {
    is_first_percentile = changed.uses_percentile() and not @uses_percentile()
    changed.reference
      == if clause is :reference or is_first_percentile { other.reference } else { @reference }
  }

  claim (result is none) == every measure: Measure {
    (if clause.measure == measure { other } else { self }).condition(measure) is none
  }

  brings_percentile = clause.measure is some(measure) and other.percentile_measures().has(measure)
  reference = if brings_percentile and not @uses_percentile() {
    other.reference
  } else {
    @reference
  }

  match clause {
    :hot_days => Definition { ..self, reference }.with_condition(:high, other.hot_days)
    :warm_nights => Definition { ..self, reference }.with_condition(:low, other.warm_nights)
    :dry_days => Definition { ..self, reference }.with_condition(:rain, other.dry_days)
    :minimum => Definition { ..self, minimum: other.minimum }
    :breaks => Definition { ..self, breaks: other.breaks }
    :season => Definition { ..self, season: other.season }
    :reference => Definition { ..self, reference: other.reference }
  }
}

spec fn are_worded_alike(clause: Clause, one: Definition, other: Definition) -> Bool {
  match clause {
    :hot_days => one.hot_days == other.hot_days
    :warm_nights => one.warm_nights == other.warm_nights
    :dry_days => one.dry_days == other.dry_days
    :minimum => one.minimum == other.minimum
    :breaks => one.breaks == other.breaks
    :season => one.season == other.season
    :reference => one.reference == other.reference
  }
}

// Returns none if the definition can't do without the clause.
pub fn Definition.without(self, clause: Clause) -> Definition? {
  if clause.measure is some(measure) { return @with_condition(measure, none) }
  match clause {
    :breaks => Definition { ..self, breaks: none }
    :season => Definition { ..self, season: none }
    else => none
  }
}

pub table usual_limit(measure: Measure) -> Reading {
  :high => 3000
  :low  => 2000
  :rain => 100
}

// A clause that's added starts out in its usual wording.
pub fn Definition.adding(self, clause: Clause) -> Definition {
  usual = Definition {
    hot_days: Condition { threshold: :fixed(usual_limit(:high)), includes_tie: true },
    warm_nights: Condition { threshold: :fixed(usual_limit(:low)), includes_tie: true },
    dry_days: Condition { threshold: :fixed(usual_limit(:rain)) },
    minimum: @minimum,
    breaks: Breaks { days: 1 },
    season: Season { first: 5, last: 9 },
    reference: @reference,
  }

  @borrowing(clause, usual) else panic("the usual wording has every clause")
}
