// Disagreements to start from, each with its own invented series.
import ../rules/definition { Condition, Definition, Minimum, Season }
import ../rules/series { Years }
import ../rules/spells { Breaks }
import ../sources/invent { Recipe }
import ./presets { Preset }
import ./setup { Setup }

pub table Example | title: Str                 | note: Str {
  two_scientists  | "Two scientists, one city" | "A fixed threshold against a seasonal one"
  one_cool_day    | "One cool day"             | "A tolerated break merges heat waves"
  the_nights      | "What about the nights?"   | "Warm nights drop some, and split others"
  moving_normal   | "A moving normal"          | "The same words, with other reference years"
  new_year        | "Summer at New Year"       | "A southern summer in a 360-day model"
  drizzle         | "Is drizzle rain?"         | "Dry spells under 1 mm, or under 0.2 mm"
  patchy          | "A patchy record"          | "Whether a missing day ends a spell"
}

const normal = Years { first: 1991, last: 2020 }
const summer = Season { first: 5, last: 9 }

fn hot_days_from(degrees: Int) -> Definition {
  hot_days = Condition { threshold: :fixed(degrees * 100), includes_tie: true }
  Definition { hot_days, minimum: Minimum { days: 3 }, season: summer, reference: normal }
}

pub fn Example.setup(self) -> Setup {
  match self {
    :two_scientists => two_scientists()
    :one_cool_day => {
      a = hot_days_from(27)
      Setup { recipe: Recipe {}, a, b: Definition { ..a, breaks: Breaks { days: 1 } } }
    }
    :the_nights => {
      a = Definition { ..hot_days_from(31), season: Season { first: 6, last: 9 } }
      b = Definition { ..a, warm_nights: Condition { threshold: :fixed(2200), includes_tie: true } }
      Setup { recipe: Recipe { climate: :mediterranean }, a, b }
    }
    :moving_normal => Setup {
      recipe: Recipe { climate: :maritime, first_year: 1961, years: 65, warming: 25 },
      a: Preset.warm_spell.definition(Years { first: 1961, last: 1990 }),
      b: Preset.warm_spell.definition(normal),
    }
    :new_year => new_year()
    :drizzle => {
      a = Preset.dry_spell.definition(normal)
      b = Definition { ..a, dry_days: Condition { threshold: :fixed(20) } }
      Setup { recipe: Recipe { climate: :mediterranean, missing_percent: 0 }, a, b }
    }
    :patchy => {
      a = Definition { ..Preset.dry_spell.definition(normal), breaks: Breaks { days: 2 } }
      b = Definition { ..a, breaks: Breaks { days: 2, spans_missing: true } }
      Setup { recipe: Recipe { climate: :mediterranean, missing_percent: 10 }, a, b }
    }
  }
}

fn two_scientists() -> Setup {
  rival = Definition {
    hot_days: Condition { threshold: :seasonal(750, 7) },
    warm_nights: Condition { threshold: :fixed(1700), includes_tie: true },
    minimum: Minimum { days: 3 },
    breaks: Breaks { days: 1 },
    season: summer,
    reference: normal,
  }

  Setup { recipe: Recipe {}, a: hot_days_from(28), b: rival }
}

fn new_year() -> Setup {
  a = Definition {
    ..hot_days_from(32),
    season: Season { first: 11, last: 3 },
    reference: Years { first: 2041, last: 2070 },
  }

  Setup {
    recipe: Recipe {
      climate: :southern,
      calendar: :thirty_day,
      first_year: 2041,
      warming: 25,
      missing_percent: 0,
    },
    a,
    b: Definition {
      ..a,
      hot_days: Condition { threshold: :year_round(900) },
      minimum: Minimum { days: 4 },
      breaks: Breaks { days: 2 },
    },
    first_month: 7,
  }
}
