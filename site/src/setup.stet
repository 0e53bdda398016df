// All that a person chooses: the series, and the two definitions.
import json { Json }
import ./comparison { Side }
import ./definition { Condition, Definition, Minimum, Season }
import ./invent { Recipe }
import ./series { Years }
import ./spells { Breaks }

// A pasted series is saved apart from this, since it's large and seldom changes.
pub data Setup is Json { recipe: Recipe, uses_pasted: Bool = false, a: Definition, b: Definition }

pub fn Setup.definition(self, side: Side) -> edit Definition {
  if side is :a { @a } else { @b }
}

pub fn first_setup() -> Setup {
  season = Season { first: 5, last: 9 }
  reference = Years { first: 1991, last: 2020 }
  Setup {
    recipe: Recipe {},
    a: Definition {
      hot_days: Condition { threshold: :fixed(2900), includes_tie: true },
      minimum: Minimum { days: 3 },
      season,
      reference,
    },
    b: Definition {
      hot_days: Condition { threshold: :seasonal(850, 7) },
      warm_nights: Condition { threshold: :seasonal(750, 7) },
      minimum: Minimum { days: 2 },
      breaks: Breaks { days: 1 },
      season,
      reference,
    },
  }
}
