// All that a person chooses: the series, the two definitions, and how years are reported.
import json { Json }
import ../rules/calendar { Month }
import ../rules/comparison { Side }
import ../rules/definition { Definition }
import ../rules/yearly { Percent }
import ../sources/invent { Recipe }

// A pasted series is saved apart from this, since it's large and seldom changes. Its save can fail
// where this one succeeds, so `table_checksum` says which table is meant. Older setups have none.
pub data Setup is Json {
  recipe: Recipe,
  uses_pasted: Bool = false,
  table_checksum: u32? = none,
  a: Definition,
  b: Definition,
  first_month: Month = 1,
  complete_percent: Percent = 90,
}

pub fn Setup.definition(self, side: Side) -> edit Definition {
  if side is :a { @a } else { @b }
}

// A link from someone who uses their own table has no series, and brings all the rest.
pub fn Setup.with_link(self, link: Setup) -> Setup {
  reworded = @worded_as(link)
  if link.uses_pasted {
    reworded
  } else {
    Setup { ..reworded, recipe: link.recipe, uses_pasted: false }
  }
}

pub fn Setup.has_same_series(self, other: Setup) -> Bool { @worded_as(other) == other }

// Takes everything from `other` but its series.
fn Setup.worded_as(self, other: Setup) -> Setup {
  Setup {
    ..self,
    a: other.a,
    b: other.b,
    first_month: other.first_month,
    complete_percent: other.complete_percent,
  }
}
