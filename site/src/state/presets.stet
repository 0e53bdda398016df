// Definitions to start from. Those with a source follow its wording, and aren't its software.
import ../rules/definition { Condition, Definition, Minimum }
import ../rules/series { Years }
import ../rules/spells { Breaks }

pub table Preset  | title: Str             | note: Str {
  three_at_thirty | "Three days at 30 °C"  | "The newspaper's heat wave"
  ctx90           | "CTX90pct"             | "After Perkins and Alexander, 2013"
  warm_spell      | "Warm spell"           | "After the ETCCDI's WSDI"
  no_relief       | "No relief at night"   | "Hot days and warm nights together"
  forgiving       | "Hot spell with lulls" | "Five hot days, which may be two days apart"
  dry_spell       | "Fifteen dry days"     | "Under 1 mm a day"
  hot_and_dry     | "Hot and dry"          | "A week of both"
}

pub fn Preset.definition(self, reference: Years) -> Definition {
  at_thirty = Condition { threshold: :fixed(3000), includes_tie: true }
  unusual = Condition { threshold: :seasonal(900, 7) }
  dry = Condition { threshold: :fixed(100) }
  plain = Definition { hot_days: at_thirty, minimum: Minimum { days: 3 }, reference }
  match self {
    :three_at_thirty => plain
    :ctx90 => Definition { ..plain, hot_days: unusual }
    :warm_spell => Definition {
      ..plain,
      hot_days: Condition { threshold: :seasonal(900, 2) },
      minimum: Minimum { days: 6 },
    }
    :no_relief => Definition { ..plain, hot_days: unusual, warm_nights: unusual }
    :forgiving => Definition { ..plain, minimum: Minimum { days: 5 }, breaks: Breaks { days: 2 } }
    :dry_spell => Definition { dry_days: dry, minimum: Minimum { days: 15 }, reference }
    :hot_and_dry => Definition {
      hot_days: Condition { threshold: :seasonal(750, 7) },
      dry_days: dry,
      minimum: Minimum { days: 7 },
      reference,
    }
  }
}

pub fn preset_matching(definition: Definition) -> Preset? {
  Preset.all.first_where(preset => preset.definition(definition.reference) == definition)
}
