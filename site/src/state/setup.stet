// All that a person chooses: the series, and the two definitions.
import json { Json }
import ../rules/comparison { Side }
import ../rules/definition { Definition }
import ../sources/invent { Recipe }

// A pasted series is saved apart from this, since it's large and seldom changes. Its save can fail
// where this one succeeds, so `table_checksum` says which table is meant. Older setups have none.
pub data Setup is Json {
  recipe: Recipe,
  uses_pasted: Bool = false,
  table_checksum: u32? = none,
  a: Definition,
  b: Definition,
}

pub fn Setup.definition(self, side: Side) -> edit Definition {
  if side is :a { @a } else { @b }
}
