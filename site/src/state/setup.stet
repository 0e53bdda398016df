// All that a person chooses: the series, and the two definitions.
import json { Json }
import ../rules/comparison { Side }
import ../rules/definition { Definition }
import ../sources/invent { Recipe }

// A pasted series is saved apart from this, since it's large and seldom changes.
pub data Setup is Json { recipe: Recipe, uses_pasted: Bool = false, a: Definition, b: Definition }

pub fn Setup.definition(self, side: Side) -> edit Definition {
  if side is :a { @a } else { @b }
}
