import ./helpers { verdicts_of }

fn spells_in(picture: Str, breaks: Breaks? = none) -> List<(Int, Int)> {
  find_spells(verdicts_of(picture), breaks).map(spell => (Int(spell.first), Int(spell.last)))
}

expect spells_in("") == []
expect spells_in("..?_") == []
expect spells_in("##.###") == [(0, 1), (3, 5)]

test "a break is tolerated up to its limit, and no further" {
  expect spells_in("##.#..#", Breaks { days: 1 }) == [(0, 3), (6, 6)]
  expect spells_in("##.#..#", Breaks { days: 2 }) == [(0, 6)]
}

test "a break is never at either end of a spell" {
  expect spells_in(".##.", Breaks { days: 3 }) == [(1, 2)]
  expect spells_in("?##?", Breaks { days: 3, spans_missing: true }) == [(1, 2)]
}

test "a missing day ends a spell, unless it may be part of a break" {
  expect spells_in("##?##", Breaks { days: 2 }) == [(0, 1), (3, 4)]
  expect spells_in("##?.##", Breaks { days: 2, spans_missing: true }) == [(0, 5)]
  expect spells_in("##??.##", Breaks { days: 2, spans_missing: true }) == [(0, 1), (5, 6)]
}

test "the end of the season always ends a spell" {
  expect spells_in("#_#", Breaks { days: 30, spans_missing: true }) == [(0, 0), (2, 2)]
}
