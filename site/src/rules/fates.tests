import ./spells { Verdict, find_spells }

fn events_in(picture: Str) -> List<Span> {
  find_spells(
    picture.bytes.map(mark => if mark == '#' { Verdict.counts } else { :falls_short }),
    none,
  )
}

fn fates(own: Str, rival: Str) -> List<Fate> { fates_of(events_in(own), events_in(rival)) }

expect fates("", "###") == []
expect fates("###", "") == [:missed]
expect fates("###.##", "###.#.") == [:same, :shifted]
expect fates("#####", "##.##") == [:split]
expect fates("##.##", "#####") == [:merged, :merged]
expect fates("###.###", "#.###..") == [:regrouped, :merged]

test "one shared day is an overlap, and the very next day isn't" {
  expect fates("###..", "..###") == [:shifted]
  expect fates("###...", "...###") == [:missed]
}
