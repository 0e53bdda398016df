import ./helpers { verdicts_of }
import ./spells { find_spells }

fn events_in(picture: Str) -> List<Span> { find_spells(verdicts_of(picture), none) }

fn fates(own: Str, rival: Str) -> List<Fate> {
  fates_of(events_in(own), events_in(rival), verdicts_of(rival))
}

expect fates("", "###") == []
expect fates("###", "...") == [:missed]
expect fates("###.##", "###.#.") == [:same, :shifted]
expect fates("#####", "##.##") == [:split]
expect fates("##.##", "#####") == [:merged, :merged]
expect fates("###.###", "#.###..") == [:regrouped, :merged]

test "one shared day is an overlap, and the very next day isn't" {
  expect fates("###..", "..###") == [:shifted]
  expect fates("###...", "...###") == [:missed]
}

test "there's no data for a rival that lacks it on all of the event's days in its season" {
  expect fates(".###.", each(".???.", "#???#", "__??.", "___?.", ".?_?.")) == [:no_data]
}

test "it's still a miss if the rival judged one day, or has none of them in its season" {
  expect fates(".###.", each("?.???", "???.?", "__?.?", "?___?")) == [:missed]
}

test "a rival's break that spans the missing days is still a counterpart" {
  event = Span { first: 1, last: 2 }
  expect fate_of(event, [event], [Span { first: 0, last: 3 }], verdicts_of("#??#")) == :shifted
}
