// Groups the days that count into spells. Nothing here knows about dates, so nothing can cut a
// spell in two at New Year.
import json { Json }

// What a definition makes of one day.
pub type Verdict = counts | falls_short | missing | out_of_season

pub type BreakDays = Int where 1 <= it <= 30

// A spell may carry on over up to `days` days in a row that don't count.
pub data Breaks is Json { days: BreakDays, spans_missing: Bool = false }

// `first` and `last` are positions in a series, and both are included.
pub data Span { first: Size, last: Size } where first <= last

pub fn Span.length(self) -> Int { @last - @first + 1 }
pub fn Span.has(self, at: Int) -> Bool { @first <= at <= @last }

pub fn Span.overlaps(self, other: Span) -> Bool {
  claim result == any day in @first..=@last { other.first <= day <= other.last }

  @first <= other.last and other.first <= @last
}

// Returns the days that are in both.
pub fn Span.within(self, window: Span) -> Span? {
  if not @overlaps(window) { return none }
  Span { first: max(@first, window.first), last: min(@last, window.last) }
}

pub fn longest_break(breaks: Breaks?) -> Size {
  claim if breaks is some(tolerated) { result == tolerated.days } else { result == 0 }

  breaks?.days else 0
}

// Whether a day ends a spell, however short the break is.
pub fn ends_spell(verdict: Verdict, breaks: Breaks?) -> Bool {
  claim result
    == (verdict is :out_of_season or (verdict is :missing and breaks?.spans_missing != true))

  match verdict {
    :counts | :falls_short => false
    :missing => not (breaks?.spans_missing else false)
    :out_of_season => true
  }
}

// Each span ends before any later one begins.
pub spec fn are_apart(spans: [Span]) -> Bool {
  every later in 0..spans.size {
    every earlier in 0..later { spans[earlier].last < spans[later].first }
  }
}

// Whether a spell carries on over the days in `from..to`.
pub spec fn is_tolerated(verdicts: [Verdict], breaks: Breaks?, from: Int, to: Int) -> Bool {
  0 <= from
    and to <= verdicts.size
    and to - from <= longest_break(breaks)
    and every at in from..to { not ends_spell(verdicts[at], breaks) }
}

// A spell begins and ends on days that count, and has no break that isn't tolerated.
pub spec fn is_spell(verdicts: [Verdict], breaks: Breaks?, span: Span) -> Bool {
  span.last < verdicts.size
    and verdicts[span.first] is :counts
    and verdicts[span.last] is :counts
    and (every at in span.first..=span.last { not ends_spell(verdicts[at], breaks) })
    and every from in span.first..=span.last {
      any at in from..=span.last {
        verdicts[at] is :counts and at - from <= longest_break(breaks)
      }
    }
}

// A spell is whole if no other day that counts is within its reach, on either side.
pub spec fn is_whole(verdicts: [Verdict], breaks: Breaks?, span: Span) -> Bool {
  every at, verdict in verdicts {
    if verdict is :counts {
      (if at < span.first { not is_tolerated(verdicts, breaks, at + 1, span.first) })
        and (if at > span.last { not is_tolerated(verdicts, breaks, span.last + 1, at) })
    }
  }
}

// Returns every spell, however short, in order.
pub fn find_spells(verdicts: [Verdict], breaks: Breaks?) -> List<Span> {
  claim are_apart(result)
  claim every spell in result { is_spell(verdicts, breaks, spell) }
  claim every spell in result { is_whole(verdicts, breaks, spell) }
  claim every at, verdict in verdicts {
    if verdict is :counts {
      any spell in result { spell.has(at) }
    }
  }

  claim every span: Span {
    if is_spell(verdicts, breaks, span) and is_whole(verdicts, breaks, span) { result.has(span) }
  }

  var spells = List<Span>(), at: Size = 0
  while at < verdicts.size {
    if verdicts[at] is :counts {
      spell = spell_from(verdicts, breaks, at)
      spells.push(spell)
      at = spell.last
    }

    at += 1
  }

  prove every span: Span {
    if is_spell(verdicts, breaks, span) and is_whole(verdicts, breaks, span) { spells.has(span) }
  } by {
    if spells.first_where(spell => spell.has(span.first)) is some(spell) {
      whole_spells_are_apart(verdicts, breaks, spell, span)
    }
  }

  spells
}

// Two whole spells that share a day are the same spell.
proof fn whole_spells_are_apart(verdicts: [Verdict], breaks: Breaks?, one: Span, other: Span) {
  require is_spell(verdicts, breaks, one) and is_whole(verdicts, breaks, one)
  require is_spell(verdicts, breaks, other) and is_whole(verdicts, breaks, other)
  require one.first <= other.first <= one.last
  claim one == other

  // If `one` began earlier, its last day that counts before `other` would be within reach.
  if one.first < other.first {
    prove verdicts[..other.first][one.first] is :counts
    if verdicts[..other.first].find_last_where(verdict => verdict is :counts) is some(before) {
      prove every at in before + 1..other.first { verdicts[at] is not :counts }
      prove is_tolerated(verdicts, breaks, before + 1, other.first)
    }
  }
}

// Follows the spell that begins at `first` for as long as it lasts.
fn spell_from(verdicts: [Verdict], breaks: Breaks?, first: Size) -> Span {
  require first < verdicts.size and verdicts[first] is :counts
  claim result.first == first and is_spell(verdicts, breaks, result)
  claim every at in result.last + 1..verdicts.size {
    if verdicts[at] is :counts { not is_tolerated(verdicts, breaks, result.last + 1, at) }
  }

  var last = first
  for at in first + 1..verdicts.size {
    if verdicts[at] is :counts {
      last = at
    } else if ends_spell(verdicts[at], breaks) or at - last > longest_break(breaks) {
      break
    }
  }

  Span { first, last }
}
