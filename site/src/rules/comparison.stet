// Two definitions' events in the same series, and what becomes of each.
import ./fates { Fate, fate_of, fates_of }
import ./scan { Scan }
import ./spells { Span }

pub table Side | letter: Str {
  a            | "A"
  b            | "B"
}

pub fn Side.other(self) -> Side {
  if self is :a { :b } else { :a }
}

// `fate` is what the other side's definition does to it.
pub data Event { side: Side, span: Span, fate: Fate }

pub type Comparison { a: Scan, b: Scan, pub readonly events: List<Event> }
  // Each event of each side is listed once, and nothing else is.
  claim is_permutation(spans_of(@events, :a), @a.events)
  claim is_permutation(spans_of(@events, :b), @b.events)
  claim every event in @events {
    if event.side is :a { is_compared(event, @a, @b) } else { is_compared(event, @b, @a) }
  }
  // A walk relies on this order.
  claim every at in 1..@events.size { @events[at - 1].span.first <= @events[at].span.first }

// The events of both sides are listed together, by their first days.
pub fn Comparison.new(a: Scan, b: Scan) -> Comparison {
  claim result.scan(:a) == a and result.scan(:b) == b

  var events = events_of(:a, a, b) + events_of(:b, b, a)
  events.sort_by(event => event.span.first)
  proof sides_are_kept(events, events_of(:a, a, b), events_of(:b, b, a))
  Comparison { a, b, events }
}

spec fn spans_of(events: [Event], side: Side) -> [Span] {
  events.filter(event => event.side == side).map(event => event.span)
}

// However the two sides' events are mixed, each side can be picked out again whole.
proof fn sides_are_kept(events: [Event], of_a: [Event], of_b: [Event]) {
  require is_permutation(events, of_a + of_b)
  require every event in of_a { event.side is :a }
  require every event in of_b { event.side is :b }
  claim is_permutation(spans_of(events, :a), of_a.map(event => event.span))
  claim is_permutation(spans_of(events, :b), of_b.map(event => event.span))

  prove every side: Side {
    is_permutation(
      spans_of(events, side),
      (if side is :a { of_a } else { of_b }).map(event => event.span),
    )
  } by {
    spec own = if side is :a { of_a } else { of_b }
    spec others = if side is :a { of_b } else { of_a }

    // Picking out a side keeps all of its own events, and none of the others.
    filter_all(own, event => event.side == side)
    filter_none(others, event => event.side == side)

    // Sorting keeps each side's events, and so their spans.
    permutation_filter(events, of_a + of_b, event => event.side == side)
    permutation_map(events.filter(event => event.side == side), own, event => event.span)
  }
}

spec fn is_compared(event: Event, own: Scan, rival: Scan) -> Bool {
  own.events.has(event.span)
    and event.fate == fate_of(event.span, own.events, rival.events, rival.verdicts)
}

fn events_of(side: Side, own: Scan, rival: Scan) -> List<Event> {
  claim result.map(event => event.span) == own.events
  claim every event in result { event.side == side and is_compared(event, own, rival) }

  fates = fates_of(own.events, rival.events, rival.verdicts)
  List.filled_by(fates.size, at => Event { side, span: own.events[at], fate: fates[at] })
}

pub fn Comparison.scan(self, side: Side) -> read Scan {
  if side is :a { @a } else { @b }
}

// A kind of event to pick out, such as those of A that B splits.
pub data Outcome { side: Side, fate: Fate }

pub fn Event.outcome(self) -> Outcome { Outcome { side: @side, fate: @fate } }

pub fn Comparison.count(self, outcome: Outcome) -> Int {
  spec own = if outcome.side is :a { @a.events } else { @b.events }
  spec rival = if outcome.side is :a { @b } else { @a }
  claim result
    == own.count(span => fate_of(span, own, rival.events, rival.verdicts) == outcome.fate)

  spec listed = @events.filter(event => event.side == outcome.side)
  prove @events.count(event => event.outcome() == outcome)
    == listed.count(event => event.fate == outcome.fate)
  prove every event in listed {
    event.fate == fate_of(event.span, own, rival.events, rival.verdicts)
  }

  prove listed.count(event => event.fate == outcome.fate)
    == listed.count(event => fate_of(event.span, own, rival.events, rival.verdicts) == outcome.fate)
  prove listed.count(
    event => fate_of(event.span, own, rival.events, rival.verdicts) == outcome.fate
  )
    == spans_of(@events, outcome.side)
      .count(span => fate_of(span, own, rival.events, rival.verdicts) == outcome.fate)
  prove is_permutation(spans_of(@events, outcome.side), own)
  @events.count(event => event.outcome() == outcome)
}
