// Two definitions' events in the same series, and what becomes of each.
import ./fates { Fate, fate_of, fates_of }
import ./scan { Scan }
import ./spells { Span }

pub table Side | letter: Str {
  a            | "A"
  b            | "B"
}

pub fn Side.other(self) -> Side {
  if self is :a { :b } else { :a }
}

// `fate` is what the other side's definition does to it.
pub data Event { side: Side, span: Span, fate: Fate }

pub type Comparison { a: Scan, b: Scan, pub readonly events: List<Event> }

// The events of both sides are listed together, by their first days.
pub fn Comparison.new(a: Scan, b: Scan) -> Comparison {
  claim result.events.count(event => event.side == :a) == a.events.size
  claim result.events.count(event => event.side == :b) == b.events.size
  claim every event in result.events {
    if event.side is :a { is_compared(event, a, b) } else { is_compared(event, b, a) }
  }

  var events = events_of(:a, a, b) + events_of(:b, b, a)
  events.sort_by(event => event.span.first)
  Comparison { a, b, events }
}

spec fn is_compared(event: Event, own: Scan, rival: Scan) -> Bool {
  own.events.has(event.span) and event.fate == fate_of(event.span, own.events, rival.events)
}

fn events_of(side: Side, own: Scan, rival: Scan) -> List<Event> {
  claim every counted: Side {
    result.count(event => event.side == counted)
      == if counted == side { own.events.size } else { 0 }
  }

  claim every event in result { event.side == side and is_compared(event, own, rival) }

  fates = fates_of(own.events, rival.events)
  List.filled_by(fates.size, at => Event { side, span: own.events[at], fate: fates[at] })
}

pub fn Comparison.scan(self, side: Side) -> read Scan {
  if side is :a { @a } else { @b }
}

// A kind of event to pick out, such as those of A that B splits.
pub data Outcome { side: Side, fate: Fate }

pub fn Event.outcome(self) -> Outcome { Outcome { side: @side, fate: @fate } }

pub fn Comparison.count(self, outcome: Outcome) -> Int {
  @events.count(event => event.outcome() == outcome)
}
