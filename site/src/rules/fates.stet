// What a rival definition does to each event.
import ./spells { Span, are_apart }

pub type Fate = same | shifted | split | merged | regrouped | missed

// Returns the events that share a day with `span`.
pub fn overlapping(events: [Span], span: Span) -> [Span] {
  proved require are_apart(events)
  claim result == events.filter(event => event.overlaps(span))

  from = events.partition_point(event => event.last < span.first)
  to = events.partition_point(event => event.first <= span.last)
  events[from..to]
}

// `own` has all the events of the definition that found this one.
pub fn fate_of(event: Span, own: [Span], rival: [Span]) -> Fate {
  proved require are_apart(own) and are_apart(rival)
  spec is_split = rival.count(other => other.overlaps(event)) > 1
  spec is_merged = any other in rival {
    other.overlaps(event) and own.count(sibling => sibling.overlaps(other)) > 1
  }

  claim (result is :missed) == every other in rival { not other.overlaps(event) }
  claim (result is :split) == (is_split and not is_merged)
  claim (result is :merged) == (is_merged and not is_split)
  claim (result is :regrouped) == (is_split and is_merged)
  claim (result is :same) == (rival.has(event) and not is_merged)

  partners = overlapping(rival, event)
  is_shared = partners.any(partner => overlapping(own, partner).size > 1)
  match partners {
    [] => :missed
    [partner] => if is_shared { :merged } else if partner == event { :same } else { :shifted }
    else => if is_shared { :regrouped } else { :split }
  }
}

// Returns the fate of each of `own`, in the same order.
pub fn fates_of(own: [Span], rival: [Span]) -> List<Fate> {
  proved require are_apart(own) and are_apart(rival)
  claim result.size == own.size
  claim every at, event in own { result[at] == fate_of(event, own, rival) }

  own.map(event => fate_of(event, own, rival))
}
