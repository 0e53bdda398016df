// What a rival definition does to each event.
import ./spells { Span, Verdict, are_apart }

pub type Fate = same | shifted | split | merged | regrouped | missed | no_data

// Returns the events that share a day with `span`.
pub fn overlapping(events: [Span], span: Span) -> [Span] {
  proved require are_apart(events)
  claim result == events.filter(event => event.overlaps(span))

  from = events.partition_point(event => event.last < span.first)
  to = events.partition_point(event => event.first <= span.last)
  events[from..to]
}

// `own` has all the events of the definition that found this one, and `verdicts` are the rival's.
pub fn fate_of(event: Span, own: [Span], rival: [Span], verdicts: [Verdict]) -> Fate {
  proved require are_apart(own) and are_apart(rival)
  spec is_split = rival.count(other => other.overlaps(event)) > 1
  spec is_merged = any other in rival {
    other.overlaps(event) and own.count(sibling => sibling.overlaps(other)) > 1
  }

  spec is_alone = every other in rival { not other.overlaps(event) }
  spec meets_season = any at in event.first..=event.last { verdicts.get(at) != :out_of_season }
  spec lacks_data = every at in event.first..=event.last {
    if verdicts.get(at) != :out_of_season { verdicts.get(at) == :missing }
  }

  claim (result is :missed | :no_data) == is_alone
  claim (result is :no_data) == (is_alone and meets_season and lacks_data)
  claim (result is :split) == (is_split and not is_merged)
  claim (result is :merged) == (is_merged and not is_split)
  claim (result is :regrouped) == (is_split and is_merged)
  claim (result is :same) == (rival.has(event) and not is_merged)

  // A rival is never blamed for an event that it couldn't see, or excused if it judged a day of it.
  claim if result is :missed {
    any at in event.first..=event.last { verdicts.get(at) != :missing }
  }

  claim if result is :no_data {
    every at in event.first..=event.last { verdicts.get(at) is not some(:counts | :falls_short) }
  }

  partners = overlapping(rival, event)
  is_shared = partners.any(partner => overlapping(own, partner).size > 1)
  match partners {
    [] => if is_unjudged(verdicts[event.first..event.last + 1]) { :no_data } else { :missed }
    [partner] => if is_shared { :merged } else if partner == event { :same } else { :shifted }
    else => if is_shared { :regrouped } else { :split }
  }
}

fn is_unjudged(days: [Verdict]) -> Bool {
  days.has(:missing) and days.all(verdict => verdict is :missing | :out_of_season)
}

// Returns the fate of each of `own`, in the same order.
pub fn fates_of(own: [Span], rival: [Span], verdicts: [Verdict]) -> List<Fate> {
  proved require are_apart(own) and are_apart(rival)
  claim result.size == own.size
  claim every at, event in own { result[at] == fate_of(event, own, rival, verdicts) }

  own.map(event => fate_of(event, own, rival, verdicts))
}
