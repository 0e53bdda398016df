// Tries each of B's clauses in A, one at a time, to find which words make the difference.
import ../rules/comparison { Comparison, Outcome }
import ../rules/definition { Clause, Definition }
import ../rules/fates { Fate }
import ../rules/scan { Scan }
import ../rules/series { Series }
import ./remarks { reference_warning }
import ./wording { clause_text, listed }

// `count` is how many events A would find, and `changes` says what would become of its own.
pub data Effect { definition: Definition, count: Int, changes: Text, warning: Text? }

// There's no effect if the change would leave A with nothing to test.
pub data Trial { key clause: Clause, own_words: Text, rival_words: Text, effect: Effect? }

// The trials that change the count the most come first.
pub fn trials(series: Series, own: Scan, rival: Definition) -> List<Trial> {
  differing_clauses(own.definition, rival)
    .map(clause => Trial {
      clause,
      own_words: clause_text(own.definition, clause),
      rival_words: clause_text(rival, clause),
      effect: own.definition.borrowing(clause, rival)
        .map(changed => effect_of(series, own, rival, changed)),
    })
    .sorted_by(trial => trial.effect.map(effect => -(effect.count - own.events.size).abs()) else 1)
}

// Reference years only differ in a way that matters if both definitions have percentiles.
fn differing_clauses(one: Definition, other: Definition) -> List<Clause> {
  Clause.all.filter(
    clause => clause_text(one, clause) != clause_text(other, clause)
      and (clause is not :reference or (one.has(clause) and other.has(clause)))
  )
}

fn effect_of(series: Series, own: Scan, rival: Definition, definition: Definition) -> Effect {
  comparison = Comparison(own, Scan(series, definition))
  Effect {
    definition,
    count: comparison.scan(:b).events.size,
    changes: changes_text(comparison),
    warning: new_warning(series, definition, [own.definition, rival]),
  }
}

// One side's percentile on the other's reference years can fall short where neither card does.
fn new_warning(series: Series, tried: Definition, cards: [Definition]) -> Text? {
  warning = try reference_warning(series, tried)
  if cards.any(card => reference_warning(series, card) == warning) { none } else { warning }
}

fn changes_text(comparison: Comparison) -> Text {
  of_own =
    Fate.all.filter_map(fate => (try verb(fate), comparison.count(Outcome { side: :a, fate })))

  // A new event is added whether A missed it or had no data for it.
  added = [Fate.missed, :no_data].sum(fate => comparison.count(Outcome { side: :b, fate }))
  changes = (of_own + [("adds", added)]).filter(((_, count)) => count > 0)
  if changes.is_empty() { return "It changes no event." }
  "It {listed(changes.map(((action, count)) => "{action} {count.with_commas()}"))}."
}

table verb(fate: Fate) -> Str? {
  :same      => none
  :shifted   => "redates"
  :split     => "splits"
  :merged    => "merges"
  :regrouped => "regroups"
  :missed    => "drops"
  :no_data   => "can't judge"
}
