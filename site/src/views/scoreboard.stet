// How many events each definition finds, and what B does to A's.
import icons { Icon }
import ../report/wording { days_text, event_noun, outcome_text }
import ../rules/comparison { Outcome, Side }
import ../rules/fates { Fate }
import ../state/focus
import ../state/workbench

const outcomes = Fate.all.map(fate => Outcome { side: :a, fate })
  + [Fate.missed, :no_data].map(fate => Outcome { side: :b, fate })

table hint(outcome_side: Side, fate: Fate) -> Str {
  :b | :no_data   => "Events of B where A lacks data on every day that's in its season"
  :b | _          => "Events of B that share no day with any of A's"
  _  | :same      => "B finds the same first and last day"
  _  | :shifted   => "B finds one event there too, with another first or last day"
  _  | :split     => "B finds several events where A finds one"
  _  | :merged    => "One event of B spans this and another of A's"
  _  | :regrouped => "B splits it, and joins a piece to another of A's events"
  _  | :missed    => "B has no event on any of its days"
  _  | :no_data   => "B lacks data on each of its days that's in B's season"
}

pub view Scoreboard() {
  <div class="totals">
    <Total side={:a}/>
    <button
      class="small ghost icon"
      aria-label="Swap A and B"
      data-tip="Swap A and B"
      on.click={workbench.swap_sides()}
    >
      <Icon name={icons.arrow_left_right}/>
    </button>
    <Total side={:b}/>
  </div>
  <div class="shares" aria-hidden="true">
    for outcome in outcomes key (outcome.side, outcome.fate) {
      count = workbench.compared.count(outcome)
      if count > 0 {
        <i class="side-{outcome.side.name} fate-{outcome.fate.name}" style.flex-grow={count}></i>
      }
    }
  </div>
  <div class="outcomes" role="group" aria-label="Pick out events">
    for outcome in outcomes key (outcome.side, outcome.fate) { <OutcomeButton outcome={outcome}/> }
  </div>
}

view Total(side: Side) {
  scan = workbench.compared.scan(side)
  lengths = scan.events.map(event => event.length())

  <div class="total side-{side.name}" role="status">
    <span class="letter">{side.letter}</span>
    <strong>{lengths.size.with_commas()}</strong>
    <span class="two-lines">
      <span class="noun">
        "{event_noun(scan.definition)}{if lengths.size == 1 { "" } else { "s" }}"
      </span>
      <small>
        if lengths.max() is some(longest) {
          "{days_text(lengths.sum())} in all, {longest.with_commas()} in the longest"
        } else if scan.verdicts.has(:counts) {
          "No spell lasts long enough"
        } else {
          "No day meets every clause"
        }
      </small>
    </span>
  </div>
}

view OutcomeButton(outcome: Outcome) {
  count = workbench.compared.count(outcome)

  // These outcomes are rare, and would only crowd the others.
  if count == 0 and outcome.fate is :regrouped | :no_data { return }
  <button
    class="plain side-{outcome.side.name} fate-{outcome.fate.name}"
    aria-pressed={focus.outcome == outcome}
    disabled={count == 0}
    data-tip={hint(outcome.side, outcome.fate)}
    on.click={focus.toggle_outcome(outcome)}
  >
    <b>{count.with_commas()}</b>
    " "
    <span>{outcome_text(outcome)}</span>
  </button>
}
