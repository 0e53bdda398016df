import ../report/trials { Effect, Trial, trials }
import ../state/workbench

pub view TrialList() {
  live own = workbench.compared.scan(:a)
  live tried = trials(workbench.series, @own, workbench.setup.b)
  live largest_change = @tried
      .filter_map(trial => trial.effect)
      .map(effect => (effect.count - @own.events.size).abs())
      .max()
    else 0

  <section class="panel" aria-labelledby="trials-title">
    <hgroup>
      <h2 id="trials-title">"Which words make the difference?"</h2>
      <p>
        "Each line gives A just one of B's clauses, and counts again. Clauses interact, so the changes needn't add up."
      </p>
    </hgroup>
    if @tried.is_empty() {
      <p class="empty">"The two definitions say the same thing. Reword one to see what changes."</p>
    }
    <ul class="trials" tabindex="-1">
      for trial in @tried {
        <li>
          <Words trial={trial}/>
          if trial.effect is some(effect) {
            <Change before={@own.events.size} after={effect.count} largest={@largest_change}/>
            <button
              class="small"
              aria-label="Adopt B's {trial.clause.label}"
              on.click={workbench.reword(:a, effect.definition)}
            >
              "Adopt"
            </button>
          }
        </li>
      }
    </ul>
  </section>
}

view Words(trial: Trial) {
  <div class="words">
    <b>{trial.clause.label}</b>
    <p>
      <span class="side-a">{trial.own_words}</span>
      " → "
      <span class="side-b">{trial.rival_words}</span>
    </p>
    <small>
      {trial.effect?.changes else "On its own, this would leave A with nothing to test."}
    </small>
    if trial.effect?.warning is some(warning) { <small class="warning">{warning}</small> }
  </div>
}

view Change(before: Int, after: Int, largest: Int) {
  change = after - before

  <div class="change">
    <span class="figures">
      <b>
        if change < 0 {
          "−{change.abs().with_commas()}"
        } else if change > 0 {
          "+{change.with_commas()}"
        } else {
          "±0"
        }
      </b>
      " "
      <small>"{before.with_commas()} → {after.with_commas()}"</small>
    </span>
    <span class="bar">
      <i class.fewer={change < 0} style.width="{50 * change.abs() / max(largest, 1)}%"></i>
    </span>
  </div>
}
