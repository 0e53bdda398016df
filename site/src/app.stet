import widgets/toasts
import widgets/tooltips
import ./close_up { CloseUp }
import ./definition_card { DefinitionCard }
import ./event_table { EventTable }
import ./method_notes { MethodNotes }
import ./scoreboard { Scoreboard }
import ./series_card { SeriesCard }
import ./toolbar { Toolbar }
import ./trial_list { TrialList }
import ./year_chart { YearChart }

view Page() {
  <div class="page">
    <header class="masthead">
      <hgroup>
        <h1>"Heat Wave Definition Builder"</h1>
        <p>"The same weather, in different words, has a different number of heat waves."</p>
      </hgroup>
      <Toolbar/>
    </header>
    <main class="bench">
      <div class="definitions">
        <SeriesCard/>
        <DefinitionCard side={:a}/>
        <DefinitionCard side={:b}/>
      </div>
      <div class="results">
        <section class="panel" aria-label="Events by year">
          <Scoreboard/>
          <YearChart/>
          <CloseUp/>
        </section>
        <TrialList/>
        <EventTable/>
        <MethodNotes/>
      </div>
    </main>
    <toasts.ToastList/>
    <tooltips.Tooltips/>
  </div>
}
