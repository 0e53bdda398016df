import widgets/toasts
import widgets/tooltips
import ./state/sharing
import ./views/close_up { CloseUp }
import ./views/definition_card { DefinitionCard }
import ./views/event_table { EventTable }
import ./views/link_question { LinkQuestion }
import ./views/method_notes { MethodNotes }
import ./views/scoreboard { Scoreboard }
import ./views/series_card { SeriesCard }
import ./views/toolbar { Toolbar }
import ./views/trial_list { TrialList }
import ./views/year_chart { YearChart }
import ./views/yearly_table { YearlyTable }

view Page() {
  <div class="page">
    <header class="masthead">
      <hgroup>
        <h1>"Heat Wave Definition Builder"</h1>
        <p>"The same weather, in different words, has a different number of heat waves."</p>
      </hgroup>
      <Toolbar/>
    </header>
    <main class="bench">
      <div class="definitions">
        <SeriesCard/>
        <DefinitionCard side={:a}/>
        <DefinitionCard side={:b}/>
      </div>
      <div class="results">
        <section class="panel" aria-label="Events by year">
          <Scoreboard/>
          <YearChart/>
          <CloseUp/>
        </section>
        <TrialList/>
        <YearlyTable/>
        <EventTable/>
        <MethodNotes/>
      </div>
    </main>
    if sharing.waiting_link is some(link) { <LinkQuestion link={link}/> }
    <toasts.ToastList/>
    <tooltips.Tooltips/>
  </div>
}
