// Asks whether a link that's been opened may replace the work that's saved here.
import widgets/dialog
import ../rules/calendar { month_name }
import ../state/setup { Setup }
import ../state/sharing
import ../state/workbench

pub view LinkQuestion(link: Setup) {
  <dialog.AlertDialog aria-labelledby="link-title" on.close={sharing.keep_mine()}>
    <h2 id="link-title">"Let this link replace your work?"</h2>
    <p>"The link has these definitions:"</p>
    <ul>
      for line in sharing.sentences(link) { <li>{line}</li> }
    </ul>
    <p>
      if workbench.setup.with_link(link).has_same_series(workbench.setup) {
        "The series would stay as it is."
      } else {
        "It would also replace the series with an invented one."
      }
    </p>
    if link.first_month != workbench.first_month {
      <p>"The year would start in {month_name(link.first_month)}."</p>
    }
    if link.complete_percent != workbench.complete_percent {
      <p>
        "A complete year would take data on {link.complete_percent} percent of its days in season."
      </p>
    }
    <footer>
      <button type="button" class="primary" on.click={sharing.use_link(link)}>
        "Use the link"
      </button>
      <button type="button" autofocus on.click={sharing.keep_mine()}>"Keep mine"</button>
    </footer>
  </dialog.AlertDialog>
}
