// The choices that no clause spells out, for someone who wants to cite a count.
pub view MethodNotes() {
  <section class="panel" aria-labelledby="method-title">
    <hgroup><h2 id="method-title">"How it counts"</h2></hgroup>
    <dl>
      <Note title="Events">
        "A day counts if it meets every clause. An event begins and ends on days that count, and only those go toward its minimum. Events of one definition never overlap."
      </Note>
      <Note title="New Year">
        "A year starts in the month that you choose. An event that runs into the next is drawn in both, and counted once, whole, in the year that it begins in. A season can run over New Year too. Reference years are always calendar years."
      </Note>
      <Note title="Missing days">
        "A day that lacks a reading the definition needs is never hot or dry. It ends an event, unless the definition lets a break include missing days."
      </Note>
      <Note title="Percentiles">
        "They're nearest-rank, and come only from the reference years. A window wraps round the year, and a real 29 February shares the threshold of the 28th. There's no bootstrap for days inside the reference years."
      </Note>
      <Note title="Running means">
        "A day's mean is over the days that end with it, in season or not, and uses those that have a reading. A day with no reading of its own has no mean. A percentile is of the means too, and those that it pools leave out any day before the reference years. Peaks are daily readings."
      </Note>
      <Note title="Nights">
        "A day's night is the low that's given for the same date. Readings are rounded to a hundredth of a degree or a millimeter."
      </Note>
      <Note title="Splits and merges">
        "Two events correspond if they share a day, breaks included. One with several counterparts is split, several with one are merged, and one with none is missed. It's “No data” instead if it has days in the rival's season, and the rival lacks data on all of those."
      </Note>
      <Note title="Means and trends">
        "They use just the years that are complete for both definitions. A trend is the least-squares slope against the year's number. No significance is tested, and nothing is scaled up for missing days."
      </Note>
    </dl>
  </section>
}

view Note(title: Str, children: view()) {
  <div><dt>{title}</dt><dd>children()</dd></div>
}
