import ./year_chart { YearChart }

view Page() {
  <main class="flow">
    <h1>"Heat Wave Definition Builder"</h1>
    <YearChart/>
  </main>
}
