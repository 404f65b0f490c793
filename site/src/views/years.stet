// What each year of an upkeep has cost.
import ../rules/wear { last_year }
import ../workshop

pub view Years() {
  <section class="panel years" aria-label="Upkeep">
    <header>
      <h2>"Year {workshop.wear.year} of {last_year}"</h2>
    </header>
    <dl aria-label="Bundles in each year">
      for index in 0..last_year {
        <div class.now={index + 1 == workshop.wear.year}>
          <dt><span class="sr-only">"Year "</span>"{index + 1}"</dt>
          <dd>
            if workshop.spent.get(index) is some(bundles) { "{bundles}" } else { "–" }
          </dd>
        </div>
      }
      <div class="total"><dt>"Total"</dt><dd>"{workshop.spent.sum()}"</dd></div>
    </dl>
  </section>
}
