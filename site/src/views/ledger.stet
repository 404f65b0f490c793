// What the design costs.
import ../best
import ../rules/stock { bundle_mm }
import ../saves
import ../words { exact_metres }
import ../workshop
import ./tassels { Tassels }

pub view Ledger() {
  live stock = workshop.in_stock
  live whose = if workshop.is_in_upkeep { "this year's" } else { "the village's" }

  // Only a new bridge earns tassels.
  live targets: List<Int> = if workshop.is_in_upkeep {
    []
  } else {
    [@stock, workshop.gorge.thrifty, workshop.gorge.masterly]
  }

  <section class="panel ledger" class.short={workshop.bundles > @stock} aria-label="Grass">
    <p class="cost"><b>"{workshop.bundles}"</b>" of {@whose} {@stock} bundles"</p>
    <div class="gauge"><div style.width="{min(100, workshop.bundles * 100 / @stock)}%"></div></div>
    <ul class="targets" aria-label="The most bundles that earn each tassel">
      for place, target in @targets key place {
        <li data-tip="Hold on {target} bundles or fewer"><Tassels count={place + 1}/>"{target}"</li>
      }
      if saves.best_score(workshop.gorge) is some(score) {
        <li class="best">"Your best: {score}"</li>
      }
    </ul>
    if best.offered is some(design) {
      <button
        class="small"
        aria-label="Bring back your best bridge"
        disabled={workshop.is_in_upkeep or design == workshop.design}
        on.click={best.bring_back()}
      >
        "Bring back"
      </button>
    }
    <details>
      <summary>"{exact_metres(workshop.bill.total_mm())} of cord, at 2 m a bundle"</summary>
      <dl>
        <dt>"Across the gorge"</dt><dd>{exact_metres(workshop.bill.across_mm)}</dd>
        <dt>"For the sag"</dt><dd>{exact_metres(workshop.bill.sag_mm)}</dd>
        <dt>"In overlaps"</dt><dd>{exact_metres(workshop.bill.overlaps_mm)}</dd>
        <dt>"Left in the last bundle"</dt>
        <dd>{exact_metres(workshop.bundles * bundle_mm - workshop.bill.total_mm())}</dd>
      </dl>
    </details>
  </section>
}
