// A game about twisting grass into a bridge that holds, with as few bundles as it can take.
import widgets/dialog
import widgets/toasts
import widgets/tooltips
import ./rules/gorges
import ./saves
import ./tending
import ./views/controls { Controls }
import ./views/help { Help }
import ./views/ledger { Ledger }
import ./views/shield { Shield }
import ./views/tassels { Tassels }
import ./views/valley { Valley }
import ./views/verdict { Verdict }
import ./views/workbench { Workbench }
import ./views/years { Years }
import ./workshop

// An upkeep is never thrown away unasked.
claim before tending.give_up() { dialog.confirm returned true }

view Page() {
  <div class="game dark">
    <header>
      <h1>"A Bridge Made of Grass"</h1>
      <Gorges/>
      <Help/>
    </header>
    <main>
      <div class="pictures"><Valley/><Workbench/></div>
      <div class="tools" tabindex="-1">
        <Controls/>
        <Ledger/>
        <Verdict/>
        if workshop.is_in_upkeep { <Years/> }
      </div>
    </main>
    <dialog.ConfirmDialog/>
    <Shield/>
    <toasts.ToastList/>
    <tooltips.Tooltips/>
  </div>
}

view Gorges() {
  <nav aria-label="Gorges">
    for gorge in gorges.all key gorge.name {
      total = saves.lowest_total(gorge)

      <button
        class="plain"
        aria-label={gorge.name}
        aria-description={total.map(
          bundles => "Kept standing for seven years on {bundles} bundles"
        )}
        aria-pressed={gorge == workshop.gorge}
        on.click={workshop.visit(gorge)}
      >
        <span class="name">{gorge.name}</span>
        <Tassels count={saves.best_score(gorge).map(score => gorge.tassels(score)) else 0}/>
        if total is some(bundles) { <span class="total">"7 yr: {bundles}"</span> }
      </button>
    }
  </nav>
}
