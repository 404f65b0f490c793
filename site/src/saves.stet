// What the browser keeps between visits, by each gorge's name.
import json { Json }
import storage
import ./rules/design { Design }
import ./rules/gorges { Gorge }

data Saved {
  designs: Map<Text, Design> = Map(),
  scores: Map<Text, Int> = Map(),
  last_visited: Text = "",
}

Saved is Json

live saved = storage.slot("grass-bridge", Saved {})

pub fn design_for(gorge: Gorge) -> Design {
  if @saved.value.designs.get(gorge.name) is some(design) and design.fits(gorge.span) {
    return design
  }

  gorge.first_design()
}

pub fn keep_design(gorge: Gorge, design: Design) {
  @saved.change(it => it.designs[gorge.name] = design)
}

pub fn best_score(gorge: Gorge) -> Int? { @saved.value.scores.get(gorge.name) }

pub fn keep_score(gorge: Gorge, score: Int) {
  @saved.change(it => it.scores[gorge.name] = min(score, it.scores.get(gorge.name) else score))
}

pub fn last_visited() -> Gorge {
  gorges.all.first_where(gorge => gorge.name == @saved.value.last_visited) else gorges.all[0]
}

pub fn keep_visit(gorge: Gorge) { @saved.change(it => it.last_visited = gorge.name) }
