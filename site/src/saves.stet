// What the browser keeps between visits, by each gorge's name.
import json { Json }
import storage
import ./rules/design { Design }
import ./rules/gorges { Gorge }

data Saved {
  designs: Map<Text, Design> = Map(),
  scores: Map<Text, Int> = Map(),
  last_visited: Text = "",
}

Saved is Json { is_saved = true }

// Leaves out a design that can't be read, so that it doesn't cost the player all the rest.
fn read_saved(text: Str) -> Saved? {
  var tree = try json.Tree.read_json(text)
  for gorge in gorges.all {
    design = tree.get("designs")?.get(gorge.name) else continue
    if json.try_decode<Design>(design.json()) is none {
      _ = tree.remove_at(["designs", gorge.name])
    }
  }

  json.try_decode<Saved>(tree.json())
}

live saved = storage.slot("grass-bridge", Saved {}, from_text: read_saved)

pub fn design_for(gorge: Gorge) -> Design {
  if @saved.value.designs.get(gorge.name) is some(design) and design.fits(gorge.span) {
    return design
  }

  gorge.first_design()
}

pub fn keep_design(gorge: Gorge, design: Design) {
  @saved.change(it => it.designs[gorge.name] = design)
}

pub fn best_score(gorge: Gorge) -> Int? { @saved.value.scores.get(gorge.name) }

pub fn keep_score(gorge: Gorge, score: Int) {
  @saved.change(it => it.scores[gorge.name] = min(score, it.scores.get(gorge.name) else score))
}

pub fn last_visited() -> Gorge {
  gorges.all.first_where(gorge => gorge.name == @saved.value.last_visited) else gorges.all[0]
}

pub fn keep_visit(gorge: Gorge) { @saved.change(it => it.last_visited = gorge.name) }
