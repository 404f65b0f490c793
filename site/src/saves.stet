// What the browser keeps between visits, by each gorge's name.
import json { Json }
import storage
import ./rules/crossing { Crossing }
import ./rules/design { Design }
import ./rules/gorges { Gorge }

data Saved {
  designs: Map<Text, Design> = Map(),
  scores: Map<Text, Int> = Map(),
  // A score from an older save has no design here.
  best_designs: Map<Text, Design> = Map(),
  last_visited: Text = "",
}

Saved is Json { is_saved = true }

// Leaves out a design that can't be read, so that it doesn't cost the player all the rest.
fn read_saved(text: Str) -> Saved? {
  var tree = try json.Tree.read_json(text)
  for shelf in ["designs", "best_designs"] {
    for gorge in gorges.all {
      design = tree.get(shelf)?.get(gorge.name) else continue
      if json.try_decode<Design>(design.json()) is none { _ = tree.remove_at([shelf, gorge.name]) }
    }

    if tree.get(shelf) is some(rest) and json.try_decode<Map<Text, Design>>(rest.json()) is none {
      _ = tree.remove(shelf)
    }
  }

  json.try_decode<Saved>(tree.json())
}

live saved = storage.slot("grass-bridge", Saved {}, from_text: read_saved)

pub fn design_for(gorge: Gorge) -> Design {
  if @saved.value.designs.get(gorge.name) is some(design) and design.fits(gorge.span) {
    return design
  }

  gorge.first_design()
}

pub fn keep_design(gorge: Gorge, design: Design) {
  @saved.change(it => it.designs[gorge.name] = design)
}

pub fn best_score(gorge: Gorge) -> Int? { @saved.value.scores.get(gorge.name) }

// This is as it was saved, so nothing says that it fits the gorge or holds.
pub fn best_design(gorge: Gorge) -> Design? { @saved.value.best_designs.get(gorge.name) }

pub fn keep_if_best(held: Crossing) { @saved.change(it => it.note(held)) }

fn Saved.note(edit self, held: Crossing) {
  spec name = held.gorge.name
  spec is_best = not ((old @scores).get(name) is some(best) and best < held.score())
  claim if is_best {
    @scores.get(name) == held.score() and @best_designs.get(name) == held.design
  } else {
    identical(self, old self)
  }

  // No other gorge loses its score or its bridge.
  claim every other: Text {
    other == name
      or (@scores.get(other) == (old @scores).get(other)
        and @best_designs.get(other) == (old @best_designs).get(other))
  }

  if @scores.get(held.gorge.name) is some(best) and best < held.score() { return }
  @scores[held.gorge.name] = held.score()
  @best_designs[held.gorge.name] = held.design
}

pub fn last_visited() -> Gorge {
  gorges.all.first_where(gorge => gorge.name == @saved.value.last_visited) else gorges.all[0]
}

pub fn keep_visit(gorge: Gorge) { @saved.change(it => it.last_visited = gorge.name) }
