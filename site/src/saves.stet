// What the browser keeps between visits, by each gorge's name.
import json { Json }
import storage
import ./rules/crossing { Crossing }
import ./rules/design { Design }
import ./rules/gorges { Gorge }
import ./rules/upkeep { Upkeep }

data Saved {
  designs: Map<Text, Design> = Map(),
  scores: Map<Text, Int> = Map(),
  // A score from an older save has no design here.
  best_designs: Map<Text, Design> = Map(),
  upkeeps: Map<Text, Upkeep> = Map(),
  // The fewest bundles on which a bridge has stood for all seven years.
  totals: Map<Text, Int> = Map(),
  last_visited: Text = "",
}

Saved is Json { is_saved = true }

// Leaves out whatever can't be read on a shelf, so that it doesn't cost the player all the rest.
fn read_saved(text: Str) -> Saved? {
  var tree = try json.Tree.read_json(text)
  drop_unreadable<Design>(edit tree, "designs")
  drop_unreadable<Design>(edit tree, "best_designs")
  drop_unreadable<Upkeep>(edit tree, "upkeeps")
  drop_unreadable<Int>(edit tree, "totals")
  json.try_decode<Saved>(tree.json())
}

fn drop_unreadable<T: Json + Owned>(edit tree: json.Tree, shelf: Str) {
  for gorge in gorges.all {
    item = tree.get(shelf)?.get(gorge.name) else continue
    if json.try_decode<T>(item.json()) is none { _ = tree.remove_at([shelf, gorge.name]) }
  }

  if tree.get(shelf) is some(rest) and json.try_decode<Map<Text, T>>(rest.json()) is none {
    _ = tree.remove(shelf)
  }
}

live saved = storage.slot("grass-bridge", Saved {}, from_text: read_saved)

pub fn design_for(gorge: Gorge) -> Design {
  if @saved.value.designs.get(gorge.name) is some(design) and design.fits(gorge.span) {
    return design
  }

  gorge.first_design()
}

pub fn store_design(gorge: Gorge, design: Design) {
  @saved.change(it => it.designs[gorge.name] = design)
}

pub fn best_score(gorge: Gorge) -> Int? { @saved.value.scores.get(gorge.name) }

// This is as it was saved, so nothing says that it fits the gorge or holds.
pub fn best_design(gorge: Gorge) -> Design? { @saved.value.best_designs.get(gorge.name) }

pub fn store_if_best(held: Crossing) { @saved.change(it => it.note(held)) }

fn Saved.note(edit self, held: Crossing) {
  spec name = held.gorge.name
  spec is_best =
    held.wear.year == 1 and not ((old @scores).get(name) is some(best) and best < held.score())
  claim if is_best {
    @scores.get(name) == held.score() and @best_designs.get(name) == held.design
  } else {
    identical(self, old self)
  }

  // No other gorge loses its score or its bridge.
  claim every other: Text {
    other == name
      or (@scores.get(other) == (old @scores).get(other)
        and @best_designs.get(other) == (old @best_designs).get(other))
  }

  // A later year is cheap only because it keeps old cords.
  if held.wear.year > 1 { return }
  if @scores.get(held.gorge.name) is some(best) and best < held.score() { return }
  @scores[held.gorge.name] = held.score()
  @best_designs[held.gorge.name] = held.design
}

// This is as it was saved, so nothing says that its years can be played.
pub fn upkeep_for(gorge: Gorge) -> Upkeep? { @saved.value.upkeeps.get(gorge.name) }

pub fn store_upkeep(gorge: Gorge, upkeep: Upkeep) {
  @saved.change(it => it.upkeeps[gorge.name] = upkeep)
}

pub fn lowest_total(gorge: Gorge) -> Int? { @saved.value.totals.get(gorge.name) }

// There's a total if the upkeep was finished, and none if it was given up.
pub fn end_upkeep(gorge: Gorge, first: Design, total: Int?) {
  @saved.change(it => it.end_upkeep(gorge.name, first, total))
}

fn Saved.end_upkeep(edit self, name: Str, first: Design, total: Int?) {
  claim not @upkeeps.has(name) and @designs.get(name) == first
  claim @scores == old @scores and @best_designs == old @best_designs
  claim @totals.get(name) == match (total, (old @totals).get(name)) {
    (some(now), some(lowest)) => some(min(now, lowest))
    (some(now), none) => some(now)
    (none, lowest) => lowest
  }

  // No other gorge loses its upkeep, its total or its design.
  claim every other: Text {
    other == name
      or (@upkeeps.get(other) == (old @upkeeps).get(other)
        and @totals.get(other) == (old @totals).get(other)
        and @designs.get(other) == (old @designs).get(other))
  }

  _ = @upkeeps.swap_remove(name)
  @designs[name] = first
  if total is some(now) { @totals[name] = min(now, @totals.get(name) else now) }
}

pub fn last_visited() -> Gorge {
  gorges.all.first_where(gorge => gorge.name == @saved.value.last_visited) else gorges.all[0]
}

pub fn store_visit(gorge: Gorge) { @saved.change(it => it.last_visited = gorge.name) }
