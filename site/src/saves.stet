// What the browser keeps between visits, by each gorge's name.
import json { Json }
import storage
import ./rules/design { Design }
import ./rules/gorges { Gorge }

data Saved { designs: Map<Text, Design> = Map() }
Saved is Json

live saved = storage.slot("grass-bridge", Saved {})

pub fn design_for(gorge: Gorge) -> Design {
  if @saved.value.designs.get(gorge.name) is some(design) and design.fits(gorge.span) {
    return design
  }

  gorge.first_design()
}

pub fn keep_design(gorge: Gorge, design: Design) {
  @saved.change(it => it.designs[gorge.name] = design)
}
