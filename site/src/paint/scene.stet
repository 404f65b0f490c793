// The whole picture of the gorge.
import ../rules/bridge
import ../rules/design { Design }
import ../rules/gorges { Gorge }
import ../rules/stock
import ./ink { Pen }
import ./landscape
import ./party
import ./ropework { Outline }
import ./stage { Stage }

// `steps` is how far the party has walked.
pub data Scene { gorge: Gorge, design: Design, steps: F64 }

pub fn Scene.draw(self, pen: Pen, time: F64) {
  stage = Stage(@gorge.span)
  floor = bridge.hang(@gorge, @design, :floor, @steps)
  landscape.backdrop(pen, @gorge, time)
  landscape.spray(pen, stage, @gorge, time)
  landscape.cliffs(pen, stage)
  ropework.spare_bundles(pen, @gorge.bundles - stock.bundles_for(@design.bill().total_mm()))
  for place in 0..@gorge.party.size { party.draw_member(pen, @gorge, floor, place, @steps, time) }
  ropework.draw(pen, stage, @design, Outline(stage, floor))
  ropework.anchors(pen, stage)
  landscape.river(pen, time)
}
