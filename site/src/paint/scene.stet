// The whole picture of the gorge.
import ../rules/bridge
import ../rules/design { Design }
import ../rules/gorges { Gorge }
import ../rules/stock
import ./ink { Pen }
import ./landscape
import ./ropework { Outline }
import ./stage { Stage }

pub fn draw(pen: Pen, gorge: Gorge, design: Design, time: F64) {
  stage = Stage(gorge.span)
  landscape.backdrop(pen, gorge, time)
  landscape.spray(pen, stage, gorge, time)
  landscape.cliffs(pen, stage)
  ropework.spare_bundles(pen, gorge.bundles - stock.bundles_for(design.bill().total_mm()))
  ropework.draw(pen, stage, design, Outline(stage, bridge.hang(gorge, design, :floor, 0.0)))
  ropework.anchors(pen, stage)
  landscape.river(pen, time)
}
