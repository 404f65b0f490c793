// The party on its way over.
import ../rules/bridge
import ../rules/gorges { Gorge }
import ../rules/hanging { Hang }
import ./figures { Pose }
import ./ink { Pen }
import ./stage { Stage }

pub fn draw_member(pen: Pen, gorge: Gorge, floor: Hang, place: Size, steps: F64, time: F64) {
  stage = Stage(gorge.span)
  goal = resting_place(stage, gorge.party.size, place)
  along = min(bridge.position(place, steps), goal)
  is_home = along == goal
  swing = if is_home { 0.0 } else { (steps * (0.95 + 0.04 * F64(place))).sin() }
  hop = if is_home { 0.35 * (time * (5.0 + 0.3 * F64(place))).sin().abs() } else { 0.0 }

  // Four feet have to follow the slope, and two don't.
  slope = floor.depth_at(along + 0.5) - floor.depth_at(along - 0.5)
  tilt = if gorge.party[place] == :llama { slope.atan() } else { 0.0 }
  ink.placed(pen, stage.point(along, floor.depth_at(along) - hop), stage.metre(), tilt, () => {
    figures.draw(pen, gorge.party[place], Pose { place, swing, has_arms_up: is_home })
  })
}

// Those who have crossed gather on the far bank, closely enough for all of them to show.
fn resting_place(stage: Stage, count: Size, place: Size) -> F64 {
  room = stage.left / stage.mark - 2.5
  F64(stage.span) + 2.2 + F64(count - 1 - place) * min(2.5, room / F64(count))
}
