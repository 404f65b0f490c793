// The party on its way over.
import ../rules/bridge
import ../rules/gorges { Gorge }
import ../rules/hanging { Hang }
import ./figures { Pose }
import ./ink { Pen }
import ./stage { Stage, river_y }
import ./wreck { gravity }

pub fn draw_member(pen: Pen, gorge: Gorge, floor: Hang, place: Size, steps: F64, time: F64) {
  stage = Stage(gorge.span)
  start = -from_the_edge(stage, gorge.party.size, place)
  goal = F64(stage.span) + from_the_edge(stage, gorge.party.size, gorge.party.size - 1 - place)
  along = bridge.position(place, steps).clamp(start, goal)
  is_home = along == goal
  swing = if is_home or along == start { 0.0 } else { (steps * (0.95 + 0.04 * F64(place))).sin() }
  hop = if is_home { 0.35 * (time * (5.0 + 0.3 * F64(place))).sin().abs() } else { 0.0 }

  // Four feet have to follow the slope, and two don't.
  slope = floor.depth_at(along + 0.5) - floor.depth_at(along - 0.5)
  tilt = if gorge.party[place] == :llama { slope.atan() } else { 0.0 }
  ink.placed(pen, stage.point(along, floor.depth_at(along) - hop), stage.metre(), tilt, () => {
    figures.draw(pen, gorge.party[place], Pose { place, swing, has_arms_up: is_home })
  })
}

// The party waits on one bank and gathers on the other, closely enough for all of them to show.
// `nearer` is how many stand nearer the gorge.
fn from_the_edge(stage: Stage, count: Size, nearer: Size) -> F64 {
  room = stage.left / stage.mark - 2.5
  2.2 + F64(nearer) * min(2.5, room / F64(count))
}

// Someone who was on the bridge when it went drops into the river, and swims back.
pub fn draw_fallen(pen: Pen, gorge: Gorge, floor: Hang, place: Size, along: F64, seconds: F64) {
  stage = Stage(gorge.span)
  (x, top) = stage.point(along, floor.depth_at(along))
  afloat = river_y + stage.metre() * (if gorge.party[place] == :child { 0.6 } else { 0.95 })
  falling = min(seconds, (2.0 * (afloat - top) / gravity).sqrt())
  swimming = seconds - falling
  shore = min(x, stage.left + 40.0 + stage.metre() * F64(gorge.party.size - place))
  at = (
    max(x - 14.0 * swimming, shore),
    top + gravity * falling * falling / 2.0 + 2.5 * (swimming * 3.0).sin(),
  )
  tumble = (ink.scatter(place, 1) - 0.5) * 2.4 * falling * (-4.0 * swimming).exp()
  ink.placed(pen, at, stage.metre(), tumble, () => {
    figures.draw(pen, gorge.party[place], Pose {
      place,
      swing: (falling * 24.0).sin(),
      has_arms_up: true,
    })
  })

  if swimming > 0.0 { ink.burst(pen, ink.white, (x, river_y), 70.0, swimming) }
}
