// The whole picture of the gorge.
import ../rules/bridge
import ../rules/crossing { Event }
import ../rules/design { Design, Role }
import ../rules/gorges { Gorge }
import ../rules/hanging { Hang }
import ./ink { Pen, ease }
import ./landscape
import ./party
import ./ropework
import ./stage { Stage, bank_y, width }
import ./wreck { Wreck }

// `steps` is how far the party has walked, and `events` are the breaks so far.
pub data Scene {
  gorge: Gorge,
  design: Design,
  spare_bundles: Int,
  steps: F64,
  events: List<Event>,
  wreck: Wreck?,
}

pub fn Scene.draw(self, pen: Pen, time: F64) {
  stage = Stage(@gorge.span)
  zoom = if ink.wants_less_motion() or is_sideways_phone() { 1.0 } else { @zoom() }
  middle = stage.point(bridge.position(@gorge.party.size / 2, @steps), 0.0).0.clamp(0.0, width)
  ink.placed(pen, (middle * (1.0 - zoom), (bank_y - 30.0) * (1.0 - zoom)), zoom, 0.0, () => {
    landscape.backdrop(pen, @gorge, time)
    landscape.spray(pen, stage, @gorge, time)
    landscape.cliffs(pen, stage)
    ropework.spare_bundles(pen, @spare_bundles)
    if @wreck is some(wreck) { @draw_fall(pen, wreck) } else { @draw_crossing(pen, time) }
    landscape.river(pen, time)
  })
}

// It keeps the whole bridge in view. This is half of the query that puts the verdict beside the
// page in style.css. In a taller window that only the other half matches, the view still closes in.
fn is_sideways_phone() -> Bool {
  Window.matches_media("(max-width: 1000px) and (max-height: 480px) and (orientation: landscape)")
}

// In a wide gorge, the view closes in on the party while it's on the bridge.
fn Scene.zoom(self) -> F64 {
  steps_left = F64(bridge.steps_to_cross(@gorge)) - @steps
  interest = ease(min(@steps, steps_left) / 30.0) * ease(1.0 - (@wreck?.seconds else 0.0))
  1.0 + interest * F64(@gorge.span - 20) / 50.0
}

fn Scene.floor(self, steps: F64) -> Hang { bridge.hang(@gorge, @design, :floor, steps) }

fn Scene.draw_crossing(self, pen: Pen, time: F64) {
  stage = Stage(@gorge.span)
  floor = @floor(@steps)
  ropework.lacing(pen, ropework.path(stage, floor, :floor), ropework.path(stage, floor, :handrail))
  for role in Role.all {
    ropework.cable(pen, stage, @design, role, ropework.path(stage, floor, role))
  }

  ropework.anchors(pen, stage)
  for place in 0..@gorge.party.size { party.draw_member(pen, @gorge, floor, place, @steps, time) }
  for event in @events {
    at = ropework.path(stage, floor, event.role)[event.broken.spot.mark]
    ink.burst(pen, ink.cream, at, 34.0, (@steps - F64(event.steps)) / 9.0)
  }
}

fn Scene.draw_fall(self, pen: Pen, wreck: Wreck) {
  last = @events.last() else return
  floor = @floor(@steps)
  @draw_survivor(pen, if last.role == :floor { :handrail } else { :floor }, wreck.seconds)
  for half in wreck.halves {
    ropework.cable(pen, wreck.stage, @design, last.role, half.points)
  }

  ropework.anchors(pen, wreck.stage)
  gap = ropework.path(wreck.stage, floor, last.role)[wreck.mark]
  ink.burst(pen, ink.straw, gap, 80.0, wreck.seconds)
  for place in 0..@gorge.party.size {
    along = bridge.position(place, @steps)
    if 0.0 < along < F64(@gorge.span) {
      party.draw_fallen(pen, @gorge, floor, place, along, wreck.seconds)
    } else {
      party.draw_member(pen, @gorge, floor, place, @steps, 0.0)
    }
  }
}

// The cable that's left springs back to its empty shape, with the torn lacing hanging from it.
fn Scene.draw_survivor(self, pen: Pen, role: Role, seconds: F64) {
  stage = Stage(@gorge.span)
  empty = ropework.path(stage, @floor(0.0), role)
  loaded = ropework.path(stage, @floor(@steps), role)
  spring = (seconds * 9.0).cos() * (-1.5 * seconds).exp()
  points = List.filled_by(empty.size, at => ink.between(empty[at], loaded[at], spring))
  ropework.fringe(pen, stage, points, spring)
  ropework.cable(pen, stage, @design, role, points)
}
