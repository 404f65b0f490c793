// The two halves of a cable that has parted, swinging down to the cliffs. This is only for show,
// and has no part in the rules.
import ./ink { Point, between }
import ./stage { Stage }

// In units of the picture per second squared.
pub const gravity = 330.0

const tick = 1.0 / 90.0

// A half hangs from its first point. Each point's speed is how far it moved in the last tick.
pub data Half { points: List<Point>, before: List<Point>, link: F64 }

// `mark` is where the cable tore.
pub data Wreck { stage: Stage, mark: Size, halves: List<Half>, seconds: F64 = 0.0, ticks: Int = 0 }

pub fn Wreck.new(stage: Stage, cable: [Point], mark: Size) -> Wreck {
  sides: List<List<Point>> = [cable[..mark + 1], cable[mark + 1..].reversed()]
  Wreck {
    stage,
    mark,
    halves: sides.map(points => Half { points, before: points, link: stage.mark }),
  }
}

pub fn Wreck.advance(edit self, seconds: F64) {
  @seconds += seconds
  while F64(@ticks) * tick < @seconds {
    for edit half in @halves { half.fall(@stage) }
    @ticks += 1
  }
}

fn Half.fall(edit self, banks: Stage) {
  for i in 1..@points.size {
    (x, y) = @points[i]
    damping = if y > stage.river_y { 0.9 } else { 0.994 }
    moved_x = x + (x - @before[i].0) * damping
    moved_y = y + (y - @before[i].1) * damping + gravity * tick * tick
    @before[i] = (x, y)
    @points[i] = (moved_x.clamp(banks.left, banks.right), moved_y)
  }

  for _ in 0..12 { @tighten() }
}

// Draws together any two points that are more than a link apart.
fn Half.tighten(edit self) {
  for i in 1..@points.size {
    (upper, lower) = (@points[i - 1], @points[i])
    apart = (lower.0 - upper.0).hypot(lower.1 - upper.1)
    if apart <= @link { continue }
    part = (1.0 - @link / apart) / 2.0
    @points[i] = between(lower, upper, part)
    if i > 1 { @points[i - 1] = between(upper, lower, part) }
  }
}
