// Draws a cord as three strands that wind round each other.
import browser
import math { tau }
import ../rules/cable { Cable, Spot }
import ../rules/cord { Cord }
import ../rules/grass { Force, Twist }
import ../rules/section { strands_per_cord }
import ./ink { Pen, Point, ease }

// Where a cord lies. Its first mark starts at `left`, and each is `mark` wide.
pub data Lane { left: F64, mark: F64, y: F64, thickness: F64 }

// A strand is gray where it's slack.
pub fn load_color(cable: Cable, spot: Spot, pulls: [Force]) -> Text {
  if cable.sections[spot.mark].holds[spot.strand] {
    heat(cable.strain(spot, pulls))
  } else {
    "#6b5f55"
  }
}

// A strand's color, by its load in thousandths of its limit.
table heat(strain: Int) -> Str {
  0..=399    => "#b9c27a"
  400..=599  => ink.straw
  600..=749  => "#f0aa4e"
  750..=899  => "#f78b3d"
  900..=1000 => ink.alarm
  else       => "#ffe9e0"
}

// A stretch of one strand that's all one color, and all at the front or all at the back.
data Run { color: Text, is_front: Bool, points: List<Point> }

// Draws the part of a cord between two marks. `color` is given a strand of this cord and a mark,
// and gives none where that strand isn't to be drawn.
pub fn draw(
  pen: Pen,
  cord: Cord,
  twist: Twist,
  lane: Lane,
  from: Int,
  to: Int,
  color: fn(Int, Int) -> Text?,
) {
  for index, length in cord.lengths() {
    start = cord.start_of(index)
    var runs = List<Run>()
    for strand in 0..strands_per_cord {
      for mark in max(start, from)..min(start + length, to) {
        shade = color(strand, mark) else continue
        wind(edit runs, lane, twist, strand, mark, shade, along => swerve(cord, index, along))
      }
    }

    paint(pen, runs, lane.thickness)
  }
}

// At a join, the length that ends moves up and the one that starts moves down, so that both show.
pub fn swerve(cord: Cord, length: Size, along: F64) -> F64 {
  down = if length == 0 { 0.0 } else { ease(F64(cord.joins[length - 1].to()) + 1.0 - along) }
  up = if cord.joins.get(length) is some(join) { ease(along + 1.0 - F64(join.from)) } else { 0.0 }
  down - up
}

// Adds one mark of one strand, and carries on the last run if it can.
fn wind(
  edit runs: List<Run>,
  lane: Lane,
  twist: Twist,
  strand: Int,
  mark: Int,
  color: Str,
  offset: fn(F64) -> F64,
) {
  turns_per_mark = lane.mark * F64(twist) / (lane.thickness * 130.0)
  samples = (turns_per_mark * 14.0).ceil().to_int_clamped(2, 60)
  for sample in 0..=samples {
    along = F64(mark) + F64(sample) / F64(samples)
    angle = tau * (along * turns_per_mark + F64(strand) / F64(strands_per_cord))
    y = lane.y + lane.thickness * (0.29 * angle.sin() + 0.45 * offset(along))
    point = (lane.left + along * lane.mark, y)
    is_front = angle.cos() > 0.0
    if edit runs.last() is some(run) and (sample > 0 or run.points.last() == point) {
      run.points.push(point)
      if run.is_front == is_front and run.color == color { continue }
    }

    runs.push(Run { color, is_front, points: [point] })
  }
}

fn paint(pen: Pen, runs: [Run], thickness: F64) {
  for is_front in [false, true] {
    for run in runs {
      if run.is_front != is_front { continue }
      pen.line_cap = :butt
      ink.line(pen, "#3a2712", thickness * 0.5, run.points)
      pen.line_cap = :round
      ink.line(pen, run.color, thickness * 0.38, run.points)
    }
  }
}
