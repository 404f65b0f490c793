// The bridge as it's seen from the bank, with its stone anchors and the grass that's left over.
import browser
import ../rules/bridge
import ../rules/design { Design, Role }
import ../rules/hanging { Hang }
import ./ink { Pen, Point, between, dark_straw, line, straw }
import ./stage { Stage, bank_y }

const lace = "#dcb86690"

// A point for each end of each mark. The sides are laced together, so the handrail is drawn in the
// floor's shape.
pub fn path(stage: Stage, floor: Hang, role: Role) -> List<Point> {
  rise = if role == :handrail { F64(bridge.handrail_cm / design.mark_cm) } else { 0.0 }
  List.filled_by(stage.span + 1, at => stage.point(F64(at), floor.depths[at] - rise))
}

pub fn lacing(pen: Pen, floor: [Point], handrail: [Point]) {
  var zigzag = List<Point>()
  for at in 1..floor.size {
    zigzag.extend([floor[at - 1], between(handrail[at - 1], handrail[at], 0.5), floor[at]])
  }

  line(pen, lace, 1.1, zigzag)
}

pub fn fringe(pen: Pen, stage: Stage, points: [Point], sway: F64) {
  for at in 1..points.size - 1 {
    (x, y) = points[at]
    length = stage.metre() * (0.3 + 0.5 * ink.scatter(at, 1))
    line(pen, lace, 1.1, [(x, y), (x + length * sway * 0.5, y + length)])
  }
}

pub fn cable(pen: Pen, stage: Stage, design: Design, role: Role, points: [Point]) {
  cords = design.rope(role).cords.size
  width = F64(cords).sqrt() * (1.0 + stage.mark / 11.0)
  line(pen, dark_straw, width + 1.5, points)
  line(pen, straw, width - 0.5, points)

  // Slanting strokes suggest the twist.
  pen.begin_path()
  for at in 1..points.size {
    for part in [0.17, 0.5, 0.83] {
      (x, y) = between(points[at - 1], points[at], part)
      pen.move_to(x - width * 0.3, y + width * 0.4)
      pen.line_to(x + width * 0.3, y - width * 0.4)
    }
  }

  pen.stroke_style = dark_straw
  pen.line_width = 0.9
  pen.stroke()
}

pub fn anchors(pen: Pen, stage: Stage) {
  for (x, inland) in [(stage.left, -1.0), (stage.right, 1.0)] {
    ink.placed(pen, (x, bank_y), stage.metre(), 0.0, () => anchor(pen, inland))
  }
}

fn anchor(pen: Pen, inland: F64) {
  line(pen, straw, 0.08, [(0.3 * inland, -1.0), (1.3 * inland, 0.02)])
  left = min(0.0, 0.56 * inland)
  ink.box(pen, "#4f4643", (left, -1.21), 0.56, 1.82)
  for course in 0..6 {
    y = -1.19 + 0.3 * F64(course)
    joint = if course % 2 == 0 { 0.2 } else { 0.34 }
    ink.box(pen, "#a39a90", (left + 0.02, y), joint - 0.03, 0.27)
    ink.box(pen, "#8a817a", (left + joint + 0.01, y), 0.53 - joint, 0.27)
  }

  for y in [-1.04, -0.95, -0.04] { line(pen, straw, 0.07, [(0.0, y), (0.56 * inland, y)]) }
}

// The bundles that the village still has, stacked end-on in a hollow of the first bank.
pub fn spare_bundles(pen: Pen, count: Int) {
  for bundle in 0..count {
    row = bundle / 16
    at = (20.0 + 7.4 * F64(bundle % 16) + 3.7 * F64(row % 2), 323.0 - 6.5 * F64(row))
    ink.disc(pen, dark_straw, at, 4.0)
    ink.disc(pen, straw, at, 2.9)
  }
}
