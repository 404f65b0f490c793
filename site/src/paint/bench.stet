// One cable with its cords laid side by side, over a chart of its strength and its pull.
import ../rules/bridge
import ../rules/cable { Cable, Spot }
import ../rules/cord { Span }
import ../rules/crossing { Crossing, breaks_of }
import ../rules/design { CordId, Design, Role }
import ../rules/forecast { Forecast, Margin }
import ../rules/gorges { Gorge }
import ../rules/grass { Age, Force }
import ../rules/section { cord_of, strands_per_cord }
import ../rules/wear { Wear }
import ./ink { Pen, Point, alarm, cream, faint, label, line }
import ./layout {
  chart_bottom, chart_top, height, lane_height, lane_y, left, mark_width, width, x_of,
}
import ./twine { Lane }

// The red, green and blue of a cord's three strands, when it's new and when it's six years old.
const straws = [[240, 208, 131], [220, 178, 90], [197, 154, 72]]
const weathered = [[186, 192, 184], [160, 168, 158], [138, 148, 136]]

pub data Bench {
  gorge: Gorge,
  design: Design,
  wear: Wear,
  role: Role,
  cable: Cable,
  pulls: List<Force>,
  is_loaded: Bool = false,
  gaps: List<Spot>,
  // The cords that the forecast finds overloaded.
  marked: Set<Size> = Set(),
}

// A cable as the year finds it, with the worst pull that it will meet.
pub fn Bench.new(ahead: Forecast) -> Bench {
  Bench {
    gorge: ahead.gorge,
    design: ahead.design,
    wear: ahead.wear,
    role: ahead.role,
    cable: ahead.cable,
    pulls: ahead.pulls,
    gaps: ahead.wear.breaks_in(ahead.role).map(broken => broken.spot),
    marked: ahead.overloaded,
  }
}

// A cable as it is at this moment of a crossing.
pub fn Bench.loaded(crossing: Crossing, role: Role) -> Bench {
  events = crossing.wear.breaks + crossing.events
  Bench {
    gorge: crossing.gorge,
    design: crossing.design,
    wear: crossing.wear,
    role,
    cable: crossing.cable(role),
    pulls: crossing.pulls(role, crossing.steps),
    is_loaded: true,
    gaps: breaks_of(role, events).map(broken => broken.spot),
  }
}

pub fn Bench.draw(self, pen: Pen) {
  ink.box(pen, ink.panel, (0.0, 0.0), width, height)
  @draw_spray(pen)
  draw_ruler(pen, @gorge.span)
  for index in 0..@design.rope(@role).cords.size { @draw_cord(pen, index) }
  draw_chart(pen, @gorge.span, forecast.margins(@cable, @pulls))
}

fn Bench.draw_spray(self, pen: Pen) {
  marks = List.filled_by(@gorge.span, mark => mark)
  wet = marks.filter(mark => bridge.is_wet(@gorge, @design.sag, @role, mark))
  first = wet.first() else return
  wet_width = F64(wet.size) * mark_width(@gorge.span)
  ink.box(pen, "#28434b", (x_of(@gorge.span, first), 0.0), wet_width, chart_bottom)
}

fn draw_ruler(pen: Pen, span: Span) {
  for mark in 0..=span by 2 {
    x = x_of(span, mark)
    line(pen, "#ffffff10", 1.0, [(x, 0.0), (x, chart_bottom + 3.0)])
    if mark % 4 == 0 and mark < span { label(pen, faint, "{mark / 2} m", (x, 270.0), size: 12) }
  }
}

fn Bench.draw_cord(self, pen: Pen, index: Size) {
  rope = @design.rope(@role)
  y = lane_y(rope.cords.size, index)
  thickness = lane_height(rope.cords.size) * 0.28 + 3.0
  lane = Lane { left, mark: mark_width(@gorge.span), y, thickness }
  if @wear.year == 1 {
    label(pen, faint, "Cord {index + 1}", (left - 7.0, y), size: 12, align: :right)
  } else {
    @draw_age(pen, index, y)
  }

  twine.draw(pen, rope.cords[index], rope.twist, lane, 0, @gorge.span, (strand, mark) => {
    @color(Spot { mark, strand: index * strands_per_cord + strand })
  })

  for mark in 0..@gorge.span {
    if not @has_thin_spot(index, mark) { continue }
    ink.ring(pen, ink.white, 1.5, (left + (F64(mark) + 0.5) * lane.mark, y), thickness * 0.72)
  }
}

fn Bench.age(self, index: Size) -> Age { @wear.age(CordId { role: @role, index }) }

fn Bench.is_crowded(self) -> Bool { lane_height(@design.rope(@role).cords.size) <= 30.0 }

// A cord's name over its age. A crowded lane only has room for one line, so its number goes on a
// tag.
fn Bench.caption(self, index: Size) -> List<Text> {
  age = if @age(index) == 0 { "new" } else { "{@age(index)} yr" }
  if @is_crowded() { [age] } else { ["Cord {index + 1}", age] }
}

fn Bench.draw_age(self, pen: Pen, index: Size, y: F64) {
  is_marked = @marked.has(index)
  color = if is_marked { alarm } else { faint }
  lines = @caption(index)
  for row, text in lines {
    at = (left - 7.0, y + 6.5 * F64(2 * row + 1 - lines.size))
    label(pen, color, text, at, size: 11, align: :right)
  }

  if @is_crowded() {
    ink.disc(pen, color, (22.0, y), 8.0)
    label(pen, ink.panel, "{index + 1}", (22.0, y + 0.5), size: 11)
  }

  if not is_marked { return }
  ink.shape(pen, alarm, [(7.0, y - 7.0), (13.5, y + 5.0), (0.5, y + 5.0)])
  label(pen, ink.panel, "!", (7.0, y + 1.0), size: 9)
}

fn Bench.has_thin_spot(self, cord: Size, mark: Size) -> Bool {
  spots = List.filled_by(strands_per_cord, i => Spot { mark, strand: cord * strands_per_cord + i })
  spots.any(spot => bridge.is_thin(bridge.thickness(@gorge, @role, spot)))
}

fn Bench.color(self, spot: Spot) -> Text? {
  if @gaps.has(spot) { return none }
  is_slack = not @cable.sections[spot.mark].holds[spot.strand]
  if @is_loaded or is_slack { return twine.load_color(@cable, spot, @pulls) }
  straw(spot.strand % strands_per_cord, @age(cord_of(spot.strand)))
}

// Grass fades fastest in its first year.
fn straw(strand: Size, age: Age) -> Text {
  faded = [0, 35, 55, 70, 82, 92, 100][age]
  parts =
    [0, 1, 2].map(i => (straws[strand][i] * (100 - faded) + weathered[strand][i] * faded) / 100)
  "#{parts.map(part => part.hex(2)).join("")}"
}

fn draw_chart(pen: Pen, span: Span, margins: [Margin]) {
  highest = margins.map(margin => max(margin.bears, margin.pull)).max() else return
  top_kg = highest.ceil_div(100_000) * 100
  var pull_line = List<Point>()
  for margin in margins {
    x = x_of(span, margin.mark)
    bar = mark_width(span) - 2.0
    (bears_y, pull_y) = (chart_y(margin.bears, top_kg), chart_y(margin.pull, top_kg))
    ink.box(
      pen,
      if margin.is_short() { alarm } else { "#5c7f4a" },
      (x + 1.0, bears_y),
      bar,
      chart_bottom - bears_y,
    )
    pull_line.extend([(x, pull_y), (x + mark_width(span), pull_y)])
  }

  line(pen, cream, 2.0, pull_line)
  label(pen, faint, "{top_kg} kg", (left - 7.0, chart_top + 2.0), size: 12, align: :right)
  label(pen, faint, "0", (left - 7.0, chart_bottom - 3.0), size: 12, align: :right)
}

fn chart_y(grams: Int, top_kg: Int) -> F64 {
  ink.mix(chart_bottom, chart_top, F64(grams) / F64(top_kg * 1000))
}
