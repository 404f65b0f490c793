// What a pointer is pointing at on the bench.
import browser
import ../paint/ink { Point }
import ../paint/layout { lane_height, lane_y, left, mark_width, x_of }
import ../rules/cord { Join, Mark, Span }
import ../rules/design { Rope }
import ../workshop

// A join can be much smaller than a finger, so a tap this close to one picks it.
const near_pixels = 10.0

// Half a metre of one cord.
pub data Place { cord: Size, mark: Mark }

pub fn place_under(event: PointerEvent) -> Place? {
  place_at(workshop.gorge.span, workshop.rope.cords.size, point_under(event))
}

// How far across the bench the pointer is, in marks.
pub fn marks_across(event: PointerEvent) -> F64 {
  point_under(event).0 / mark_width(workshop.gorge.span)
}

// This goes by the middle of a touch, and not by the element that the browser gave it to.
pub fn is_on_join(event: PointerEvent) -> Bool {
  document.element_from_point(event.client_x, event.client_y)?.matches(".handle") else false
}

pub fn join_beside(tap: PointerEvent) -> (Size, Join)? {
  join_near(workshop.rope, point_under(tap), near_pixels * layout.width / tap.width)
}

fn point_under(event: PointerEvent) -> Point {
  (event.x * layout.width / event.width, event.y * layout.height / event.height)
}

// The place that's drawn at a point. There's none on the chart, the labels or the margins.
fn place_at(span: Span, cords: Int, point: Point) -> Place? {
  top = lane_y(cords, 0) - lane_height(cords) / 2.0
  cord = try ((point.1 - top) / lane_height(cords)).floor().to_int()
  mark = try ((point.0 - left) / mark_width(span)).floor().to_int()
  if 0 <= cord < cords and 0 <= mark < span { Place { cord, mark } } else { none }
}

// The join that's drawn nearest to a point, and its cord, if that's within reach.
fn join_near(rope: Rope, point: Point, reach: F64) -> (Size, Join)? {
  count = rope.cords.size
  var nearest: (Size, Join)? = none, least = reach
  for index, cord in rope.cords {
    down = max((point.1 - lane_y(count, index)).abs() - lane_height(count) / 2.0, 0.0)
    for join in cord.joins {
      across = point.0 - point.0.clamp(x_of(cord.span, join.from), x_of(cord.span, join.to()))
      if across.hypot(down) < least {
        least = across.hypot(down)
        nearest = (index, join)
      }
    }
  }

  nearest
}
