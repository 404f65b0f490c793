// Where things are in the picture of the bench.
import ../rules/cord { Span }

pub const width = 1000.0
pub const height = 280.0

pub const left = 62.0
const right = 984.0
const cords_top = 4.0
const cords_height = 180.0
pub const chart_top = 194.0
pub const chart_bottom = 258.0

pub fn mark_width(span: Span) -> F64 { (right - left) / F64(span) }

pub fn x_of(span: Span, mark: Int) -> F64 { left + F64(mark) * mark_width(span) }

pub fn lane_height(cords: Int) -> F64 { min(cords_height / F64(cords), 56.0) }

pub fn lane_y(cords: Int, cord: Int) -> F64 {
  cords_top + cords_height / 2.0 + (F64(cord) - F64(cords - 1) / 2.0) * lane_height(cords)
}
