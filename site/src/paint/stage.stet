// Where things are in the picture of the gorge.
import ../rules/cord { Span }
import ./ink { Point }

pub const width = 1000.0
pub const height = 400.0
pub const bank_y = 196.0
pub const river_y = 358.0

// A wider gorge is seen from further off.
pub data Stage { span: Span, left: F64, right: F64, mark: F64 }

pub fn Stage.new(span: Span) -> Stage {
  gap = 440.0 + 4.0 * F64(span)
  Stage { span, left: (width - gap) / 2.0, right: (width + gap) / 2.0, mark: gap / F64(span) }
}

pub fn Stage.metre(self) -> F64 { 2.0 * @mark }

// Both are in marks, from the edge of the first bank.
pub fn Stage.point(self, along: F64, depth: F64) -> Point {
  (@left + along * @mark, bank_y + depth * @mark)
}
