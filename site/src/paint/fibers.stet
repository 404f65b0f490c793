// A few marks of a cable from very close, with its strands teased apart.
import browser
import math { tau }
import ../rules/cable { Break, Cable, Spot }
import ../rules/cord { Cord }
import ../rules/grass { Force }
import ../rules/replay { Frame }
import ../rules/section { cord_of, strands_per_cord }
import ../words
import ./ink { Pen, ease, mix }
import ./twine

pub const width = 600.0
pub const height = 400.0

const mark_width = 80.0
const label_reach = 19.5
const fibers_per_strand = 4

// An unbroken part of one strand, in marks. `length` is which of its cord's lengths it's in.
data Piece { length: Size, from: F64, to: F64 }

// `middle` is the place along the cable that's in the middle of the picture, and `opening` is how
// far this frame's break has opened, from 0 to 1.
pub data Closeup { middle: F64, opening: F64 }

pub fn Closeup.draw(self, pen: Pen, frame: Frame, cable: Cable) {
  ink.box(pen, ink.darkness, (0.0, 0.0), width, height)
  for mark in 0..=cable.sections.size {
    x = @x_of(F64(mark))
    ink.line(pen, "#ffffff12", 1.0, [(x, 0.0), (x, height - 22.0)])

    // A label that's sliding off either side is left out, so that none is cut.
    if label_reach <= x <= width - label_reach {
      ink.label(pen, ink.faint, words.metres(mark), (x, height - 11.0), size: 11)
    }
  }

  for strand in 0..cable.strand_count() {
    pen.stroke_style = @shading(pen, cable, frame.pulls, strand)
    for piece in pieces(frame, strand, @opening) { @draw_piece(pen, frame, strand, piece) }
  }

  broken = frame.event.broken.spot
  gap = (@x_of(F64(broken.mark) + 0.5), row_y(frame, broken.strand))
  if @opening > 0.0 { ink.burst(pen, ink.cream, gap, 60.0, @opening) }
  ink.box(pen, ink.darkness, (0.0, 0.0), 34.0, height - 22.0)
  for strand in 0..cable.strand_count() {
    color = if strand == broken.strand { ink.white } else { ink.faint }
    ink.label(pen, color, words.strand(strand), (17.0, row_y(frame, strand)), size: 11)
  }
}

fn Closeup.x_of(self, along: F64) -> F64 { width / 2.0 + (along - @middle) * mark_width }

// There's half a row's space between one cord and the next.
fn row_height(frame: Frame) -> F64 { (height - 30.0) / (F64(frame.rope.cords.size) * 3.5) }

fn row_y(frame: Frame, strand: Size) -> F64 {
  4.0 + row_height(frame) * (F64(strand) + 0.5 * F64(cord_of(strand)) + 0.75)
}

fn Closeup.shading(self, pen: Pen, cable: Cable, pulls: [Force], strand: Size) -> CanvasGradient {
  span = F64(pulls.size)
  gradient = pen.create_linear_gradient(@x_of(0.0), 0, @x_of(span), 0)
  for mark in 0..pulls.size {
    gradient.add_color_stop(
      (F64(mark) + 0.5) / span,
      twine.load_color(cable, Spot { mark, strand }, pulls),
    )
  }

  gradient
}

fn pieces(frame: Frame, strand: Size, opening: F64) -> List<Piece> {
  cord = frame.rope.cords[cord_of(strand)]
  var parts = List<Piece>()
  for length, marks in cord.lengths() {
    from = F64(cord.start_of(length))
    parts.push(Piece { length, from, to: from + F64(marks) })
  }

  for broken in frame.earlier + [frame.event.broken] {
    opened = if broken == frame.event.broken { opening } else { 1.0 }
    if broken.spot.strand != strand or opened == 0.0 { continue }
    parts = parts.flat_map(piece => piece.after(broken, cord, opened))
  }

  parts
}

// A slip draws the two ends of a join past each other, and a snap cuts a gap.
fn Piece.after(self, broken: Break, cord: Cord, opening: F64) -> List<Piece> {
  at = F64(broken.spot.mark) + 0.5
  if not (@from < at < @to) { return [self] }
  recoil = 0.3 + 0.4 * ink.scatter(broken.spot.strand, 1)
  if broken.failure == :slipped and cord.join_at(broken.spot.mark) is some(join) {
    middle = F64(join.from + join.to()) / 2.0
    if cord.start_of(@length) == join.from {
      return [Piece { ..self, from: mix(@from, middle + recoil, opening) }]
    }

    return [Piece { ..self, to: mix(@to, middle - recoil, opening) }]
  }

  [Piece { ..self, to: at - recoil * opening }, Piece { ..self, from: at + recoil * opening }]
}

fn Closeup.draw_piece(self, pen: Pen, frame: Frame, strand: Size, piece: Piece) {
  (from, to) = (max(piece.from, @middle - 3.8), min(piece.to, @middle + 3.8))
  if from >= to { return }
  cord = frame.rope.cords[cord_of(strand)]
  row = min(row_height(frame), 36.0)
  pen.line_width = row * 0.07 + 0.4
  for fiber in 0..fibers_per_strand {
    pen.begin_path()
    stray = ink.scatter(fiber, strand) - 0.5
    for sample in 0..=56 {
      along = mix(from, to, F64(sample) / 56.0)
      turns = along * F64(frame.rope.twist) / 34.0
        + F64(fiber) / F64(fibers_per_strand)
        + 0.3 * F64(strand)
      frayed = 1.0 - ease(min(along - piece.from, piece.to - along) * 2.0 + 0.3)
      across =
        0.15 * (tau * turns).sin() + stray * frayed + 0.21 * twine.swerve(cord, piece.length, along)
      (x, y) = (@x_of(along), row_y(frame, strand) + row * across)
      if sample == 0 { pen.move_to(x, y) } else { pen.line_to(x, y) }
    }

    pen.stroke()
  }
}
