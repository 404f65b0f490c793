// A cable seen end-on at a break, with the broken strand's load on its way to its neighbors.
import math { tau }
import ../rules/cable { Cable, Spot }
import ../rules/replay { Frame }
import ../rules/section { cord_of, strands_per_cord }
import ./ink { Pen, Point, between, disc, label }
import ./twine

pub const size = 400.0
const center = (200.0, 200.0)

const passed_load = "#8fe8dc"

// The cords lie round a circle, as large as they can be without touching.
data Ring { cords: Size, radius: F64, cord_radius: F64 }

fn Ring.new(cords: Size) -> Ring {
  half_gap = (tau / F64(2 * cords)).sin()
  radius = 192.0 / (1.0 + half_gap)
  Ring { cords, radius, cord_radius: radius * half_gap * 0.96 }
}

// A point that's some fraction of a turn clockwise from straight up.
fn toward(from: Point, turns: F64, distance: F64) -> Point {
  (from.0 + distance * (tau * turns).sin(), from.1 - distance * (tau * turns).cos())
}

fn Ring.turns(self, cord: Size) -> F64 { F64(cord) / F64(@cords) }

fn Ring.cord_center(self, cord: Size) -> Point { toward(center, @turns(cord), @radius) }

fn Ring.strand_radius(self) -> F64 { @cord_radius * 0.41 }

fn Ring.strand_center(self, strand: Size) -> Point {
  turns = @turns(cord_of(strand)) + F64(strand % strands_per_cord - 1) / F64(strands_per_cord)
  toward(@cord_center(cord_of(strand)), turns, @cord_radius * 0.53)
}

// `flow` is how far the load has got, from 0 to 1.
pub fn draw(pen: Pen, frame: Frame, cable: Cable, flow: F64) {
  ring = Ring(frame.rope.cords.size)
  ink.box(pen, ink.darkness, (0.0, 0.0), size, size)
  for cord in 0..ring.cords {
    disc(pen, "#33271f", ring.cord_center(cord), ring.cord_radius)
    inward = toward(center, ring.turns(cord), ring.radius - ring.cord_radius * 0.76)
    label(pen, ink.faint, "{cord + 1}", inward)
  }

  source = ring.strand_center(frame.event.broken.spot.strand)
  targets = frame.takers().map(strand => ring.strand_center(strand))
  for target in targets {
    ink.line(pen, "{passed_load}90", 1.5, [source, between(source, target, flow)])
  }

  for strand in 0..cable.strand_count() { draw_strand(pen, ring, frame, cable, strand) }
  ink.ring(pen, ink.white, 2.5, source, ring.strand_radius() + 1.5)
  for target in targets {
    if flow == 1.0 {
      ink.ring(pen, passed_load, 2.5, target, ring.strand_radius() + 1.5)
    } else if flow > 0.0 {
      disc(pen, passed_load, between(source, target, flow), 5.5)
    }
  }

  // The percentages go on last, so that nothing covers them.
  for strand in 0..cable.strand_count() { draw_percentage(pen, ring, frame, cable, strand) }
}

fn draw_strand(pen: Pen, ring: Ring, frame: Frame, cable: Cable, strand: Size) {
  spot = Spot { mark: frame.mark(), strand }
  at = ring.strand_center(strand)
  disc(pen, twine.load_color(cable, spot, frame.pulls), at, ring.strand_radius())
}

fn draw_percentage(pen: Pen, ring: Ring, frame: Frame, cable: Cable, strand: Size) {
  spot = Spot { mark: frame.mark(), strand }
  at = ring.strand_center(strand)
  percent = cable.strain(spot, frame.pulls).ceil_div(10)
  text = if cable.sections[spot.mark].holds[strand] { "{percent}%" } else { "×" }
  label(pen, "#1b1411", text, at, size: (ring.strand_radius() * 0.54).to_int_clamped(10, 18))
}
