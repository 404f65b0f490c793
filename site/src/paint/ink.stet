// The few kinds of mark from which every picture is made.
import browser
import math { tau }

pub type Pen = CanvasRenderingContext2D

// An x and a y, with y pointing down.
pub type Point = (F64, F64)

pub const straw = "#e6c069"
pub const dark_straw = "#8a6428"
pub const cream = "#f6ead2"
pub const faint = "#b9a58a"
pub const alarm = "#ff5a47"
pub const white = "#ffffff"

// What the bench is painted on, and the replay.
pub const panel = "#2a201a"
pub const darkness = "#17110e"

fn trace_path(pen: Pen, points: [Point]) {
  pen.begin_path()
  for (x, y) in points { pen.line_to(x, y) }
}

pub fn shape(pen: Pen, color: Str, points: [Point]) {
  trace_path(pen, points)
  pen.fill_style = color
  pen.fill()
}

pub fn line(pen: Pen, color: Str, width: F64, points: [Point]) {
  trace_path(pen, points)
  pen.stroke_style = color
  pen.line_width = width
  pen.stroke()
}

pub fn box(pen: Pen, color: Str, corner: Point, width: F64, height: F64) {
  pen.fill_style = color
  pen.fill_rect(corner.0, corner.1, width, height)
}

// A box whose color changes from its top to its bottom.
pub fn wash(pen: Pen, top: Str, bottom: Str, corner: Point, width: F64, height: F64) {
  gradient = pen.create_linear_gradient(0, corner.1, 0, corner.1 + height)
  gradient.add_color_stop(0, top)
  gradient.add_color_stop(1, bottom)
  pen.fill_style = gradient
  pen.fill_rect(corner.0, corner.1, width, height)
}

pub fn oval(pen: Pen, color: Str, center: Point, across: F64, down: F64) {
  pen.begin_path()
  pen.ellipse(center.0, center.1, across, down, 0, 0, tau)
  pen.fill_style = color
  pen.fill()
}

pub fn disc(pen: Pen, color: Str, center: Point, radius: F64) {
  oval(pen, color, center, radius, radius)
}

pub fn ring(pen: Pen, color: Str, width: F64, center: Point, radius: F64) {
  pen.begin_path()
  pen.arc(center.0, center.1, radius, 0, tau)
  pen.stroke_style = color
  pen.line_width = width
  pen.stroke()
}

pub fn label(
  pen: Pen,
  color: Str,
  text: Str,
  at: Point,
  size: Int = 13,
  align: CanvasTextAlign = :center,
) {
  pen.font = "500 {size}px system-ui, sans-serif"
  pen.text_align = align
  pen.text_baseline = :middle
  pen.fill_style = color
  pen.fill_text(text, at.0, at.1)
}

// Draws in other units, about another origin.
pub fn placed(pen: Pen, origin: Point, scale: F64, turn: F64, draw: fn()) {
  pen.save()
  pen.translate(origin.0, origin.1)
  pen.rotate(turn)
  pen.scale(scale, scale)
  draw()
  pen.restore()
}

// Paints a picture of this size, in just as many pixels as the screen gives the canvas.
pub fn paint(canvas: HTMLCanvasElement, size: Point, draw: fn(Pen)) {
  across = (F64(canvas.client_width) * window.device_pixel_ratio).to_int_clamped(1, 2400)
  sharpness = F64(across) / size.0
  if canvas.width != across {
    canvas.width = across
    canvas.height = (size.1 * sharpness).round().to_int_clamped(1, 2400)
  }

  pen = canvas.get_context("2d") else return
  pen.line_cap = :round
  pen.line_join = :round
  placed(pen, (0.0, 0.0), sharpness, 0.0, () => draw(pen))
}

// Paints a canvas at every frame. `draw` is given the time in seconds, for drifting clouds and the
// like, and that stands still for someone who has asked for less motion.
pub fn animate(canvas: HTMLCanvasElement, size: Point, draw: fn(Pen, F64)) {
  loop {
    now = await Window.next_frame()
    seconds = if wants_less_motion() { 0.0 } else { now / 1000.0 }
    paint(canvas, size, pen => draw(pen, seconds))
  }
}

// Calls `advance` at every frame, with the seconds since the last.
pub fn each_frame(advance: fn(F64)) {
  var last_frame = await Window.next_frame()
  loop {
    now = await Window.next_frame()

    // A hidden tab gets no frames, so a long gap counts as a short one.
    advance(min(now - last_frame, 250.0) / 1000.0)
    last_frame = now
  }
}

pub fn wants_less_motion() -> Bool { Window.matches_media("(prefers-reduced-motion: reduce)") }

// A number from 0 to 1 that looks random, and is the same at every frame.
pub fn scatter(index: Int, salt: Int) -> F64 {
  wild = (F64(index) * 12.9898 + F64(salt) * 78.233).sin() * 43758.5453
  wild - wild.floor()
}

pub fn mix(from: F64, to: F64, part: F64) -> F64 { from + (to - from) * part }

pub fn between(from: Point, to: Point, part: F64) -> Point {
  (mix(from.0, to.0, part), mix(from.1, to.1, part))
}

// Goes from 0 to 1 with a gentle start and end, and stays there.
pub fn ease(amount: F64) -> F64 {
  part = amount.clamp(0.0, 1.0)
  part * part * (3.0 - 2.0 * part)
}

// Counts up from 0 to 1, over and over.
pub fn cycle(amount: F64) -> F64 { amount - amount.floor() }

// Specks that fly out from a point, fall and fade, as `age` goes from 0 to 1.
pub fn burst(pen: Pen, color: Str, center: Point, reach: F64, age: F64) {
  if not (0.0 <= age < 1.0) { return }
  pen.global_alpha = 1.0 - age
  for speck in 0..18 {
    angle = tau * scatter(speck, 1)
    distance = reach * age.sqrt() * (0.3 + 0.7 * scatter(speck, 2))
    tip = (
      center.0 + distance * angle.cos(),
      center.1 + distance * angle.sin() + reach * age * age / 3.0,
    )
    line(pen, color, 1.8, [between(center, tip, 0.82), tip])
  }

  pen.global_alpha = 1
}
