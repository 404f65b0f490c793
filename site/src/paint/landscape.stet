// The sky, the mountains, the cliffs and the river.
import browser
import ../rules/gorges { Gorge }
import ./ink { Pen, Point, cycle, disc, line, oval, scatter, shape, wash }
import ./stage { Stage, bank_y, height, river_y, width }

const haze = "#cfe6ff"
const depths = "#1c4460"
const vapor = "#d8f4ff"
const cloud_white = "#ffffff38"

// The six gorges run from dawn to dusk.
table Light | zenith: Str | horizon: Str | far: Str  | near: Str | sun_y: F64 {
  dawn      | "#6fa8d6"   | "#ffe2b8"    | "#8e93b8" | "#6f8f68" | 78.0
  morning   | "#4f9bd9"   | "#dff0f2"    | "#7f9bbd" | "#648f5f" | 50.0
  mist      | "#6f97ad"   | "#dbe8e4"    | "#7c98a6" | "#4b7d62" | 36.0
  drought   | "#58a0d0"   | "#fbe9c0"    | "#a79ba5" | "#ad955c" | 34.0
  afternoon | "#5a86c0"   | "#ffd9a0"    | "#9487ab" | "#878a56" | 56.0
  dusk      | "#4a4a8c"   | "#ffb07a"    | "#7d6496" | "#55684f" | 84.0
}

pub fn backdrop(pen: Pen, gorge: Gorge, time: F64) {
  light = Light.all[(gorge.seed - 1) % Light.all.size]
  wash(pen, light.zenith, light.horizon, (0.0, 0.0), width, 190.0)
  sun = (F64(gorge.seed) * 135.0 + 30.0, light.sun_y)
  for radius in [70.0, 48.0, 32.0] { disc(pen, "#fff6d81c", sun, radius) }
  disc(pen, "#fff8e0", sun, 19.0)
  mountains(pen, light, gorge.seed)
  clouds(pen, time)
  condor(pen, time)
  wash(pen, "{haze}00", haze, (0.0, 110.0), width, 290.0)
  hillside(pen, light.near, width, 430.0, 128.0)
  wash(pen, "{light.horizon}00", "{light.horizon}90", (0.0, 100.0), width, 300.0)
  hillside(pen, light.near, 0.0, 560.0, 120.0)
  wash(pen, "{depths}00", "{depths}e0", (0.0, 140.0), width, 260.0)
}

fn mountains(pen: Pen, light: Light, seed: Int) {
  ink.box(pen, light.far, (0.0, 180.0), width, height)
  for peak in [0, 2, 4, 6, 1, 5, 3] {
    x = F64(peak) * 160.0 + 70.0 * scatter(peak, seed)
    y = 42.0 + 66.0 * scatter(peak, seed + 9)
    ink.placed(pen, (x, y), 1.5 - y / 160.0, 0.0, () => mountain(pen, light))
  }
}

fn mountain(pen: Pen, light: Light) {
  summit: List<Point> = [(-52.0, 44.0), (-22.0, 14.0), (0.0, 0.0), (26.0, 26.0), (50.0, 40.0)]
  shape(pen, light.far, summit + [(110.0, 100.0), (260.0, 220.0), (-270.0, 220.0), (-96.0, 70.0)])
  shape(
    pen,
    "#fdf7f0",
    summit + [(30.0, 38.0), (20.0, 54.0), (2.0, 36.0), (-16.0, 52.0), (-26.0, 34.0)],
  )
  shape(
    pen,
    "#2a2f6626",
    summit[2..]
      + [(110.0, 100.0), (260.0, 220.0), (50.0, 220.0), (6.0, 90.0), (16.0, 60.0), (-4.0, 28.0)],
  )
}

// A terraced slope, from one edge of the picture down to the river.
fn hillside(pen: Pen, color: Str, edge: F64, foot: F64, top: F64) {
  outline = List.filled_by(25, i => {
    part = F64(i) / 24.0
    (ink.mix(edge, foot, part.pow(0.62)) + 9.0 * scatter(i, 3) * part, ink.mix(top, river_y, part))
  })

  shape(pen, color, outline + [(foot, height), (edge, height)])
  for (x, y) in outline[1..16] {
    line(pen, "#f4f0b024", 2.0, [(edge, y + 12.0), (ink.mix(edge, x, 0.7), y + 8.0), (x, y)])
  }
}

fn clouds(pen: Pen, time: F64) {
  for cloud in 0..5 {
    x = cycle(scatter(cloud, 1) + time / (260.0 + 50.0 * F64(cloud))) * 1300.0 - 150.0
    y = 28.0 + 24.0 * F64(cloud)
    oval(pen, cloud_white, (x, y), 84.0, 7.0)
    oval(pen, cloud_white, (x + 22.0, y - 6.0), 46.0, 8.0)
  }
}

fn condor(pen: Pen, time: F64) {
  at = (560.0 + 170.0 * (time / 9.0).sin(), 44.0 + 14.0 * (time / 9.0).cos())
  ink.placed(pen, at, 1.0, 0.2 * (time / 9.0).cos(), () => {
    shape(pen, "#2b2733", [
      (-19.0, -5.0), (-8.0, -4.0), (0.0, -1.0), (8.0, -4.0), (19.0, -5.0), (10.0, 0.0), (0.0, 4.0),
      (-10.0, 0.0),
    ])
    disc(pen, ink.white, (0.0, 0.0), 1.4)
  })
}

pub fn cliffs(pen: Pen, stage: Stage) {
  cliff(pen, stage.left, 1)
  pen.save()
  pen.translate(width, 0)
  pen.scale(-1, 1)
  cliff(pen, stage.left, 2)
  pen.restore()
}

fn cliff(pen: Pen, edge: F64, salt: Int) {
  face = List.filled_by(10, i => {
    jut = if i == 0 { 2.0 } else { F64(i * i) * 0.5 - 22.0 * scatter(i, salt) }
    (edge + jut, bank_y + 23.0 * F64(i))
  })

  shape(pen, "#8a5a3e", face + [(0.0, height), (0.0, bank_y)])
  for i in 1..face.size {
    (above, below) = (face[i - 1], face[i])
    shade = "rgb(40 20 24 / {0.05 * F64(i) + 0.14 * scatter(i, salt + 4)})"
    shape(pen, shade, [above, below, (0.0, below.1 + 14.0), (0.0, above.1 + 14.0)])
    shape(pen, "#ffd9a01c", [above, below, (below.0 - 20.0 - 50.0 * scatter(i, salt + 6), below.1)])
    if i < 5 {
      tuft(pen, "#7d8a4a", (below.0 * scatter(i, salt + 8), below.1 + 6.0), 8.0)
    }
  }

  line(pen, "#b09a4e", 6.0, [(0.0, bank_y + 3.0), (edge - 2.0, bank_y + 3.0)])
  for i in 0..14 {
    tuft(pen, "#d2b560", ((edge - 30.0) * scatter(i, salt), bank_y + 2.0), 10.0)
  }
}

fn tuft(pen: Pen, color: Str, root: Point, size: F64) {
  blades = [-0.7, -0.3, 0.1, 0.5].flat_map(lean => [
    root,
    (root.0 + lean * size, root.1 - size * lean.cos()),
  ])
  line(pen, color, 1.1, blades)
}

pub fn river(pen: Pen, time: F64) {
  wash(pen, "#4ba3ae", "#1d5566", (0.0, river_y), width, height - river_y)
  for ripple in 0..36 {
    x = cycle(scatter(ripple, 5) + time / (22.0 + F64(ripple))) * 1060.0 - 50.0
    y = river_y + 1.0 + 38.0 * scatter(ripple, 6)
    line(pen, "#ffffff50", 1.4, [(x, y), (x + 12.0 + 30.0 * scatter(ripple, 7), y)])
  }
}

pub fn spray(pen: Pen, stage: Stage, gorge: Gorge, time: F64) {
  top = bank_y + F64(gorge.spray_cm) / 100.0 * stage.metre()
  wash(pen, "{vapor}00", "{vapor}48", (0.0, top - 6.0), width, 6.0)
  wash(pen, "{vapor}48", "{vapor}20", (0.0, top), width, river_y - top)
  for drop in 0..70 {
    rise = cycle(scatter(drop, 2) + time / 5.0)
    x = ink.mix(stage.left, stage.right, scatter(drop, 3)) + 8.0 * (time + F64(drop)).sin()
    disc(pen, "#ffffff70", (x, ink.mix(river_y, top, rise)), 1.5 - rise)
  }
}
