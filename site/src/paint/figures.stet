// People and llamas. Each is drawn in metres, facing right, with its feet at the origin.
import ../rules/gorges { Traveler }
import ./ink { Pen, disc, line, oval, shape }

const dyes: List<Text> = ["#d23b30", "#1f9a96", "#c23f88", "#f2a229", "#4a63c8"]
const wools: List<Text> = ["#f7efe0", "#a9703f", "#efe0c4", "#5d4638"]
const skin = "#b5774c"
const hair = "#241a18"

// `place` is its place in the line, and picks its colors. `swing` is how far its legs are from
// upright, from -1 to 1.
pub data Pose { place: Size, swing: F64, has_arms_up: Bool = false }

pub fn draw(pen: Pen, traveler: Traveler, pose: Pose) {
  match traveler {
    :llama => llama(pen, pose)
    :walker => person(pen, pose, hair)
    :child => ink.placed(pen, (0.0, 0.0), 0.68, 0.0, () => person(pen, pose, hair))
    :elder => {
      line(pen, "#5a3a20", 0.05, [(0.36, -1.05), (0.44, 0.0)])
      ink.placed(pen, (0.0, 0.0), 0.94, 0.08, () => person(pen, pose, "#dcdcdc"))
    }
    :porter => {
      pack(pen, pose, (-0.3, -1.02), 0.33)
      ink.placed(pen, (0.0, 0.0), 1.0, 0.1, () => person(pen, pose, hair))
    }
  }
}

fn Pose.dye(self, shift: Int) -> Str { dyes[(@place + shift) % dyes.size] }

fn person(pen: Pen, pose: Pose, hair_color: Str) {
  for foot in [0.04 + 0.22 * pose.swing, -0.06 - 0.22 * pose.swing] {
    line(pen, "#2e2630", 0.11, [(0.0, -0.62), (foot, -0.05), (foot + 0.08, -0.05)])
  }

  hand = if pose.has_arms_up { (0.4, -1.5) } else { (0.36, -0.96) }
  line(pen, skin, 0.08, [(0.08, -1.06), hand])
  if pose.has_arms_up { line(pen, skin, 0.08, [(-0.08, -1.06), (-0.38, -1.5)]) }
  shape(pen, pose.dye(0), [(-0.13, -1.2), (0.13, -1.2), (0.3, -0.62), (0.0, -0.48), (-0.3, -0.62)])
  line(pen, ink.cream, 0.04, [(-0.25, -0.72), (0.0, -0.6), (0.25, -0.72)])
  line(pen, pose.dye(3), 0.06, [(-0.2, -0.85), (0.0, -0.74), (0.2, -0.85)])
  oval(pen, hair_color, (-0.04, -1.35), 0.12, 0.11)
  disc(pen, skin, (0.04, -1.31), 0.12)
  disc(pen, hair, (0.1, -1.33), 0.017)
  oval(pen, "#efe3c8", (0.0, -1.48), 0.13, 0.1)
  oval(pen, pose.dye(2), (0.0, -1.42), 0.26, 0.04)
}

fn llama(pen: Pen, pose: Pose) {
  wool = wools[pose.place % wools.size]
  for hip in [-0.3, 0.26] {
    for foot in [0.05 + 0.15 * pose.swing, -0.05 - 0.15 * pose.swing] {
      line(pen, wool, 0.09, [(hip, -0.65), (hip + foot, -0.06)])
      disc(pen, hair, (hip + foot, -0.04), 0.045)
    }
  }

  oval(pen, wool, (-0.02, -0.76), 0.47, 0.24)
  line(pen, wool, 0.12, [(-0.42, -0.88), (-0.55, -0.92), (-0.57, -0.8)])
  line(pen, wool, 0.2, [(0.32, -0.8), (0.41, -1.44)])
  line(pen, wool, 0.13, [(0.42, -1.47), (0.6, -1.42)])
  for ear in [0.33, 0.44] {
    line(pen, wool, 0.05, [(0.39, -1.5), (ear, -1.7)])
    disc(pen, "#ff4f9a", (ear, -1.72), 0.04)
  }

  disc(pen, hair, (0.48, -1.48), 0.02)
  line(pen, pose.dye(0), 0.05, [(0.28, -1.14), (0.46, -1.1)])
  pack(pen, pose, (-0.06, -0.86), 0.22)
}

fn pack(pen: Pen, pose: Pose, center: ink.Point, radius: F64) {
  ink.placed(pen, center, radius, 0.0, () => {
    oval(pen, pose.dye(1), (0.0, 0.0), 1.1, 1.0)
    line(pen, ink.cream, 0.14, [(-0.95, -0.3), (0.95, -0.3)])
    line(pen, pose.dye(4), 0.26, [(-0.92, 0.2), (0.92, 0.2)])
  })
}
