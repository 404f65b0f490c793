// What a strand of twisted grass can bear. Every force in the rules is in grams.

// The angle at which strands wind round their cord, in degrees.
pub type Twist = Int where min_twist <= it <= max_twist
pub const min_twist = 10
pub const max_twist = 40

// How far one length of cord runs alongside the next, in marks.
pub type Overlap = Int where min_overlap <= it <= max_overlap
pub const min_overlap = 1
pub const max_overlap = 5

// A strand's thickness, as a percentage of the usual.
pub type Thickness = Int where 50 <= it <= 110

// How many years ago a cord was made.
pub type Age = Int where 0 <= it <= 6

pub type Force = Int where 0 <= it <= 1_000_000_000

// The most that a strand bears without snapping. Twist turns its fibers away from the pull.
pub fn strength(twist: Twist, thickness: Thickness, is_wet: Bool) -> Force {
  claim result > 0

  dry = (600 - 18 * twist * twist / 100) * thickness
  if is_wet { dry * 4 / 5 } else { dry }
}

// The most that a strand in a join bears without slipping. Twist squeezes the two ends together.
pub fn grip(overlap: Overlap, twist: Twist, is_wet: Bool) -> Force {
  claim result > 0

  overlap * twist * (if is_wet { 220 } else { 340 })
}

// What's left of a strength or a grip. Each year takes a tenth of the original.
pub fn worn(original: Force, age: Age) -> Force { original * (10 - age) / 10 }

pub proof fn age_never_helps(original: Force, younger: Age, older: Age) {
  claim worn(original, 0) == original
  claim if younger < older { worn(original, older) <= worn(original, younger) }
}

pub proof fn more_twist_is_weaker(loose: Twist, tight: Twist, thickness: Thickness, is_wet: Bool) {
  claim if loose < tight {
    strength(loose, thickness, is_wet) > strength(tight, thickness, is_wet)
  }
}

// No grip is 0, so more overlap or more twist always grips better.
pub proof fn grip_is_in_proportion(overlap: Overlap, twist: Twist, is_wet: Bool) {
  claim grip(overlap, twist, is_wet) * 10 == grip(1, 10, is_wet) * overlap * twist
}

pub proof fn spray_never_helps(overlap: Overlap, twist: Twist, thickness: Thickness) {
  claim grip(overlap, twist, true) < grip(overlap, twist, false)
  claim strength(twist, thickness, true) < strength(twist, thickness, false)
}
