// Turns a design into cables, strand by strand, from the grass of one gorge.
import random
import ./cable { Break, Cable, Spot, after_breaks }
import ./design { CordId, Design, Role, Sag, mark_cm }
import ./gorges { Gorge, Traveler }
import ./grass { Age, Force, Thickness }
import ./hanging { Hang, Weight }
import ./section { Section, Strand, cord_of, is_worn, strands_per_cord }
import ./wear { Wear }

// The handrail hangs this far above the floor.
pub const handrail_cm = 100

// The party moves half a mark at a step, and each traveler is three marks behind the last.
pub const steps_per_mark = 2
const marks_apart = 3

// The ends in a join taper, so however well it grips, it's weaker than unjoined cord. But there are
// two of them, so a thin spot in the grass there doesn't matter.
const joined_thickness: Thickness = 62

const cord_grams_per_mark = 60
const mat_grams_per_mark = 900

// The grass is the same at every try, so a player can learn where it's thin and build round that.
pub fn thickness(gorge: Gorge, role: Role, spot: Spot) -> Thickness {
  var rng = random.new(((gorge.seed * 2 + Int(role)) * 100 + spot.mark) * 100 + spot.strand)
  if rng.below(1000) < gorge.thin_in_1000 { 66 + rng.below(12) } else { 95 + rng.below(11) }
}

pub fn is_thin(thickness: Thickness) -> Bool { thickness < 90 }

// Whether the middle of a mark hangs in the spray, while the bridge is empty.
pub fn is_wet(gorge: Gorge, sag: Sag, role: Role, mark: Int) -> Bool {
  half_marks = 2 * mark + 1
  depth_cm = sag * mark_cm * half_marks * (2 * gorge.span - half_marks) / (100 * gorge.span)
  depth_cm > gorge.spray_cm + (if role == :handrail { handrail_cm } else { 0 })
}

pub fn make_cable(gorge: Gorge, design: Design, role: Role) -> Cable {
  claim result.sections.size == gorge.span
  claim every mark, section in result.sections {
    section.strands.size == 3 * design.rope(role).cords.size
      and not section.holds.has(false)
      and (every strand, made in section.strands {
        is_as_designed(made, gorge, design, role, Spot { mark, strand })
      })
  }

  count = design.rope(role).cords.size * strands_per_cord
  sections = List.filled_by(gorge.span, mark => {
    Section(List.filled_by(count, strand => make_strand(gorge, design, role, Spot {
      mark,
      strand,
    })))
  })

  Cable { sections }
}

// A strand's figures come from its own cable's twist, its own cord's join, and the grass and the
// spray at its own mark.
spec fn is_as_designed(made: Strand, gorge: Gorge, design: Design, role: Role, spot: Spot) -> Bool {
  rope = if role == :floor { design.floor } else { design.handrail }
  cord = rope.cords.get(spot.strand / 3) else return false
  wet = is_wet(gorge, design.sag, role, spot.mark)
  match cord.joins.first_where(it => it.from <= spot.mark < it.from + it.overlap) {
    some(join) => made.grip == grass.grip(join.overlap, rope.twist, wet)
      and made.strength == grass.strength(rope.twist, joined_thickness, wet)
    none => made.grip is none
      and made.strength == grass.strength(rope.twist, thickness(gorge, role, spot), wet)
  }
}

fn make_strand(gorge: Gorge, design: Design, role: Role, spot: Spot) -> Strand {
  claim is_as_designed(result, gorge, design, role, spot)

  rope = design.rope(role)
  is_in_spray = is_wet(gorge, design.sag, role, spot.mark)
  join = rope.cords[cord_of(spot.strand)].join_at(spot.mark)
  bearing = if join is none { thickness(gorge, role, spot) } else { joined_thickness }
  Strand {
    strength: grass.strength(rope.twist, bearing, is_in_spray),
    grip: join.map(it => grass.grip(it.overlap, rope.twist, is_in_spray)),
  }
}

// A cable as a year finds it: as it's now laid, worn, and with its old breaks made again.
pub fn standing_cable(gorge: Gorge, design: Design, wear: Wear, role: Role) -> Cable {
  claim after_breaks(worn_cable(gorge, design, wear, role), wear.breaks_in(role)) == result

  // A strand is slack within two metres of its own old breaks, and nowhere else.
  claim is_slack_just_at(result, wear.breaks_in(role))

  var cable = worn_cable(gorge, design, wear, role)
  spec unbroken = cable
  breaks = wear.breaks_in(role)
  for at, broken in breaks {
    invariant after_breaks(unbroken, breaks[..at]) == cable
    invariant is_slack_just_at(cable, breaks[..at])

    cable.release(broken.spot)
  }

  cable
}

spec fn is_slack_just_at(cable: Cable, breaks: [Break]) -> Bool {
  every mark, section in cable.sections {
    every strand, holds in section.holds {
      holds != (any it in breaks { it.spot.strand == strand and -4 <= mark - it.spot.mark <= 4 })
    }
  }
}

fn worn_cable(gorge: Gorge, design: Design, wear: Wear, role: Role) -> Cable {
  // Each strand is worn by its own cord's age, and takes the share that it would if it were new.
  spec made = make_cable(gorge, design, role)
  claim result.sections.size == gorge.span
  claim every mark, section in result.sections {
    section.shares == made.sections[mark].shares
      and not section.holds.has(false)
      and (every strand, now in section.strands {
        age = wear.age(CordId { role, index: strand / 3 })
        is_worn(now, made.sections[mark].strands[strand], age)
      })
  }

  count = design.rope(role).cords.size
  ages: List<Age> = List.filled_by(count, index => wear.age(CordId { role, index }))
  Cable { sections: make_cable(gorge, design, role).sections.map(section => section.worn(ages)) }
}

// Where a member of the party is after some steps, in marks from the first bank.
pub fn position(place_in_line: Int, steps: F64) -> F64 {
  steps / F64(steps_per_mark) - F64((place_in_line + 1) * marks_apart)
}

// After this many steps, the last of the party is on the far bank.
pub fn steps_to_cross(gorge: Gorge) -> Int {
  (gorge.span + gorge.party.size * marks_apart) * steps_per_mark
}

fn grams_on(role: Role, traveler: Traveler) -> Int {
  1000 * (if role == :floor { traveler.floor_kg } else { traveler.handrail_kg })
}

// How one cable hangs after some steps.
pub fn hang(gorge: Gorge, design: Design, role: Role, steps: F64) -> Hang {
  weights = List.filled_by(gorge.party.size, place => {
    Weight { at: position(place, steps), grams: grams_on(role, gorge.party[place]) }
  })

  mats = if role == :floor { mat_grams_per_mark } else { 0 }
  own_grams = mats + design.rope(role).cords.size * cord_grams_per_mark
  hanging.hang(gorge.span, design.sag, own_grams, weights)
}

// The hardest that each mark will be pulled while the party crosses.
pub fn peak_pulls(gorge: Gorge, design: Design, role: Role) -> List<Force> {
  var peaks: List<Force> = List.filled(gorge.span, 0)
  for steps in 0..=steps_to_cross(gorge) {
    for mark, pull in hang(gorge, design, role, F64(steps)).pulls {
      peaks[mark] = max(peaks[mark], pull)
    }
  }

  peaks
}
