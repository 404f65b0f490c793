import ./cord { Cord, Join }
import ./design { Pattern, Rope }
import ./gorges

test "only the low middle of the floor hangs in the spray" {
  // The Falls are 16 m across, and the spray is 165 cm down. At a sag of 11 the middle is 176 cm
  // down, and the parabola is below 165 cm for a quarter of its width.
  falls = gorges.all[2]
  wet_marks = List.filled_by(32, mark => mark).filter(mark => is_wet(falls, 11, :floor, mark))
  expect wet_marks == [12, 13, 14, 15, 16, 17, 18, 19]
  expect not is_wet(falls, 10, :floor, 16)
  flood = Gorge { ..falls, spray_cm: 135 }
  expect not is_wet(flood, 14, :handrail, 16) and is_wet(flood, 15, :handrail, 16)
}

test "a strand has a grip just where its cord is joined" {
  brook = gorges.all[0]
  handrail = make_cable(brook, brook.first_design(), :handrail)

  // The second cord's join covers marks 9 to 11, at a twist of 26.
  grips = handrail.sections[9].strands.map(strand => strand.grip else 0)
  expect grips == [0, 0, 0, 26_520, 26_520, 26_520, 0, 0, 0]
  expect handrail.sections[12].strands.all(strand => strand.grip is none)
}

// At a sag of 15, the floor is wet from mark 5 to 26, and the handrail from 11 to 20.
const flooded = Gorge { ..gorges.all[2], spray_cm: 120, thin_in_1000: 0 }

// Each cord has a join on marks 2 and 3, another on 13 to 16, and a third on 25 to 27.
fn thrice_joined(twist: Int) -> Rope {
  joins = [(2, 2), (13, 4), (25, 3)].map(((from, overlap)) => Join { from, overlap })
  cords = List.filled(2, Cord { span: 32, joins })
  Rope { twist, pattern: Pattern { overlap: 1, stagger: 0 }, cords }
}

test "a strand's figures follow the spray and its own join and twist, on either cable" {
  role = each(Role.floor, Role.handrail)
  other = thrice_joined(each(10, 40))
  var built = Design { floor: other, handrail: other, sag: 15 }
  edit rope = built.rope(role)
  rope = thrice_joined(20)
  along = make_cable(flooded, built, role).sections.map(section => section.strands[4])

  // At a twist of 20, each percent of thickness bears 528 g, or four fifths of that when it's wet.
  // Each mark of overlap grips 6.8 kg, or 4.4 kg.
  expect along[3] == Strand { strength: 32_736, grip: 13_600 }
  expect along[15] == Strand { strength: 26_188, grip: 17_600 }
  percents = [1, 18].map(mark => thickness(flooded, role, Spot { mark, strand: 4 }))
  expect along[1] == Strand { strength: 528 * percents[0] }
  expect along[18] == Strand { strength: 528 * percents[1] * 4 / 5 }
}

test "llamas put nothing on the handrail" {
  herd = Gorge { ..gorges.all[0], party: [:llama, :llama] }
  design = herd.first_design()
  expect peak_pulls(herd, design, :handrail) == hang(herd, design, :handrail, 0.0).pulls
  expect peak_pulls(herd, design, :floor)[10] > 300_000
}

test "the party starts on one bank and ends on the other" {
  gorge = gorges.all[each(0..6)]
  expect position(0, 0.0) < 0.0
  expect position(gorge.party.size - 1, F64(steps_to_cross(gorge))) == F64(gorge.span)
}
