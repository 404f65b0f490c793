import ./gorges

test "only the low middle of the floor hangs in the spray" {
  // The Falls are 16 m across, and the spray is 165 cm down. At a sag of 11 the middle is 176 cm
  // down, and the parabola is below 165 cm for a quarter of its width.
  falls = gorges.all[2]
  wet_marks = List.filled_by(32, mark => mark).filter(mark => is_wet(falls, 11, :floor, mark))
  expect wet_marks == [12, 13, 14, 15, 16, 17, 18, 19]
  expect not is_wet(falls, 10, :floor, 16)
  flood = Gorge { ..falls, spray_cm: 135 }
  expect not is_wet(flood, 14, :handrail, 16) and is_wet(flood, 15, :handrail, 16)
}

test "a strand has a grip just where its cord is joined" {
  brook = gorges.all[0]
  handrail = make_cable(brook, brook.first_design(), :handrail)

  // The second cord's join covers marks 9 to 11, at a twist of 26.
  grips = handrail.sections[9].strands.map(strand => strand.grip else 0)
  expect grips == [0, 0, 0, 26_520, 26_520, 26_520, 0, 0, 0]
  expect handrail.sections[12].strands.all(strand => strand.grip is none)
}

test "llamas put nothing on the handrail" {
  herd = Gorge { ..gorges.all[0], party: [:llama, :llama] }
  design = herd.first_design()
  expect peak_pulls(herd, design, :handrail) == hang(herd, design, :handrail, 0.0).pulls
  expect peak_pulls(herd, design, :floor)[10] > 300_000
}

test "the party starts on one bank and ends on the other" {
  gorge = gorges.all[each(0..6)]
  expect position(0, 0.0) < 0.0
  expect position(gorge.party.size - 1, F64(steps_to_cross(gorge))) == F64(gorge.span)
}
