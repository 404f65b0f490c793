import ./crossing { Crossing }
import ./design { Pattern, Rope }
import ./grass { Twist }
import ./helpers { drawn_design }

test "a strand gives way just when the forecast says that one will" (
  twist: Twist,
  pattern: Pattern,
) {
  set_time_limit(120s)
  gorge = Gorge { ..gorges.all[0], bundles: 999, thin_in_1000: 20 }
  design = Design { ..gorge.first_design(), floor: Rope(20, 4, twist, pattern) }
  var crossing = Crossing(gorge, design)
  crossing.finish()
  expect tightest(gorge, design, :floor).is_short() == not crossing.events.is_empty()
}

// Walks the party over one cable alone, since a crossing stops short if the other one parts.
fn loses_a_strand(gorge: Gorge, design: Design, role: Role) -> Bool {
  var cable = bridge.make_cable(gorge, design, role)
  for steps in 1..=bridge.steps_to_cross(gorge) {
    pulls = bridge.hang(gorge, design, role, F64(steps)).pulls
    if not cable.settle(pulls).is_empty() { return true }
  }

  false
}

test "at any gorge, the forecast is right about both cables" (seed: u32) {
  set_time_limit(120s)
  for gorge in gorges.all {
    design = drawn_design(gorge, seed)
    for role in Role.all {
      margin = tightest(gorge, design, role)
      expect margin.is_short() == loses_a_strand(gorge, design, role)

      sections = bridge.make_cable(gorge, design, role).sections
      bears = sections.map(section => section.safe_pull())
      var hardest = 0
      for steps in 1..=bridge.steps_to_cross(gorge) {
        pulls = bridge.hang(gorge, design, role, F64(steps)).pulls
        hardest = max(hardest, pulls[margin.mark])
        for mark, pull in pulls { expect bears[mark] - pull >= margin.bears - margin.pull }
      }

      expect margin.bears == bears[margin.mark] and margin.pull == hardest
    }
  }
}
