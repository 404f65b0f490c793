import ./crossing { Crossing }
import ./design { Pattern, Rope }
import ./grass { Twist }

test "a strand gives way just when the forecast says that one will" (
  twist: Twist,
  pattern: Pattern,
) {
  set_time_limit(120s)
  gorge = Gorge { ..gorges.all[0], bundles: 999, thin_in_1000: 20 }
  design = Design { ..gorge.first_design(), floor: Rope(20, 4, twist, pattern) }
  var crossing = Crossing(gorge, design)
  crossing.finish()
  expect tightest(gorge, design, :floor).is_short() == not crossing.events.is_empty()
}
