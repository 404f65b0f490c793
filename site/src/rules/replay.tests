import ./design { Design, Pattern }
import ./gorges { Gorge }
import ./grass { Twist }

test "a replay shows the very breaks that happened" (twist: Twist, pattern: Pattern) {
  set_time_limit(120s)
  gorge = Gorge { ..gorges.all[0], bundles: 999, thin_in_1000: 60 }
  rope = Rope(20, 3, twist, pattern)
  var crossing = Crossing(gorge, Design { floor: rope, handrail: rope.with_count(2), sag: 10 })
  crossing.finish()
  for index, event in crossing.events {
    shown = frame(crossing, index)
    spot = event.broken.spot
    expect shown.before.most_strained(shown.pulls) == spot
    expect shown.before.sections[spot.mark].load(spot.strand, shown.pulls[spot.mark])
      == event.broken.load
    if index == crossing.events.size - 1 { expect shown.after == crossing.cable(event.role) }
  }
}
