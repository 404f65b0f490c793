import ./design { Design, Pattern, Role }
import ./gorges { Gorge }
import ./grass { Twist }
import ./helpers { drawn_crossing }

test "a replay shows the very breaks that happened" (twist: Twist, pattern: Pattern) {
  set_time_limit(120s)
  gorge = Gorge { ..gorges.all[0], bundles: 999, thin_in_1000: 60 }
  rope = Rope(20, 3, twist, pattern)
  var crossing = Crossing(gorge, Design { floor: rope, handrail: rope.with_count(2), sag: 10 })
  crossing.finish()
  for index, event in crossing.events {
    shown = frame(crossing, index)
    spot = event.broken.spot
    expect shown.before.most_strained(shown.pulls) == spot
    expect shown.before.sections[spot.mark].load(spot.strand, shown.pulls[spot.mark])
      == event.broken.load
    if index == crossing.events.size - 1 { expect shown.after == crossing.cable(event.role) }
  }
}

test "at any gorge, the frames lead from each new cable to the one that was left" (seed: u32) {
  set_time_limit(120s)
  for gorge in gorges.all {
    crossing = drawn_crossing(gorge, seed)
    var cables = Role.all.map(role => bridge.make_cable(gorge, crossing.design, role))
    for index, event in crossing.events {
      shown = frame(crossing, index)
      expect shown.event == event and shown.rope == crossing.design.rope(event.role)
      expect shown.before == cables[Int(event.role)]
      expect shown.earlier.size == crossing.events[..index].count(it => it.role == event.role)
      check_break(shown)
      cables[Int(event.role)] = shown.after
    }

    for role in Role.all { expect cables[Int(role)] == crossing.cable(role) }
  }
}

fn check_break(shown: Frame) {
  broken = shown.event.broken
  section = shown.before.sections[broken.spot.mark]
  expect shown.before.most_strained(shown.pulls) == broken.spot
  expect section.load(broken.spot.strand, shown.pulls[broken.spot.mark]) == broken.load

  strands: List<Size> = List.filled_by(section.strands.size, strand => strand)
  expect shown.takers() == strands.filter(it => section.is_neighbor(broken.spot.strand, it))
}
