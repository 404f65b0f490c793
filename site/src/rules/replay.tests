import ./cord { Join }
import ./design { Design, Pattern, Role }
import ./gorges { Gorge, Traveler }
import ./grass { Twist }
import ./helpers { drawn_crossing, drawn_upkeep, played }

test "a replay shows the very breaks that happened" (twist: Twist, pattern: Pattern) {
  set_time_limit(120s)
  gorge = Gorge { ..gorges.all[0], bundles: 999, thin_in_1000: 60 }
  rope = Rope(20, 3, twist, pattern)
  crossing = played(gorge, Design { floor: rope, handrail: rope.with_count(2), sag: 10 })
  for index, event in crossing.events {
    shown = frame(crossing, index)
    spot = event.broken.spot
    expect shown.before.most_strained(shown.pulls) == spot
    expect shown.before.sections[spot.mark].load(spot.strand, shown.pulls[spot.mark])
      == event.broken.load
    if index == crossing.events.size - 1 { expect shown.after == crossing.cable(event.role) }
  }
}

test "at any gorge, the frames lead from each new cable to the one that was left" (seed: u32) {
  set_time_limit(120s)
  for gorge in gorges.all { check_frames(drawn_crossing(gorge, seed)) }
}

test "in a later year, the frames start from the worn cables and their old breaks" {
  set_time_limit(120s)
  for attempt in drawn_upkeep(gorges.all[3], each(0..4)).1 { check_frames(attempt.played) }
}

test "a frame still has a break that came long before" {
  // One short join slips under the children, and the llamas finish the floor off.
  party = List.filled(20, Traveler.child) + List.filled(8, Traveler.llama)
  gorge = Gorge { ..gorges.all[5], party, bundles: 999, spray_cm: 999, thin_in_1000: 0 }
  floor = Rope(56, 10, 26, Pattern { overlap: 3, stagger: 2 })
  short = floor.with_join_changed(0, floor.cords[0].joins[0], Join { from: 13, overlap: 1 })
  crossing = played(gorge, Design { floor: short, handrail: floor, sag: 12 })
  expect crossing.outcome == :parted(:floor) and crossing.events[0].steps + 60 < crossing.steps
  check_frames(crossing)
}

fn check_frames(crossing: Crossing) {
  var cables = Role.all.map(
    role => bridge.standing_cable(crossing.gorge, crossing.design, crossing.wear, role)
  )
  for index, event in crossing.events {
    shown = frame(crossing, index)
    expect shown.event == event and shown.rope == crossing.design.rope(event.role)
    expect shown.before == cables[Int(event.role)]
    so_far = crossing.wear.breaks + crossing.events[..index]
    expect shown.earlier.size == so_far.count(it => it.role == event.role)
    check_break(shown)
    cables[Int(event.role)] = shown.after
  }

  for role in Role.all { expect cables[Int(role)] == crossing.cable(role) }
}

fn check_break(shown: Frame) {
  broken = shown.event.broken
  section = shown.before.sections[broken.spot.mark]
  expect shown.before.most_strained(shown.pulls) == broken.spot
  expect section.load(broken.spot.strand, shown.pulls[broken.spot.mark]) == broken.load

  strands: List<Size> = List.filled_by(section.strands.size, strand => strand)
  expect shown.takers() == strands.filter(it => section.is_neighbor(broken.spot.strand, it))
}
