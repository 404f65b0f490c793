import ./design { Pattern, Rope }
import ./grass { Twist }
import ./helpers { drawn_design, drawn_upkeep, played, renewing, with_floor }
import ./upkeep { Laid, Past }

test "a strand gives way just when the forecast says that one will" (
  twist: Twist,
  pattern: Pattern,
) {
  set_time_limit(120s)
  gorge = Gorge { ..gorges.all[0], bundles: 999, thin_in_1000: 20 }
  design = Design { ..gorge.first_design(), floor: Rope(20, 4, twist, pattern) }
  crossing = played(gorge, design)
  expect Forecast(gorge, design, Wear(), :floor).tightest().is_short()
    == not crossing.events.is_empty()
}

// Walks the party over one cable alone, since a crossing stops short if the other one parts.
fn loses_a_strand(gorge: Gorge, design: Design, wear: Wear, role: Role) -> Bool {
  var cable = bridge.standing_cable(gorge, design, wear, role)
  for steps in 1..=bridge.steps_to_cross(gorge) {
    pulls = bridge.hang(gorge, design, role, F64(steps)).pulls
    if not cable.settle(pulls).is_empty() { return true }
  }

  false
}

test "at any gorge, the forecast is right about both cables" (seed: u32) {
  set_time_limit(120s)
  for gorge in gorges.all {
    design = drawn_design(gorge, seed)
    for role in Role.all {
      margin = Forecast(gorge, design, Wear(), role).tightest()
      expect margin.is_short() == loses_a_strand(gorge, design, Wear(), role)

      sections = bridge.make_cable(gorge, design, role).sections
      bears = sections.map(section => section.safe_pull())
      var hardest = 0
      for steps in 1..=bridge.steps_to_cross(gorge) {
        pulls = bridge.hang(gorge, design, role, F64(steps)).pulls
        hardest = max(hardest, pulls[margin.mark])
        for mark, pull in pulls { expect bears[mark] - pull >= margin.bears - margin.pull }
      }

      expect margin.bears == bears[margin.mark] and margin.pull == hardest
    }
  }
}

fn marked(gorge: Gorge, laid: Laid, role: Role) -> List<Int> {
  found = Forecast(gorge, laid.design, laid.wear, role).overloaded
  List.filled_by(10, index => index + 1).filter(number => found.has(number - 1))
}

test "the forecast marks the worn cords that are overloaded, and not a renewed one" {
  brook = gorges.all[0]
  past = Past { first: with_floor(brook, 3, 3) }
  idle = renewing(brook, past, [])
  margin = Forecast(brook, idle.design, idle.wear, :floor).tightest()
  expect [margin.bears, margin.pull].map(grams => (grams + 500) / 1000) == [310, 325]
  expect marked(brook, idle, :floor) == [1, 2, 3] and marked(brook, idle, :handrail).is_empty()
  expect marked(brook, renewing(brook, past, [1]), :floor) == [2, 3]
}

test "in any year, a cable is found short and has a marked cord just when it would lose a strand" {
  set_time_limit(120s)
  gorge = gorges.all[each(0..5)]
  for attempt in drawn_upkeep(gorge, each(0..4)).1 {
    laid = Laid { design: attempt.played.design, wear: attempt.played.wear }
    for role in Role.all {
      loses = loses_a_strand(gorge, laid.design, laid.wear, role)
      expect Forecast(gorge, laid.design, laid.wear, role).tightest().is_short() == loses
      expect marked(gorge, laid, role).is_empty() != loses
    }

    first = attempt.played.events.first() else continue
    expect marked(gorge, laid, first.role).has(first.cord().index + 1)
  }
}
