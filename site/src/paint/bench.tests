import ../rules/design { Pattern, Rope }
import ../rules/helpers { renewing, sent, with_floor }
import ../rules/upkeep { Past }

test "the bench is given the chosen cable's own strands, pulls and gaps" {
  dry_year = gorges.all[3]
  floor = Rope(38, 5, 26, Pattern { overlap: 3, stagger: 2 })
  var crossing = Crossing(dry_year, Design { ..dry_year.first_design(), floor })
  (role, strands, gaps) = each((Role.floor, 15, 1), (Role.handrail, 9, 10))
  unused = Bench(Forecast(dry_year, crossing.design, Wear(), role))
  expect unused.cable == crossing.cable(role)
  expect unused.pulls == bridge.peak_pulls(dry_year, crossing.design, role)

  crossing.finish()
  shown = Bench.loaded(crossing, role)
  expect shown.cable.strand_count() == strands and shown.gaps.size == gaps
  expect shown.gaps.all(gap => not shown.cable.sections[gap.mark].holds[gap.strand])
  expect shown.pulls == bridge.hang(dry_year, crossing.design, role, F64(crossing.steps)).pulls
}

test "in a later year, the bench has each cord's age, and the gaps of earlier years" {
  falls = gorges.all[2]
  past = Past { first: with_floor(falls, 6, 2, overlap: 4), renewals: [[], []] }
  laid = renewing(falls, past, [3])
  floor = Bench(Forecast(falls, laid.design, laid.wear, :floor))
  rail = Bench(Forecast(falls, laid.design, laid.wear, :handrail))
  expect floor.gaps.is_empty() and rail.gaps == [Spot { mark: 20, strand: 1 }]
  expect floor.caption(2) == ["new"] and rail.caption(1) == ["Cord 2", "3 yr"]
  expect [0, 6].map(strand => floor.color(Spot { mark: 0, strand }) else "")
    == ["#cac4a8", "#f0d083"]
  expect Bench.loaded(sent(falls, past, [3]), :handrail).gaps.size == 9

  crowded = Bench(Forecast(falls, with_floor(falls, 10, 2), Wear().next([], []), :floor))
  expect crowded.caption(9) == ["1 yr"]
}
