import ../rules/design { Pattern, Rope }

test "the bench is given the chosen cable's own strands, pulls and gaps" {
  dry_year = gorges.all[3]
  floor = Rope(38, 5, 26, Pattern { overlap: 3, stagger: 2 })
  var crossing = Crossing(dry_year, Design { ..dry_year.first_design(), floor })
  (role, strands, gaps) = each((Role.floor, 15, 1), (Role.handrail, 9, 10))
  unused = Bench(dry_year, crossing.design, role)
  expect unused.cable == crossing.cable(role)
  expect unused.pulls == bridge.peak_pulls(dry_year, crossing.design, role)

  crossing.finish()
  shown = Bench.loaded(crossing, role)
  expect shown.cable.strand_count() == strands and shown.gaps.size == gaps
  expect shown.gaps.all(gap => not shown.cable.sections[gap.mark].holds[gap.strand])
  expect shown.pulls == bridge.hang(dry_year, crossing.design, role, F64(crossing.steps)).pulls
}
