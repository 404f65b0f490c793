import ./rules/design { Design, Pattern, Rope }

const brook = gorges.all[0]

fn advice_for(gorge: Gorge, cords: Int, twist: Int, overlap: Int, stagger: Int) -> Text {
  floor = Rope(20, cords, twist, Pattern { overlap, stagger })
  var crossing = Crossing(gorge, Design { ..gorge.first_design(), floor })
  crossing.finish()
  after(crossing) else ""
}

test "the advice fits what went wrong" {
  expect advice_for(brook, 4, 26, 3, 0).ends_with("Stagger them.")
  expect advice_for(brook, 4, 26, 1, 3).starts_with("A join let go.")
  expect advice_for(brook, 2, 38, 4, 5).starts_with("The grass itself gave.")
  expect advice_for(Gorge { ..brook, spray_cm: 0 }, 4, 26, 2, 3)
    .starts_with("It gave in the spray.")
  expect advice_for(Gorge { ..brook, thin_in_1000: 200 }, 3, 26, 3, 3)
    .starts_with("It began in thin")
}
