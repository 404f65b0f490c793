import ./collapse
import ./cord { Join }
import ./helpers {
  six_years_at_the_brook, great_river_on_251, next_year, renewing, sent, with_floor,
}

const brook = gorges.all[0]
const falls = gorges.all[2]

fn years_of(gorge: Gorge, past: Past) -> Years {
  Years.of(gorge, past) else panic("a year didn't hold")
}

// Where a crossing parted, how many breaks it had, and the strand and the mark that began it.
fn collapse_of(tried: Crossing) -> (Size?, Size, Size, Size) {
  began = tried.events[collapse.origin(tried) else panic("nothing parted")].broken.spot
  (collapse.parting(tried), tried.events.size, began.strand, began.mark)
}

test "three cords that held when new fall in year 2, unless all three are renewed" {
  past = Past { first: with_floor(brook, 3, 3) }
  expect collapse_of(sent(brook, past, [])) == (14, 9, 0, 14)
  one = sent(brook, past, [1])
  expect one.score() == 6 and (collapse_of(one).2, collapse_of(one).3) == (6, 7)
  all = sent(brook, past, [1, 2, 3])
  expect all.outcome == :crossed and all.score() == 18
}

test "four cords last until year 5, and need one renewed the year before" {
  idle = Past { first: with_floor(brook, 4, 3), renewals: [[], [], []] }
  expect years_of(brook, idle).spent() == [42, 0, 0, 0]
  (parted, _, strand, mark) = collapse_of(sent(brook, idle, [1, 2, 3]))
  expect (parted, strand, mark) == (7, 9, 4)

  expect years_of(brook, six_years_at_the_brook()).spent() == [42, 0, 0, 6, 18, 0]
  neglected = sent(brook, six_years_at_the_brook(), [])
  expect neglected.outcome == :parted(:handrail) and collapse.parting(neglected) == 14
  last = sent(brook, six_years_at_the_brook(), [], handrail: [1, 2, 3])
  expect last.outcome == :crossed and last.score() == 18
}

test "at the Falls, each year starts with the breaks of the years before, and counts only its own" {
  first = with_floor(falls, 6, 2, overlap: 4)
  past = Past { first, renewals: [[], []] }
  years = years_of(falls, past)
  breaks = years.held.map(
    year => year.events.map(it => (it.role, it.broken.spot.strand, it.broken.spot.mark))
  )
  expect years.spent() == [93, 0, 0] and breaks == [[], [(:floor, 7, 16)], [(:handrail, 1, 20)]]

  half_mended = sent(falls, past, [3])
  (parted, count, strand, _) = collapse_of(half_mended)
  expect half_mended.outcome == :parted(:handrail) and (parted, count, strand) == (22, 8, 3)
  mended = sent(falls, past, [3], handrail: [1])
  expect mended.outcome == :crossed and mended.score() == 21 and mended.events.is_empty()
}

test "Great River can be kept up for 713 bundles, without a break" {
  set_time_limit(120s)
  river = gorges.all[5]
  var past = Past { first: great_river_on_251(), renewals: [[]] }
  past = next_year(river, past, [1, 2, 3, 4, 8])
  past = next_year(river, past, [5, 6, 7, 9, 10])
  past = next_year(river, past, [1, 8], handrail: [1, 2, 4])
  past = next_year(river, past, [2, 3, 4, 5], handrail: [3])
  all = years_of(river, past).held + [sent(river, past, [1, 6, 7, 8, 9, 10])]
  expect all.map(year => year.score()) == [251, 0, 88, 88, 91, 89, 106]
  expect all.all(year => year.outcome == :crossed and year.events.is_empty())
}

test "a renewed cord keeps its new joins in later years, and switching off restores the old ones" {
  past = Past { first: with_floor(brook, 4, 3) }
  years = years_of(brook, past)
  id = CordId { role: :floor, index: 0 }
  var laid = years.switch(years.lay([]), id)
  expect laid.design == past.first and laid.wear.age(id) == 0
  laid.design.floor = laid.design.floor.with_join_changed(
    0,
    Join { from: 13, overlap: 3 },
    Join { from: 12, overlap: 4 },
  )
  expect years.switch(laid, id) == years.lay([])

  later = years_of(brook, Upkeep { past, chosen: laid.renewals() }.a_year_on().past).lay([])
  expect later.design == laid.design and later.wear.age(id) == 1
}

test "a past that nobody could have played gives no years" {
  first = with_floor(brook, 4, 3)
  one = Renewal { id: CordId { role: :floor, index: 0 }, cord: first.floor.cords[0] }
  expect Years.of(brook, Past { first, renewals: [[one]] }) is not none
  year_7 = renewing(brook, six_years_at_the_brook(), [], handrail: [1, 2, 3]).renewals()
  impossible = [
    Past { first: brook.first_design() },
    Past { first: falls.first_design() },
    Past { first, renewals: [[], [], [], []] },
    Past { first, renewals: [[one, one]] },
    Past { first, renewals: [[Renewal { ..one, id: CordId { role: :floor, index: 4 } }]] },
    Past { first, renewals: [[Renewal { ..one, cord: falls.first_design().floor.cords[0] }]] },
    Past { first, renewals: [Laid { design: first }.renewals()] },
    Past { first, renewals: six_years_at_the_brook().renewals + [year_7] },
  ]

  for past in impossible { expect Years.of(brook, past) is none }
}
