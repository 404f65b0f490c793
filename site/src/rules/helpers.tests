import random
import ./bridge
import ./cable { Break, Spot }
import ./cord { Span, fitted_join }
import ./crossing { Crossing, Event }
import ./design { CordId, Design, Pattern, Role, Rope }
import ./gorges { Gorge }
import ./upkeep { Laid, Past, Renewal, Years }
import ./wear { Wear }

// A crossing that has been played to its end.
pub fn played(gorge: Gorge, design: Design, wear: Wear = Wear()) -> Crossing {
  var crossing = Crossing(gorge, design, wear: wear)
  crossing.finish()
  crossing
}

// A break that's made up, for tests that only care where it is.
pub fn snap(role: Role, mark: Size, strand: Size = 0) -> Event {
  broken = Break { spot: Spot { mark, strand }, failure: :snapped, load: 2, limit: 1 }
  Event { steps: 1, role, broken }
}

// Any rope that the sliders can lay, with up to twelve of its joins then changed by hand, and up
// to four added.
fn drawn_rope(span: Span, seed: Int, is_careful: Bool) -> Rope {
  var rng = random.new(seed)
  count = if is_careful { 6 + rng.below(5) } else { 2 + rng.below(9) }
  twist = if is_careful { 20 + rng.below(9) } else { 10 + rng.below(31) }
  overlap = if is_careful { 3 + rng.below(3) } else { 1 + rng.below(5) }
  var rope = Rope(span, count, twist, Pattern { overlap, stagger: rng.below(8) })
  for _ in 0..rng.below(13) {
    index = rng.below(rope.cords.size)
    joins = rope.cords[index].joins
    moved = fitted_join(span, rng.below(span), 1 + rng.below(5))
    rope = rope.with_join_changed(index, joins[rng.below(joins.size)], moved)
  }

  for _ in 0..rng.below(5) {
    (added, _) = rope.with_join_over(rng.below(rope.cords.size), rng.below(span)) else continue
    rope = added
  }

  rope
}

// Any design that this gorge's party will walk on. It comes from a seed since generated values lean
// to the ends of their ranges, where nearly every bridge falls at the first step.
pub fn drawn_design(gorge: Gorge, seed: Int) -> Design {
  var rng = random.new(seed * 10 + gorge.seed)
  steepest = gorge.party.map(it => it.steepest_sag).min() else panic("nobody is crossing")

  // Half are a careful player's, since a wide gorge is hardly ever crossed by luck.
  is_careful = rng.below(2) == 0
  Design {
    floor: drawn_rope(gorge.span, rng.below(1_000_000_000), is_careful),
    handrail: drawn_rope(gorge.span, rng.below(1_000_000_000), is_careful and rng.below(2) == 0),
    sag: steepest - rng.below(if is_careful { 3 } else { steepest - 3 }),
  }
}

// A drawn design that has been played to its end, in a village that can afford anything.
pub fn drawn_crossing(gorge: Gorge, seed: Int) -> Crossing {
  played(Gorge { ..gorge, bundles: 999 }, drawn_design(gorge, seed))
}

// A few cords, of which half have a join changed.
fn drawn_renewals(design: Design, seed: Int) -> List<Renewal> {
  var rng = random.new(seed), renewals = List<Renewal>()
  in_ten = 1 + rng.below(8)
  for id in design.ids() {
    if rng.below(10) >= in_ten { continue }
    var cord = design.cord(id)
    join = cord.joins[rng.below(cord.joins.size)]
    moved = fitted_join(cord.span, join.from + rng.below(5) - 2, 2 + rng.below(4))
    if rng.below(2) == 0 { cord = cord.with_join_changed(join, moved) }
    renewals.push(Renewal { id, cord })
  }

  renewals
}

// One try at a later year.
pub data Attempt { renewals: List<Renewal>, played: Crossing }

// A drawn design that holds, and up to ten tries at its later years, with grass for anything.
pub fn drawn_upkeep(gorge: Gorge, seed: Int) -> (Design, List<Attempt>) {
  rich = Gorge { ..gorge, bundles: 999, harvest: 999 }
  var rng = random.new(seed), attempts = List<Attempt>()
  var first = drawn_crossing(gorge, seed)
  while first.outcome != :crossed { first = drawn_crossing(gorge, rng.below(1_000_000_000)) }

  var past = Past { first: first.design }
  for _ in 0..10 {
    years = Years.of(rich, past) else break
    renewals = drawn_renewals(years.lay([]).design, rng.below(1_000_000_000))
    laid = years.lay(renewals)
    tried = played(rich, laid.design, wear: laid.wear)
    attempts.push(Attempt { renewals, played: tried })
    if tried.outcome == :crossed { past.renewals.push(renewals) }
  }

  (first.design, attempts)
}

test "the drawn upkeeps reach year 7, and both hold and fall on old breaks" {
  set_time_limit(120s)
  tries = List
    .filled_by(12, seed => drawn_upkeep(gorges.all[3], seed).1)
    .flat_map(it => it.map(each_try => each_try.played))
  scarred = tries.filter(it => it.wear.breaks.size >= 2)
  expect tries.any(it => it.wear.year == 7 and it.outcome == :crossed)
  expect scarred.any(it => it.outcome == :crossed and not it.events.is_empty())
  expect Role.all.all(role => scarred.any(it => it.outcome == :parted(role)))
}

test "the drawn crossings end in every way, and break in every kind of place" {
  set_time_limit(120s)
  var crossings = List<Crossing>()
  for gorge in gorges.all {
    here = List.filled_by(80, seed => drawn_crossing(gorge, seed))
    expect here.any(it => it.outcome == :crossed) and here.any(it => it.outcome == :parted(:floor))
    crossings.extend(here)
  }

  // These are rare at some gorges. Llamas, for one, put nothing on the handrail.
  expect crossings.any(it => it.outcome == :parted(:handrail))
  expect crossings.any(it => it.outcome == :crossed and not it.events.is_empty())
  expect crossings.any(it => it.events.any(event => event.role != it.events[0].role))
  expect crossings.any(it => it.events.size > 30)
  expect crossings.any(it => it.events.any(event => is_in_spray(it, event)))
}

fn is_in_spray(crossing: Crossing, event: Event) -> Bool {
  bridge.is_wet(crossing.gorge, crossing.design.sag, event.role, event.broken.spot.mark)
}

// A gorge's first design with another floor.
pub fn with_floor(gorge: Gorge, cords: Int, stagger: Int, overlap: Int = 3) -> Design {
  Design {
    ..gorge.first_design(),
    floor: Rope(gorge.span, cords, 26, Pattern { overlap, stagger }),
  }
}

// This holds at Little Brook when it's new, and falls a year later.
pub fn brook_on_36() -> Design { with_floor(gorges.all[0], 3, 3) }

// The year after `past`, with some cords renewed. They're numbered from 1, as on the page.
pub fn renewing(gorge: Gorge, past: Past, floor: [Int], handrail: [Int] = []) -> Laid {
  years = Years.of(gorge, past) else panic("a year didn't hold")
  var laid = years.lay([])
  for number in floor {
    laid = years.switch(laid, CordId { role: :floor, index: number - 1 })
  }

  for number in handrail {
    laid = years.switch(laid, CordId { role: :handrail, index: number - 1 })
  }

  laid
}

pub fn next_year(gorge: Gorge, past: Past, floor: [Int], handrail: [Int] = []) -> Past {
  chosen = renewing(gorge, past, floor, handrail: handrail).renewals()
  Past { ..past, renewals: past.renewals + [chosen] }
}

pub fn sent(gorge: Gorge, past: Past, floor: [Int], handrail: [Int] = []) -> Crossing {
  laid = renewing(gorge, past, floor, handrail: handrail)
  played(gorge, laid.design, wear: laid.wear)
}

// Six years at Little Brook, for 66 bundles. The seventh needs a new handrail, for 18.
pub fn six_years_at_the_brook() -> Past {
  brook = gorges.all[0]
  idle = Past { first: with_floor(brook, 4, 3), renewals: [[], []] }
  next_year(brook, next_year(brook, next_year(brook, idle, [4]), [1, 2, 3]), [])
}

pub fn great_river_on_251() -> Design {
  Design {
    floor: Rope(56, 10, 22, Pattern { overlap: 3, stagger: 4 }),
    handrail: Rope(56, 4, 18, Pattern { overlap: 4, stagger: 4 }),
    sag: 11,
  }
}
