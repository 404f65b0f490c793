// A slow, plain version of a whole crossing, and of the years. It keeps its own figures and its own
// code on purpose, and borrows only the grass's thickness and the statics, which have their own
// tests.
import ./bridge
import ./cable { Break, Spot }
import ./crossing { Event, Outcome }
import ./design { Design, Role }
import ./gorges { Gorge, Traveler }
import ./hanging { Weight }
import ./helpers { drawn_crossing, drawn_upkeep }
import ./section { Failure }

// One strand at one mark. Its share of the pull is in millionths.
data Fiber { limit: Int, failure: Failure, stiffness: Int, share: Int = 0, holds: Bool = true }

fn fiber_at(gorge: Gorge, design: Design, role: Role, spot: Spot, age: Int) -> Fiber {
  rope = if role == :floor { design.floor } else { design.handrail }

  // A parabola is 4x(L - x)/L times its sag below the banks.
  (x_cm, span_cm) = (50 * spot.mark + 25, 50 * gorge.span)
  depth_cm = 4 * x_cm * (span_cm - x_cm) * design.sag / (100 * span_cm)
  is_wet = depth_cm - (if role == :floor { 0 } else { 100 }) > gorge.spray_cm

  joins = rope.cords[spot.strand / 3].joins
  overlap = joins.filter(it => 0 <= spot.mark - it.from < it.overlap).sum(it => it.overlap)
  percent = if overlap > 0 { 62 } else { bridge.thickness(gorge, role, spot) }
  dry = (600 - 18 * rope.twist * rope.twist / 100) * percent
  left = 100 - 10 * age
  strength = (if is_wet { dry * 80 / 100 } else { dry }) * left / 100
  if overlap == 0 {
    return Fiber { limit: strength, failure: :snapped, stiffness: 5 }
  }

  grip = overlap * rope.twist * (if is_wet { 220 } else { 340 }) * left / 100
  failure: Failure = if grip < strength { :slipped } else { :snapped }
  Fiber { limit: min(grip, strength), failure, stiffness: 3 }
}

// Rounding each running total down loses nothing.
fn share_out(edit cut: List<Fiber>, amount: Int, weights: [Int]) {
  for i in 0..cut.size {
    cut[i].share += amount * weights[..i + 1].sum() / weights.sum()
    cut[i].share -= amount * weights[..i].sum() / weights.sum()
  }
}

fn new_cuts(gorge: Gorge, design: Design, role: Role, ages: [Int]) -> List<List<Fiber>> {
  count = 3 * (if role == :floor { design.floor } else { design.handrail }).cords.size
  List.filled_by(gorge.span, mark => {
    var cut = List.filled_by(
      count,
      strand => fiber_at(gorge, design, role, Spot { mark, strand }, ages[strand / 3]),
    )
    weights = cut.map(fiber => fiber.stiffness)
    share_out(edit cut, 1_000_000, weights)
    cut
  })
}

fn go_slack(edit cut: List<Fiber>, strand: Int) {
  amount = replace(edit cut[strand].share, 0)
  cut[strand].holds = false

  // Walk round the ring each way, as far as the first cord with a strand left.
  var cords: List<Int> = [strand / 3]
  for way in [-1, 1] {
    for distance in 1..cut.size / 3 {
      cord = (strand / 3 + way * distance).floor_mod(cut.size / 3)
      cords.push(cord)
      if cut[3 * cord..3 * cord + 3].any(fiber => fiber.holds) { break }
    }
  }

  weights = List.filled_by(cut.size, i => if cut[i].holds and cords.has(i / 3) { 1 } else { 0 })
  if weights.has(1) { share_out(edit cut, amount, weights) }
}

// The worst overload, by thousandths of the limit. A tie goes to the lowest mark, and then strand.
fn next_break(cuts: [List<Fiber>], pulls: [Int]) -> Break? {
  var next: Break? = none, worst = 0
  for mark, cut in cuts {
    for strand, fiber in cut {
      load = (fiber.share * pulls[mark]).ceil_div(1_000_000)
      strain = (1000 * load).ceil_div(fiber.limit)
      if load > fiber.limit and strain > worst {
        worst = strain
        next = Break {
          spot: Spot { mark, strand },
          failure: fiber.failure,
          load,
          limit: fiber.limit,
        }
      }
    }
  }

  next
}

// What a traveler puts on the floor, and on the handrail.
table kilograms(traveler: Traveler) -> (Int, Int) {
  :child  => (20, 10)
  :walker => (40, 20)
  :elder  => (20, 35)
  :porter => (65, 30)
  :llama  => (90, 0)
}

// The leader starts six steps from the bridge, and each of the others is six steps further back.
fn pulls_at(gorge: Gorge, design: Design, role: Role, steps: Int) -> List<Int> {
  var weights = List<Weight>()
  for place, traveler in gorge.party {
    kg = if role == :floor { kilograms(traveler).0 } else { kilograms(traveler).1 }
    weights.push(Weight { at: F64(steps - 6 - 6 * place) / 2.0, grams: 1000 * kg })
  }

  own_grams = match role {
    :floor => 900 + 60 * design.floor.cords.size
    :handrail => 60 * design.handrail.cords.size
  }

  hanging.hang(gorge.span, design.sag, own_grams, weights).pulls.map(pull => Int(pull))
}

// A bridge, with the ages of each cable's cords and the breaks of earlier years.
data Standing { design: Design, ages: List<List<Int>>, breaks: List<Event> = [] }

fn as_new(design: Design) -> Standing {
  Standing { design, ages: [List.filled(10, 0), List.filled(10, 0)] }
}

fn give_way(edit cuts: List<List<Fiber>>, spot: Spot) {
  for mark in 0..cuts.size {
    if (mark - spot.mark).abs() <= 4 { go_slack(edit cuts[mark], spot.strand) }
  }
}

fn play(gorge: Gorge, standing: Standing) -> (Outcome, Int, List<Event>) {
  design = standing.design
  var cables = Role.all.map(role => new_cuts(gorge, design, role, standing.ages[Int(role)]))
  for event in standing.breaks { give_way(edit cables[Int(event.role)], event.broken.spot) }

  var events = List<Event>()
  last_step = 2 * gorge.span + 6 * gorge.party.size
  for steps in 1..=last_step {
    for role in [Role.floor, Role.handrail] {
      edit cuts = cables[Int(role)]
      pulls = pulls_at(gorge, design, role, steps)
      while next_break(cuts, pulls) is some(broken) {
        events.push(Event { steps, role, broken })
        give_way(edit cuts, broken.spot)
        if cuts.any(cut => cut.all(it => not it.holds)) { return (:parted(role), steps, events) }
      }
    }
  }

  (:crossed, last_step, events)
}

test "at any gorge, a crossing goes break for break as the plain model's does" (seed: u32) {
  set_time_limit(120s)
  for gorge in gorges.all {
    played = drawn_crossing(gorge, seed)
    (outcome, steps, events) = play(gorge, as_new(played.design))
    expect played.events == events
    expect played.outcome == outcome and played.steps == steps
  }
}

test "each try at a later year goes and costs as the plain model's does" (seed: u32) {
  set_time_limit(180s)

  // Great River is left out, since hardly any drawn design holds there.
  gorge = gorges.all[seed % 5]
  (first, attempts) = drawn_upkeep(gorge, seed)
  var last = as_new(first)
  last.breaks = play(gorge, last).2
  for attempt in attempts {
    var year = copy last, marks = 0
    year.ages = year.ages.map(ages => ages.map(age => age + 1))
    for renewal in attempt.renewals {
      (role, index) = (renewal.id.role, renewal.id.index)
      year.design.rope(role).cords[index] = renewal.cord
      year.ages[Int(role)][index] = 0
      year.breaks.retain(it => it.role != role or it.broken.spot.strand / 3 != index)
      marks += gorge.span + renewal.cord.joins.sum(join => join.overlap)
    }

    (outcome, steps, events) = play(gorge, year)
    played = attempt.played
    expect played.design == year.design and played.events == events
    expect played.outcome == outcome and played.steps == steps
    mark_mm = 500 + (500 * 8 * first.sag * first.sag).ceil_div(30_000)
    expect played.score() == (marks * mark_mm).ceil_div(2000)
    if outcome == :crossed { last = Standing { ..year, breaks: year.breaks + events } }
  }
}
