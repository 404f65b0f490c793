import ./rules/cable { Break, Spot }
import ./rules/cord { Join, Span }
import ./rules/design { Design, Pattern, Role, Rope }
import ./rules/gorges { Traveler }
import ./rules/helpers { drawn_crossing, drawn_upkeep, played, renewing, sent, with_floor }
import ./rules/upkeep { Past }

const brook = gorges.all[0]

// A gorge's first design with another floor and sag, played to its end.
fn floor_tried(
  gorge: Gorge,
  cords: Int,
  stagger: Int,
  twist: Int = 26,
  overlap: Int = 3,
  sag: Int = 10,
) -> Crossing {
  floor = Rope(gorge.span, cords, twist, Pattern { overlap, stagger })
  played(gorge, Design { ..gorge.first_design(), floor, sag })
}

fn named(name: Str) -> Gorge {
  gorges.all.first_where(it => it.name == name) else panic("no such gorge")
}

fn advice_for(gorge: Gorge, cords: Int, twist: Int, overlap: Int, stagger: Int) -> Text {
  cause_and_remedies(floor_tried(gorge, cords, stagger, twist: twist, overlap: overlap))
}

// All of the advice but its first sentence, which names the break.
fn cause_and_remedies(crossing: Crossing) -> Text {
  said = after(crossing) else panic("there's no advice")
  said.cut_text(" m. ").1 else panic("the advice names no place")
}

test "the advice fits what went wrong" {
  expect advice_for(brook, 4, 26, 3, 0).ends_with("Stagger them.")
  expect advice_for(brook, 4, 26, 1, 3).starts_with("A join let go.")
  expect advice_for(brook, 2, 38, 4, 5).starts_with("The grass itself gave.")
  expect advice_for(Gorge { ..brook, spray_cm: 0 }, 4, 26, 2, 3)
    .starts_with("It gave in the spray.")
  expect advice_for(Gorge { ..brook, thin_in_1000: 200 }, 3, 26, 3, 3)
    .starts_with("It gave in thin")
}

fn verdict(crossing: Crossing) -> List<Text> {
  [words.headline(crossing), words.report(crossing), after(crossing) else ""]
}

const mend_thin_grass = "It gave in thin grass. Cover that spot with a join, or add a cord."

test "a break in the cable that held isn't blamed" {
  expect verdict(floor_tried(named("Dry Year"), 5, 2)) == [
    "The handrail cable parted at 6.0 m",
    "Floor strand 1a snapped first, at 12.0 m, but didn't cause the collapse. 11 breaks in all.",
    "The collapse began with break 2, when handrail strand 3c snapped at 5.0 m. {mend_thin_grass}",
  ]
}

test "a distant break isn't blamed, though it came at the same step" {
  crossing = floor_tried(named("Dry Year"), 4, 5)
  expect crossing.events.all(event => event.steps == crossing.steps)
  expect verdict(crossing) == [
    "The floor cable parted at 10.0 m",
    "Floor strand 3a snapped first, at 18.0 m, but didn't cause the collapse. 14 breaks in all.",
    "The collapse began with break 2, when floor strand 1a snapped at 12.0 m. {mend_thin_grass}",
  ]
}

test "a nearby break is blamed, though the cable held for a while after it" {
  crossing = floor_tried(named("Great River"), 8, 2)
  expect crossing.events[..6].map(event => event.broken.spot.mark) == [26, 38, 10, 15, 49, 34]
  expect crossing.events[1].steps < crossing.steps
  expect verdict(crossing) == [
    "The floor cable parted at 18.5 m",
    "Floor strand 5a snapped first, at 13.0 m, but didn't cause the collapse. 30 breaks in all.",
    "The collapse began with break 2, when floor strand 4c snapped at 19.0 m. {mend_thin_grass}",
  ]
}

test "the cause is that of the break that began the collapse, and not of a later one" {
  said = verdict(floor_tried(named("Salt Road"), 6, 3))
  expect said[2].starts_with(
    "The collapse began with the first break, when floor strand 6a snapped at 0.0 m. It gave in thin grass."
  )
  expect said[..2] == ["The floor cable parted at 0.5 m", "18 breaks in all."]
}

test "a first break that began the collapse is named once" {
  expect verdict(floor_tried(brook, 4, 0)) == [
    "The floor cable parted at 7.5 m",
    "12 breaks in all.",
    "The collapse began with the first break, when floor strand 1a slipped at 7.0 m. "
      + "Joins side by side have nothing to lean on. Stagger them.",
  ]
}

fn bare_floor(crossing: Crossing) -> List<Int> {
  sections = crossing.cable(:floor).sections
  List
    .filled_by(sections.size, mark => Int(mark))
    .filter(mark => not sections[mark].holds.has(true))
}

test "the parting is put where no strand is left, though the last break was elsewhere" {
  crossing = floor_tried(brook, 2, 7, twist: 10, overlap: 2)
  expect bare_floor(crossing) == [11] and crossing.events[5].broken.spot.mark == 7
  expect verdict(crossing) == [
    "The floor cable parted at 5.5 m",
    "6 breaks in all.",
    "The collapse began with the first break, when floor strand 1a slipped at 7.5 m. "
      + "A join let go. Give it more overlap or more twist.",
  ]
}

test "of several bare places, the parting is the one that's nearest the last break" {
  crossing = floor_tried(named("Llama Ford"), 2, 7, twist: 10, overlap: 1)
  expect bare_floor(crossing) == [11, 12, 19] and crossing.events[8].broken.spot.mark == 15
  said = verdict(crossing)
  expect said[..2] == ["The floor cable parted at 6.0 m", "9 breaks in all."]
  expect said[2].starts_with(
    "The collapse began with the first break, when floor strand 2a slipped at 11.5 m."
  )
}

test "a break is blamed for a bare place that the verdict doesn't name" {
  crossing = floor_tried(named("The Falls"), 5, 6, twist: 10, overlap: 4)
  expect bare_floor(crossing).has(23)
  said = verdict(crossing)
  expect said[..2] == ["The floor cable parted at 9.5 m", "24 breaks in all."]
  expect said[2].starts_with(
    "The collapse began with the first break, when floor strand 1a slipped at 13.5 m."
  )
}

test "nothing is blamed on a bridge that held" {
  expect verdict(floor_tried(named("The Falls"), 5, 3)) == [
    "It held, on 79 bundles",
    "Floor strand 3b snapped first, at 8.0 m. 1 break in all.",
    "Do it on 75 for a second tassel.",
  ]
}

test "a cable of ten cords isn't offered another" {
  said = verdict(floor_tried(named("Great River"), 10, 3, sag: 6))
  expect said[0] == "The floor cable parted at 7.5 m" and said[1].ends_with(" 37 breaks in all.")
  expect said[2]
    == "The collapse began with break 3, when floor strand 8a snapped at 5.0 m. "
      + "It gave in thin grass. Cover that spot with a join."
}

test "more sag is offered only while the party would walk it" {
  said = verdict(floor_tried(brook, 2, 4, overlap: 4, sag: 13))
  expect said[..2] == ["The floor cable parted at 5.5 m", "6 breaks in all."]
  expect said[2]
    == "The collapse began with the first break, when floor strand 2a snapped at 7.0 m. "
      + "The grass itself gave. Try less twist or another cord."
  expect cause_and_remedies(floor_tried(brook, 2, 4, overlap: 4, sag: 12))
    == "The grass itself gave. Try less twist, more sag or another cord."
}

test "a join isn't offered at the end of a cord" {
  expect cause_and_remedies(floor_tried(named("Salt Road"), 6, 3))
    == "It gave in thin grass. Add a cord."
}

test "a slider that's at its end isn't pushed further" {
  expect advice_for(brook, 2, 40, 1, 2) == "A join let go. Give it more overlap."
  expect advice_for(brook, 2, 10, 5, 7) == "A join let go. Give it more twist."
  expect advice_for(brook, 3, 10, 3, 7).ends_with("to lean on. Drag them apart.")
}

test "the cause stands alone if no remedy is left" {
  crossing = floor_tried(named("Salt Road"), 10, 3, twist: 40, overlap: 1)
  expect cause_and_remedies(crossing) == "It gave in thin grass."
}

// The remedies that the advice has for each cause, where they can be followed.
table remedies_for(cause: Str) -> List<Text> {
  "Joins side by side have nothing to lean on" => ["stagger them", "drag them apart"]
  "It gave in the spray"                       => ["hang it higher", "build it stronger there"]
  "A join let go"                              => ["more overlap", "more twist"]
  "It gave in thin grass"                      => ["cover that spot with a join", "add a cord"]
  "The grass itself gave"                      => ["less twist", "more sag", "another cord"]
  else                                         => panic("an unknown cause")
}

// Whether a player could do as they're told, with the page's controls and this party.
fn can_follow(told: Str, crossing: Crossing, event: Event) -> Bool {
  (rope, sag, spot) = (crossing.design.rope(event.role), crossing.design.sag, event.broken.spot)
  if crossing.wear.year > 1 {
    if told == "drag them apart" { return true }
    if told is not "more overlap" | "cover that spot with a join" | "build it stronger there" {
      return false
    }
  }

  match told {
    "add a cord" | "another cord" => rope.cords.size < 10
    "less twist" => rope.twist > 10
    "more twist" => rope.twist < 40
    "more overlap" =>
      rope.cords[spot.strand / 3].joins.any(it => it.covers(spot.mark) and it.overlap < 5)
    "stagger them" => rope.pattern.stagger < 7
    "drag them apart" => rope.pattern.stagger == 7  // This stands in for the slider.
    "hang it higher" => sag > 4
    "more sag" => sag < 16 and crossing.gorge.party.all(it => sag < it.steepest_sag)
    "cover that spot with a join" => 0 < spot.mark < crossing.gorge.span - 1
    "build it stronger there" => {
      ways: List<Text> = if event.broken.failure == :slipped {
        ["more overlap", "more twist"]
      } else {
        ["less twist"]
      }

      (ways + ["another cord"]).any(way => can_follow(way, crossing, event))
    }
    else => panic("an unknown remedy")
  }
}

// Takes some advice apart, into its cause and its remedies.
fn read_advice(said: Str) -> (Text, List<Text>) {
  (cause, rest) = said.cut('.')
  listed =
    (rest else panic("no full stop")).replace("Give it ", "").replace("Try ", "").lower_ascii()
  parts = listed.replace(" or ", ",").replace(".", ",").split(',').list().map(it => "{it.trim()}")
  (cause, parts.filter(it => not it.is_empty()))
}

fn check_advice(crossing: Crossing, role: Role, spot: Spot, failure: Failure) {
  event = Event { steps: 1, role, broken: Break { spot, failure, load: 2, limit: 1 } }
  (cause, offered) = read_advice(diagnosis(crossing, event))
  expect offered == remedies_for(cause).filter(told => can_follow(told, crossing, event))
}

test "wherever a break is, the remedies offered are just those that can be followed" (
  role: Role,
  count: CordCount,
  twist: Twist,
  laid: Pattern,
  sliders: Pattern,
  sag: Sag,
  party: (Traveler, Traveler),
) {
  set_time_limit(120s)

  // Joins that were moved by hand needn't be where the sliders would lay them.
  var built = Design { ..brook.first_design(), sag }
  edit rope = built.rope(role)
  rope = Rope { ..Rope(20, count, twist, laid), pattern: sliders }
  plain = Gorge { ..brook, bundles: 999, party: [party.0, party.1] }
  for gorge in [plain, Gorge { ..plain, spray_cm: 0 }, Gorge { ..plain, thin_in_1000: 1000 }] {
    crossing = Crossing(gorge, built)
    for mark in 0..20 {
      for strand in [0, 3 * count - 1] {
        check_advice(crossing, role, Spot { mark, strand }, :snapped)
        if crossing.cable(role).sections[mark].strands[strand].grip is not none {
          check_advice(crossing, role, Spot { mark, strand }, :slipped)
        }
      }
    }
  }
}

test "a join can be dragged over any mark but the first and the last" (span: Span, laid: Pattern) {
  rope = Rope(span, 2, 26, laid)
  held = rope.cords[1].joins[0]
  for mark in 0..span {
    dragged = rope.with_join_changed(1, held, fitted_join(span, mark, held.overlap))
    expect (dragged.cords[1].join_at(mark) is not none) == (0 < mark < span - 1)
  }
}

fn place(mark: Int) -> Text { "{mark / 2}.{mark % 2 * 5} m" }

// The first of the causes that's true of a break. It reads the joins off the cable's strands.
fn true_cause(crossing: Crossing, event: Event) -> Text {
  spot = event.broken.spot
  strands = crossing.cable(event.role).sections[spot.mark].strands
  is_joined = strands[spot.strand].grip is not none
  if is_joined and strands.count(it => it.grip is not none) > strands.count(it => it.grip is none) {
    return "Joins side by side have nothing to lean on"
  }

  is_wet = bridge.is_wet(crossing.gorge, crossing.design.sag, event.role, spot.mark)
  if is_wet { return "It gave in the spray" }
  if event.broken.failure == :slipped { return "A join let go" }
  is_thin = not is_joined and bridge.thickness(crossing.gorge, event.role, spot) < 95
  if is_thin { "It gave in thin grass" } else { "The grass itself gave" }
}

test "at any gorge, the verdict's words are about the break that began the collapse" (seed: u32) {
  set_time_limit(120s)
  for gorge in gorges.all {
    crossing = drawn_crossing(gorge, seed)
    index = collapse.origin(crossing) else continue
    (began, last) = (crossing.events[index], crossing.events[crossing.events.size - 1])
    said = verdict(crossing)

    // Look outward from the last break, and toward the first bank first.
    sections = crossing.cable(last.role).sections
    parted = [0, -1, 1, -2, 2, -3, 3, -4, 4]
      .map(off => last.broken.spot.mark + off)
      .first_where(mark => sections.get(mark) is some(cut) and not cut.holds.has(true))
    expect parted is some(mark) and said[0] == "The {last.role.name} cable parted at {place(mark)}"
    expect said[1].contains("didn't cause the collapse") == (index > 0)

    (strand, began_at) = (began.broken.spot.strand, place(began.broken.spot.mark))
    which = if index == 0 { "the first break" } else { "break {index + 1}" }
    name = "{began.role.name} strand {strand / 3 + 1}{["a", "b", "c"][strand % 3]}"
    expect said[2].starts_with(
      "The collapse began with {which}, when {name} {began.broken.failure.name} at {began_at}. "
    )

    (cause, offered) = read_advice(cause_and_remedies(crossing))
    expect cause == true_cause(crossing, began)
    expect offered == remedies_for(cause).filter(told => can_follow(told, crossing, began))
  }
}

// Bare places are far from the last break mostly in thin, loose ropes, which are seldom drawn.
test "whatever the floor, the place that's named is bare, and no cause of it is called harmless" (
  twist: Twist,
  count: CordCount,
  pattern: Pattern,
) {
  set_time_limit(120s)
  for gorge in gorges.all[..3] {
    built = Design { ..gorge.first_design(), floor: Rope(gorge.span, count, twist, pattern) }
    crossing = played(Gorge { ..gorge, bundles: 999 }, built)
    if crossing.outcome != :parted(:floor) { continue }
    (said, bare, first) = (verdict(crossing), bare_floor(crossing), crossing.events[0])
    expect bare.any(mark => said[0].ends_with(" at {place(mark)}"))
    if first.role == :floor and bare.any(mark => (mark - first.broken.spot.mark).abs() <= 4) {
      expect not said[1].contains("didn't cause")
    }
  }
}

test "a collapse that began in a kept cord is put down to its age" {
  expect verdict(sent(brook, Past { first: with_floor(brook, 3, 3) }, [])) == [
    "The floor cable parted at 7.0 m",
    "9 breaks in all.",
    "The collapse began with the first break, when floor strand 1a slipped at 7.0 m. "
      + "Cord 1 is a year old. Renew it.",
  ]

  idle = Past { first: with_floor(brook, 4, 3), renewals: [[], [], []] }
  expect cause_and_remedies(sent(brook, idle, [1, 2, 3])) == "Cord 4 is 4 years old. Renew it."
}

test "a renewed cord that slips is offered more overlap, and neither twist nor renewal" {
  var laid = renewing(brook, Past { first: with_floor(brook, 3, 3) }, [1, 2, 3])
  was = Join { from: 13, overlap: 3 }
  laid.design.floor = laid.design.floor.with_join_changed(0, was, Join { ..was, overlap: 1 })
  crossing = played(brook, laid.design, wear: laid.wear)
  said = verdict(crossing)
  expect crossing.stock.twisted_mm.sum() == 34_438 and said[0] == "The floor cable parted at 4.5 m"
  expect said[2].ends_with("floor strand 1a slipped at 6.5 m. A join let go. Give it more overlap.")
}

test "in a later year, a kept cord is to be renewed, and no remedy for another needs a slider" {
  set_time_limit(120s)
  gorge = gorges.all[each(0..5)]
  for attempt in drawn_upkeep(gorge, each(0, 1)).1 {
    crossing = attempt.played
    for id in crossing.design.ids() {
      is_renewed = attempt.renewals.any(it => it.id == id)
      for mark in 0..gorge.span {
        spot = Spot { mark, strand: 3 * id.index + mark % 3 }
        failure = crossing.cable(id.role).sections[mark].strands[spot.strand].failure()
        event = Event {
          steps: 1,
          role: id.role,
          broken: Break { spot, failure, load: 2, limit: 1 },
        }

        expect diagnosis(crossing, event).ends_with(" old. Renew it.") != is_renewed
        if is_renewed { check_advice(crossing, id.role, spot, failure) }
      }
    }
  }
}
