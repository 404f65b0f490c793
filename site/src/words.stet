// How the page puts things.
import ./rules/cable { Break }
import ./rules/collapse
import ./rules/cord { Join, Mark, longest_length }
import ./rules/crossing { Crossing, Event }
import ./rules/design { Role, mark_cm }
import ./rules/forecast { Margin }
import ./rules/gorges { Gorge, Traveler }
import ./rules/grass { Age, Overlap }
import ./rules/replay { Frame }
import ./rules/section { cord_of, strands_per_cord }

pub fn metres(marks: Int) -> Text { "{(F64(marks * mark_cm) / 100.0).to_fixed(1)} m" }

// To the millimetre, so that the ledger adds up as it's shown.
pub fn exact_metres(mm: Int) -> Text { "{mm / 1000}.{(mm % 1000).zero_pad(3)} m" }

pub fn party(gorge: Gorge) -> Text {
  llamas = gorge.party.count(traveler => traveler == :llama)
  people = (gorge.party.size - llamas).with_noun("person", "people")
  kg = gorge.party.sum(traveler => traveler.floor_kg + traveler.handrail_kg)
  who = if llamas == 0 { people } else { "{people} and {llamas.with_noun("llama", "llamas")}" }
  "{who}, {kg} kg"
}

pub fn spare(count: Int) -> Text {
  if count < 0 { "Not enough grass" } else { "{count.with_noun("bundle", "bundles")} to spare" }
}

pub fn kilograms(grams: Int) -> Text { "{(grams + 500) / 1000} kg" }

pub fn margin(role: Role, margin: Margin) -> Text {
  link = if margin.is_short() { "but" } else { "and" }
  is_close = kilograms(margin.bears) == kilograms(margin.pull)
  bears = if is_close { exact_kilograms(margin.bears) } else { kilograms(margin.bears) }
  pull = if is_close { exact_kilograms(margin.pull) } else { kilograms(margin.pull) }
  "{role.label}: bears {bears}, {link} meets {pull}"
}

pub fn too_steep(balker: Traveler) -> Text {
  "No {balker.noun} will cross a sag of over {balker.steepest_sag}%."
}

pub fn join(cord: Size, join: Join) -> Text {
  "Cord {cord + 1}: {metres(join.overlap)} of overlap at {metres(join.from)}"
}

pub fn needed(cord: Size, join: Join) -> Text {
  "Cord {cord + 1} needs its join at {metres(join.from)}. "
    + "Without it, a length would be over {metres(longest_length)}."
}

pub fn no_room(cord: Size, mark: Mark, overlap: Overlap) -> Text {
  "Cord {cord + 1} has no room for a join at {metres(mark)}. "
    + "It needs {metres(overlap)} for its overlap, and {metres(1)} of unjoined cord on each side."
}

pub fn kept(cord: Size) -> Text {
  "Cord {cord + 1} is kept from last year, so its joins can't change. Renew it first."
}

pub const finished = "The seven years are over. Go back to the rope to build again."

pub fn total(bundles: Int, lowest: Int?) -> Text {
  aside = if lowest is some(best) and best < bundles { " Your lowest is {best}." } else { "" }
  "It has stood for seven years, on {bundles} bundles in all.{aside}"
}

pub fn age(years: Age) -> Text {
  match years {
    0 => "new"
    1 => "a year old"
    else => "{years} years old"
  }
}

// Strands are named by their cord and a letter, as in 2b.
pub fn strand(index: Size) -> Text {
  "{cord_of(index) + 1}{["a", "b", "c"][index % strands_per_cord]}"
}

pub fn headline(crossing: Crossing) -> Text {
  match crossing.outcome {
    none => "They're crossing…"
    some(:crossed) => "It held, on {crossing.score()} bundles"
    some(:parted(role)) => {
      mark = collapse.parting(crossing) else panic("a cable has parted")
      "The {role.name} cable parted at {metres(mark)}"
    }
    some(:refused(balker)) => "The {balker.noun} won't go"
  }
}

pub fn report(crossing: Crossing) -> Text {
  if crossing.outcome is some(:refused(balker)) { return too_steep(balker) }
  first = crossing.events.first() else return "No strand has given way."
  count = "{crossing.events.size.with_noun("break", "breaks")} in all."
  aside = match collapse.origin(crossing) {
    none => ""
    some(0) => return count  // The advice names this break.
    some(_) => ", but didn't cause the collapse"
  }

  place = metres(first.broken.spot.mark)
  "{first.role.label} {gave_way(first.broken)} first, at {place}{aside}. {count}"
}

pub fn origin(index: Size, event: Event) -> Text {
  which = if index == 0 { "the first break" } else { "break {index + 1}" }
  place = metres(event.broken.spot.mark)
  "The collapse began with {which}, when {event.role.name} {gave_way(event.broken)} at {place}."
}

fn gave_way(broken: Break) -> Text { "strand {strand(broken.spot.strand)} {broken.failure.name}" }

// To the gram, since a strand may be over its limit by very little.
fn exact_kilograms(grams: Int) -> Text { "{grams / 1000}.{(grams % 1000).zero_pad(3)} kg" }

pub fn cause(broken: Break) -> Text {
  (load, limit) = (exact_kilograms(broken.load), exact_kilograms(broken.limit))
  name = "Strand {strand(broken.spot.strand)}"
  match broken.failure {
    :slipped => "{name} slipped out of its join under {load}. It could grip {limit}."
    :snapped => "{name} snapped under {load}. It could bear {limit}."
  }
}

pub fn effect(frame: Frame) -> Text {
  names = frame.takers().map(taker => strand(taker))
  if names.is_empty() { return "No strand was left to take its load." }
  "Its load passed to {names.join(", ")}."
}
