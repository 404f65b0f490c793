// One try at a gorge: the bridge is paid for and hung, and the party walks over it.
import ./bridge
import ./cable { Break, Cable, after_breaks, breaks_follow_on, is_due, is_within }
import ./design { CordId, Design, Role, needed_mm, short_lengths_mm }
import ./gorges { Gorge, Traveler }
import ./grass { Force }
import ./section { cord_of, full_strain }
import ./stock { Stock, bundle_mm }
import ./wear { Wear }

pub type Outcome = crossed | parted(Role) | refused(Traveler)

pub data Event { steps: Int, role: Role, broken: Break }

pub fn Event.cord(self) -> CordId { CordId { role: @role, index: cord_of(@broken.spot.strand) } }

// The breaks that one cable had, in their order.
pub fn breaks_of(role: Role, events: [Event]) -> List<Break> {
  claim result == breaks_in(events, role)

  events.filter(event => event.role == role).map(event => event.broken)
}

pub type Crossing {
  pub readonly gorge: Gorge,
  pub readonly design: Design,
  pub readonly wear: Wear,
  pub readonly stock: Stock,
  pub readonly steps: Int = 0,
  pub readonly events: List<Event> = [],
  pub readonly outcome: Outcome? = none,
  floor: Cable,
  handrail: Cable,
}
  // No bridge is hung until all of its new cord has been charged to this year's stock.
  claim @stock.bundles == (if @wear.year == 1 { @gorge.bundles } else { @gorge.harvest })
  claim @stock.twisted_mm.sum() == needed_mm(@wear.new_cords(@design), @design.sag)
  // A cord is charged by its own span, so one from a narrower gorge would be too cheap.
  claim every cord in @design.cords() { cord.span == @gorge.span }
  // A crossing ends as soon as a cable parts, so its last break is in that cable.
  claim if @outcome is none { not @floor.is_parted() and not @handrail.is_parted() }
  claim if @outcome is some(:parted(role)) { @events.last()?.role == role }
  // No bridge is failed without cause, and only the cable that's named has parted.
  claim if @outcome == :parted(:floor) { @floor.is_parted() and not @handrail.is_parted() }
  claim if @outcome == :parted(:handrail) { @handrail.is_parted() and not @floor.is_parted() }
  claim if @outcome is some(:refused(balker)) { @gorge.balker(@design.sag) == balker }
  // A success takes the whole walk, by a party that's willing.
  claim if @outcome == :crossed {
    @steps >= 2 * @gorge.span + 6 * @gorge.party.size
      and (every traveler in @gorge.party { @design.sag <= traveler.steepest_sag })
  }
  // Each cable is the one that the year began with, with just the breaks that are on record for it.
  claim as_recorded(@gorge, @design, @wear, :floor, @events) == @floor
  claim as_recorded(@gorge, @design, @wear, :handrail, @events) == @handrail
  // Each break was the worst overload under the pull of a step that the party has taken.
  claim every index, event in @events {
    event.steps <= @steps and was_due(@gorge, @design, @wear, @events[..index], event)
  }

spec fn was_due(gorge: Gorge, design: Design, wear: Wear, earlier: [Event], event: Event) -> Bool {
  before = as_recorded(gorge, design, wear, event.role, earlier) else return false
  is_due(event.broken, before, bridge.hang(gorge, design, event.role, F64(event.steps)).pulls)
}

pub spec fn as_recorded(
  gorge: Gorge,
  design: Design,
  wear: Wear,
  role: Role,
  events: [Event],
) -> Cable? {
  made = as_found(gorge, design, wear, role) else return none
  after_breaks(made, breaks_in(events, role))
}

// To a proof, this is none if the cable can't be made.
fn as_found(gorge: Gorge, design: Design, wear: Wear, role: Role) -> Cable? {
  bridge.standing_cable(gorge, design, wear, role)
}

spec fn breaks_in(events: [Event], role: Role) -> [Break] {
  events.filter(it => it.role == role).map(it => it.broken)
}

pub fn Crossing.new(gorge: Gorge, design: Design, wear: Wear = Wear()) -> Crossing {
  require design.fits(gorge.span)
  claim fails
    == (needed_mm(wear.new_cords(design), design.sag) > gorge.stock_in(wear.year) * bundle_mm)
  claim if succeeds {
    result.gorge == gorge and result.design == design and result.wear == wear
  }

  claim if succeeds {
    result.steps == 0 and result.events.is_empty() and result.outcome is none
  }

  lengths_mm = short_lengths_mm(wear.new_cords(design), design.sag)
  floor = bridge.standing_cable(gorge, design, wear, :floor)
  handrail = bridge.standing_cable(gorge, design, wear, :handrail)
  if floor.is_parted() or handrail.is_parted() { panic("old breaks are from years that held") }
  Crossing {
    gorge,
    design,
    wear,
    stock: stock.charge(gorge.stock_in(wear.year), lengths_mm),
    floor,
    handrail,
  }
}

// The number of bundles used.
pub fn Crossing.score(self) -> Int {
  // The village is never charged for a bundle that it didn't need, and never gets cord for nothing.
  claim (result - 1) * bundle_mm
    < needed_mm(@wear.new_cords(@design), @design.sag)
    <= result * bundle_mm
  claim result <= @gorge.stock_in(@wear.year)

  @stock.opened
}

pub fn Crossing.cable(self, role: Role) -> read Cable {
  if role == :floor { @floor } else { @handrail }
}

pub fn Crossing.pulls(self, role: Role, steps: Int) -> List<Force> {
  bridge.hang(@gorge, @design, role, F64(steps)).pulls
}

// Moves the party on by one step, unless the crossing is over.
pub fn Crossing.step(edit self) {
  claim @stock == old @stock
  claim @gorge == old @gorge and @design == old @design and @wear == old @wear
  claim if (old @outcome) is not none { self == old self }

  // No step is skipped, and the party only goes on if both cables bear it there.
  claim if (old @outcome) is none and @outcome is none | some(:crossed) {
    @steps == old @steps + 1
      and bears(@floor, @gorge, @design, :floor, @steps)
      and bears(@handrail, @gorge, @design, :handrail, @steps)
  }

  // No break is put down to another step than this one.
  claim every index in (old @events).size..@events.size { @events[index].steps == @steps }

  // Nobody gets over on a cable that has parted.
  claim if (old @outcome) is none and @outcome == :crossed {
    not @floor.is_parted() and not @handrail.is_parted()
  }

  if @outcome is not none { return }
  if @gorge.balker(@design.sag) is some(balker) {
    @outcome = :refused(balker)
    return
  }

  @steps += 1
  for role in Role.all {
    @settle(role)
    if @outcome is not none { return }
  }

  if @steps >= bridge.steps_to_cross(@gorge) { @outcome = :crossed }
}

// No strand of the cable is overloaded with the party this far along.
spec fn bears(cable: Cable, gorge: Gorge, design: Design, role: Role, steps: Int) -> Bool {
  pulls = bridge.hang(gorge, design, role, F64(steps)).pulls
  pulls.size == cable.sections.size and is_within(cable.sections, pulls, full_strain)
}

fn Crossing.settle(edit self, role: Role) {
  require @outcome is none
  claim @gorge == old @gorge
    and @design == old @design
    and @wear == old @wear
    and @steps == old @steps
  claim if role == :floor { @handrail == old @handrail } else { @floor == old @floor }
  claim @outcome == :parted(role)
    or (@outcome is none and bears(@cable(role), @gorge, @design, role, @steps))
  claim @events.starts_with(old @events)
  claim every index in (old @events).size..@events.size { @events[index].steps == @steps }

  pulls = @pulls(role, @steps)
  edit pulled = if role == :floor { @floor } else { @handrail }
  spec midway = pulled
  breaks = pulled.settle(pulls)
  for at, broken in breaks {
    invariant breaks_in(@events, :floor)
      == breaks_in(old @events, :floor) + (if role == :floor { breaks[..at] } else { [] })
    invariant breaks_in(@events, :handrail)
      == breaks_in(old @events, :handrail) + (if role == :handrail { breaks[..at] } else { [] })
    invariant @events.starts_with(old @events)
    invariant every index in (old @events).size..@events.size { @events[index].steps == @steps }
    invariant every index, event in @events {
      was_due(@gorge, @design, @wear, @events[..index], event)
    }

    prove was_due(@gorge, @design, @wear, @events, Event { steps: @steps, role, broken }) by {
      if as_found(@gorge, @design, @wear, role) is some(made) {
        breaks_follow_on(made, breaks_in(old @events, role), midway, breaks[..at])
      }
    }

    @events.push(Event { steps: @steps, role, broken })
  }

  prove as_recorded(@gorge, @design, @wear, role, @events) == pulled by {
    if as_found(@gorge, @design, @wear, role) is some(made) {
      breaks_follow_on(made, breaks_in(old @events, role), midway, breaks)
    }
  }

  if pulled.is_parted() { @outcome = :parted(role) }
}

pub fn Crossing.finish(edit self) {
  claim @gorge == old @gorge and @design == old @design and @wear == old @wear

  while @outcome is none { @step() }
}

// A bridge's whole crossing, if it can be hung at this gorge and it holds.
pub fn if_it_holds(gorge: Gorge, design: Design, wear: Wear = Wear()) -> Crossing? {
  claim if result is some(held) {
    held.outcome == :crossed and held.gorge == gorge and held.design == design and held.wear == wear
  }

  if not design.fits(gorge.span) { return none }
  var tried = Crossing(gorge, design, wear: wear) catch _ { return none }
  tried.finish()
  if tried.outcome == :crossed { tried } else { none }
}
