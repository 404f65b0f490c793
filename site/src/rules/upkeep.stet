// Keeping one bridge standing for seven years.
//
// All that's remembered is the first bridge and each year's renewals. The years themselves are
// played again from those, so nothing else that was tried can leave a trace.
import json { Json }
import ./cord { Cord }
import ./crossing { Crossing }
import ./design { CordId, Design, Role, Rope }
import ./gorges { Gorge }
import ./wear { Wear, last_year }

// A cord that takes the place of an old one.
pub data Renewal { id: CordId, cord: Cord }
pub Renewal is Json

// The years that are over: the bridge of year 1, and the renewals of each year since.
pub data Past { first: Design, renewals: List<List<Renewal>> = [] }
pub Past is Json

// `chosen` are the renewals of the year that's open.
pub data Upkeep { past: Past, chosen: List<Renewal> = [] }
pub Upkeep is Json

pub fn Upkeep.a_year_on(self) -> Upkeep {
  Upkeep { past: Past { ..@past, renewals: @past.renewals + [@chosen] } }
}

// Year 1 can't be reopened.
pub fn Upkeep.a_year_back(self) -> Upkeep? {
  var past = @past
  chosen = try past.renewals.pop()
  Upkeep { past, chosen }
}

pub proof fn going_back_reopens_the_year(sent: Upkeep, tried: List<Renewal>) {
  claim Upkeep { ..sent.a_year_on(), chosen: tried }.a_year_back() == sent
}

// A bridge as it's laid in some year.
pub data Laid { design: Design, wear: Wear = Wear() }

pub fn Laid.renewals(self) -> List<Renewal> {
  @design.ids()
    .filter(id => not @wear.is_kept(id))
    .map(id => Renewal { id, cord: @design.cord(id) })
}

// The crossings of the years that are over, from year 1 on.
pub type Years { pub readonly held: List<Crossing> }
  claim 1 <= @held.size <= 6
  claim every index, year in @held {
    year.outcome == :crossed and year.wear.year == index + 1 and year.gorge == @held[0].gorge
  }
  claim every index in 1..@held.size {
    follows(@held[index - 1], @held[index].design, @held[index].wear)
  }

// From one year to the next, a cord only gets younger, whole or differently joined by being made
// anew. A Crossing is charged for just those cords.
spec fn follows(last: Crossing, design: Design, wear: Wear) -> Bool {
  wear.year == last.wear.year + 1
    and design.sag == last.design.sag
    and rope_follows(last.design.floor, design.floor, wear, :floor)
    and rope_follows(last.design.handrail, design.handrail, wear, :handrail)
    and (every id: CordId { wear.age(id) == 0 or wear.age(id) == last.wear.age(id) + 1 })
    and wear.breaks == (last.wear.breaks + last.events).filter(it => wear.age(it.cord()) > 0)
}

spec fn rope_follows(was: Rope, now: Rope, wear: Wear, role: Role) -> Bool {
  now.twist == was.twist
    and now.cords.size == was.cords.size
    and (every index, cord in now.cords {
      wear.age(CordId { role, index }) == 0 or cord == was.cords[index]
    })
}

// It's none unless each year could have been played, and there's another to come.
pub fn Years.of(gorge: Gorge, past: Past) -> Years? {
  claim if result is some(years) {
    years.held.size == past.renewals.size + 1
      and years.held[0].design == past.first
      and years.held[0].gorge == gorge
  }

  if past.renewals.size + 1 >= last_year { return none }
  var years = Years { held: [try crossing.if_it_holds(gorge, past.first)] }
  for renewals in past.renewals {
    laid = try years.checked_lay(renewals)
    years.held.push(try crossing.if_it_holds(gorge, laid.design, wear: laid.wear))
  }

  years
}

fn Years.last(self) -> read Crossing { @held[@held.size - 1] }

// The bundles that each year took.
pub fn Years.spent(self) -> List<Int> { @held.map(year => year.score()) }

// The bridge of the year that's open, with these cords renewed.
pub fn Years.lay(self, renewals: [Renewal]) -> Laid {
  claim follows(@held[@held.size - 1], result.design, result.wear)
  claim every id: CordId {
    (result.wear.age(id) == 0) == (any it in renewals { it.id == id })
  }

  last = @last()
  Laid {
    design: Design {
      floor: renewed(last.design.floor, :floor, renewals),
      handrail: renewed(last.design.handrail, :handrail, renewals),
      sag: last.design.sag,
    },
    wear: last.wear.next(last.events, renewals.map(renewal => renewal.id)),
  }
}

fn renewed(rope: Rope, role: Role, renewals: [Renewal]) -> Rope {
  cords = List.filled_by(rope.cords.size, index => {
    renewals.first_where(it => it.id == CordId { role, index })?.cord else rope.cords[index]
  })

  Rope { ..rope, cords }
}

// Renewals from a save may name a cord twice, or one that isn't there, or be for another gorge.
pub fn Years.checked_lay(self, renewals: [Renewal]) -> Laid? {
  laid = @lay(renewals)
  if laid.renewals() == renewals and laid.design.fits(@last().gorge.span) { laid } else { none }
}

// Renews a cord that's kept, with its old joins, or puts back the old one if it's been renewed.
pub fn Years.switch(self, laid: Laid, id: CordId) -> Laid {
  claim follows(@held[@held.size - 1], result.design, result.wear)
  claim result.wear.is_kept(id) != laid.wear.is_kept(id)

  var renewals = laid.renewals().filter(renewal => renewal.id != id)
  if laid.wear.is_kept(id) { renewals.push(Renewal { id, cord: laid.design.cord(id) }) }
  @lay(renewals)
}
