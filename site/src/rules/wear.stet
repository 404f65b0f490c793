// What the years have done to a bridge: how old each cord is, and which strands are still broken.
import ./cable { Break }
import ./cord { Cord }
import ./crossing { Event, breaks_of }
import ./design { Bill, CordId, Design, Role }
import ./grass { Age }

pub const last_year = 7

pub type Year = Int where 1 <= it <= last_year

// A cord that has never been renewed was made in year 1. The breaks are from the earlier years, in
// the order that they came.
pub type Wear {
  pub readonly year: Year = 1,
  pub readonly breaks: List<Event> = [],
  renewed_in: Map<CordId, Year> = Map(),
}
  claim every _, made in @renewed_in { made <= @year }
  // A cord is whole in the year that it's made.
  claim every event in @breaks { (@renewed_in.get(event.cord()) else 1) < @year }

// A new bridge has none.
pub fn Wear.new() -> Wear { Wear {} }

pub fn Wear.age(self, id: CordId) -> Age { @year - (@renewed_in.get(id) else 1) }

// Whether a cord is left from an earlier year.
pub fn Wear.is_kept(self, id: CordId) -> Bool { @age(id) > 0 }

// The cords that are made this year, and so have to be paid for.
pub fn Wear.new_cords(self, design: Design) -> List<Cord> {
  spec made = design.ids().filter(id => @age(id) == 0)
  claim result.size == made.size
  claim every at, id in made { design.rope(id.role).cords.get(id.index) == result[at] }

  // So a new bridge pays for every cord.
  claim if @year == 1 { result == design.cords() }

  design.ids().filter(id => not @is_kept(id)).map(id => design.cord(id))
}

pub fn Wear.bill(self, design: Design) -> Bill { Bill(@new_cords(design), design.sag) }

pub fn Wear.breaks_in(self, role: Role) -> List<Break> { breaks_of(role, @breaks) }

// The wear a year later, given this year's breaks and the cords that are then renewed.
pub fn Wear.next(self, events: [Event], renewed: [CordId]) -> Wear {
  require @year < last_year
  claim result.year == @year + 1
  claim every id: CordId {
    result.age(id) == (if renewed.has(id) { 0 } else { @age(id) + 1 })
  }

  claim result.breaks == (@breaks + events).filter(event => not renewed.has(event.cord()))

  year = @year + 1
  var renewed_in = @renewed_in
  for at, id in renewed {
    invariant every other: CordId {
      renewed_in.get(other)
        == (if renewed[..at].has(other) { some(year) } else { @renewed_in.get(other) })
    }

    renewed_in[id] = year
  }

  breaks = (@breaks + events).filter(event => not renewed.has(event.cord()))
  Wear { year, breaks, renewed_in }
}
