// All that the player chooses, and the lengths of cord that it takes.
import json { Json }
import ./cord { Cord, Join, Mark, Span, longest_length }
import ./grass { Overlap, Twist }

pub const mark_cm = 50

pub type CordCount = Int where min_cords <= it <= max_cords
pub const min_cords = 2
pub const max_cords = 10

// How many marks each cord's joins are shifted from those of the cord before.
pub type Stagger = Int where min_stagger <= it <= max_stagger
pub const min_stagger = 0
pub const max_stagger = 7

// How far the middle of the bridge hangs below its ends, as a percentage of the span.
pub type Sag = Int where min_sag <= it <= max_sag
pub const min_sag = 4
pub const max_sag = 16

pub table Role | label: Str {
  floor        | "Floor"
  handrail     | "Handrail"
}

pub Role is Json

// One cord of a bridge.
pub data CordId { role: Role, index: Size }
pub CordId is Json

// A regular way to lay out joins, which the player can then move one at a time.
pub data Pattern { overlap: Overlap, stagger: Stagger }
pub Pattern is Json

fn Pattern.cord(self, span: Span, index: Size) -> Cord {
  pitch = longest_length - @overlap
  cord.around(span, cord.fitted_join(span, pitch - index * @stagger % pitch, @overlap), [])
}

pub data Rope { twist: Twist, pattern: Pattern, cords: List<Cord> }
  where min_cords <= cords.size <= max_cords

pub Rope is Json

pub fn Rope.new(span: Span, count: CordCount, twist: Twist, pattern: Pattern) -> Rope {
  Rope { twist, pattern, cords: List.filled_by(count, index => pattern.cord(span, index)) }
}

fn Rope.span(self) -> Span { @cords[0].span }

pub fn Rope.with_pattern(self, pattern: Pattern) -> Rope {
  Rope(@span(), @cords.size, @twist, pattern)
}

// The cords that stay keep their joins, and new ones follow the pattern.
pub fn Rope.with_count(self, count: CordCount) -> Rope {
  cords = List.filled_by(count, index => @cords.get(index) else @pattern.cord(@span(), index))
  Rope { ..self, cords }
}

pub fn Rope.with_join_changed(self, index: Size, before: Join, after: Join) -> Rope {
  if before == after { return self }
  @with_cord(index, @cords[index].with_join_changed(before, after))
}

// The rope with a new join over one mark of a cord, and that join, if there's room for it.
pub fn Rope.with_join_over(self, index: Size, mark: Mark) -> (Rope, Join)? {
  require index < @cords.size
  spec room = @cords[index].room_for(mark, @pattern.overlap)
  claim if result is some((_, join)) { room == join } else { room is none }
  claim if result is some((rope, join)) {
    rope.cords[index].joins.has(join) and join.from <= mark < join.from + join.overlap
  }

  // No other join changes, on this cord or another.
  claim if result is some((rope, join)) {
    rope.cords[index].joins.filter(it => it != join) == @cords[index].joins
      and rope.cords.size == @cords.size
      and (every other, cord in @cords { other == index or rope.cords[other] == cord })
  }

  // Removing it is never refused, and gives back the same rope, and so the same bill.
  claim if result is some((rope, join)) {
    rope.cords[index].joins.find(join) is some(place)
      and rope.cords[index].without(place) is some(rest)
      and rope.with_cord(index, rest) == self
  }

  join = try @cords[index].room_for(mark, @pattern.overlap)
  (@with_cord(index, @cords[index].with_join_added(join)), join)
}

pub fn Rope.with_cord(self, index: Size, cord: Cord) -> Rope {
  var cords = @cords
  cords[index] = cord
  Rope { ..self, cords }
}

pub data Design { floor: Rope, handrail: Rope, sag: Sag }
pub Design is Json

pub fn Design.rope(self, role: Role) -> edit Rope {
  match role {
    :floor => @floor
    :handrail => @handrail
  }
}

pub fn Design.cords(self) -> List<Cord> {
  // The claims that a new bridge pays for every cord, and that each fits its gorge, go by this.
  claim result == @floor.cords + @handrail.cords

  @floor.cords + @handrail.cords
}

// The floor's cords, and then the handrail's.
pub fn Design.ids(self) -> List<CordId> {
  // A cord that was left out here would be free, and one that came twice would be charged twice.
  claim result.size == @floor.cords.size + @handrail.cords.size
  claim every at, id in result {
    if at < @floor.cords.size {
      id.role == :floor and id.index == at
    } else {
      id.role == :handrail and id.index == at - @floor.cords.size
    }
  }

  floor = List.filled_by(@floor.cords.size, index => CordId { role: :floor, index })
  floor + List.filled_by(@handrail.cords.size, index => CordId { role: :handrail, index })
}

pub fn Design.cord(self, id: CordId) -> Cord { @rope(id.role).cords[id.index] }

pub fn Design.fits(self, span: Span) -> Bool { @cords().all(cord => cord.span == span) }

// How much cord it takes to cross one mark. A shallow curve that sags by s of its span is longer
// than the straight line by 8s²/3.
pub fn mark_mm(sag: Sag) -> Size {
  // That's 500 mm × (1 + 8s²/3), rounded up.
  claim (result - 1) * 30_000 < 500 * (30_000 + 8 * sag * sag) <= result * 30_000

  mark_cm * 10 + (2 * sag * sag).ceil_div(15)
}

fn spans(cords: [Cord]) -> Int { cords.sum(cord => cord.span) }

fn overlaps(cords: [Cord]) -> Int { cords.sum(cord => cord.overlaps()) }

// Each cord crosses the whole gorge, and is double wherever it's joined.
pub spec fn needed_mm(cords: [Cord], sag: Sag) -> Int {
  doubled = cords.sum(cord => cord.joins.sum(join => join.overlap))
  (cords.sum(cord => cord.span) + doubled) * mark_mm(sag)
}

// Every short length in these cords.
pub fn short_lengths_mm(cords: [Cord], sag: Sag) -> List<Size> {
  claim result.sum() == needed_mm(cords, sag)

  var lengths_mm = List<Size>()
  for at, cord in cords {
    invariant lengths_mm.sum() == needed_mm(cords[..at], sag)

    lengths_mm.extend(scaled(cord.lengths(), mark_mm(sag)))
  }

  lengths_mm
}

fn scaled(lengths: [Int], factor: Size) -> List<Size> {
  claim result.sum() == lengths.sum() * factor

  var products = List<Size>()
  for length in lengths { products.push(length * factor) }

  products
}

// What the cord is spent on.
pub data Bill { across_mm: Int, sag_mm: Int, overlaps_mm: Int }

pub fn Bill.total_mm(self) -> Int { @across_mm + @sag_mm + @overlaps_mm }

pub fn Bill.new(cords: [Cord], sag: Sag) -> Bill {
  claim result.across_mm + result.sag_mm + result.overlaps_mm == needed_mm(cords, sag)
  claim result.total_mm() == needed_mm(cords, sag)
  claim result.across_mm == 500 * cords.sum(cord => cord.span)
  claim result.sag_mm == (mark_mm(sag) - 500) * cords.sum(cord => cord.span)

  marks = spans(cords)
  across_mm = marks * mark_cm * 10
  Bill {
    across_mm,
    sag_mm: marks * mark_mm(sag) - across_mm,
    overlaps_mm: overlaps(cords) * mark_mm(sag),
  }
}
