// A cord, which is made of short lengths that overlap at joins.
//
// Places are counted in marks, each of which is half a metre of the gorge.
import json { Json }
import ./grass { Overlap }

// One person twists no more than this many marks of cord at a sitting.
pub const longest_length = 16

pub type Span = Int where 20 <= it <= 56
pub type Mark = Int where 0 <= it <= 56

pub data Join { from: Mark, overlap: Overlap }
pub Join is Json

pub fn Join.to(self) -> Int { @from + @overlap }

pub fn Join.covers(self, mark: Int) -> Bool { @from <= mark < @to() }

// The same join, as it's seen from the other bank.
fn Join.mirrored(self, span: Span) -> Join { Join { ..self, from: span - @to() } }

pub data Cord { span: Span, joins: List<Join> } where can_be_made(span, joins)
pub Cord is Json

// The joins are in order, clear of each other and of the ends, and no length is too long.
fn can_be_made(span: Span, joins: [Join]) -> Bool {
  claim result == (every length in 0..=joins.size { is_sound(span, joins, length) })

  var start = 0, clear_from = 0
  for at, join in joins {
    invariant start == (if at == 0 { 0 } else { joins[at - 1].from })
    invariant clear_from == (if at == 0 { 0 } else { start + joins[at - 1].overlap })

    if join.from <= clear_from or join.to() - start > longest_length { return false }
    start = join.from
    clear_from = join.to()
  }

  clear_from < span and span - start <= longest_length
}

// This length runs alone for at least a mark, and crosses no more than eight metres.
spec fn is_sound(span: Span, joins: [Join], length: Int) -> Bool {
  require 0 <= length <= joins.size

  start = if length == 0 { 0 } else { joins[length - 1].from }
  alone_from = if length == 0 { 0 } else { start + joins[length - 1].overlap }
  alone_to = if length == joins.size { Int(span) } else { Int(joins[length].from) }
  end = if length == joins.size { Int(span) } else { alone_to + joins[length].overlap }
  alone_from < alone_to and end - start <= 16
}

// How many marks long each short length is, from the first bank to the second.
pub fn Cord.lengths(self) -> List<Int> {
  claim result.size == @joins.size + 1

  // Both lengths run through an overlap, so it counts twice.
  claim result.sum() == @span + @overlaps()

  // Each runs from a bank or the start of one join, to the end of the next or the other bank.
  claim every at, length in result {
    from = if at == 0 { 0 } else { Int(@joins[at - 1].from) }
    from + length
      == (if @joins.get(at) is some(next) { next.from + next.overlap } else { Int(@span) })
  }

  var lengths = List<Int>(), start = 0
  for join in @joins {
    lengths.push(join.to() - start)
    start = join.from
  }

  lengths.push(@span - start)
  lengths
}

pub fn Cord.start_of(self, length: Size) -> Mark {
  if length == 0 { 0 } else { @joins[length - 1].from }
}

pub fn Cord.overlaps(self) -> Int { @joins.sum(join => join.overlap) }

pub fn Cord.join_at(self, mark: Int) -> Join? { @joins.first_where(join => join.covers(mark)) }

// The nearest join to this place that's clear of both ends.
pub fn fitted_join(span: Span, from: Int, overlap: Overlap) -> Join {
  Join { from: from.clamp(1, span - 1 - overlap), overlap }
}

// Makes a cord that has the `held` join. Of the others, one that it touches or covers is left out,
// one that's out of reach is drawn nearer, and the rest stay. More are added to reach the ends.
pub fn around(span: Span, held: Join, others: [Join]) -> Cord {
  claim any at in 0..result.joins.size {
    result.joins[at] == held and spares(result.joins, at, others)
  }

  behind = mirror(span, others.filter(join => join.to() < held.from))
  back = mirror(span, onward(span, held.mirrored(span), behind))
  ahead = others.filter(join => join.from > held.to())
  Cord { span, joins: back + [held] + onward(span, held, ahead) }
}

fn mirror(span: Span, joins: [Join]) -> List<Join> {
  joins.reversed().map(join => join.mirrored(span))
}

// The joins between the held one and the second bank.
fn onward(span: Span, held: Join, ahead: [Join]) -> List<Join> {
  claim result.size >= ahead.size
  claim every i in 0..ahead.size {
    stays_or_is_drawn_in(ahead[i], result[i], if i == 0 { held } else { result[i - 1] })
  }

  var joins = List<Join>(), last = held
  for next in ahead {
    last = Join { ..next, from: min(next.from, last.from + longest_length - next.overlap) }
    joins.push(last)
  }

  while last.from + longest_length < span {
    last.from += longest_length - last.overlap
    joins.push(last)
  }

  joins
}

pub fn Cord.with_join_changed(self, before: Join, after: Join) -> Cord {
  // A move takes away no join that it doesn't touch or cover.
  claim any at in 0..result.joins.size {
    result.joins[at] == after and spares(result.joins, at, @joins.filter(join => join != before))
  }

  around(@span, after, @joins.filter(join => join != before))
}

// Going out each way from `joins[at]`, the next joins are all those others that are clear of it.
spec fn spares(joins: [Join], at: Int, others: [Join]) -> Bool {
  require 0 <= at < joins.size

  behind = others.filter(join => join.to() < joins[at].from)
  ahead = others.filter(join => join.from > joins[at].to())
  behind.size <= at < joins.size - ahead.size
    and (every i in 0..behind.size {
      stays_or_is_drawn_in(behind[behind.size - 1 - i], joins[at - 1 - i], joins[at - i])
    })
    and (every i in 0..ahead.size {
      stays_or_is_drawn_in(ahead[i], joins[at + 1 + i], joins[at + i])
    })
}

// A join is as it was, unless it's been drawn to just eight metres from one that was too far off.
spec fn stays_or_is_drawn_in(was: Join, now: Join, inner: Join) -> Bool {
  now == was
    or (now.overlap == was.overlap and across(inner, was) > 16 and across(inner, now) == 16)
}

spec fn across(a: Join, b: Join) -> Int {
  max(a.from + a.overlap, b.from + b.overlap) - min(a.from, b.from)
}

// The cord with one join fewer, if it can do without that one.
pub fn Cord.without(self, place: Size) -> Cord? {
  require place < @joins.size
  claim if result is some(rest) {
    rest.span == @span and rest.joins == @joins[..place] + @joins[place + 1..]
  }

  // The page gives this as the reason, so there mustn't be another.
  spec start = if place == 0 { 0 } else { Int(@joins[place - 1].from) }
  spec end = if @joins.get(place + 1) is some(next) { next.from + next.overlap } else { Int(@span) }
  claim (result is none) == (end - start > 16)

  joins = @joins[..place] + @joins[place + 1..]
  if can_be_made(@span, joins) { Cord { span: @span, joins } } else { none }
}

// Where a new join would go, to cover a mark.
pub fn Cord.room_for(self, mark: Mark, overlap: Overlap) -> Join? {
  claim if result is some(join) {
    join.overlap == overlap and is_place(self, mark, join.from, overlap)
  }

  // The page gives this as the reason, so there mustn't be another.
  claim (result is none) == not (any from in 0..@span { is_place(self, mark, from, overlap) })

  // Any other place is further off center, or as far and further from the first bank.
  claim if result is some(join) {
    every from in 0..@span {
      (ours, theirs) = (off_center(mark, join.from, overlap), off_center(mark, from, overlap))
      if is_place(self, mark, from, overlap) {
        ours < theirs or (ours == theirs and join.from <= from)
      }
    }
  }

  // The places that fit are all in a row, so the best is the last up to the center, or else the
  // first.
  centered = mark - overlap / 2
  var best: Join? = none
  for from in max(mark + 1 - overlap, 0)..=mark {
    join = Join { from, overlap }
    if @is_clear_for(join) and (best is none or from <= centered) { best = join }
  }

  best
}

fn Cord.is_clear_for(self, join: Join) -> Bool {
  0 < join.from
    and join.to() < @span
    and @joins.all(it => it.to() < join.from or join.to() < it.from)
}

// A join here would cover the mark, and have a mark of unjoined cord on each side.
spec fn is_place(cord: Cord, mark: Int, from: Int, overlap: Int) -> Bool {
  from <= mark < from + overlap and is_unjoined(cord, from - 1, from + overlap + 1)
}

spec fn is_unjoined(cord: Cord, from: Int, to: Int) -> Bool {
  0 <= from < to <= cord.span
    and (every join in cord.joins { join.from + join.overlap <= from or to <= join.from })
}

// From the middle of a mark to the middle of a join, in half marks.
spec fn off_center(mark: Int, from: Int, overlap: Int) -> Int {
  (2 * from + overlap - (2 * mark + 1)).abs()
}

pub fn Cord.with_join_added(self, join: Join) -> Cord {
  require @is_clear_for(join)
  claim result.span == @span
  claim any at in 0..=@joins.size { result.joins == @joins[..at] + [join] + @joins[at..] }

  at = @joins.find_where(it => it.from > join.from) else @joins.size
  Cord { span: @span, joins: @joins[..at] + [join] + @joins[at..] }
}

// The middle of the longest unjoined stretch. Both ties go to the nearer the first bank.
pub fn Cord.roomiest_mark(self) -> Mark {
  claim any at in 0..=@joins.size {
    (from, to) = stretch(self, at)
    0 <= (to - 1 - result) - (result - from) <= 1
      and (every other in 0..=@joins.size {
        size = stretch(self, other).1 - stretch(self, other).0
        size < to - from or (size == to - from and from <= stretch(self, other).0)
      })
  }

  stretches = List.filled_by(@joins.size + 1, at => {
    from = if at == 0 { 0 } else { @joins[at - 1].to() }
    (from, (@joins.get(at)?.from else @span) - from)
  })

  (start, size) = stretches.min_by(it => (-it.1, it.0)) else panic("every cord has a length")
  start + (size - 1) / 2
}

// Where one length runs alone, between joins or banks.
spec fn stretch(cord: Cord, length: Int) -> (Int, Int) {
  require 0 <= length <= cord.joins.size

  from = if length == 0 { 0 } else { cord.joins[length - 1].from + cord.joins[length - 1].overlap }
  (from, if length == cord.joins.size { Int(cord.span) } else { Int(cord.joins[length].from) })
}
