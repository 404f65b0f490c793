import random

fn at(from: Mark) -> Join { Join { from, overlap: 2 } }

fn places(cord: Cord) -> List<Int> { cord.joins.map(join => join.from) }

test "a cord is made of the longest lengths that reach the banks" {
  cord = around(40, at(20), [])
  expect places(cord) == [6, 20, 34]
  expect cord.lengths() == [8, 16, 16, 6]
}

test "a join covers its overlap and no more" {
  cord = around(20, at(9), [])
  expect [8, 9, 10, 11].map(mark => cord.join_at(mark) is not none) == [false, true, true, false]
}

test "moving a join leaves the others alone while they're in reach" {
  cord = Cord { span: 36, joins: [at(10), at(22)] }
  expect places(cord.with_join_changed(at(10), at(8))) == [8, 22]
}

test "a join draws its neighbor along, and then needs another" {
  cord = Cord { span: 36, joins: [at(10), at(22)] }
  expect places(cord.with_join_changed(at(10), at(6))) == [6, 20]
  expect places(cord.with_join_changed(at(10), at(5))) == [5, 19, 33]
}

test "a join that's no longer needed stays" {
  cord = Cord { span: 36, joins: [at(8), at(19), at(33)] }
  expect places(cord.with_join_changed(at(19), at(20))) == [8, 20, 33]
}

test "a cord can't have a long length, joins that touch, or a join at its end" {
  expect can_be_made(20, [at(14)]) and can_be_made(20, [at(4)])
  expect not can_be_made(20, [at(15)]) and not can_be_made(20, [at(3)])
  expect not can_be_made(20, [at(8), at(10)]) and not can_be_made(20, [at(12), at(8)])
  expect not can_be_made(20, [at(0), at(8)]) and not can_be_made(20, [at(8), at(18)])
}

test "any moves leave a cord that can be made" (span: Span, moves: List<(u8, i8, Overlap)>) {
  var cord = around(span, at(9), [])
  for (pick, from, overlap) in moves {
    held = fitted_join(span, from, overlap)
    cord = cord.with_join_changed(cord.joins[pick % cord.joins.size], held)
    expect cord.joins.has(held)
    expect cord.lengths().all(length => 2 <= length <= 16)
  }
}

// Any cord at all. Some are crowded with joins, and some have hardly one to spare.
fn drawn_cord(span: Span, seed: Int) -> Cord {
  var rng = random.new(seed)
  loop {
    widest_gap = 1 + rng.below(14)
    var joins = List<Join>(), from = 1 + rng.below(widest_gap), overlap = 1 + rng.below(5)
    while from + overlap < span {
      joins.push(Join { from, overlap })
      from += overlap + 1 + rng.below(widest_gap)
      overlap = 1 + rng.below(5)
    }

    if can_be_made(span, joins) { return Cord { span, joins } }
  }
}

test "a move changes only the joins that it touches, unless a length would be too long" (
  span: Span,
  seed: u32,
  overlap: Overlap,
) {
  cord = drawn_cord(span, seed)
  before = cord.joins[seed % cord.joins.size]
  for from in 1..span - overlap {
    after = Join { from, overlap }
    clear = cord.joins.filter(it => it != before and (it.to() < from or it.from > after.to()))
    wanted = (clear + [after]).sorted_by(it => it.from)
    made = cord.with_join_changed(before, after).joins
    if can_be_made(span, wanted) { expect made == wanted } else { expect made.size >= wanted.size }
  }
}

test "a join can be removed just when the two lengths that it joins make eight metres or less" {
  cord = Cord { span: 32, joins: [at(3), at(14), at(18), at(29)] }
  expect [0, 1, 2, 3].map(place => cord.without(place).map(it => places(it)))
    == [some([14, 18, 29]), none, none, some([3, 14, 18])]
}

test "a new join is as nearly centered as fits, and of two places takes the nearer the first bank" {
  cord = Cord { span: 20, joins: [Join { from: 13, overlap: 3 }] }
  expect [6, 1, 11].map(mark => cord.room_for(mark, 3)?.from else 0) == [5, 1, 9]
  expect [1, 2, 3, 4, 5].map(overlap => cord.room_for(6, overlap)?.from else 0) == [6, 5, 5, 4, 4]
  expect [0, 12, 14, 16, 18, 19].all(mark => cord.room_for(mark, 3) is none)
  expect cord.room_for(18, 2) == at(17)
}

// A cord as a line of text, with "=" where it's joined and "-" where it isn't.
fn drawing(cord: Cord) -> Text {
  List.filled_by(cord.span, mark => if cord.join_at(mark) is none { "-" } else { "=" }).join("")
}

test "on any cord, a new join goes where a search of its drawing puts it, and can be removed" (
  span: Span,
  seed: u32,
  overlap: Overlap,
) {
  cord = drawn_cord(span, seed)
  drawn = drawing(cord)
  starts = List
    .filled_by(span - overlap - 1, before => before + 1)
    .filter(from => not drawn[from - 1..from + overlap + 1].has('='))
  for mark in 0..span {
    wanted = starts
      .filter(from => from <= mark < from + overlap)
      .min_by(from => (((mark - from) - (from + overlap - 1 - mark)).abs(), from))
    expect cord.room_for(mark, overlap) == wanted.map(from => Join { from, overlap })

    join = cord.room_for(mark, overlap) else continue
    added = cord.with_join_added(join)
    expect drawing(added) == drawn[..join.from] + "=".repeat(overlap) + drawn[join.to()..]
    expect added.without(added.joins.find(join) else panic("it wasn't added")) == cord
  }
}

test "the roomiest mark is the middle of the longest stretch, and ties go to the first bank" {
  expect Cord { span: 20, joins: [at(13)] }.roomiest_mark() == 6
  expect Cord { span: 20, joins: [at(4)] }.roomiest_mark() == 12
  expect Cord { span: 20, joins: [at(2), at(11)] }.roomiest_mark() == 7
}

test "on any cord, the roomiest mark is where its drawing says, and has room if any mark has" (
  span: Span,
  seed: u32,
  overlap: Overlap,
) {
  cord = drawn_cord(span, seed)
  drawn = drawing(cord)
  longest = drawn.split('=').list().map(it => it.size).max() else panic("nothing was drawn")
  start = drawn.find_bytes("-".repeat(longest)) else panic("it's in the drawing")
  mark = cord.roomiest_mark()
  expect (start + longest - 1 - mark) - (mark - start) is 0 | 1
  expect (cord.room_for(mark, overlap) is not none) == (longest >= overlap + 2)
}
