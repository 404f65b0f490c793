const staggered = Pattern { overlap: 2, stagger: 6 }

fn places(rope: Rope) -> List<List<Int>> {
  rope.cords.map(cord => cord.joins.map(join => Int(join.from)))
}

test "stagger shifts each cord's joins, and wraps round" {
  expect places(Rope(20, 4, 20, staggered)) == [[14], [8], [2, 16], [10]]
  expect places(Rope(20, 2, 20, Pattern { overlap: 3, stagger: 0 })) == [[13], [13]]
}

test "changing the number of cords keeps a join that was moved by hand" {
  var rope = Rope(20, 2, 20, staggered)
  rope.cords[0] = cord.around(20, Join { from: 11, overlap: 4 }, [])
  expect places(rope.with_count(3)) == [[11], [8], [2, 16]]
  expect rope.with_count(3).with_count(2) == rope
}

test "moving a join changes that join alone, on whichever cord" {
  // Each cord's first join is in a place of its own.
  cords = List.filled_by(10, index => Cord {
    span: 30,
    joins: [Join { from: 3 + index, overlap: 2 }, Join { from: 16, overlap: 1 }],
  })

  rope = Rope { twist: 20, pattern: staggered, cords }
  index = each(0..10)
  moved = Join { from: 17, overlap: 2 }
  var expected = copy rope
  expected.cords[index] = Cord { span: 30, joins: [Join { from: 3 + index, overlap: 2 }, moved] }
  expect rope.with_join_changed(index, Join { from: 16, overlap: 1 }, moved) == expected
}

test "the bill counts the span, the sag and each overlap" {
  design = Design {
    floor: Rope(20, 3, 20, staggered),
    handrail: Rope(20, 2, 20, staggered),
    sag: 15,
  }

  // A mark takes 530 mm. There are 5 cords of 20 marks, and 6 joins of 2.
  expect Bill(design.cords(), 15) == Bill { across_mm: 50_000, sag_mm: 3000, overlaps_mm: 6360 }
  expect short_lengths_mm(design.cords(), 15)[..4] == [8480, 3180, 5300, 6360]
}

test "every pattern can be laid across every span" (span: Span, pattern: Pattern) {
  rope = Rope(span, 10, 20, pattern)
  expect rope.cords.all(cord => cord.joins.all(join => join.overlap == pattern.overlap))
}

test "a design doesn't fit if any one cord is for another span" {
  var design = Design {
    floor: Rope(26, 2, 20, staggered),
    handrail: Rope(26, 2, 20, staggered),
    sag: 9,
  }

  expect design.fits(26)
  edit rope = design.rope(each(Role.floor, Role.handrail))
  rope.cords[each(0, 1)] = staggered.cord(20, 0)
  expect not design.fits(26) and not design.fits(20)
}

test "an added join has the slider's overlap, whatever the cord's other joins have" {
  var rope = Rope(20, 3, 20, staggered)
  rope.cords[1] = cord.around(20, Join { from: 11, overlap: 4 }, [])
  (added, join) = rope.with_join_over(1, 5) else panic("there's room")
  expect join == Join { from: 4, overlap: 2 } and places(added) == [[14], [4, 11], [2, 16]]
  expect rope.with_join_over(2, 4) is none
}
