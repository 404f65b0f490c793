import ./section { Strand }

// A cable of 20 marks and 5 cords, whose strands bear 50 kg apart from the flaws. Each flaw is a
// mark, a strand and a strength in kg.
fn flawed(flaws: [(Int, Int, Int)]) -> Cable {
  Cable {
    sections: List.filled_by(20, mark => Section(List.filled_by(15, strand => {
      flaw = flaws.first_where(it => it.0 == mark and it.1 == strand) else (0, 0, 50)
      Strand { strength: flaw.2 * 1000 }
    }))),
  }
}

// This is 40 kg on each strand.
const pulls: List<Force> = List.filled(20, 600_000)

fn summary(breaks: [Break]) -> List<(Int, Int, Int)> {
  breaks.map(it => (Int(it.spot.mark), Int(it.spot.strand), (it.load + 500) / 1000))
}

test "a sound cable loses nothing" {
  var cable = flawed([])
  expect cable.settle(pulls).is_empty()
}

test "one thin strand can go without the rest, and is slack only nearby" {
  var cable = flawed([(10, 4, 30)])
  expect summary(cable.settle(pulls)) == [(10, 4, 40)]
  expect [5, 6, 14, 15].map(mark => cable.sections[mark].holds[4]) == [true, false, false, true]
}

test "a break's load has moved before the next break is chosen" {
  // Strand 12 starts overloaded and strand 5 doesn't. But 5 is beside the first break, and so
  // overtakes it.
  var cable = flawed([(10, 4, 30), (10, 12, 39), (11, 5, 41)])
  expect summary(cable.settle(pulls))[..2] == [(10, 4, 40), (11, 5, 45)]
  expect cable.is_parted()
}

test "a weak strand is spared if it's across the cable, or far along it" {
  var cable = flawed([(10, 4, 30), (10, 12, 41), (15, 5, 41)])
  expect summary(cable.settle(pulls)) == [(10, 4, 40)]
}

test "of two equal flaws, the one nearer the first bank goes first" {
  var cable = flawed([(19, 4, 30), (0, 4, 30)])
  expect summary(cable.settle(pulls)) == [(0, 4, 40), (19, 4, 40)]
}
