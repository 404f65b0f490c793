const plain = Strand { strength: 50_000 }
const joined = Strand { strength: 50_000, grip: 20_000 }

fn of_cords(cords: [Strand]) -> Section { Section(cords.flat_map(cord => List.filled(3, cord))) }

fn kilograms(section: Section, pull: Force) -> List<Int> {
  List.filled_by(section.strands.size, strand => (section.load(strand, pull) + 500) / 1000)
}

test "a broken strand's load goes to its own cord and the cord on each side, round the ring" {
  var section = of_cords([plain; 5])
  section.release(1)
  expect kilograms(section, 600_000) == [45, 0, 45, 45, 45, 45, 40, 40, 40, 40, 40, 40, 45, 45, 45]
}

test "load passes over a cord that has gone, to the next that survives" {
  var section = of_cords([plain; 5])
  for strand in 3..6 { section.release(strand) }
  expect kilograms(section, 480_000) == [48, 48, 48, 0, 0, 0, 48, 48, 48, 32, 32, 32, 32, 32, 32]
  section.release(0)
  expect kilograms(section, 480_000) == [0, 54, 54, 0, 0, 0, 54, 54, 54, 32, 32, 32, 38, 38, 38]
}

test "a cable parts only when its last strand goes" {
  var section = of_cords([plain; 2])
  for strand in 0..5 { section.release(strand) }
  expect not section.is_parted() and section.load(5, 70_000) == 70_000
  section.release(5)
  expect section.is_parted() and section.safe_pull() == 0
}

test "a join beside whole cords bears more than joins side by side" {
  expect (of_cords([joined, joined, joined]).safe_pull() + 500) / 1000 == 180
  expect (of_cords([joined, plain, plain]).safe_pull() + 500) / 1000 == 260
}

test "a strand slips if its grip is less than its strength, and otherwise snaps" {
  expect joined.failure() == :slipped and plain.failure() == :snapped
  expect Strand { strength: 30_000, grip: 60_000 }.failure() == :snapped
}

test "the safe pull is the very last that overloads nothing" (broken: List<u8>) {
  var section = of_cords([joined, plain, plain, plain])
  for strand in broken { section.release(strand % 11) }
  safe = section.safe_pull()
  expect List.filled_by(12, strand => section.strain(strand, safe)).all(strain => strain <= 1000)
  expect List.filled_by(12, strand => section.strain(strand, safe + 1)).any(strain => strain > 1000)
}
