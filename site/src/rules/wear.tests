import ./bridge
import ./gorges
import ./helpers { snap }

const brook = gorges.all[0]

fn floor_cord(index: Size) -> CordId { CordId { role: :floor, index } }

test grass.worn {
  26_520, 1 => 23_868
  26_520, 3 => 18_564
  29_698, 3 => 20_788
  29_698, 6 => 11_879
}

test "each cord wears from the year that it was made, and takes the same share of the pull" {
  wear = Wear().next([], []).next([], [floor_cord(1)]).next([], [floor_cord(2)])
  made = bridge.make_cable(brook, brook.first_design(), :floor)
  standing = bridge.standing_cable(brook, brook.first_design(), wear, :floor)
  joined = [0, 3, 6, 9].map(strand => standing.sections[13].strands[strand])
  expect joined.map(it => it.grip else 0) == [18_564, 23_868, 26_520, 18_564]
  expect joined.map(it => it.strength) == [20_788, 26_728, 29_698, 20_788]
  expect standing.sections.map(it => it.shares) == made.sections.map(it => it.shares)
  expect wear.age(CordId { role: :handrail, index: 2 }) == 3
}

fn slack_marks(wear: Wear, role: Role, strand: Size) -> List<Size> {
  sections = bridge.standing_cable(brook, brook.first_design(), wear, role).sections
  marks: List<Size> = List.filled_by(20, mark => mark)
  marks.filter(mark => not sections[mark].holds[strand])
}

test "a strand stays broken until its own cord is renewed" {
  broken =
    Wear().next([snap(:floor, 1, strand: 4), snap(:handrail, 18, strand: 4)], [floor_cord(0)])
  expect slack_marks(broken.next([], []), :floor, 4) == [0, 1, 2, 3, 4, 5]
  mended = broken.next([], [floor_cord(1)])
  expect slack_marks(mended, :floor, 4).is_empty()
  expect slack_marks(mended, :handrail, 4) == [14, 15, 16, 17, 18, 19]
}

test "old breaks pass on their load in their old order" {
  (first, second) = (snap(:floor, 5, strand: 0), snap(:floor, 5, strand: 3))
  shares = [(first, second), (second, first)].map(((earlier, later)) => {
    wear = Wear().next([earlier], []).next([later], [])
    bridge.standing_cable(brook, brook.first_design(), wear, :floor).sections[5].shares[6]
  })

  // Cord 3 is next to cord 2 alone. It gains a seventh of 2a's share, or an eighth if 2a goes
  // first.
  expect shares[0] > shares[1] + 2000
}
