import ./cord { Cord, Join, Span }
import ./design { Pattern, Rope, Sag, CordCount }
import ./grass { Twist }
import ./helpers { brook_on_36, played }

const brook = gorges.all[0]

test "joins in line slip, and the same joins staggered hold" {
  var design = brook.first_design()
  in_line = played(brook, design)
  expect in_line.outcome == :parted(:floor)
  expect in_line.events[0].broken.failure == :slipped
  expect 13 <= in_line.events[0].broken.spot.mark < 16

  design.floor = design.floor.with_pattern(Pattern { overlap: 3, stagger: 3 })
  staggered = played(brook, design)
  expect staggered.outcome == :crossed and staggered.score() == in_line.score()
}

test "the score is the bundles that the cord took" {
  // 7 cords of 20 marks and 21 marks of overlap, at 514 mm a mark, are 82.754 m.
  crossing = Crossing(brook, brook.first_design())
  expect crossing.score() == 42 and crossing.stock.loose_mm == 1246
}

test "a bridge that the village can't afford isn't built" {
  expect Crossing(Gorge { ..brook, bundles: 42 }, brook.first_design()).score() == 42
  expect Crossing(
    Gorge { ..brook, bundles: 41 },
    brook.first_design(),
  ) fails stock.TooLittleGrass {}
}

test "a porter refuses a steep bridge" {
  expect played(brook, Design { ..brook.first_design(), sag: 14 }).outcome == :refused(:porter)
}

test "a crossing that's over stays as it is" {
  before = played(brook, brook.first_design())
  var after = copy before
  after.step()
  expect after == before
}

test "the party gets over just when no cable parts" (
  count: CordCount,
  twist: Twist,
  pattern: Pattern,
  sag: Sag,
) {
  set_time_limit(120s)
  gorge = Gorge { ..brook, bundles: 999, party: [:child, :child], thin_in_1000: 50 }
  rope = Rope(20, count, twist, pattern)
  crossing = played(gorge, Design { floor: rope, handrail: rope.with_count(2), sag })
  expect (crossing.outcome == :crossed)
    == Role.all.all(role => not crossing.cable(role).is_parted())
}

// Each cord is written as its joins, where "10+4" starts at mark 10 and overlaps by 4.
fn by_hand(span: Span, twist: Twist, cords: Str) -> Rope {
  Rope {
    twist,
    pattern: Pattern { overlap: 3, stagger: 3 },
    cords: cords.split(',')
      .list()
      .map(cord => Cord { span, joins: cord.trim().split(' ').list().map(read_join) }),
  }
}

fn read_join(text: Str) -> Join {
  [from, overlap] = text.split('+').list().filter_map(it => it.to_int()) else panic("not a join")
  Join { from, overlap }
}

fn regular(span: Span, count: CordCount, twist: Twist, overlap: Int, stagger: Int) -> Rope {
  Rope(span, count, twist, Pattern { overlap, stagger })
}

const dry_year_floor = "12+3 24+3, 7+5 20+3 33+3, 10+3 23+3, 6+3 19+3 30+3, 11+3 24+3"
const great_river_floor = """
  12+3 23+3 36+3 49+3, 11+3 24+3 37+3 50+3, 10+3 23+3 32+3 42+3, 6+3 19+3 32+3 38+4 49+3,
  4+3 14+3 26+3 39+3 52+3, 3+3 15+3 27+4 40+3, 8+3 21+3 32+5 43+5
  """

fn masterworks() -> List<(Sag, Rope, Rope)> {
  [
    (10, regular(20, 3, 25, 3, 3), regular(20, 2, 27, 2, 2)),
    (11, regular(26, 4, 26, 3, 3), regular(26, 2, 26, 1, 0)),
    (
      10,
      by_hand(32, 22, "10+4 21+4, 12+4 24+4, 5+4 16+4, 8+4 16+4"),
      by_hand(32, 26, "7+3 19+3, 10+3 22+3"),
    ),
    (
      10,
      by_hand(38, 26, dry_year_floor),
      by_hand(38, 24, "11+3 24+3, 7+4 14+3 27+3, 7+4 20+3 33+3"),
    ),
    (12, regular(46, 8, 21, 3, 1), regular(46, 2, 12, 1, 0)),
    (11, by_hand(56, 26, great_river_floor), regular(56, 3, 30, 2, 2)),
  ]
}

test "every gorge needs work, and can earn all three tassels" {
  set_time_limit(120s)
  index = each(0..gorges.all.size)
  gorge = gorges.all[index]
  expect played(gorge, gorge.first_design()).outcome is some(:parted(_))

  (sag, floor, handrail) = masterworks()[index]
  crossing = played(gorge, Design { floor, handrail, sag })
  expect crossing.outcome == :crossed and gorge.tassels(crossing.score()) == 3
}

fn year_2(renewed: [(Role, Size)]) -> Wear {
  Wear().next([], renewed.map(((role, index)) => CordId { role, index }))
}

test "a later year pays for just its renewed cords, together, and from the harvest" {
  floor: List<(Role, Size)> = [(:floor, 0), (:floor, 1), (:floor, 2)]
  expect [0, 1, 3].map(
    count => Crossing(brook, brook_on_36(), wear: year_2(floor[..count])).score()
  ) == [0, 6, 18]
  expect Crossing(brook, brook_on_36(), wear: year_2(floor)).stock.twisted_mm.sum() == 35_466
  expect Crossing(
    brook,
    brook_on_36(),
    wear: year_2(floor + [(:handrail, 0)]),
  ) fails stock.TooLittleGrass {}
  expect gorges.all.map(gorge => gorge.stock_in(7)) == [19, 28, 40, 58, 74, 120]
}

test "a bridge that held when new slips a year later, by its worn grip" {
  expect played(brook, brook_on_36()).outcome == :crossed
  crossing = played(brook, brook_on_36(), wear: year_2([]))
  expect crossing.outcome == :parted(:floor) and crossing.events.size == 9
  first = crossing.events[0].broken
  expect first.failure == :slipped and (first.load, first.limit) == (23_991, 23_868)
}
