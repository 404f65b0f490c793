// The places to bridge, and who is waiting to cross at each.
import ./cord { Span }
import ./design { Design, Pattern, Rope, Sag }
import ./wear { Year }

// People put some of their weight on the handrail. Nobody steps on a bridge that's too steep.
pub table Traveler | noun: Str | floor_kg: Int | handrail_kg: Int | steepest_sag: Sag {
  child            | "child"   | 20            | 10               | 16
  walker           | "walker"  | 40            | 20               | 15
  elder            | "elder"   | 20            | 35               | 10
  porter           | "porter"  | 65            | 30               | 13
  llama            | "llama"   | 90            | 0                | 12
}

pub data Gorge {
  name: Text,
  story: Text,
  // The end of the story, which stops being true once the player keeps a bridge standing.
  first_year_story: Text? = none,
  span: Span,
  // How far below the banks the river's spray reaches.
  spray_cm: Int,
  party: List<Traveler>,
  // The grass for a new bridge, and for each later year of its upkeep.
  bundles: Size,
  harvest: Size,
  // The most bundles that earn the second tassel, and the third.
  thrifty: Int,
  masterly: Int,
  // The seed decides where this valley's grass is thin.
  seed: Int,
  thin_in_1000: Int,
}

pub const all: List<Gorge> = [
  Gorge {
    name: "Little Brook",
    story: "Four neighbors want to get home.",
    first_year_story: "Last year's builder put every join in the same place.",
    span: 20,
    spray_cm: 220,
    party: [:walker, :child, :porter, :walker],
    bundles: 48,
    harvest: 19,
    thrifty: 35,
    masterly: 30,
    seed: 1,
    thin_in_1000: 0,
  },
  Gorge {
    name: "Llama Ford",
    story: "A llama has no hands for the rail, and won't set foot on a steep bridge.",
    span: 26,
    spray_cm: 260,
    party: [:child, :llama, :llama, :walker],
    bundles: 70,
    harvest: 28,
    thrifty: 53,
    masterly: 46,
    seed: 2,
    thin_in_1000: 6,
  },
  Gorge {
    name: "The Falls",
    story: "Hang it low and it dips into the spray, where joins lose their grip. Hang it high and it pulls harder.",
    span: 32,
    spray_cm: 165,
    party: [:walker, :porter, :child, :walker, :porter],
    bundles: 100,
    harvest: 40,
    thrifty: 75,
    masterly: 64,
    seed: 3,
    thin_in_1000: 6,
  },
  Gorge {
    name: "Dry Year",
    story: "The grass grew thin, and the elders lean hard on the rail. A join takes less of the pull, so it can shelter a thin spot.",
    span: 38,
    spray_cm: 380,
    party: [:elder, :elder, :child, :llama, :elder, :walker, :elder],
    bundles: 145,
    harvest: 58,
    thrifty: 115,
    masterly: 100,
    seed: 4,
    thin_in_1000: 28,
  },
  Gorge {
    name: "Salt Road",
    story: "The caravan crosses nose to tail, and it won't wait.",
    span: 46,
    spray_cm: 340,
    party: [:child, :llama, :llama, :llama, :llama],
    bundles: 185,
    harvest: 74,
    thrifty: 155,
    masterly: 140,
    seed: 5,
    thin_in_1000: 10,
  },
  Gorge {
    name: "Great River",
    story: "Twenty-eight metres, on the day of the feast. The whole village is coming.",
    span: 56,
    spray_cm: 315,
    party: [:walker, :walker, :child, :llama, :porter, :child, :walker, :child, :child, :walker],
    bundles: 260,
    harvest: 120,
    thrifty: 210,
    masterly: 185,
    seed: 6,
    thin_in_1000: 12,
  },
]

pub fn Gorge.next(self) -> Gorge? { all.get((try all.find(self)) + 1) }

// The bundles that can be spent in a year. Nothing carries over from another.
pub fn Gorge.stock_in(self, year: Year) -> Size {
  if year == 1 { @bundles } else { @harvest }
}

// Of those in the party who won't cross a bridge with this much sag, the one with the lowest limit.
pub fn Gorge.balker(self, sag: Sag) -> Traveler? {
  claim (result is none) == (every traveler in @party { sag <= traveler.steepest_sag })
  claim if result is some(named) { @party.has(named) and sag > named.steepest_sag }

  // A player who comes down to this traveler's limit isn't then refused by another.
  claim if result is some(named) {
    every traveler in @party { named.steepest_sag <= traveler.steepest_sag }
  }

  wariest = try @party.min_by(traveler => traveler.steepest_sag)
  if sag > wariest.steepest_sag { wariest } else { none }
}

// The tassels earned by a bridge that held.
pub fn Gorge.tassels(self, bundles: Int) -> Int {
  if bundles <= @masterly { 3 } else if bundles <= @thrifty { 2 } else { 1 }
}

// What the player finds on the bench: a floor with all its joins in line.
pub fn Gorge.first_design(self) -> Design {
  Design {
    floor: Rope(@span, 4, 26, Pattern { overlap: 3, stagger: 0 }),
    handrail: Rope(@span, 3, 26, Pattern { overlap: 3, stagger: 4 }),
    sag: 10,
  }
}
