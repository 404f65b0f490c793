// A cut across a cable, which shows how its strands share the pull there.
//
// The cords lie in a ring. Strands 0 to 2 are the first cord, 3 to 5 the second, and so on.
import ./grass { Age, Force }

pub const strands_per_cord = 3

// Shares of the pull are whole millionths, so that passing them on loses nothing to rounding.
pub const whole_pull = 1_000_000

// A strand gives way under any more strain than this.
pub const full_strain = 1000

pub fn cord_of(strand: Size) -> Size { strand / strands_per_cord }

pub type Failure = snapped | slipped

// A strand has a grip only where it's part of a join.
pub data Strand { strength: Force, grip: Force? = none } where strength > 0 and grip != 0

// The most that the strand bears.
pub fn Strand.limit(self) -> Force {
  claim result == (if @grip is some(grip) and grip < @strength { grip } else { @strength })

  min(@strength, @grip else @strength)
}

// How the strand goes when it's over its limit.
pub fn Strand.failure(self) -> Failure {
  claim (result == :slipped) == (@grip is some(grip) and grip < @strength)

  if @limit() < @strength { :slipped } else { :snapped }
}

pub fn Strand.worn(self, age: Age) -> Strand {
  claim is_worn(result, self, age)

  Strand { strength: grass.worn(@strength, age), grip: @grip.map(grip => grass.worn(grip, age)) }
}

// Each year of age has taken a tenth of the figures, and what's left is rounded down to the gram.
pub spec fn is_worn(now: Strand, made: Strand, age: Int) -> Bool {
  now.strength == made.strength * (10 - age) / 10
    and (if made.grip is some(grip) {
      now.grip is some(left) and left == grip * (10 - age) / 10
    } else {
      now.grip is none
    })
}

// A join gives a little, so it takes less of the pull than the unjoined cords beside it. This is
// why staggering pays: joins that lie side by side have nothing to lean on.
fn Strand.stiffness(self) -> Int {
  if @grip is none { 5 } else { 3 }
}

pub type Section {
  pub readonly strands: List<Strand>,
  pub readonly holds: List<Bool>,
  pub readonly shares: List<Int>,
}
  claim @holds.size == @strands.size and @shares.size == @strands.size
  // A broken strand carries nothing, and the survivors carry everything. So there is no Section in
  // which a break has happened and its load has yet to move.
  claim every i in 0..@shares.size { @shares[i] >= 0 and (@holds[i] or @shares[i] == 0) }
  claim if @holds.has(true) { @shares.sum() == whole_pull }

pub fn Section.new(take strands: List<Strand>) -> Section {
  require not strands.is_empty()
  claim result.strands == old strands and not result.holds.has(false)

  // A strand in a join takes three parts of the pull, to five for one that isn't.
  spec parts = (old strands).map(it => if it.grip is none { 5 } else { 3 })
  claim every i in 0..parts.size { is_fair(result.shares[i], whole_pull, parts[i], parts.sum()) }

  shares = divide(whole_pull, strands.map(strand => strand.stiffness()))
  Section { holds: List.filled(strands.size, true), shares, strands }
}

// Divides an amount in proportion to some weights, and carries each remainder on to the next part.
fn divide(amount: Int, weights: [Int]) -> List<Int> {
  require amount >= 0 and weights.all(weight => weight >= 0) and weights.sum() > 0
  claim result.size == weights.size and result.sum() == amount
  claim every i in 0..result.size { is_fair(result[i], amount, weights[i], weights.sum()) }

  total = weights.sum()
  var parts = List<Int>(), carry = 0
  for at, weight in weights {
    invariant 0 <= carry < total and parts.sum() * total + carry == amount * weights[..at].sum()

    due = amount * weight + carry
    parts.push(due / total)
    carry = due % total
  }

  parts
}

// A fair part is less than 1 away from its exact proportion.
spec fn is_fair(part: Int, amount: Int, weight: Int, total: Int) -> Bool {
  part >= 0 and (weight > 0 or part == 0) and -total < part * total - amount * weight < total
}

// Weakens each cord's strands by its age.
pub fn Section.worn(self, ages: [Age]) -> Section {
  claim result.holds == @holds and result.shares == @shares
  claim every i in 0..@strands.size { is_worn(result.strands[i], @strands[i], ages[i / 3]) }

  Section {
    ..self,
    strands: List.filled_by(@strands.size, i => @strands[i].worn(ages[cord_of(i)])),
  }
}

pub fn Section.is_parted(self) -> Bool { not @holds.has(true) }

// What a strand carries when the cable is pulled this hard, rounded up to a gram.
pub fn Section.load(self, strand: Size, pull: Force) -> Int {
  claim (result - 1) * whole_pull < @shares[strand] * pull <= result * whole_pull

  (@shares[strand] * pull).ceil_div(whole_pull)
}

// Whether `other` survives, and is in the same cord as `strand` or in the nearest surviving cord on
// either side of it.
pub fn Section.is_neighbor(self, strand: Size, other: Size) -> Bool {
  spec is_adjacent = @is_clear(strand / 3, other / 3) or @is_clear(other / 3, strand / 3)
  claim result == (other != strand and @holds[other] and is_adjacent)

  low = cord_of(min(strand, other))
  high = cord_of(max(strand, other))
  is_screened =
    @has_survivor(low + 1, high) and (@has_survivor(0, low) or @has_survivor(high + 1, @holds.size))
  other != strand and @holds[other] and not is_screened
}

// Going up round the ring from one cord to another passes no survivor.
spec fn Section.is_clear(self, from: Int, to: Int) -> Bool {
  every strand in 0..@holds.size {
    cord = strand / 3
    is_passed = if from <= to { from < cord < to } else { from < cord or cord < to }
    not (is_passed and @holds[strand])
  }
}

fn Section.has_survivor(self, from_cord: Int, to_cord: Int) -> Bool {
  @first_survivor(from_cord, to_cord) is not none
}

fn Section.first_survivor(self, from_cord: Int, to_cord: Int) -> Size? {
  claim match result {
    some(found) => found < @holds.size and @holds[found] and from_cord <= found / 3 < to_cord
    none => every i in 0..@holds.size { not (@holds[i] and from_cord <= i / 3 < to_cord) }
  }

  for strand, holds in @holds {
    if holds and from_cord <= cord_of(strand) < to_cord { return strand }
  }

  none
}

// Load always has somewhere to go, since a survivor is either a neighbor or behind a nearer one.
spec fn neighbor_toward(section: Section, strand: Size, survivor: Size) -> Size {
  require strand < section.holds.size and survivor < section.holds.size
  require survivor != strand and section.holds[survivor]
  claim result < section.holds.size and section.is_neighbor(strand, result)
  decreases max(strand, survivor) - min(strand, survivor)

  low = cord_of(min(strand, survivor))
  nearer = section.first_survivor(low + 1, cord_of(max(strand, survivor))) else return survivor
  neighbor_toward(section, strand, nearer)
}

// Has a 1 for each of a strand's neighbors, and a 0 for every other strand.
fn Section.takers(self, strand: Size) -> List<Int> {
  List.filled_by(@holds.size, other => if @is_neighbor(strand, other) { 1 } else { 0 })
}

// The share that each strand would gain if this one broke.
fn Section.gains(self, strand: Size) -> List<Int> {
  require strand < @strands.size
  claim result.size == @holds.size
  claim every i in 0..result.size {
    if @is_neighbor(strand, i) {
      is_fair(result[i], @shares[strand], 1, @takers(strand).sum())
    } else {
      result[i] == 0
    }
  }

  claim every i in 0..@holds.size {
    if @holds[i] and i != strand { result.sum() == @shares[strand] }
  }

  takers = @takers(strand)
  prove every i in 0..@holds.size {
    if @holds[i] and i != strand { takers[neighbor_toward(self, strand, i)] == 1 }
  }

  if takers.sum() == 0 { takers } else { divide(@shares[strand], takers) }
}

// Breaks a strand, and passes its share to its surviving neighbors in equal parts.
pub fn Section.release(edit self, strand: Size) {
  require strand < @strands.size
  claim @strands == old @strands
  claim every i in 0..@holds.size { @holds[i] == ((old @holds)[i] and i != strand) }
  claim every i in 0..@shares.size {
    gain = @shares[i] - (old @shares)[i]
    if (old self).is_neighbor(strand, i) {
      is_fair(gain, (old @shares)[strand], 1, (old self).takers(strand).sum())
    } else {
      i == strand or gain == 0
    }
  }

  var shares = added(@shares, @gains(strand))
  shares[strand] = 0
  @shares = shares
  @holds[strand] = false
}

// The section as `release` would leave it, for claims to name.
pub fn Section.without(self, strand: Size) -> Section? {
  var after = copy self
  after.release(strand)
  after
}

fn added(shares: [Int], gains: [Int]) -> List<Int> {
  require shares.size == gains.size
  claim result.size == shares.size and result.sum() == shares.sum() + gains.sum()
  claim every i in 0..result.size { result[i] == shares[i] + gains[i] }

  var sums = List<Int>()
  for at, share in shares { sums.push(share + gains[at]) }

  sums
}

// A strand's load in thousandths of its limit.
pub fn Section.strain(self, strand: Size, pull: Force) -> Int {
  spec limit = @strands[strand].limit()
  claim (result > full_strain) == (@load(strand, pull) > @strands[strand].limit())

  // The claims about the worst overload go by this, so it has to rank the strands truly.
  claim (result - 1) * limit < 1000 * @load(strand, pull) <= result * limit

  (@load(strand, pull) * full_strain).ceil_div(@strands[strand].limit())
}

pub fn Section.most_strained(self, pull: Force) -> Size {
  require not @strands.is_empty()
  claim result < @strands.size
  claim every strand in 0..@strands.size { @strain(strand, pull) <= @strain(result, pull) }

  var worst = 0
  for strand in 1..@strands.size {
    if @strain(strand, pull) > @strain(worst, pull) { worst = strand }
  }

  worst
}

// The hardest pull under which no strand gives way here. It's 0 if the cable has parted.
pub fn Section.safe_pull(self) -> Int {
  claim if @is_parted() { result == 0 } else { @bears(result) and not @bears(result + 1) }

  var weakest: Size? = none
  for strand, share in @shares {
    invariant every i in 0..strand {
      @shares[i] == 0 or (weakest is some(found) and @pull_borne_by(found) <= @pull_borne_by(i))
    }

    if share == 0 { continue }
    if weakest is some(found) and @pull_borne_by(found) <= @pull_borne_by(strand) { continue }
    weakest = strand
  }

  found = weakest else return 0
  @pull_borne_by(found)
}

// The hardest pull of which one strand bears its share.
fn Section.pull_borne_by(self, strand: Size) -> Int {
  require strand < @shares.size and @shares[strand] > 0
  spec most = @strands[strand].limit() * whole_pull
  claim @shares[strand] * result <= most < @shares[strand] * (result + 1)

  @strands[strand].limit() * whole_pull / @shares[strand]
}

// No strand's share of this pull is more than its limit.
pub spec fn Section.bears(self, pull: Int) -> Bool {
  every strand, share in @shares { share * pull <= @strands[strand].limit() * whole_pull }
}
