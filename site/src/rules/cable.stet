// A hung cable, in which breaks spread from strand to strand.
import ./grass { Force }
import ./section { Failure, Section, full_strain }

// A broken strand is slack for this many marks each way. Past that, the twist has gripped it again.
pub const slack_reach = 4

pub data Spot { mark: Size, strand: Size }

pub data Break { spot: Spot, failure: Failure, load: Int, limit: Int }

// It has a section for each mark.
pub data Cable { sections: List<Section> }

pub fn Cable.strand_count(self) -> Size { @sections[0].strands.size }

pub fn Cable.is_parted(self) -> Bool {
  // The claims about how a crossing ends go by this, so one strand at each mark has to be enough.
  claim result != (every section in @sections {
    any holds in section.holds { holds }
  })

  @sections.any(section => section.is_parted())
}

pub fn Cable.strain(self, spot: Spot, pulls: [Force]) -> Int {
  @sections[spot.mark].strain(spot.strand, pulls[spot.mark])
}

// No strand in any of these sections is under more strain than this.
pub spec fn is_within(sections: [Section], pulls: [Force], strain: Int) -> Bool {
  every mark in 0..sections.size {
    every strand in 0..sections[mark].strands.size {
      sections[mark].strain(strand, pulls[mark]) <= strain
    }
  }
}

// Where the strain is greatest. A tie goes to the spot that's nearest the first bank.
pub fn Cable.most_strained(self, pulls: [Force]) -> Spot {
  require pulls.size == @sections.size
  claim is_within(@sections, pulls, @strain(result, pulls))

  var worst = Spot { mark: 0, strand: 0 }
  var most = @strain(worst, pulls)
  for mark, section in @sections {
    invariant most == @strain(worst, pulls) and is_within(@sections[..mark], pulls, most)

    spot = Spot { mark, strand: section.most_strained(pulls[mark]) }
    if @strain(spot, pulls) > most {
      worst = spot
      most = @strain(spot, pulls)
    }
  }

  worst
}

// Breaks a strand, and passes on its load in every section where it goes slack.
pub fn Cable.release(edit self, spot: Spot) {
  claim @sections.size == old @sections.size
  claim every mark in 0..@sections.size {
    if spot.mark - slack_reach <= mark <= spot.mark + slack_reach {
      @sections[mark].holds.get(spot.strand) == false
        and (old @sections)[mark].without(spot.strand) == @sections[mark]
    } else {
      @sections[mark] == (old @sections)[mark]
    }
  }

  for mark in max(spot.mark - slack_reach, 0)..min(spot.mark + slack_reach + 1, @sections.size) {
    @sections[mark].release(spot.strand)
  }
}

// The cable as `release` would leave it, for claims to name. To a proof, it's none if that panics.
pub fn Cable.without(self, spot: Spot) -> Cable? {
  var after = copy self
  after.release(spot)
  after
}

// The cable with just these breaks, made in this order.
pub spec fn after_breaks(start: Cable, breaks: [Break]) -> Cable? {
  last = breaks.last() else return start
  before = after_breaks(start, breaks[..breaks.size - 1]) else return none
  before.without(last.spot)
}

pub proof fn breaks_follow_on(start: Cable, earlier: [Break], midway: Cable, later: [Break]) {
  require after_breaks(start, earlier) == midway
  claim after_breaks(start, earlier + later) == after_breaks(midway, later)

  if later.size > 0 {
    breaks_follow_on(start, earlier, midway, later[..later.size - 1])
  }
}

// This is the worst overload in a cable that hasn't parted, and its figures are that strand's.
pub spec fn is_due(broken: Break, cable: Cable, pulls: [Force]) -> Bool {
  section = cable.sections.get(broken.spot.mark) else return false
  pull = pulls.get(broken.spot.mark) else return false
  strand = section.strands.get(broken.spot.strand) else return false
  pulls.size == cable.sections.size
    and not cable.is_parted()
    and is_within(cable.sections, pulls, section.strain(broken.spot.strand, pull))
    and broken.load == section.load(broken.spot.strand, pull)
    and broken.limit == strand.limit()
    and broken.failure == strand.failure()
    and broken.load > broken.limit
}

// Any mark that has no strand left is two metres or less from the last break.
spec fn parts_only_near_last(sections: [Section], breaks: [Break]) -> Bool {
  last = breaks.last() else return true
  every mark, section in sections { section.holds.has(true) or -4 <= mark - last.spot.mark <= 4 }
}

// Breaks overloaded strands one at a time, worst first, until the rest hold or the cable parts.
pub fn Cable.settle(edit self, pulls: [Force]) -> List<Break> {
  require pulls.size == @sections.size
  claim @is_parted() or is_within(@sections, pulls, full_strain)

  // Nothing happens to the cable but the breaks that are recorded.
  claim after_breaks(old self, result) == self

  // Each of them was decided on the cable that all the earlier ones left.
  claim every index in 0..result.size {
    after_breaks(old self, result[..index]) is some(before) and is_due(result[index], before, pulls)
  }

  // So the last break always belongs to the collapse, and there's a break to blame.
  claim parts_only_near_last(@sections, result)

  var breaks = List<Break>()
  while not @is_parted() {
    invariant parts_only_near_last(@sections, breaks)
    invariant after_breaks(old self, breaks) == self
    invariant every index in 0..breaks.size {
      after_breaks(old self, breaks[..index]) is some(before)
        and is_due(breaks[index], before, pulls)
    }

    spot = @most_strained(pulls)
    if @strain(spot, pulls) <= full_strain { break }
    breaks.push(@break_at(spot, pulls[spot.mark]))
    @release(spot)
  }

  breaks
}

fn Cable.break_at(self, spot: Spot, pull: Force) -> Break {
  section = @sections[spot.mark]
  strand = section.strands[spot.strand]
  load = section.load(spot.strand, pull)
  Break { spot, failure: strand.failure(), load, limit: strand.limit() }
}
