// Goes back over a crossing's breaks, one at a time.
import ./bridge
import ./cable { Break, Cable, after_breaks }
import ./crossing { Crossing, Event, as_recorded, breaks_of }
import ./design { Rope }
import ./grass { Force }

// One break, with its cable just before it and just after its load has moved. The earlier
// breaks include those of other years.
pub data Frame {
  event: Event,
  rope: Rope,
  earlier: List<Break>,
  before: Cable,
  after: Cable,
  pulls: List<Force>,
}

pub fn frame(crossing: Crossing, index: Size) -> Frame {
  require index < crossing.events.size
  spec role = crossing.events[index].role
  claim result.event == crossing.events[index]
  claim as_recorded(crossing.gorge, crossing.design, crossing.wear, role, crossing.events[..index])
    == result.before
  claim as_recorded(
    crossing.gorge,
    crossing.design,
    crossing.wear,
    role,
    crossing.events[..index + 1],
  ) == result.after

  event = crossing.events[index]
  earlier = breaks_of(event.role, crossing.events[..index])
  var before = bridge.standing_cable(crossing.gorge, crossing.design, crossing.wear, event.role)
  spec made = before
  for at, broken in earlier {
    invariant after_breaks(made, earlier[..at]) == before

    before.release(broken.spot)
  }

  var after = before
  after.release(event.broken.spot)
  pulls = crossing.pulls(event.role, event.steps)
  rope = crossing.design.rope(event.role)
  Frame {
    event,
    rope,
    earlier: crossing.wear.breaks_in(event.role) + earlier,
    before,
    after,
    pulls,
  }
}

pub fn Frame.mark(self) -> Size { @event.broken.spot.mark }

// The strands that carry more after the break than they did before it.
pub fn Frame.takers(self) -> List<Size> {
  (was, now) = (@before.sections[@mark()], @after.sections[@mark()])
  strands: List<Size> = List.filled_by(was.shares.size, strand => strand)
  strands.filter(strand => now.shares[strand] > was.shares[strand])
}
