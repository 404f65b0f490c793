// Goes back over a crossing's breaks, one at a time.
import ./bridge
import ./cable { Break, Cable }
import ./crossing { Crossing, Event }
import ./design { Rope }
import ./grass { Force }

// One break, with its cable just before it and just after its load has moved.
pub data Frame {
  event: Event,
  rope: Rope,
  earlier: List<Break>,
  before: Cable,
  after: Cable,
  pulls: List<Force>,
}

pub fn frame(crossing: Crossing, index: Size) -> Frame {
  event = crossing.events[index]
  earlier = crossing.events[..index].filter(it => it.role == event.role).map(it => it.broken)
  var before = bridge.make_cable(crossing.gorge, crossing.design, event.role)
  for broken in earlier { before.release(broken.spot) }

  var after = before
  after.release(event.broken.spot)
  pulls = crossing.pulls(event.role, event.steps)
  Frame { event, rope: crossing.design.rope(event.role), earlier, before, after, pulls }
}

pub fn Frame.mark(self) -> Size { @event.broken.spot.mark }

// The strands that carry more after the break than they did before it.
pub fn Frame.takers(self) -> List<Size> {
  (was, now) = (@before.sections[@mark()], @after.sections[@mark()])
  strands: List<Size> = List.filled_by(was.shares.size, strand => strand)
  strands.filter(strand => now.shares[strand] > was.shares[strand])
}
