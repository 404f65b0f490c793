// Traces a collapse back from the parting to the break that began it.
import ./cable { slack_reach }
import ./crossing { Crossing, Event }
import ./design { mark_cm }

// Which of a crossing's events began its collapse, if a cable parted.
pub fn origin(crossing: Crossing) -> Size? {
  claim (result is not none) == (crossing.outcome is some(:parted(_)))
  claim if result is some(index) { is_earliest_to_belong(crossing.events, index) }

  // Nobody is sent to mend the cable that held.
  claim if result is some(index) { crossing.outcome == :parted(crossing.events[index].role) }

  // No break that comes before this one has left its strand slack at a bare place.
  claim if result is some(index) {
    every event in crossing.events[..index] {
      every mark, section in crossing.cable(event.role).sections {
        section.holds.has(true) or not (-4 <= mark - event.broken.spot.mark <= 4)
      }
    }
  }

  if crossing.outcome is not some(:parted(_)) { return none }
  trace_back(crossing.events)
}

// The last break belongs to the collapse, and so does one that's near a later one that belongs.
spec fn belongs(events: [Event], index: Int) -> Bool {
  require 0 <= index < events.size
  decreases events.size - index

  index == events.size - 1
    or (any later in index + 1..events.size {
      is_within_two_metres(events[index], events[later]) and belongs(events, later)
    })
}

spec fn is_within_two_metres(a: Event, b: Event) -> Bool {
  a.role == b.role and -200 <= (a.broken.spot.mark - b.broken.spot.mark) * mark_cm <= 200
}

spec fn is_earliest_to_belong(events: [Event], index: Int) -> Bool {
  0 <= index < events.size
    and belongs(events, index)
    and (every earlier in 0..index { not belongs(events, earlier) })
}

fn trace_back(events: [Event]) -> Size {
  require not events.is_empty()
  claim is_earliest_to_belong(events, result)
  claim events[result].role == events[events.size - 1].role

  var earliest = events.size - 1
  var chain: List<Size> = [earliest]
  for index in reverse 0..events.size - 1 {
    invariant chain.has(earliest)
    invariant every link in chain {
      index <= earliest <= link < events.size and events[link].role == events[events.size - 1].role
    }

    invariant every later in index..events.size { chain.has(later) == belongs(events, later) }

    if chain.any(later => leads_to(events[index], events[later])) {
      chain.push(index)
      earliest = index
    }
  }

  earliest
}

// A break adds to the load on its cable's other strands as far as it goes slack.
fn leads_to(earlier: Event, later: Event) -> Bool {
  distance = (earlier.broken.spot.mark - later.broken.spot.mark).abs()
  earlier.role == later.role and distance <= slack_reach
}
