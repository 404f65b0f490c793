// Traces a collapse back from the parting to the break that began it.
import ./crossing { Crossing, Event }
import ./design { mark_cm }

// Which of a crossing's events began its collapse, if a cable parted.
pub fn origin(crossing: Crossing) -> Size? {
  claim (result is not none) == (crossing.outcome is some(:parted(_)))
  claim if result is some(index) { is_earliest_to_belong(crossing.events, index) }

  // Nobody is sent to mend the cable that held.
  claim if result is some(index) { crossing.outcome == :parted(crossing.events[index].role) }

  // Strands may have gone earlier without harm, so look at the start of the last run of breaks.
  some(:parted(role)) = crossing.outcome else return none
  crossing.events.find_where(it => it.steps == crossing.steps and it.role == role)
}

// The last break belongs to the collapse, and so does one that's near a later one that belongs.
spec fn belongs(events: [Event], index: Int) -> Bool {
  require 0 <= index < events.size
  decreases events.size - index

  index == events.size - 1
    or (any later in index + 1..events.size {
      is_within_two_metres(events[index], events[later]) and belongs(events, later)
    })
}

spec fn is_within_two_metres(a: Event, b: Event) -> Bool {
  a.role == b.role and -200 <= (a.broken.spot.mark - b.broken.spot.mark) * mark_cm <= 200
}

spec fn is_earliest_to_belong(events: [Event], index: Int) -> Bool {
  0 <= index < events.size
    and belongs(events, index)
    and (every earlier in 0..index { not belongs(events, earlier) })
}
