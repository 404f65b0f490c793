// Finds where a cable parted, and traces its collapse back to the break that began it.
import ./cable { Cable, slack_reach }
import ./crossing { Crossing, Event }
import ./design { mark_cm }

// The mark at which a crossing's cable parted, if one did.
pub fn parting(crossing: Crossing) -> Size? {
  claim (result is not none) == (crossing.outcome is some(:parted(_)))

  // Nobody is shown a place where the cable is still together.
  claim if result is some(mark) and crossing.outcome is some(:parted(role)) {
    crossing.cable(role).sections.get(mark) is some(section) and not section.holds.has(true)
  }

  // Any other bare place is further from the last break, or as far and further from the first bank.
  claim if result is some(mark) and crossing.events.last() is some(last) {
    every other, section in crossing.cable(last.role).sections {
      section.holds.has(true)
        or marks_from(last, mark) < marks_from(last, other)
        or (marks_from(last, mark) == marks_from(last, other) and mark <= other)
    }
  }

  some(:parted(role)) = crossing.outcome else return none
  nearest(bare_marks(crossing.cable(role)), crossing.events[crossing.events.size - 1])
}

// Which of a crossing's events began its collapse, if a cable parted.
pub fn origin(crossing: Crossing) -> Size? {
  claim (result is not none) == (crossing.outcome is some(:parted(_)))
  claim if result is some(index) and crossing.outcome is some(:parted(role)) {
    is_earliest_to_belong(crossing.events, bare_marks(crossing.cable(role)), index)
  }

  // Nobody is sent to mend the cable that held.
  claim if result is some(index) { crossing.outcome == :parted(crossing.events[index].role) }

  // No break that comes before this one has left its strand slack at a bare place.
  claim if result is some(index) {
    every event in crossing.events[..index] {
      every mark, section in crossing.cable(event.role).sections {
        section.holds.has(true) or not (-4 <= mark - event.broken.spot.mark <= 4)
      }
    }
  }

  some(:parted(role)) = crossing.outcome else return none
  trace_back(crossing.events, bare_marks(crossing.cable(role)))
}

// The marks at which no strand is left.
fn bare_marks(cable: Cable) -> List<Size> {
  claim every mark in result { mark < cable.sections.size }
  claim every mark, section in cable.sections { result.has(mark) != section.holds.has(true) }

  var marks = List<Size>()
  for mark, section in cable.sections {
    if section.is_parted() { marks.push(mark) }
  }

  marks
}

fn nearest(bare: [Size], last: Event) -> Size {
  bare.min_by(mark => (distance(last, mark), mark)) else panic("a parted cable is bare somewhere")
}

spec fn marks_from(event: Event, mark: Int) -> Int {
  max(event.broken.spot.mark - mark, mark - event.broken.spot.mark)
}

// A break belongs to the collapse if it's in the cable that broke last, and is near a bare mark or
// a later break that belongs.
spec fn belongs(events: [Event], bare: [Size], index: Int) -> Bool {
  require 0 <= index < events.size
  decreases events.size - index

  events[index].role == events[events.size - 1].role
    and ((any mark in bare { is_within_two_metres(events[index], mark) })
      or (any later in index + 1..events.size {
        is_within_two_metres(events[index], events[later].broken.spot.mark)
          and belongs(events, bare, later)
      }))
}

spec fn is_within_two_metres(event: Event, mark: Int) -> Bool {
  -200 <= (event.broken.spot.mark - mark) * mark_cm <= 200
}

spec fn is_earliest_to_belong(events: [Event], bare: [Size], index: Int) -> Bool {
  0 <= index < events.size
    and belongs(events, bare, index)
    and (every earlier in 0..index { not belongs(events, bare, earlier) })
}

fn trace_back(events: [Event], bare: [Size]) -> Size {
  require not events.is_empty()
  claim is_earliest_to_belong(events, bare, result)
  claim events[result].role == events[events.size - 1].role

  role = events[events.size - 1].role
  var chain = List<Size>()
  for index in reverse 0..events.size {
    invariant every link in chain { index <= chain[chain.size - 1] <= link < events.size }
    invariant every later in index..events.size { chain.has(later) == belongs(events, bare, later) }

    event = events[index]
    if event.role != role { continue }
    if bare.any(mark => reaches(event, mark))
        or chain.any(later => reaches(event, events[later].broken.spot.mark)) {
      chain.push(index)
    }
  }

  chain.last() else panic("a cable parts within reach of its last break")
}

// A break takes its strand away, and adds to the others' load, as far as it goes slack.
fn reaches(event: Event, mark: Size) -> Bool { distance(event, mark) <= slack_reach }

fn distance(event: Event, mark: Size) -> Int { (event.broken.spot.mark - mark).abs() }
