// What an old builder would say after a crossing.
import ./rules/bridge
import ./rules/collapse
import ./rules/cord { fitted_join }
import ./rules/crossing { Crossing, Event }
import ./rules/design { CordCount, Sag, Stagger }
import ./rules/gorges { Gorge }
import ./rules/grass { Overlap, Twist }
import ./rules/section { Failure, cord_of }
import ./words

pub fn after(crossing: Crossing) -> Text? {
  match try crossing.outcome {
    :crossed if crossing.wear.year > 1 => none
    :crossed => next_target(crossing.gorge, crossing.score())
    :refused(_) => none
    :parted(_) => {
      index = try collapse.origin(crossing)
      event = crossing.events[index]
      "{words.origin(index, event)} {diagnosis(crossing, event)}"
    }
  }
}

fn next_target(gorge: Gorge, score: Int) -> Text {
  match gorge.tassels(score) {
    1 => "Do it on {gorge.thrifty} for a second tassel."
    2 => "Do it on {gorge.masterly} for the third tassel."
    else => "That's the work of a master builder."
  }
}

// The cause of a break, and what can be done about it.
fn diagnosis(crossing: Crossing, event: Event) -> Text {
  age = crossing.wear.age(event.cord())
  if age > 0 {
    return "Cord {event.cord().index + 1} is {words.age(age)}. Renew it."
  }

  spot = event.broken.spot
  cords = crossing.design.rope(event.role).cords
  is_in_join = cords[cord_of(spot.strand)].join_at(spot.mark) is not none
  joins_here = cords.count(cord => cord.join_at(spot.mark) is not none)
  can = Leeway(crossing, event)
  if is_in_join and 2 * joins_here > cords.size {
    remedy = if can.stagger { "Stagger them." } else { "Drag them apart." }
    "Joins side by side have nothing to lean on. {remedy}"
  } else if bridge.is_wet(crossing.gorge, crossing.design.sag, event.role, spot.mark) {
    offer("It gave in the spray.", [
      (can.raise, "hang it higher"),
      (can.strengthen(event.broken.failure), "build it stronger there"),
    ])
  } else if event.broken.failure == :slipped {
    offer(
      "A join let go.",
      [(can.lengthen, "more overlap"), (can.tighten, "more twist")],
      verb: "Give it",
    )
  } else if not is_in_join and bridge.is_thin(bridge.thickness(crossing.gorge, event.role, spot)) {
    offer("It gave in thin grass.", [
      (can.cover, "cover that spot with a join"),
      (can.add_cord, "add a cord"),
    ])
  } else {
    offer(
      "The grass itself gave.",
      [(can.loosen, "less twist"), (can.lower, "more sag"), (can.add_cord, "another cord")],
      verb: "Try",
    )
  }
}

// The changes that are still open to the player, at one break.
data Leeway {
  add_cord: Bool,
  tighten: Bool,
  loosen: Bool,
  lengthen: Bool,
  stagger: Bool,
  cover: Bool,
  raise: Bool,
  lower: Bool,
}

fn Leeway.new(crossing: Crossing, event: Event) -> Leeway {
  (rope, sag, spot) = (crossing.design.rope(event.role), crossing.design.sag, event.broken.spot)
  join = rope.cords[cord_of(spot.strand)].join_at(spot.mark)
  has_sliders = crossing.wear.year == 1
  Leeway {
    add_cord: has_sliders and CordCount.of(rope.cords.size + 1) is not none,
    tighten: has_sliders and Twist.of(rope.twist + 1) is not none,
    loosen: has_sliders and Twist.of(rope.twist - 1) is not none,
    lengthen: join is some(it) and Overlap.of(it.overlap + 1) is not none,
    stagger: has_sliders and Stagger.of(rope.pattern.stagger + 1) is not none,
    cover: fitted_join(crossing.gorge.span, spot.mark, 1).covers(spot.mark),
    raise: has_sliders and Sag.of(sag - 1) is not none,
    lower: has_sliders
      and Sag.of(sag + 1) is some(deeper)
      and crossing.gorge.balker(deeper) is none,
  }
}

fn Leeway.strengthen(self, failure: Failure) -> Bool {
  @add_cord or (if failure == :slipped { @lengthen or @tighten } else { @loosen })
}

// Follows a cause with those of its remedies that are open. They may share a verb.
fn offer(cause: Str, remedies: [(Bool, Str)], verb: Str? = none) -> Text {
  open = remedies.filter(it => it.0).map(it => it.1)
  last = open.last() else return cause
  others = open[..open.size - 1].join(", ")
  match verb {
    some(shared) if open.size == 1 => "{cause} {shared} {last}."
    some(shared) => "{cause} {shared} {others} or {last}."
    none => {
      clauses = open.join(", or ")
      "{cause} {clauses[..1].upper_ascii()}{clauses[1..]}."
    }
  }
}
