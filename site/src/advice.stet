// What an old builder would say after a crossing.
import ./rules/bridge
import ./rules/collapse
import ./rules/crossing { Crossing, Event }
import ./rules/gorges { Gorge }
import ./rules/section { cord_of }
import ./words

pub fn after(crossing: Crossing) -> Text? {
  match try crossing.outcome {
    :crossed => next_target(crossing.gorge, crossing.score())
    :refused(_) => none
    :parted(_) => {
      index = try collapse.origin(crossing)
      event = crossing.events[index]
      "{words.origin(index, event)} {remedy(crossing, event)}"
    }
  }
}

fn next_target(gorge: Gorge, score: Int) -> Text {
  match gorge.tassels(score) {
    1 => "Do it on {gorge.thrifty} for a second tassel."
    2 => "Do it on {gorge.masterly} for the third tassel."
    else => "That's the work of a master builder."
  }
}

fn remedy(crossing: Crossing, event: Event) -> Text {
  spot = event.broken.spot
  cords = crossing.design.rope(event.role).cords
  is_in_join = cords[cord_of(spot.strand)].join_at(spot.mark) is not none
  joins_here = cords.count(cord => cord.join_at(spot.mark) is not none)
  if is_in_join and 2 * joins_here > cords.size {
    "Joins side by side have nothing to lean on. Stagger them."
  } else if bridge.is_wet(crossing.gorge, crossing.design.sag, event.role, spot.mark) {
    "It gave in the spray. Hang it higher, or build it stronger there."
  } else if event.broken.failure == :slipped {
    "A join let go. Give it more overlap or more twist."
  } else if not is_in_join and bridge.is_thin(bridge.thickness(crossing.gorge, event.role, spot)) {
    "It gave in thin grass. Cover that spot with a join, or add a cord."
  } else {
    "The grass itself gave. Try less twist, more sag or another cord."
  }
}
