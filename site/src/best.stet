// The open gorge's best design, which the player can bring back.
import ./draft
import ./rules/crossing
import ./rules/design { Design }
import ./rules/upkeep { Laid }
import ./saves
import ./stored

// A damaged save can still be readable, so the design is only offered if it earns its score.
live saved = saves.best_design(stored.gorge)
live earned = @saved.map(it => crossing.if_it_holds(stored.gorge, it)?.score()) else none

pub live offered: Design? = if @earned is some(score) and saves.best_score(stored.gorge) == score {
  @saved
} else {
  none
}

pub fn bring_back() {
  design = @offered else panic("the button is only there with a best design")
  draft.change_to(Laid { ..draft.bridge, design })
}
