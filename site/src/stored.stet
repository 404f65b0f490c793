// The gorge that's open, and its bridge as the save has it. Another tab can change that bridge.
import ./rules/gorges { Gorge }
import ./rules/upkeep { Laid, Upkeep, Years }
import ./saves

pub var gorge = saves.last_visited()

// Playing the earlier years again is slow, so it depends on nothing that changes within a year.
live saved_upkeep = saves.upkeep_for(@gorge)
live past = @saved_upkeep?.past
pub live years = @past.map(past => Years.of(@gorge, past)) else none

// An upkeep that's damaged has no open year, which leaves the gorge's own design.
live open_year: Laid? = if @years is some(years) and @saved_upkeep is some(saved) {
  years.checked_lay(saved.chosen)
} else {
  none
}

pub live has_upkeep = @open_year is not none
pub live bridge = @open_year else Laid { design: saves.design_for(@gorge) }

pub fn earlier_years() -> Years { @years else panic("there's no upkeep") }

pub fn open_upkeep() -> Upkeep { @saved_upkeep else panic("there's no upkeep") }

pub fn turn_to(gorge: Gorge) {
  @gorge = gorge
  saves.store_visit(gorge)
}

pub fn store(bridge: Laid) {
  if bridge.wear.year > 1 {
    saves.store_upkeep(@gorge, Upkeep { ..open_upkeep(), chosen: bridge.renewals() })
  } else {
    saves.store_design(@gorge, bridge.design)
  }
}
