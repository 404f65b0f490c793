// An upkeep's course: beginning it, renewing cords, going from year to year, and ending it.
import ./draft
import ./outing
import ./rules/design { CordId, Design }
import ./rules/upkeep { Past, Upkeep }
import ./saves
import ./stored
import ./workshop

// A finished upkeep has left the save, but its last year stays on show for as long as its verdict.
pub data Finish { first: Design, spent: List<Int> }
pub var finish: Finish? = none

pub live is_finished = @finish is not none

tested claim if @is_finished { outing.outcome == :crossed }

// Each year's bundles, up to those that this one would take.
pub live spent = @finish?.spent else ((stored.years?.spent() else []) + [workshop.bundles])

// These two follow a crossing that held, whose bridge is still on the bench.
pub fn begin() { turn_to(Upkeep { past: Past { first: workshop.design } }) }

pub fn next_year() { turn_to(stored.open_upkeep().a_year_on()) }

pub fn back_a_year() {
  draft.end_gesture()
  turn_to(stored.open_upkeep().a_year_back() else panic("the button is disabled before year 3"))
}

fn turn_to(upkeep: Upkeep) {
  saves.store_upkeep(stored.gorge, upkeep)
  workshop.load()
}

pub fn switch_cord(id: CordId) {
  draft.change_to(stored.earlier_years().switch(draft.bridge, id))
}

pub fn give_up() {
  // It may have ended while the question was open.
  if not stored.has_upkeep { return }
  saves.end_upkeep(stored.gorge, stored.open_upkeep().past.first, none)
  workshop.load()
}

// This follows the crossing of year 7, if it held.
pub fn complete() {
  ended = Finish { first: stored.open_upkeep().past.first, spent: @spent }
  saves.end_upkeep(stored.gorge, ended.first, ended.spent.sum())
  @finish = ended
  draft.forget_history()
}

pub fn forget_finish() { @finish = none }
