// The crossing that's being watched, played out in time.
import ./draft
import ./paint/ink
import ./paint/ropework
import ./paint/stage { Stage }
import ./paint/wreck { Wreck }
import ./rules/bridge
import ./rules/collapse
import ./rules/crossing { Crossing, Event, Outcome }
import ./rules/design { Role }
import ./rules/wear { last_year }
import ./saves
import ./tending
import ./workshop

pub var crossing: Crossing? = none

// How far the party is drawn to have walked. The rules follow this a whole step at a time.
pub var steps = 0.0

pub var wreck: Wreck? = none

pub live events: List<Event> = @crossing?.events else []
pub live outcome: Outcome? = if @crossing is some(crossing) { crossing.outcome } else { none }
pub live is_walking = @crossing is not none and @outcome is none

// The verdict is never about another bridge than the one on the bench and in the ledger.
tested claim if @crossing is some(watched) {
  watched.gorge == workshop.gorge
    and watched.design == workshop.design
    and watched.wear == workshop.wear
    and watched.score() == workshop.bundles
}

// Once they're over, the party walks on this many steps to gather on the bank.
const steps_to_gather = 6

live last_step = F64(bridge.steps_to_cross(workshop.gorge) + steps_to_gather)

pub fn send() {
  draft.end_gesture()
  dismiss()
  @crossing = Crossing(workshop.gorge, workshop.design, wear: workshop.wear) catch _ {
    panic("nobody can be sent while the village is short")
  }
}

pub fn dismiss() {
  @crossing = none
  @wreck = none
  @steps = 0.0
}

pub fn skip() { walk_to(@last_step) }

task play {
  run while @crossing is not none

  await ink.each_frame(seconds => advance(seconds))
}

fn advance(seconds: F64) {
  if edit @wreck is some(falling) { falling.advance(seconds) }
  steps_a_second = 5.0 + F64(workshop.gorge.span) / 7.0
  walk_to(min(@steps + steps_a_second * seconds, @last_step))
}

fn walk_to(goal: F64) {
  if @outcome == :crossed { @steps = goal }
  if not @is_walking { return }
  edit current = @crossing else return
  while current.outcome is none and F64(current.steps + 1) <= goal { current.step() }
  @steps = if current.outcome is none | some(:crossed) { goal } else { F64(current.steps) }
  if current.outcome is not none { conclude() }
}

fn conclude() {
  ended = @crossing else panic("a crossing has just ended")
  if ended.outcome == :crossed { saves.store_if_best(ended) }
  if ended.outcome == :crossed and ended.wear.year == last_year { tending.complete() }
  if ended.outcome is some(:parted(role)) {
    tear(role, collapse.parting(ended) else panic("a cable has parted"))
  }
}

fn tear(role: Role, mark: Size) {
  stage = Stage(workshop.gorge.span)
  floor = bridge.hang(workshop.gorge, workshop.design, :floor, @steps)
  @wreck = Wreck(stage, ropework.path(stage, floor, role), mark)
  workshop.choose(role)
}
