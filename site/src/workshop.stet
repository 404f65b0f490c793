// The gorge and the cable that the player is at, and the figures that the page shows of them.
//
// `stored.bridge` is the bridge in the save, and `draft.bridge` is the one on the bench. They only
// differ during a gesture, or while a finished upkeep is on show.
import ./draft
import ./outing
import ./rules/design { Role }
import ./rules/forecast { Forecast }
import ./rules/gorges { Gorge }
import ./rules/stock
import ./rules/upkeep { Laid }
import ./stored
import ./tending

pub var role = Role.floor

pub live gorge = stored.gorge
pub live design = draft.bridge.design
pub live wear = draft.bridge.wear
pub live is_in_upkeep = @wear.year > 1
pub live rope = @design.rope(@role)
pub live bill = @wear.bill(@design)
pub live bundles = stock.bundles_for(@bill.total_mm())
pub live in_stock = @gorge.stock_in(@wear.year)
pub live to_spare = @in_stock - @bundles

pub live forecasts = Role.all.map(role => Forecast(@gorge, @design, @wear, role))
pub live forecast = @forecasts[Int(@role)]

pub fn choose(role: Role) {
  draft.end_gesture()
  @role = role
}

pub fn visit(gorge: Gorge) {
  draft.end_gesture()
  if gorge == @gorge { return }
  stored.turn_to(gorge)
  @role = :floor
  load()
}

// Puts the verdict away, and a finished upkeep with it.
pub fn back_to_the_rope() {
  if tending.is_finished { load() } else { outing.dismiss() }
}

// Puts the save's bridge on the bench, in place of whatever is there.
pub fn load() {
  tending.forget_finish()
  draft.start_from_save()
}

// Whether the save has the bridge that this tab left there.
live is_in_step = match tending.finish {
  some(finish) => stored.bridge == Laid { design: finish.first }
  none => stored.bridge == draft.before_gesture
}

// Every change starts from the bridge that's saved, so that saving it erases nobody's work.
tested claim @is_in_step

task follow_other_tabs {
  restart on stored.bridge

  if not @is_in_step { load() }
}
