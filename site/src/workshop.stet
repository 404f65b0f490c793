// The design that's being worked on.
import extra/undo
import ./outing
import ./rules/crossing
import ./rules/design { CordId, Design, Role, Rope, Sag }
import ./rules/gorges { Gorge }
import ./rules/stock
import ./rules/upkeep { Laid, Past, Upkeep, Years }
import ./saves

pub type Control = cords | twist | overlap | stagger | sag | join

pub var gorge = saves.last_visited()
pub var role = Role.floor

// Playing the earlier years again is slow, so it depends on nothing that changes within a year.
live saved_upkeep = saves.upkeep_for(@gorge)
live past = @saved_upkeep?.past
live years = @past.map(past => Years.of(@gorge, past)) else none

// An upkeep that's damaged has no open year, which leaves the gorge's own design.
live open_year: Laid? = if @years is some(years) and @saved_upkeep is some(saved) {
  years.checked_lay(saved.chosen)
} else {
  none
}

live stored = @open_year else Laid { design: saves.design_for(@gorge) }

var laid = @stored

// The bridge as it was before the gesture that's under way. Each moment of a drag starts again from
// this, so dragging back loses nothing, and the whole drag is one step to undo.
pub var before_gesture = @laid
var in_hand: Control? = none
var history = undo.History<Laid>.new()

// A finished upkeep has left the save, but its last year stays on show for as long as its verdict.
data Finish { first: Design, spent: List<Int> }
var finish: Finish? = none

pub live is_finished = @finish is not none

live next_start = if @finish is some(finish) {
  Laid { design: finish.first }
} else {
  @before_gesture
}

// Every change starts from the bridge that's saved, so that saving it erases nobody's work.
tested claim @next_start == @stored
tested claim if @is_finished { outing.outcome == :crossed }

pub live design = @laid.design
pub live wear = @laid.wear
pub live is_in_upkeep = @wear.year > 1
pub live rope = @design.rope(@role)
pub live bill = @wear.bill(@design)
pub live bundles = stock.bundles_for(@bill.total_mm())
pub live in_stock = @gorge.stock_in(@wear.year)
pub live to_spare = @in_stock - @bundles

// Each year's bundles, up to those that this one would take.
pub live spent = @finish?.spent else ((@years?.spent() else []) + [@bundles])

pub live can_undo = @history.can_undo()
pub live can_redo = @history.can_redo()

// A damaged save can still be readable, so the best design is only offered if it earns its score.
live saved_best = saves.best_design(@gorge)
live earned = @saved_best.map(design => crossing.if_it_holds(@gorge, design)?.score()) else none

pub live best: Design? = if @earned is some(score) and saves.best_score(@gorge) == score {
  @saved_best
} else {
  none
}

pub fn visit(gorge: Gorge) {
  end_gesture()
  if gorge == @gorge { return }
  @gorge = gorge
  @role = :floor
  load()
  saves.store_visit(gorge)
}

task follow_other_tabs {
  restart on @stored

  if @stored != @next_start { load() }
}

// The history goes too, since it's of another gorge or year, or would undo another tab's work.
fn load() {
  @finish = none
  show(@stored)
  @before_gesture = @laid
  @history.clear()
}

pub fn choose(role: Role) {
  end_gesture()
  @role = role
}

// A gesture belongs to one control, so using another ends it.
fn take_up(control: Control) {
  if @in_hand != control { end_gesture() }
  @in_hand = control
}

pub fn try_rope(control: Control, change: fn(Rope) -> Rope) {
  take_up(control)
  var changed = copy @before_gesture.design
  edit slot = changed.rope(@role)
  slot = change(slot)
  try_design(changed)
}

pub fn try_sag(sag: Sag) {
  take_up(:sag)
  try_design(Design { ..@before_gesture.design, sag })
}

pub fn bring_back_best() {
  end_gesture()
  try_design(@best else panic("the button is only there with a best design"))
  end_gesture()
}

// In an upkeep, only the renewed cords are taken from the design, so nothing else can change.
fn try_design(design: Design) {
  tried = Laid { ..@before_gesture, design }
  show(if @is_in_upkeep { earlier_years().lay(tried.renewals()) } else { tried })
}

fn earlier_years() -> Years { @years else panic("there's no upkeep") }

fn open_upkeep() -> Upkeep { @saved_upkeep else panic("there's no upkeep") }

pub fn switch_cord(id: CordId) {
  end_gesture()
  show(earlier_years().switch(@laid, id))
  end_gesture()
}

// These two follow a crossing that held, whose bridge is still on the bench.
pub fn begin_upkeep() { turn_to(Upkeep { past: Past { first: @design } }) }

pub fn next_year() { turn_to(open_upkeep().a_year_on()) }

pub fn back_a_year() {
  end_gesture()
  turn_to(open_upkeep().a_year_back() else panic("the button is disabled before year 3"))
}

fn turn_to(upkeep: Upkeep) {
  saves.store_upkeep(@gorge, upkeep)
  load()
}

pub fn finish_upkeep() {
  ended = Finish { first: open_upkeep().past.first, spent: @spent }
  saves.end_upkeep(@gorge, ended.first, ended.spent.sum())
  @finish = ended
  @history.clear()
}

// Puts the verdict away, and a finished upkeep with it.
pub fn back_to_the_rope() {
  if @is_finished { load() } else { outing.dismiss() }
}

pub fn give_up() {
  // It may have ended while the question was open.
  if @open_year is none { return }
  saves.end_upkeep(@gorge, open_upkeep().past.first, none)
  load()
}

// Any change to the design calls the party back, since their bridge is no longer the one shown.
fn show(laid: Laid) {
  if laid != @laid { outing.dismiss() }
  @laid = laid
}

// Ends a gesture, and saves what it tried.
pub fn end_gesture() {
  if @laid == @before_gesture { return }
  @history.record(@before_gesture)
  store()
}

// Ends a gesture, and forgets what it tried.
pub fn cancel_gesture(control: Control) {
  take_up(control)
  show(@before_gesture)
}

pub fn go_back() {
  end_gesture()
  if @history.undo(edit @laid) { store() }
}

pub fn go_forward() {
  end_gesture()
  if @history.redo(edit @laid) { store() }
}

fn store() {
  outing.dismiss()
  @before_gesture = @laid
  if @is_in_upkeep {
    saves.store_upkeep(@gorge, Upkeep { ..open_upkeep(), chosen: @laid.renewals() })
  } else {
    saves.store_design(@gorge, @design)
  }
}
