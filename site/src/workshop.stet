// The design that's being worked on.
import extra/undo
import ./outing
import ./rules/cord { Join }
import ./rules/crossing
import ./rules/design { Bill, Design, Role, Rope, Sag }
import ./rules/gorges { Gorge }
import ./rules/stock
import ./saves

pub type Control = cords | twist | overlap | stagger | sag | join

pub var gorge = saves.last_visited()
pub var role = Role.floor
pub var design = saves.design_for(@gorge)

// The design as it was before the gesture that's under way. Each moment of a drag starts again from
// this, so dragging back loses nothing, and the whole drag is one step to undo.
var settled = @design
var in_hand: Control? = none
var history = undo.History<Design>.new()

live kept = saves.design_for(@gorge)

// Every change starts from the design that's saved, so that keeping it erases nobody's work.
tested claim @settled == saves.design_for(@gorge)

pub live rope = @design.rope(@role)
pub live bill = Bill(@design.cords(), @design.sag)
pub live bundles = stock.bundles_for(@bill.total_mm())
pub live can_undo = @history.can_undo()
pub live can_redo = @history.can_redo()

// A damaged save can still be readable, so the best design is only offered if it earns its score.
live saved_best = saves.best_design(@gorge)
live earned = @saved_best.map(design => crossing.if_it_holds(@gorge, design)?.score()) else none

pub live best: Design? = if @earned is some(score) and saves.best_score(@gorge) == score {
  @saved_best
} else {
  none
}

pub fn visit(gorge: Gorge) {
  settle()
  if gorge == @gorge { return }
  @gorge = gorge
  @role = :floor
  load()
  saves.keep_visit(gorge)
}

task follow_other_tabs {
  restart on @kept

  if @kept != @settled { load() }
}

// The history goes too, since it's of another gorge, or would undo another tab's work.
fn load() {
  show(@kept)
  @settled = @design
  @history.clear()
}

pub fn choose(role: Role) {
  settle()
  @role = role
}

// A gesture belongs to one control, so using another ends it.
fn take_up(control: Control) {
  if @in_hand != control { settle() }
  @in_hand = control
}

pub fn try_rope(control: Control, change: fn(Rope) -> Rope) {
  take_up(control)
  var changed = copy @settled
  edit slot = changed.rope(@role)
  slot = change(slot)
  show(changed)
}

pub fn try_sag(sag: Sag) {
  take_up(:sag)
  show(Design { ..@settled, sag })
}

pub fn bring_back_best() {
  settle()
  show(@best else panic("the button is only there with a best design"))
  settle()
}

// Any change to the design calls the party back, since their bridge is no longer the one shown.
fn show(design: Design) {
  if design != @design { outing.dismiss() }
  @design = design
}

// Ends a gesture, and keeps what it tried.
pub fn settle() {
  if @design == @settled { return }
  @history.record(@settled)
  keep()
}

// Ends a gesture, and forgets what it tried.
pub fn abandon(control: Control) {
  take_up(control)
  show(@settled)
}

pub fn has_settled(index: Size, join: Join) -> Bool {
  @settled.rope(@role).cords.get(index) is some(cord) and cord.joins.has(join)
}

pub fn go_back() {
  settle()
  if @history.undo(edit @design) { keep() }
}

pub fn go_forward() {
  settle()
  if @history.redo(edit @design) { keep() }
}

fn keep() {
  outing.dismiss()
  @settled = @design
  saves.keep_design(@gorge, @design)
}
