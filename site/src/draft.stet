// The bridge on the bench, the gesture that's changing it, and Undo.
//
// A gesture is one use of one control, such as a drag. The bench shows each thing that it tries,
// and when it ends, the last of them is saved as one step to undo.
import extra/undo
import ./outing
import ./rules/design { Design, Rope, Sag }
import ./rules/upkeep { Laid }
import ./stored
import ./workshop

pub type Control = cords | twist | overlap | stagger | sag | join

pub var bridge = stored.bridge

// Each moment of a gesture starts again from this, so dragging back loses nothing.
pub var before_gesture = @bridge
var in_hand: Control? = none
var history = undo.History<Laid>.new()

pub live can_undo = @history.can_undo()
pub live can_redo = @history.can_redo()

pub fn try_rope(control: Control, change: fn(Rope) -> Rope) {
  take_up(control)
  var tried = copy @before_gesture
  edit slot = tried.design.rope(workshop.role)
  slot = change(slot)
  try_bridge(tried)
}

pub fn try_sag(sag: Sag) {
  take_up(:sag)
  try_bridge(Laid { ..@before_gesture, design: Design { ..@before_gesture.design, sag } })
}

// Saves what the gesture tried.
pub fn end_gesture() {
  if @bridge == @before_gesture { return }
  @history.record(@before_gesture)
  store()
}

// Forgets what the gesture tried.
pub fn cancel_gesture(control: Control) {
  take_up(control)
  show(@before_gesture)
}

// Puts a whole bridge on the bench, as a gesture of its own.
pub fn change_to(bridge: Laid) {
  end_gesture()
  try_bridge(bridge)
  end_gesture()
}

pub fn go_back() {
  end_gesture()
  if @history.undo(edit @bridge) { store() }
}

pub fn go_forward() {
  end_gesture()
  if @history.redo(edit @bridge) { store() }
}

pub fn forget_history() { @history.clear() }

// The history goes too, since it's of another gorge or year, or would undo another tab's work.
pub fn start_from_save() {
  show(stored.bridge)
  @before_gesture = @bridge
  forget_history()
}

// A gesture belongs to one control, so using another ends it.
fn take_up(control: Control) {
  if @in_hand != control { end_gesture() }
  @in_hand = control
}

// In an upkeep, only the renewed cords are taken from what's tried, so nothing else can change.
fn try_bridge(tried: Laid) {
  show(if workshop.is_in_upkeep { stored.earlier_years().lay(tried.renewals()) } else { tried })
}

// Any change to the design calls the party back, since their bridge is no longer the one shown.
fn show(bridge: Laid) {
  if bridge != @bridge { outing.dismiss() }
  @bridge = bridge
}

fn store() {
  outing.dismiss()
  @before_gesture = @bridge
  stored.store(@bridge)
}
