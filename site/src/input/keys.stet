// What the keys do on the bench.
import ../rules/nudges { Nudge }
import ./focus
import ./hands

// These work while a join has the focus. Elsewhere on the bench, the arrows scroll it.
pub fn hear_on_join(event: KeyEvent) {
  if is_for_browser(event) { return }
  match event.key {
    "ArrowLeft" => nudge(event, :left)
    "ArrowRight" => nudge(event, :right)
    "ArrowUp" => nudge(event, :longer)
    "ArrowDown" => nudge(event, :shorter)
    "Escape" => hands.cancel()
    else => return
  }

  event.prevent_default()
  focus.on_picked()
}

// These work anywhere on the bench. Tab picks each join that it passes, so without them most cords
// would be out of the buttons' reach.
pub fn hear_on_bench(event: KeyEvent) {
  if is_for_browser(event) or event.key is not "a" | "A" | "Delete" | "Backspace" { return }
  event.prevent_default()

  // The pick passes to another join, so a key that's held down only counts once.
  if event.repeat { return }
  if event.key is "a" | "A" { hands.add_to_picked_cord() } else { hands.remove() }
  focus.on_picked()
}

fn is_for_browser(event: KeyEvent) -> Bool { event.alt or event.ctrl or event.meta }

// A key that's held down is only told once that a join can't change.
fn nudge(event: KeyEvent, way: Nudge) {
  if event.repeat and hands.picked is some(pick) and hands.is_fixed(pick.cord) { return }
  hands.nudge(way)
}
