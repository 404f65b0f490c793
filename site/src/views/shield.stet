// Keeps the rest of a double click or tap from the page, if its first half closes a dialog.
//
// Stet drops the second click itself, but a slider or a join acts before there is one. So each
// press in a dialog leaves a patch over that spot of the page, which takes the next press there.
import browser
import ../input/thresholds

// Its middle, and how far it reaches each way.
data Patch { x: F64, y: F64, reach: F64 }

// A finger's patch has to hold the whole of a second touch, and not just its middle.
const finger_reach = thresholds.double_tap_pixels + 16.0

var patch: Patch? = none
var follows_dialog = false

action cover(at: Patch) {
  restart if running

  @patch = at
  await sleep(Duration.from_ms(thresholds.double_tap_ms))
  @patch = none
}

fn is_on(event: Event, selector: Str) -> Bool {
  event.target?.as<Element>()?.closest(selector) is not none
}

fn hear_pointer(event: browser.PointerEvent) {
  if not is_on(event, "dialog, .shield") { return }
  reach = if event.pointer_type == "mouse" { thresholds.slide_pixels } else { finger_reach }
  cover(Patch { x: event.client_x, y: event.client_y, reach })
}

// A mouse's speed is a setting, so its second click may come after the patch has gone.
fn hear_mouse(event: MouseEvent) {
  if is_on(event, "dialog") {
    @follows_dialog = true
  } else if is_on(event, ".shield") or (@follows_dialog and event.detail >= 2) {
    event.prevent_default()
    event.stop_propagation()
  } else {
    @follows_dialog = false
  }
}

fn listen() {
  document.on_pointerdown(event => hear_pointer(event), capture: true)
  document.on_pointerup(event => hear_pointer(event), capture: true)
  document.on_mousedown(event => hear_mouse(event), capture: true)
  document.on_click(event => hear_mouse(event), capture: true)
}

pub view Shield() {
  <div on.mount={listen()}>
    if @patch is some(at) {
      <div
        class="shield"
        style.left="{at.x - at.reach}px"
        style.top="{at.y - at.reach}px"
        style.width="{2.0 * at.reach}px"
      ></div>
    }
  </div>
}
