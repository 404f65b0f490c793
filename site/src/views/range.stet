// A slider that a finger can land on to scroll the page.
//
// The browser moves a slider's knob as soon as it's touched, before it knows what the finger will
// do. So that move is held back until the finger has gone sideways or been lifted.
import browser
import ../input/thresholds

type Intent = sliding | scrolling

data Finger { x: F64, y: F64, intent: Intent? = none, held_back: Int? = none }

// `on.slide` is told each new amount, and `on.release` that the gesture is over.
pub view Range(amount: Int, on.slide: Int, on.release, ...input) {
  var finger: Finger? = none

  fn listen(slider: HTMLInputElement) {
    slider.on_touchstart(event => land(event), passive: false)
    slider.on_touchmove(event => follow(event), passive: true)
    slider.on_touchend(_ => lift(slider))
    slider.on_touchcancel(_ => lift(slider))

    // The browser has taken the touch. If a drag was under way, it keeps its place.
    slider.on_pointercancel(_ => {
      decide(:scrolling)
      if @finger?.intent == :scrolling { put_back(slider) } else { on.release() }
    })
  }

  fn land(event: TouchEvent) {
    [only] = event.target_touches else return
    @finger = Finger { x: only.client_x, y: only.client_y }

    // A touch that can't be canceled has landed on a page that's still gliding, to stop it.
    if not event.cancelable { decide(:scrolling) }
  }

  fn follow(event: TouchEvent) {
    (some(start), [now, ..]) = (@finger, event.target_touches) else return
    (across, down) = ((now.client_x - start.x).abs(), (now.client_y - start.y).abs())
    if across.hypot(down) > thresholds.slide_pixels {
      decide(if across > down { :sliding } else { :scrolling })
    }
  }

  // A finger that has gone nowhere was a tap.
  fn lift(slider: HTMLInputElement) {
    decide(:sliding)
    if @finger?.intent == :scrolling { put_back(slider) }
    @finger = none
  }

  // The first sign of what a finger means is the one that counts.
  fn decide(intent: Intent) {
    edit touch = @finger else return
    if touch.intent is not none { return }
    touch.intent = intent
    if intent == :sliding and touch.held_back is some(moved) { on.slide(moved) }
  }

  fn put_back(slider: HTMLInputElement) { slider.value = "{amount}" }

  fn hear(moved: Int) {
    if edit @finger is some(touch) and touch.intent != :sliding {
      touch.held_back = moved
    } else {
      on.slide(moved)
    }
  }

  <input
    type="range"
    value={amount}
    on.mount={listen(element)}
    on.input={hear(value)}
    on.change={on.release()}
    ...
  />
}
