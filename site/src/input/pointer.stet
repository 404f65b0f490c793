// What a mouse or a finger does on the bench, in the order that a press's events come.
//
// `aim` says where the press is, `taps` whether it's a double one, and `hands` makes the change.
import ./aim
import ./focus
import ./hands
import ./taps

// A join's handle has picked it by now.
pub fn down(event: PointerEvent) {
  if event.button != 0 { return }
  taps.press(event, aim.place_under(event))
  if aim.is_on_join(event) { hands.grab(event.id, aim.marks_across(event)) }
}

pub fn move(event: PointerEvent) {
  taps.move(event)
  hands.move(event.id, aim.marks_across(event))
}

pub fn up(event: PointerEvent) {
  if hands.is_held_by(event.id) { hands.let_go() }
  if taps.is_still { focus.on_picked_in_place() } else { focus.on_picked() }
}

// The browser has taken the touch, so this comes in place of `up` and `click`.
pub fn cancel(event: PointerEvent) {
  taps.forget()
  if hands.is_held_by(event.id) { hands.cancel() }
}

pub fn click(event: PointerEvent) {
  if event.touch and not aim.is_on_join(event) and aim.join_beside(event) is some((cord, join)) {
    hands.pick(cord, join)
    focus.on_picked_in_place()
  }

  if taps.double(event) is some(place) {
    hands.add(place.cord, place.mark)
    focus.on_picked_in_place()
  }
}
