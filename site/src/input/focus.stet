// Giving the picked join the focus, so that the keys go on with it.
import browser
import ../rules/cord { Join }
import ./hands

pub fn handle_id(cord: Size, join: Join) -> HtmlName { "join-{cord}-{join.from}" }

pub fn on_picked() {
  if hands.picked is some(pick) { Window.focus(handle_id(pick.cord, pick.join)) }
}

// Scrolling to the picked join would take the bench out from under the second half of a double tap.
pub action on_picked_in_place() {
  restart if running

  await next_draw()
  pick = hands.picked else return
  handle = document.get_element_by_id(handle_id(pick.cord, pick.join)) else return
  handle.focus(prevent_scroll: true)
}
