// The handles that lie over the bench's joins, and the buttons that go with them.
import browser
import icons { Icon }
import ../input/aim
import ../input/hands
import ../input/taps
import ../paint/layout
import ../rules/cord { Join }
import ../rules/nudges { Nudge }
import ../words
import ../workshop
import ./once_button { OnceButton }

fn pick_near(tap: PointerEvent) {
  (cord, join) = aim.join_beside(tap) else return
  hands.pick(cord, join)
  focus_in_place()
}

// The layer follows the pointer, and not the handle, since handles come and go during a drag.
pub view Handles() {
  <div
    class="handles"
    role="presentation"
    on.pointerdown={
      if event.button != 0 { return }
      taps.press(event, aim.place_under(event))
      if aim.is_on_join(event) { hands.grab(event.id, aim.marks_across(event)) }
    }
    on.pointermove={
      taps.move(event)
      hands.move(event.id, aim.marks_across(event))
    }
    on.pointerup={
      if hands.is_held_by(event.id) { hands.let_go() }
      if taps.is_still { focus_in_place() } else { focus_picked() }
    }
    on.pointercancel={
      taps.forget()
      if hands.is_held_by(event.id) { hands.cancel() }
    }
    on.click={
      if event.touch and not aim.is_on_join(event) { pick_near(event) }
      place = taps.double(event) else return
      hands.add(place.cord, place.mark)
      focus_in_place()
    }
    on.keydown={press(event)}
  >
    // The browser gives a touch to whatever clickable thing it covers best, and a join that gets
    // one stops it from scrolling. So the bench between the joins is clickable too.
    <div class="between" role="presentation" on.click={}></div>
    for index, cord in workshop.rope.cords key index {
      for place, join in cord.joins key place { <Handle cord={index} join={join}/> }
    }
  </div>
}

fn is_for_browser(event: KeyEvent) -> Bool { event.alt or event.ctrl or event.meta }

fn press(event: KeyEvent) {
  if is_for_browser(event) { return }
  match event.key {
    "ArrowLeft" => nudge(event, :left)
    "ArrowRight" => nudge(event, :right)
    "ArrowUp" => nudge(event, :longer)
    "ArrowDown" => nudge(event, :shorter)
    "Escape" => hands.cancel()
    else => return
  }

  event.prevent_default()
  focus_picked()
}

// A key that's held down is only told once that a join can't change.
fn nudge(event: KeyEvent, way: Nudge) {
  if event.repeat and hands.picked is some(pick) and hands.is_fixed(pick.cord) { return }

  hands.nudge(way)
}

// The pick passes to another join, so a key that's held down only counts once. Tab picks each join
// that it passes, so without these keys most cords would be out of the buttons' reach.
pub fn hear_add_or_delete(event: KeyEvent) {
  if is_for_browser(event) or event.key is not "a" | "A" | "Delete" | "Backspace" { return }
  event.prevent_default()
  if event.repeat { return }
  if event.key is "a" | "A" { add_to_picked_cord() } else { remove_picked() }
}

fn add_to_picked_cord() {
  hands.add_to_picked_cord()
  focus_picked()
}

fn remove_picked() {
  hands.remove()
  focus_picked()
}

fn handle_id(cord: Size, join: Join) -> HtmlName { "join-{cord}-{join.from}" }

fn focus_picked() {
  if hands.picked is some(pick) { Window.focus(handle_id(pick.cord, pick.join)) }
}

// Scrolling to the picked join would take the bench out from under the second half of a double tap.
action focus_in_place() {
  restart if running

  await next_draw()
  pick = hands.picked else return
  handle = document.get_element_by_id(handle_id(pick.cord, pick.join)) else return
  handle.focus(prevent_scroll: true)
}

// A handle can come to stand for another join while it has the focus, as when a collapse turns the
// bench. So each key picks its join afresh, and so does a pick that has lapsed.
view Handle(cord: Size, join: Join) {
  var has_focus = false

  task take_over_pick {
    run while @has_focus and hands.picked is none

    hands.pick(cord, join)
  }

  span = workshop.gorge.span
  count = workshop.rope.cords.size

  <button
    id={handle_id(cord, join)}
    class="plain handle"
    class.picked={hands.picked is some(pick) and pick.cord == cord and pick.join == join}
    class.kept={hands.is_fixed(cord)}
    aria-label={words.join(cord, join)}
    style.left="{100.0 * layout.x_of(span, join.from) / layout.width}%"
    style.width="{100.0 * F64(join.overlap) * layout.mark_width(span) / layout.width}%"
    style.top="{100.0 * layout.lane_y(count, cord) / layout.height}%"
    style.height="{92.0 * layout.lane_height(count) / layout.height}%"
    on.focus={
      @has_focus = true
      hands.pick(cord, join)
    }
    on.blur={@has_focus = false}
    on.keydown={hands.pick(cord, join)}
    on.pointerdown={hands.pick(cord, join)}
  ></button>
}

pub view JoinTools() {
  if hands.picked is some(pick) {
    <span class="picked-join">{words.join(pick.cord, pick.join)}</span>
    <button class="small" disabled={pick.join.overlap == 1} on.click={hands.nudge(:shorter)}>
      "Shorter"
    </button>
    <button class="small" disabled={pick.join.overlap == 5} on.click={hands.nudge(:longer)}>
      "Longer"
    </button>

    // It's never disabled, so that it can say why a join has to stay.
    <OnceButton class="small" on.press={remove_picked()}>"Remove"</OnceButton>

    // The second half of a double click takes the focus from the new join, and has to give it back.
    <OnceButton
      class="small"
      aria-keyshortcuts="A"
      on.press={add_to_picked_cord()}
      on.repeat={focus_picked()}
    >
      "Add a join"
    </OnceButton>
  } else if workshop.is_finished {
    <span>"The seven years are over."</span>
  } else if workshop.is_in_upkeep {
    <span>
      "Renew a cord, and then you can move its joins, or double-click or double-tap it to add one."
    </span>
  } else {
    <span>
      "Drag a join, or pick one and use the arrow keys. Double-click or double-tap a cord to add one."
    </span>
  }
  <button
    class="ghost icon small"
    aria-label="Undo"
    data-tip="Undo"
    disabled={not workshop.can_undo}
    on.click={workshop.go_back()}
  >
    <Icon name={icons.undo_2}/>
  </button>
  <button
    class="ghost icon small"
    aria-label="Redo"
    data-tip="Redo"
    disabled={not workshop.can_redo}
    on.click={workshop.go_forward()}
  >
    <Icon name={icons.redo_2}/>
  </button>
}
