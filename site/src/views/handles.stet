// The handles that lie over the bench's joins.
import ../input/focus
import ../input/hands
import ../input/keys
import ../input/pointer
import ../paint/layout
import ../rules/cord { Join }
import ../words
import ../workshop

// The layer follows the pointer, and not the handle, since handles come and go during a drag.
pub view Handles() {
  <div
    class="handles"
    role="presentation"
    on.pointerdown={pointer.down(event)}
    on.pointermove={pointer.move(event)}
    on.pointerup={pointer.up(event)}
    on.pointercancel={pointer.cancel(event)}
    on.click={pointer.click(event)}
    on.keydown={keys.hear_on_join(event)}
  >
    // The browser gives a touch to whatever clickable thing it covers best, and a join that gets
    // one stops it from scrolling. So the bench between the joins is clickable too.
    <div class="between" role="presentation" on.click={}></div>
    for index, cord in workshop.rope.cords key index {
      for place, join in cord.joins key place { <Handle cord={index} join={join}/> }
    }
  </div>
}

// A handle can come to stand for another join while it has the focus, as when a collapse turns the
// bench. So each key picks its join afresh, and so does a pick that has lapsed.
view Handle(cord: Size, join: Join) {
  var has_focus = false

  task take_over_pick {
    run while @has_focus and hands.picked is none

    hands.pick(cord, join)
  }

  span = workshop.gorge.span
  count = workshop.rope.cords.size

  <button
    id={focus.handle_id(cord, join)}
    class="plain handle"
    class.picked={hands.picked is some(pick) and pick.cord == cord and pick.join == join}
    class.kept={hands.is_fixed(cord)}
    aria-label={words.join(cord, join)}
    style.left="{100.0 * layout.x_of(span, join.from) / layout.width}%"
    style.width="{100.0 * F64(join.overlap) * layout.mark_width(span) / layout.width}%"
    style.top="{100.0 * layout.lane_y(count, cord) / layout.height}%"
    style.height="{92.0 * layout.lane_height(count) / layout.height}%"
    on.focus={
      @has_focus = true
      hands.pick(cord, join)
    }
    on.blur={@has_focus = false}
    on.keydown={hands.pick(cord, join)}
    on.pointerdown={hands.pick(cord, join)}
  ></button>
}
