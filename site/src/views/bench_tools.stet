// The words and buttons above the bench.
import icons { Icon }
import ../draft
import ../input/focus
import ../input/hands { Pick }
import ../rules/grass { max_overlap, min_overlap }
import ../tending
import ../words
import ../workshop
import ./once_button { OnceButton }

pub view BenchTools() {
  if hands.picked is some(pick) { <JoinTools pick={pick}/> } else { <Hint/> }
  <UndoAndRedo/>
}

view JoinTools(pick: Pick) {
  <span class="picked-join">{words.join(pick.cord, pick.join)}</span>
  <button
    class="small"
    disabled={pick.join.overlap == min_overlap}
    on.click={hands.nudge(:shorter)}
  >
    "Shorter"
  </button>
  <button class="small" disabled={pick.join.overlap == max_overlap} on.click={hands.nudge(:longer)}>
    "Longer"
  </button>

  // It's never disabled, so that it can say why a join has to stay.
  <OnceButton
    class="small"
    on.press={
      hands.remove()
      focus.on_picked()
    }
  >
    "Remove"
  </OnceButton>

  // The second half of a double click takes the focus from the new join, and has to give it back.
  <OnceButton
    class="small"
    aria-keyshortcuts="A"
    on.press={
      hands.add_to_picked_cord()
      focus.on_picked()
    }
    on.repeat={focus.on_picked()}
  >
    "Add a join"
  </OnceButton>
}

view Hint() {
  <span>
    if tending.is_finished {
      "The seven years are over."
    } else if workshop.is_in_upkeep {
      "Renew a cord, and then you can move its joins, or double-click or double-tap it to add one."
    } else {
      "Drag a join, or pick one and use the arrow keys. Double-click or double-tap a cord to add one."
    }
  </span>
}

view UndoAndRedo() {
  <button
    class="ghost icon small"
    aria-label="Undo"
    data-tip="Undo"
    disabled={not draft.can_undo}
    on.click={draft.go_back()}
  >
    <Icon name={icons.undo_2}/>
  </button>
  <button
    class="ghost icon small"
    aria-label="Redo"
    data-tip="Redo"
    disabled={not draft.can_redo}
    on.click={draft.go_forward()}
  >
    <Icon name={icons.redo_2}/>
  </button>
}
