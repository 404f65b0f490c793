import test_tabs { BrowserTab, css }
import ./helpers { open_game }

with test_tabs

// Puts a finger on a slider and takes it to the top end, without lifting it.
fn push_up(tab: BrowserTab, name: Str) {
  slider = css("input[aria-label={name}]")
  width = tab.bounding_box(slider).width
  tab.finger_down(slider, width * 0.5, 11.0)
  for part in [0.7, 0.99] { tab.finger_move(slider, width * part, 11.0) }
}

test "a slider keeps its place when the browser takes the touch away" {
  set_time_limit(120s)
  tab = open_game()
  push_up(tab, "Twist")
  tab.cancel_touch()
  expect tab.value("Twist") == "40"
  tab.reload()
  expect tab.value("Twist") == "40"
}
