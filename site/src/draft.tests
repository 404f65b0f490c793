import test_tabs { BrowserTab, css }
import ./helpers { open_game, slide }
import ./bench_helpers { brook, move_finger, on_slider, start_swipe }

with test_tabs

// Puts a finger on a slider and takes it to the top end, without lifting it.
fn push_up(tab: BrowserTab, name: Str) {
  start_swipe(tab, on_slider(tab, name, 0.5), on_slider(tab, name, 0.7))
  move_finger(tab, on_slider(tab, name, 0.99))
}

test "a slider keeps its place when the browser takes the touch away" {
  set_time_limit(120s)
  tab = open_game()
  push_up(tab, "Twist")
  tab.cancel_touch()
  expect tab.value("Twist") == "40"
  tab.reload()
  expect tab.value("Twist") == "40"
}

const tops: List<(Text, Int)> = [
  ("Cords", 10), ("Twist", 40), ("Overlap", 5), ("Stagger", 7), ("Sag", 16),
]

test "no slider takes back what another is still doing" {
  set_time_limit(180s)
  (held, top) = tops[each(0..tops.size)]
  tab = open_game()
  push_up(tab, held)
  figure = tab.attribute(held, "aria-valuetext")
  for (other, other_top) in tops {
    if other != held { slide(tab, other, other_top) }
    expect tab.value(held) == "{top}" and tab.attribute(held, "aria-valuetext") == figure
  }

  tab.finger_up()
  tab.reload()
  expect tops.all(((name, amount)) => tab.value(name) == "{amount}")
}

test "a slider doesn't take back a join that's still being dragged" {
  set_time_limit(120s)
  tab = open_game()
  start_swipe(tab, brook.spot(tab, 1, 7.0), brook.spot(tab, 1, 5.0))
  slide(tab, each("Twist", "Sag"), 12)
  tab.finger_up()
  expect tab.is_visible(css("#join-0-9"))
}
