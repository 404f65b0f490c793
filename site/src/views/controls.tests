import test_tabs { BrowserTab, css }
import ../helpers { cost, cross, metres_used, open_phone, verdict }
import ../bench_helpers { brook, double_tap, joins_of, on_slider, start_swipe, swipe, tap }

with test_tabs

// The wheel won't do, since its scroll can still be under way when a finger lands.
fn show_sliders(tab: BrowserTab) { tab.hover(css(".cost")) }

fn scroll_from_slider(tab: BrowserTab, slider: Str) {
  show_sliders(tab)
  top = tab.bounding_box(slider).y
  at = on_slider(tab, slider, 0.8)
  swipe(tab, at, at.plus(0.0, 150.0))
  expect tab.bounding_box(slider).y > top
}

test "a scroll that starts on a slider leaves the joins, Undo and the save alone" {
  set_time_limit(120s)
  tab = open_phone(390, 844)
  double_tap(tab, brook.spot(tab, 1, 3.0))
  for (name, amount) in [("Overlap", 3), ("Cords", 4), ("Twist", 26), ("Stagger", 0), ("Sag", 10)] {
    scroll_from_slider(tab, name)
    expect tab.value(name) == "{amount}" and joins_of(tab, 1) == "2.5 6.5" and cost(tab) == "43"
  }

  expect tab.texts(css(".slider b")) == ["4", "26°", "1.5 m", "0.0 m", "10%"]
  tab.click("Undo")
  expect joins_of(tab, 1) == "6.5" and tab.is_disabled("Undo")
  tab.click("Redo")
  expect joins_of(tab, 1) == "2.5 6.5"
  tab.reload()
  expect joins_of(tab, 1) == "2.5 6.5"
}

test "a scroll from a slider leaves the verdict, and a tap or a drag is still one step to undo" {
  set_time_limit(120s)
  tab = open_phone(390, 844)
  cross(tab)
  scroll_from_slider(tab, "Twist")
  expect tab.value("Twist") == "26" and verdict(tab).first() == "The floor cable parted at 7.5 m"

  show_sliders(tab)
  tap(tab, on_slider(tab, "Overlap", 0.75))
  expect tab.texts(css(".slider b"))[2] == "2.0 m" and metres_used(tab) == "84.810"

  // The cords follow the finger before it's lifted.
  knob = on_slider(tab, "Cords", 0.26)
  start_swipe(tab, knob, knob.plus(41.0, 0.0))
  expect tab.texts(css(".slider b"))[0] == "5"
  tab.finger_up()

  tab.click("Undo")
  expect tab.value("Cords") == "4" and metres_used(tab) == "84.810"
  tab.click("Undo")
  expect metres_used(tab) == "82.754" and tab.is_disabled("Undo")
}

test "a swipe that goes no further along a slider than across it isn't a tap or a drag" {
  set_time_limit(120s)
  tab = open_phone(390, 844)
  show_sliders(tab)
  at = on_slider(tab, "Twist", 0.0).plus(150.0, 0.0)
  swipe(tab, at, at.plus(120.0, 120.0))
  expect tab.value("Twist") == "26" and tab.is_disabled("Undo")
}
