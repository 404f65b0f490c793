import test_tabs { BrowserTab, css }
import ../helpers { brook, cost, cross, double_tap, joins_of, metres_used, open_phone, verdict }

with test_tabs

// The wheel won't do, since its scroll can still be under way when a finger lands.
fn show_sliders(tab: BrowserTab) { tab.hover(css(".cost")) }

fn touch(tab: BrowserTab, slider: Str, part: F64) -> F64 {
  x = tab.bounding_box(slider).width * part
  tab.finger_down(slider, x, 11.0)
  x
}

fn scroll_from(tab: BrowserTab, slider: Str) {
  show_sliders(tab)
  top = tab.bounding_box(slider).y
  x = touch(tab, slider, 0.8)
  tab.finger_move(slider, x, 161.0)
  tab.finger_up()
  expect tab.bounding_box(slider).y > top
}

test "a scroll that starts on a slider leaves the joins, Undo and the save alone" {
  set_time_limit(120s)
  tab = open_phone(390, 844)
  double_tap(tab, brook.spot(tab, 1, 3.0))
  for (name, amount) in [("Overlap", 3), ("Cords", 4), ("Twist", 26), ("Stagger", 0), ("Sag", 10)] {
    scroll_from(tab, name)
    expect tab.value(name) == "{amount}" and joins_of(tab, 1) == "2.5 6.5" and cost(tab) == "43"
  }

  expect tab.texts(css(".slider b")) == ["4", "26°", "1.5 m", "0.0 m", "10%"]
  tab.click("Undo")
  expect joins_of(tab, 1) == "6.5" and tab.is_disabled("Undo")
  tab.click("Redo")
  expect joins_of(tab, 1) == "2.5 6.5"
  tab.reload()
  expect joins_of(tab, 1) == "2.5 6.5"
}

test "a scroll from a slider leaves the verdict, and a tap or a drag is still one step to undo" {
  set_time_limit(120s)
  tab = open_phone(390, 844)
  cross(tab)
  scroll_from(tab, "Twist")
  expect tab.value("Twist") == "26" and verdict(tab).first() == "The floor cable parted at 7.5 m"

  show_sliders(tab)
  _ = touch(tab, "Overlap", 0.75)
  tab.finger_up()
  expect tab.texts(css(".slider b"))[2] == "2.0 m" and metres_used(tab) == "84.810"

  // The cords follow the finger before it's lifted.
  x = touch(tab, "Cords", 0.26)
  tab.finger_move("Cords", x + 41.0, 11.0)
  expect tab.texts(css(".slider b"))[0] == "5"
  tab.finger_up()

  tab.click("Undo")
  expect tab.value("Cords") == "4" and metres_used(tab) == "84.810"
  tab.click("Undo")
  expect metres_used(tab) == "82.754" and tab.is_disabled("Undo")
}

test "a swipe that goes no further along a slider than across it isn't a tap or a drag" {
  set_time_limit(120s)
  tab = open_phone(390, 844)
  show_sliders(tab)
  tab.finger_down("Twist", 150.0, 11.0)
  tab.finger_move("Twist", 270.0, 131.0)
  tab.finger_up()
  expect tab.value("Twist") == "26" and tab.is_disabled("Undo")
}
