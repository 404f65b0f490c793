import test_tabs { css }
import ../helpers { cost, metres_used, open_game, slide }
import ../bench_helpers { brook, double_click, drag, joins_of, on_slider, point, start_drag }

with test_tabs

test "the sliders change the chosen cable alone, and the cost follows" {
  tab = open_game()
  tab.click("Handrail")
  slide(tab, "Cords", 2)
  slide(tab, "Twist", 33)
  slide(tab, "Overlap", 1)
  slide(tab, "Sag", 15)
  expect tab.texts(css(".slider b")) == ["2", "33°", "0.5 m", "2.0 m", "15%"]

  // That's 134 marks at 530 mm, or 71.02 m.
  expect cost(tab) == "36"
  tab.click("Floor")
  expect tab.texts(css(".slider b")) == ["4", "26°", "1.5 m", "0.0 m", "15%"]
}

test "sliding the overlap away and back again keeps joins that were moved by hand" {
  tab = open_game()
  drag(tab, brook.spot(tab, 1, 7.0), brook.spot(tab, 1, 4.0))
  middle = on_slider(tab, "Overlap", 0.5)
  start_drag(tab, middle, on_slider(tab, "Overlap", 0.99))
  expect not tab.is_visible(css("#join-0-7"))
  point(tab, middle)
  tab.pointer_up()
  expect tab.is_visible(css("#join-0-7"))
}

test "lowering Cords forgets the joins of the cord that goes, and Undo brings them back" {
  set_time_limit(120s)
  tab = open_game()
  double_click(tab, brook.spot(tab, 4, 3.0))
  expect joins_of(tab, 4) == "2.5 6.5" and metres_used(tab) == "84.296"
  slide(tab, "Cords", 3)
  expect metres_used(tab) == "70.932"
  slide(tab, "Cords", 4)
  expect joins_of(tab, 4) == "6.5" and metres_used(tab) == "82.754"
  for _ in 0..2 { tab.click("Undo") }
  expect joins_of(tab, 4) == "2.5 6.5" and metres_used(tab) == "84.296"
}
