import test_tabs { BrowserTab, css, wait }
import ../helpers { cost, cross, open_game, verdict }

with test_tabs

test "a double click on the replay's Close only closes it, and a later click works as usual" {
  set_time_limit(120s)
  (width, height, slider, amount) = each((1280, 720, "Cords", "8"), (1920, 950, "Twist", "17"))
  tab = open_game()
  tab.resize(width, height)
  cross(tab)
  tab.click("Magnify the break")
  close = tab.bounding_box("Close")
  tab.double_click("Close")
  expect tab.count(css("dialog")) == 0 and tab.texts(css(".slider b"))[..2] == ["4", "26°"]
  expect cost(tab) == "42" and tab.is_disabled("Undo")
  expect verdict(tab)[0] == "The floor cable parted at 7.5 m"

  // This is on the very same spot.
  wait(1s)
  under = tab.bounding_box(slider)
  tab.point_at(
    slider,
    close.x + close.width / 2.0 - under.x,
    close.y + close.height / 2.0 - under.y,
  )
  tab.pointer_down()
  tab.pointer_up()
  expect tab.value(slider) == amount
}
