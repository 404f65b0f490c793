import test_tabs { BoundingBox, BrowserTab, css, wait }
import ../helpers {
  cost, cross, everything, give_something_to_lose, keep_standing, open_game, save_text, slide,
  verdict, write_save,
}
import ../bench_helpers { click, double_click, in_window, tap }

with test_tabs

test "a double click on the replay's Close only closes it, and a later click works as usual" {
  set_time_limit(120s)
  (width, height, slider, amount) = each((1280, 720, "Cords", "8"), (1920, 950, "Twist", "17"))
  tab = open_game()
  tab.resize(width, height)
  cross(tab)
  tab.click("Magnify the break")
  close = tab.bounding_box("Close")
  tab.double_click("Close")
  expect tab.count(css("dialog")) == 0 and tab.texts(css(".slider b"))[..2] == ["4", "26°"]
  expect cost(tab) == "42" and tab.is_disabled("Undo")
  expect verdict(tab)[0] == "The floor cable parted at 7.5 m"

  // This is on the very same spot.
  wait(1s)
  (x, y) = middle(close)
  click(tab, in_window(tab, slider, x, y))
  expect tab.value(slider) == amount
}

// These two are at a point of the window, which is in the dialog or on its backdrop.
fn press_once(tab: BrowserTab, at: (F64, F64), is_finger: Bool) {
  position = in_window(tab, css("dialog"), at.0, at.1)
  if is_finger { tap(tab, position) } else { click(tab, position) }
}

// A finger's second tap is slower than a click, and a little off.
fn press_twice(tab: BrowserTab, at: (F64, F64), is_finger: Bool) {
  position = in_window(tab, css("dialog"), at.0, at.1)
  if is_finger {
    tap(tab, position)
    wait(400ms)
    tap(tab, in_window(tab, css(".game"), at.0 - 12.0, at.1 + 5.0))
  } else {
    double_click(tab, position)
  }

  wait(1s)
}

fn middle(box: BoundingBox) -> (F64, F64) { (box.x + box.width / 2.0, box.y + box.height / 2.0) }

test "a double click or tap on any button that closes a dialog does just what one does" {
  set_time_limit(180s)
  (opener, button) = each(
    ("Magnify the break", "Close"),
    ("How to play", "Close"),
    ("Give up", "Carry on"),
    ("Give up", "Give it up"),
  )

  tab = open_game()
  if opener == "Give up" { keep_standing(tab, 4) } else { give_something_to_lose(tab) }
  saved = save_text(tab)
  for (width, height, is_finger) in [
    (1280, 720, false), (800, 900, false), (390, 844, true), (390, 664, true), (667, 375, true),
  ] {
    tab.resize(width, height)
    [once, twice] = [false, true].map(is_double => {
      if button == "Give it up" { write_save(tab, saved) }
      tab.click(opener)
      wait(1s)
      at = middle(tab.bounding_box(button))
      if is_double { press_twice(tab, at, is_finger) } else { press_once(tab, at, is_finger) }

      wait(1s)
      expect tab.count(css("dialog")) == 0
      (everything(tab), tab.count(css("button:focus")))
    }) else {
      panic("there are two")
    }

    expect (width, height, twice) == (width, height, once)
  }
}

// A click outside a dialog closes it too, and can be over any control.
test "whatever lies under a double click or tap that closes a dialog is left alone" {
  set_time_limit(180s)
  is_finger = each(false, true)
  tab = open_game()
  tab.resize(1400, 900)
  tab.click("Dry Year")
  slide(tab, "Stagger", 3)
  give_something_to_lose(tab)
  before = everything(tab)
  controls = tab.bounding_boxes(css("main :is(input, button, summary), nav button"))
  tab.click("How to play")
  help = tab.bounding_box(css("dialog"))
  tab.press("escape")
  for control in controls.filter(it => not it.overlaps(help)) {
    tab.click("How to play")
    wait(1s)
    press_twice(tab, middle(control), is_finger)
    expect (control, everything(tab)) == (control, before) and tab.is_focused("How to play")
  }
}
