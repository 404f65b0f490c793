import test_tabs { css }
import ./helpers { open_game, slide }

with test_tabs

test "a tab that was left open doesn't erase the work done in another" {
  set_time_limit(120s)
  (left_open, other) = (open_game(), open_game())
  other.focus(css("#join-0-13"))
  other.press("left")
  slide(left_open, "Sag", 11)
  other.reload()
  expect other.is_visible(css("#join-0-12")) and other.value("Sag") == "11"
}
