// Moving a join with a mouse or a finger.
import test_tabs { css }
import ../helpers { cost, open_game }
import ../bench_helpers {
  brook, joins_of, move_finger, picked, point, spare_join_at_little_brook, spare_join_at_the_falls,
  start_drag, start_swipe, swipe, touch,
}

with test_tabs

test "a drag moves a join, adds one where it has to, and is one step to undo" {
  tab = open_game()
  start_drag(tab, brook.spot(tab, 1, 7.0), brook.spot(tab, 1, 4.0))
  expect picked(tab) == "Cord 1: 1.5 m of overlap at 3.5 m" and cost(tab) == "42"
  point(tab, brook.spot(tab, 1, 0.0))
  tab.pointer_up()
  point(tab, brook.spot(tab, 1, 4.5))
  expect picked(tab) == "Cord 1: 1.5 m of overlap at 0.5 m"
  expect tab.count(css(".handle")) == 5 and cost(tab) == "43"
  tab.click("Undo")
  expect tab.is_visible(css("#join-0-13")) and cost(tab) == "42" and tab.is_disabled("Undo")
  tab.click("Redo")
  tab.reload()
  expect tab.is_visible(css("#join-0-1"))
}

test "Escape puts a dragged join back" {
  tab = open_game()
  start_drag(tab, brook.spot(tab, 1, 7.0), brook.spot(tab, 1, 0.0))
  tab.press("escape")
  point(tab, brook.spot(tab, 1, 2.5))
  tab.pointer_up()
  expect picked(tab) == "Cord 1: 1.5 m of overlap at 6.5 m" and tab.is_disabled("Undo")
}

test "a finger drags a join" {
  tab = open_game()
  swipe(tab, brook.spot(tab, 1, 7.0), brook.spot(tab, 1, 5.0))
  expect picked(tab) == "Cord 1: 1.5 m of overlap at 4.5 m"
}

test "a touch that the browser cancels puts its join back, and saves nothing" {
  set_time_limit(120s)
  tab = open_game()
  start_swipe(tab, brook.spot(tab, 1, 7.0), brook.spot(tab, 1, 0.5))
  expect joins_of(tab, 1) == "0.5 7.0" and cost(tab) == "43"
  tab.cancel_touch()
  expect joins_of(tab, 1) == "6.5" and picked(tab) == "Cord 1: 1.5 m of overlap at 6.5 m"
  expect cost(tab) == "42" and tab.is_disabled("Undo")
  tab.reload()
  expect joins_of(tab, 1) == "6.5"
}

test "a second finger that brushes the bench doesn't end the first's drag" {
  set_time_limit(120s)
  tab = open_game()
  start_swipe(tab, brook.spot(tab, 1, 7.0), brook.spot(tab, 1, 6.0))
  touch(tab, brook.chart(tab, 0.5), finger: 2)
  tab.finger_up(finger: 2)
  move_finger(tab, brook.spot(tab, 1, 5.0))
  tab.finger_up()
  expect picked(tab) == "Cord 1: 1.5 m of overlap at 4.5 m"
}

test "only the pointer that holds a join can move it, drop it or put it back" {
  set_time_limit(120s)
  tab = open_game()
  start_drag(tab, brook.spot(tab, 1, 7.0), brook.spot(tab, 1, 6.0))

  // The finger lands on the chart, on the held join or on another cord's.
  at = [brook.chart(tab, 1.0), brook.spot(tab, 1, 6.0), brook.spot(tab, 2, 7.0)][each(0..3)]
  start_swipe(tab, at, at.plus(5.0, 0.0))
  if each(true, false) { tab.finger_up() } else { tab.cancel_touch() }
  expect picked(tab) == "Cord 1: 1.5 m of overlap at 5.5 m"

  point(tab, brook.spot(tab, 1, 5.0))
  tab.pointer_up()
  expect picked(tab) == "Cord 1: 1.5 m of overlap at 4.5 m"
  tab.click("Undo")
  expect tab.is_visible(css("#join-0-13")) and tab.is_disabled("Undo")
}

test "a finger lets go of a join whose handle went during the drag" {
  set_time_limit(120s)
  tab = open_game()

  // The first drag makes a second join, and the next takes that up against the first, which goes.
  for (from, to) in [(7.0, 1.0), (7.5, 2.5), (2.5, 4.0)] {
    swipe(tab, brook.spot(tab, 1, from), brook.spot(tab, 1, to))
  }

  expect picked(tab) == "Cord 1: 1.5 m of overlap at 3.5 m" and tab.count(css(".handle")) == 4
}

test "a spare join stays when another on its cord is moved" {
  set_time_limit(120s)
  tab = spare_join_at_the_falls()
  expect joins_of(tab, 1) == "2.0 6.5 12.5" and cost(tab) == "70"
}

test "a join that the other has made spare stays, through a reload" {
  set_time_limit(120s)
  tab = spare_join_at_little_brook()
  expect joins_of(tab, 1) == "0.5 5.0" and cost(tab) == "43"
  tab.reload()
  expect joins_of(tab, 1) == "0.5 5.0" and cost(tab) == "43"
}
