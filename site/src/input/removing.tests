// Removing a join, by Remove, Delete or Backspace.
import test_tabs { BrowserTab, css }
import ../helpers { cost, edit_save, open_game, slide }
import ../bench_helpers {
  joins_of, joins_shown, spare_join_at_little_brook, spare_join_at_the_falls,
}

with test_tabs

fn is_told_to_keep(tab: BrowserTab, place: Str) -> Bool {
  why = "Cord 1 needs its join at {place}. Without it, a length would be over 8.0 m."
  tab.count(css(".toast"), showing: why) == 1
}

test "Remove takes away a spare join, as one step to undo, and says why the others stay" {
  set_time_limit(120s)
  tab = spare_join_at_the_falls()
  before = joins_shown(tab)
  for (handle, place) in [("#join-0-13", "6.5 m"), ("#join-0-25", "12.5 m")] {
    tab.tap(css(handle))
    tab.tap("Remove")
    expect joins_shown(tab) == before and is_told_to_keep(tab, place)
  }

  tab.click(css("#join-0-4"))
  tab.click("Remove")
  expect joins_shown(tab) == before[1..] and cost(tab) == "69"
  expect tab.is_focused(css("#join-0-13"))
  tab.click("Undo")
  expect joins_shown(tab) == before and cost(tab) == "70"
}

test "Delete and Backspace remove a join, which is saved, and the keys go on with its neighbor" {
  set_time_limit(120s)
  key = each("delete", "backspace")
  tab = spare_join_at_little_brook()
  tab.reload()
  tab.press_in(css("#join-0-10"), key)
  expect joins_of(tab, 1) == "0.5 5.0" and tab.is_disabled("Undo")
  expect is_told_to_keep(tab, "5.0 m") and tab.is_focused(css("#join-0-10"))
  tab.press_in(css("#join-0-1"), key)
  expect joins_of(tab, 1) == "5.0" and cost(tab) == "42" and tab.is_focused(css("#join-0-10"))
  tab.reload()
  expect joins_of(tab, 1) == "5.0"
}

test "a join that has to stay doesn't call the party back" {
  tab = open_game()
  tab.click("Send them across")
  tab.press_in(css("#join-0-13"), "delete")
  expect is_told_to_keep(tab, "6.5 m") and tab.is_visible("Skip to the end")
}

test "a held key or a double click removes one join, though the next is spare too" {
  set_time_limit(120s)
  tab = open_game()
  slide(tab, "Twist", 30)
  spares = `{"from":1,"overlap":3},{"from":5,"overlap":3},{"from":13`
  edit_save(tab, `{"from":13`, spares)
  tab.click(css("#join-0-1"))
  if each(true, false) {
    tab.double_click("Remove")
  } else {
    // The focus needn't be on the join itself.
    tab.focus("Longer")
    tab.key_down("delete")
    tab.key_repeat("delete")
    tab.key_up("delete")
  }

  expect joins_of(tab, 1) == "2.5 6.5"
  tab.press("delete")
  expect joins_of(tab, 1) == "6.5"
}
