// Moving a join or changing its overlap by a run of presses: the arrows, Longer and Shorter.
import random
import test_tabs { BrowserTab, css }
import ../helpers {
  bring_back, cross, keep_standing, metres_used, open_game, pass_year, renew, save_text, slide,
}
import ../bench_helpers {
  Shown, brook, double_click, drag, joins_of, joins_shown, picked, spare_join_at_little_brook,
}

with test_tabs

test "the keys stay with a join, even when another appears before it" {
  tab = open_game()
  tab.focus(css("#join-1-13"))
  for key in ["right", "right", "down"] { tab.press(key) }
  expect picked(tab) == "Cord 2: 1.0 m of overlap at 7.5 m" and tab.is_focused(css("#join-1-15"))
  tab.click("Shorter")
  expect tab.is_disabled("Shorter")
  tab.click("Longer")
  expect picked(tab) == "Cord 2: 1.0 m of overlap at 7.5 m"
}

test "Longer stops at 2.5 m, and each press that changed the join is one step to undo" {
  set_time_limit(120s)
  tab = open_game()
  first = joins_shown(tab)
  tab.click(css("#join-0-13"))
  for _ in 0..2 { tab.click("Longer") }
  expect joins_of(tab, 1) == "1.0+2.5 6.5+2.5" and metres_used(tab) == "86.352"
  expect tab.is_disabled("Longer")
  tab.press_in(css(".picked"), "up")
  expect joins_of(tab, 1) == "1.0+2.5 6.5+2.5" and metres_used(tab) == "86.352"

  tab.click("Undo")
  expect joins_of(tab, 1) == "0.5+2.0 6.5+2.0"
  tab.click("Undo")
  expect joins_shown(tab) == first and tab.is_disabled("Undo")

  tab.click(css("#join-1-13"))
  tab.press("shift+a")
  expect joins_of(tab, 2) == "2.5 6.5" and picked(tab) == "Cord 2: 1.5 m of overlap at 2.5 m"
}

test "the keys can take a join past another, and leave that one where it was" {
  set_time_limit(120s)
  tab = open_game()
  tab.click("The Falls")
  tab.focus(css("#join-0-26"))
  for _ in 0..22 { tab.press("left") }
  expect joins_shown(tab)[..3]
    == ["2.0", "6.5", "13.0"].map(it => "Cord 1: 1.5 m of overlap at {it} m")
}

// Drags the join that starts at a mark by some marks, and walks it as far by the keys, and then
// back.
fn compare_keys_with_drag(tab: BrowserTab, floor: Shown, cord: Int, from: Int, marks: Int) {
  before = joins_shown(tab)
  middle = F64(from + 1) / 2.0
  drag(tab, floor.spot(tab, cord, middle), floor.spot(tab, cord, middle + F64(marks) / 2.0))
  dragged = joins_shown(tab)
  tab.click("Undo")

  (there, back) = if marks > 0 { ("right", "left") } else { ("left", "right") }
  tab.focus(css("#join-{cord - 1}-{from}"))
  for _ in 0..marks.abs() { tab.press(there) }
  expect dragged != before and joins_shown(tab) == dragged
  for _ in 0..marks.abs() { tab.press(back) }
  expect joins_shown(tab) == before
}

test "the keys make just what a drag does, and going back by them loses nothing" {
  set_time_limit(180s)
  (gorge, span) = each(("Llama Ford", 26), ("The Falls", 32), ("Dry Year", 38))
  tab = open_game()
  tab.click(gorge)
  var rng = random.new(span)
  for cord in 1..=3 {
    // No join is taken to where it began, or past an end.
    from = if span == 26 { 13 } else { 13 + 13 * rng.below(2) }
    to = 1 + rng.below(span - 5)
    compare_keys_with_drag(tab, Shown { span, cords: 4 }, cord, from, to - from + Int(to >= from))
  }
}

test "Alt+Left doesn't move a join" {
  tab = open_game()
  tab.press_in(css("#join-0-13"), "alt+left")
  expect joins_of(tab, 1) == "6.5"
}

test "no key that's pressed with Alt, Ctrl or Meta changes the bench" {
  set_time_limit(180s)
  tab = spare_join_at_little_brook()
  tab.reload()
  for target in [css("#join-0-1"), "Floor"] {
    tab.focus(target)
    for held in ["alt", "ctrl", "meta"] {
      for key in ["left", "right", "up", "down", "delete", "backspace"] {
        tab.press("{held}+{key}")
        expect tab.is_disabled("Undo") and tab.is_visible("The floor cable, opened out")
      }
    }
  }

  tab.press_in(css("#join-0-1"), "shift+right")
  expect joins_of(tab, 1) == "1.0 5.0"
}

test "at a cord's far end, Down takes back Up, and the join that it covered comes back" {
  set_time_limit(120s)
  tab = open_game()
  tab.press_in(css("#join-0-13"), "left")
  double_click(tab, brook.spot(tab, 1, 8.5))
  expect joins_of(tab, 1) == "6.0 8.0" and metres_used(tab) == "84.296"
  tab.press("up")
  expect picked(tab) == "Cord 1: 2.0 m of overlap at 7.5 m"
  tab.press("down")
  expect joins_of(tab, 1) == "6.0 8.0" and metres_used(tab) == "84.296"
  expect picked(tab) == "Cord 1: 1.5 m of overlap at 8.0 m"
}

test "at a cord's far end, each press is taken back in turn, by the buttons or the arrows" {
  set_time_limit(120s)
  tab = open_game()
  double_click(tab, brook.spot(tab, 1, 3.0))
  tab.click(css("#join-0-13"))
  for _ in 0..3 { tab.press("right") }
  expect joins_of(tab, 1) == "2.5 8.0"
  for (button, overlap, from) in [
    ("Longer", "2.0", "7.5"), ("Longer", "2.5", "7.0"), ("Shorter", "2.0", "7.5"),
    ("Shorter", "1.5", "8.0"),
  ] {
    tab.click(button)
    expect picked(tab) == "Cord 1: {overlap} m of overlap at {from} m"
  }

  tab.focus(css("#join-0-16"))
  for (key, last) in [
    ("up", "7.5+2.0"), ("left", "7.0+2.0"), ("right", "7.5+2.0"), ("down", "8.0"),
  ] {
    tab.press(key)
    expect joins_of(tab, 1) == "2.5 {last}"
  }
}

// Presses an arrow, or the button that does the same. A click on the picked join doesn't end a run.
fn press_somehow(tab: BrowserTab, key: Str, edit rng: random.Rng) {
  button = if key == "up" { "Longer" } else { "Shorter" }
  if key is "up" | "down" and tab.is_enabled(button) and rng.below(2) == 0 {
    tab.click(button)
    tab.click(css(".picked"))
  } else {
    tab.press(key)
  }
}

test "random presses at either end of a cord are all taken back, a step at a time" {
  set_time_limit(180s)
  (metres, seed) = each((8.5, 1), (8.5, 2), (0.5, 3))
  tab = open_game()
  tab.press_in(css("#join-0-13"), "left")
  double_click(tab, brook.spot(tab, 1, metres))
  var rng = random.new(seed), done = List<(Text, Text, Text?)>()
  for _ in 0..20 {
    (key, back) =
      [("left", "right"), ("right", "left"), ("up", "down"), ("down", "up")][rng.below(4)]
    (pick, saved) = (picked(tab), save_text(tab))
    press_somehow(tab, key, edit rng)
    if picked(tab) != pick { done.push((back, pick, saved)) }
  }

  expect done.size >= 10
  for (back, pick, saved) in reverse done {
    press_somehow(tab, back, edit rng)
    expect (picked(tab), save_text(tab)) == (pick, saved)
  }
}

test "a join that a run of presses added stays, once anything else has changed the rope" {
  set_time_limit(180s)
  tab = open_game()
  slide(tab, "Stagger", 3)
  tab.press_in(css("#join-0-13"), "right")
  expect joins_of(tab, 1) == "0.5 7.0"
  cross(tab)
  slide(tab, "Twist", 30)
  tab.click(each(bring_back, "Undo"))
  tab.press_in(css("#join-0-14"), "left")
  expect joins_of(tab, 1) == "0.5 6.5"
}

test "a run of presses ends with its year, and so keeps a join that it added then" {
  set_time_limit(120s)
  tab = open_game()
  keep_standing(tab, 4)
  renew(tab, "floor", [1])
  tab.focus(css("#join-0-13"))
  for _ in 0..10 { tab.press("left") }
  expect joins_of(tab, 1) == "1.5 8.0"
  pass_year(tab)
  renew(tab, "floor", [1])
  tab.press_in(css("#join-0-3"), "right")
  expect joins_of(tab, 1) == "2.0 8.0"
}

test "a drag ends a run of presses, even if it leaves the same rope" {
  set_time_limit(120s)
  tab = open_game()
  tab.focus(css("#join-0-13"))
  for _ in 0..12 { tab.press("left") }

  // The dragged join takes the other's place, and a new one takes its own.
  drag(tab, brook.spot(tab, 1, 1.0), brook.spot(tab, 1, 7.5))
  expect joins_of(tab, 1) == "0.5 7.0" and picked(tab) == "Cord 1: 1.5 m of overlap at 7.0 m"
  tab.press("left")
  expect joins_of(tab, 1) == "0.5 6.5" and picked(tab) == "Cord 1: 1.5 m of overlap at 6.5 m"
}
