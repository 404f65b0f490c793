import random
import test_tabs { BrowserTab, becomes_true, css }
import ../helpers {
  bring_back, build_dry_year_collapse, cost, cross, edit_save, keep_standing, metres_used,
  open_game, pass_year, renew, save_text, slide, verdict,
}
import ../bench_helpers {
  Shown, brook, brook_of_3, click, double_click, drag, great_river_on_a_phone, has_in_hand,
  joins_of, joins_shown, move_finger, on_slider, picked, point, river, start_drag, start_swipe,
  swipe, tap, touch,
}

with test_tabs

test "a drag moves a join, adds one where it has to, and is one step to undo" {
  tab = open_game()
  start_drag(tab, brook.spot(tab, 1, 7.0), brook.spot(tab, 1, 4.0))
  expect picked(tab) == "Cord 1: 1.5 m of overlap at 3.5 m" and cost(tab) == "42"
  point(tab, brook.spot(tab, 1, 0.0))
  tab.pointer_up()
  point(tab, brook.spot(tab, 1, 4.5))
  expect picked(tab) == "Cord 1: 1.5 m of overlap at 0.5 m"
  expect tab.count(css(".handle")) == 5 and cost(tab) == "43"
  tab.click("Undo")
  expect tab.is_visible(css("#join-0-13")) and cost(tab) == "42" and tab.is_disabled("Undo")
  tab.click("Redo")
  tab.reload()
  expect tab.is_visible(css("#join-0-1"))
}

test "Escape puts a dragged join back" {
  tab = open_game()
  start_drag(tab, brook.spot(tab, 1, 7.0), brook.spot(tab, 1, 0.0))
  tab.press("escape")
  point(tab, brook.spot(tab, 1, 2.5))
  tab.pointer_up()
  expect picked(tab) == "Cord 1: 1.5 m of overlap at 6.5 m" and tab.is_disabled("Undo")
}

test "a finger drags a join" {
  tab = open_game()
  swipe(tab, brook.spot(tab, 1, 7.0), brook.spot(tab, 1, 5.0))
  expect picked(tab) == "Cord 1: 1.5 m of overlap at 4.5 m"
}

test "the keys stay with a join, even when another appears before it" {
  tab = open_game()
  tab.focus(css("#join-1-13"))
  for key in ["right", "right", "down"] { tab.press(key) }
  expect picked(tab) == "Cord 2: 1.0 m of overlap at 7.5 m" and tab.is_focused(css("#join-1-15"))
  tab.click("Shorter")
  expect tab.is_disabled("Shorter")
  tab.click("Longer")
  expect picked(tab) == "Cord 2: 1.0 m of overlap at 7.5 m"
}

test "a pick lapses when its cord is taken away" {
  tab = open_game()
  tab.click(css("#join-3-13"))
  expect tab.is_visible("Longer")
  slide(tab, "Cords", 2)
  expect not tab.is_visible("Longer")
}

test "a second finger that brushes the bench doesn't end the first's drag" {
  set_time_limit(120s)
  tab = open_game()
  start_swipe(tab, brook.spot(tab, 1, 7.0), brook.spot(tab, 1, 6.0))
  touch(tab, brook.chart(tab, 0.5), finger: 2)
  tab.finger_up(finger: 2)
  move_finger(tab, brook.spot(tab, 1, 5.0))
  tab.finger_up()
  expect picked(tab) == "Cord 1: 1.5 m of overlap at 4.5 m"
}

test "only the pointer that holds a join can move it, drop it or put it back" {
  set_time_limit(120s)
  tab = open_game()
  start_drag(tab, brook.spot(tab, 1, 7.0), brook.spot(tab, 1, 6.0))

  // The finger lands on the chart, on the held join or on another cord's.
  at = [brook.chart(tab, 1.0), brook.spot(tab, 1, 6.0), brook.spot(tab, 2, 7.0)][each(0..3)]
  start_swipe(tab, at, at.plus(5.0, 0.0))
  if each(true, false) { tab.finger_up() } else { tab.cancel_touch() }
  expect picked(tab) == "Cord 1: 1.5 m of overlap at 5.5 m"

  point(tab, brook.spot(tab, 1, 5.0))
  tab.pointer_up()
  expect picked(tab) == "Cord 1: 1.5 m of overlap at 4.5 m"
  tab.click("Undo")
  expect tab.is_visible(css("#join-0-13")) and tab.is_disabled("Undo")
}

test "a finger lets go of a join whose handle went during the drag" {
  set_time_limit(120s)
  tab = open_game()

  // The first drag makes a second join, and the next takes that up against the first, which goes.
  for (from, to) in [(7.0, 1.0), (7.5, 2.5), (2.5, 4.0)] {
    swipe(tab, brook.spot(tab, 1, from), brook.spot(tab, 1, to))
  }

  expect picked(tab) == "Cord 1: 1.5 m of overlap at 3.5 m" and tab.count(css(".handle")) == 4
}

test "the keys can take a join past another, and leave that one where it was" {
  set_time_limit(120s)
  tab = open_game()
  tab.click("The Falls")
  tab.focus(css("#join-0-26"))
  for _ in 0..22 { tab.press("left") }
  expect joins_shown(tab)[..3]
    == ["2.0", "6.5", "13.0"].map(it => "Cord 1: 1.5 m of overlap at {it} m")
}

// Drags the join that starts at a mark by some marks, and walks it as far by the keys, and then
// back.
fn compare_keys_with_drag(tab: BrowserTab, floor: Shown, cord: Int, from: Int, marks: Int) {
  before = joins_shown(tab)
  middle = F64(from + 1) / 2.0
  drag(tab, floor.spot(tab, cord, middle), floor.spot(tab, cord, middle + F64(marks) / 2.0))
  dragged = joins_shown(tab)
  tab.click("Undo")

  (there, back) = if marks > 0 { ("right", "left") } else { ("left", "right") }
  tab.focus(css("#join-{cord - 1}-{from}"))
  for _ in 0..marks.abs() { tab.press(there) }
  expect dragged != before and joins_shown(tab) == dragged
  for _ in 0..marks.abs() { tab.press(back) }
  expect joins_shown(tab) == before
}

test "the keys make just what a drag does, and going back by them loses nothing" {
  set_time_limit(180s)
  (gorge, span) = each(("Llama Ford", 26), ("The Falls", 32), ("Dry Year", 38))
  tab = open_game()
  tab.click(gorge)
  var rng = random.new(span)
  for cord in 1..=3 {
    // No join is taken to where it began, or past an end.
    from = if span == 26 { 13 } else { 13 + 13 * rng.below(2) }
    to = 1 + rng.below(span - 5)
    compare_keys_with_drag(tab, Shown { span, cords: 4 }, cord, from, to - from + Int(to >= from))
  }
}

test "the keys still move the picked join after a click on the bare bench" {
  tab = open_game()
  tab.click(css("#join-0-13"))
  click(tab, brook.spot(tab, 1, 1.5))
  tab.press("left")
  expect picked(tab) == "Cord 1: 1.5 m of overlap at 6.0 m"
}

fn spare_join_at_the_falls() -> BrowserTab {
  tab = open_game()
  tab.click("The Falls")
  falls = Shown { span: 32, cords: 4 }
  drag(tab, falls.spot(tab, 1, 13.5), falls.spot(tab, 1, 2.5))
  expect joins_of(tab, 1) == "2.0 6.5 13.0" and cost(tab) == "70"
  drag(tab, falls.spot(tab, 1, 13.5), falls.spot(tab, 1, 13.0))
  tab
}

test "a spare join stays when another on its cord is moved" {
  set_time_limit(120s)
  tab = spare_join_at_the_falls()
  expect joins_of(tab, 1) == "2.0 6.5 12.5" and cost(tab) == "70"
}

fn spare_join_at_little_brook() -> BrowserTab {
  tab = open_game()
  drag(tab, brook.spot(tab, 1, 7.0), brook.spot(tab, 1, 1.0))
  expect joins_of(tab, 1) == "0.5 7.0"
  drag(tab, brook.spot(tab, 1, 7.5), brook.spot(tab, 1, 5.5))
  tab
}

test "a join that the other has made spare stays, through a reload" {
  set_time_limit(120s)
  tab = spare_join_at_little_brook()
  expect joins_of(tab, 1) == "0.5 5.0" and cost(tab) == "43"
  tab.reload()
  expect joins_of(tab, 1) == "0.5 5.0" and cost(tab) == "43"
}

// The floor's join has the focus when the handrail parts, and the bench turns to that.
fn collapse_under_focus(handle: Str) -> BrowserTab {
  tab = open_game()
  build_dry_year_collapse(tab)
  tab.click("Send them across")
  tab.focus(css(handle))
  expect becomes_true(20s, () => tab.is_visible("The handrail cable, opened out"))
  tab
}

test "after a collapse turns the bench, Left moves the join that has the focus" {
  set_time_limit(120s)
  tab = collapse_under_focus("#join-0-13")
  expect tab.is_visible("The handrail cable parted at 6.0 m") and tab.is_focused(css("#join-0-13"))
  expect tab.is_visible(css("#join-0-13.picked"))
  tab.press("left")
  expect joins_of(tab, 1).starts_with("6.0 ") and tab.is_focused(css("#join-0-12"))
  tab.press("alt+left")
  expect joins_of(tab, 1).starts_with("6.0 ")
  tab.click("Floor")
  expect joins_of(tab, 1).starts_with("6.5 ")
}

test "Alt+Left doesn't move a join" {
  tab = open_game()
  tab.press_in(css("#join-0-13"), "alt+left")
  expect joins_of(tab, 1) == "6.5"
}

type Upset = collapse | slider | undo | other_tab

// Gives a join the focus, and then has its handle stand for another join.
fn upset_under_focus(upset: Upset) -> BrowserTab {
  if upset == :collapse { return collapse_under_focus("#join-1-11") }
  tab = open_game()
  match upset {
    // The stagger goes from none to 0.5 m.
    :slider => {
      end = on_slider(tab, "Stagger", 0.0)
      point(tab, end.plus(8.0, 0.0))
      tab.pointer_down()
      tab.focus(css("#join-1-13"))
      point(tab, end.plus(50.0, 0.0))
      tab.pointer_up()
    }

    // In some browsers, a tap on a button leaves the focus where it was.
    :undo => {
      slide(tab, "Stagger", 3)
      tab.focus(css("#join-1-10"))
      tab.fire_event(css("[aria-label=Undo]"), "click")
    }

    // The picked join stays, but another comes before it.
    else => {
      tab.press_in(css("#join-0-13"), "left")
      edit_save(tab, `{"from":12`, `{"from":5,"overlap":3},{"from":12`)
    }
  }

  tab
}

test "however the rope changes under the focus, the arrows move just the join that has it" {
  set_time_limit(180s)
  (upset, cord, from) = each(
    (Upset.collapse, 1, 9),
    (Upset.slider, 1, 12),
    (Upset.undo, 1, 13),
    (Upset.other_tab, 0, 5),
  )

  tab = upset_under_focus(upset)
  expect tab.is_focused(css("#join-{cord}-{from}"))
  (was, now) =
    (words.join(cord, Join { from, overlap: 3 }), words.join(cord, Join { from, overlap: 4 }))
  before = joins_shown(tab)
  tab.press("up")
  after = joins_shown(tab)
  expect before.filter(it => not after.has(it)) == [was] and after.has(now) and picked(tab) == now
}

test "no key that's pressed with Alt, Ctrl or Meta changes the bench" {
  set_time_limit(180s)
  tab = spare_join_at_little_brook()
  tab.reload()
  for target in [css("#join-0-1"), "Floor"] {
    tab.focus(target)
    for held in ["alt", "ctrl", "meta"] {
      for key in ["left", "right", "up", "down", "delete", "backspace"] {
        tab.press("{held}+{key}")
        expect tab.is_disabled("Undo") and tab.is_visible("The floor cable, opened out")
      }
    }
  }

  tab.press_in(css("#join-0-1"), "shift+right")
  expect joins_of(tab, 1) == "1.0 5.0"
}

fn is_told_to_keep(tab: BrowserTab, place: Str) -> Bool {
  why = "Cord 1 needs its join at {place}. Without it, a length would be over 8.0 m."
  tab.count(css(".toast"), showing: why) == 1
}

test "Remove takes away a spare join, as one step to undo, and says why the others stay" {
  set_time_limit(120s)
  tab = spare_join_at_the_falls()
  before = joins_shown(tab)
  for (handle, place) in [("#join-0-13", "6.5 m"), ("#join-0-25", "12.5 m")] {
    tab.tap(css(handle))
    tab.tap("Remove")
    expect joins_shown(tab) == before and is_told_to_keep(tab, place)
  }

  tab.click(css("#join-0-4"))
  tab.click("Remove")
  expect joins_shown(tab) == before[1..] and cost(tab) == "69"
  expect tab.is_focused(css("#join-0-13"))
  tab.click("Undo")
  expect joins_shown(tab) == before and cost(tab) == "70"
}

test "Delete and Backspace remove a join, which is saved, and the keys go on with its neighbor" {
  set_time_limit(120s)
  key = each("delete", "backspace")
  tab = spare_join_at_little_brook()
  tab.reload()
  tab.press_in(css("#join-0-10"), key)
  expect joins_of(tab, 1) == "0.5 5.0" and tab.is_disabled("Undo")
  expect is_told_to_keep(tab, "5.0 m") and tab.is_focused(css("#join-0-10"))
  tab.press_in(css("#join-0-1"), key)
  expect joins_of(tab, 1) == "5.0" and cost(tab) == "42" and tab.is_focused(css("#join-0-10"))
  tab.reload()
  expect joins_of(tab, 1) == "5.0"
}

test "a join that has to stay doesn't call the party back" {
  tab = open_game()
  tab.click("Send them across")
  tab.press_in(css("#join-0-13"), "delete")
  expect is_told_to_keep(tab, "6.5 m") and tab.is_visible("Skip to the end")
}

test "a held key or a double click removes one join, though the next is spare too" {
  set_time_limit(120s)
  tab = open_game()
  slide(tab, "Twist", 30)
  spares = `{"from":1,"overlap":3},{"from":5,"overlap":3},{"from":13`
  edit_save(tab, `{"from":13`, spares)
  tab.click(css("#join-0-1"))
  if each(true, false) {
    tab.double_click("Remove")
  } else {
    // The focus needn't be on the join itself.
    tab.focus("Longer")
    tab.key_down("delete")
    tab.key_repeat("delete")
    tab.key_up("delete")
  }

  expect joins_of(tab, 1) == "2.5 6.5"
  tab.press("delete")
  expect joins_of(tab, 1) == "6.5"
}

test "a join that a run of presses added stays, once anything else has changed the rope" {
  set_time_limit(180s)
  tab = open_game()
  slide(tab, "Stagger", 3)
  tab.press_in(css("#join-0-13"), "right")
  expect joins_of(tab, 1) == "0.5 7.0"
  cross(tab)
  slide(tab, "Twist", 30)
  tab.click(each(bring_back, "Undo"))
  tab.press_in(css("#join-0-14"), "left")
  expect joins_of(tab, 1) == "0.5 6.5"
}

test "the arrows work after a collapse that came while the pointer held a join" {
  set_time_limit(120s)
  tab = open_game()
  build_dry_year_collapse(tab)
  tab.click("Send them across")
  tab.hover(css("#join-0-13"))
  tab.pointer_down()
  expect becomes_true(20s, () => tab.is_visible("The handrail cable, opened out"))
  tab.press("left")
  tab.pointer_up()
  expect picked(tab) == "Cord 1: 1.5 m of overlap at 6.0 m"
}

test "a renewed cord's joins can be moved, and switching it off restores the old cord" {
  set_time_limit(120s)
  tab = open_game()
  keep_standing(tab, 3)
  renew(tab, "floor", [1, 2, 3])
  drag(tab, brook_of_3.spot(tab, 1, 7.0), brook_of_3.spot(tab, 1, 1.0))
  expect joins_of(tab, 1) == "0.5 7.0" and tab.is_visible("37.008 m of cord, at 2 m a bundle")
  cross(tab)
  expect verdict(tab)[0] == "It held, on 19 bundles"

  renew(tab, "floor", [1])
  expect joins_of(tab, 1) == "6.5" and tab.texts(css("#cord-0"))[0].starts_with("a year old")
  tab.click("Undo")
  expect joins_of(tab, 1) == "0.5 7.0" and cost(tab) == "19"
  renew(tab, "floor", [1, 1])
  expect joins_of(tab, 1) == "6.5" and cost(tab) == "18"
}

test "nothing changes a kept cord's join, and each try says why" {
  set_time_limit(180s)
  tab = open_game()
  keep_standing(tab, 3)
  for way in [
    "drag", "hold", "left", "up", "delete", "a", "Shorter", "Longer", "Remove", "Add a join",
  ] {
    tab.click(css("#join-0-13"))
    expect tab.count(css(".toast")) == 0
    match way {
      "drag" => {
        start_drag(tab, brook_of_3.spot(tab, 1, 7.0), brook_of_3.spot(tab, 1, 6.5))
        point(tab, brook_of_3.spot(tab, 1, 1.0))
        tab.pointer_up()
      }
      "hold" => {
        tab.key_down("right")
        tab.key_repeat("right")
        tab.key_up("right")
      }
      "left" | "up" | "delete" | "a" => tab.press(way)
      else => tab.click(way)
    }

    expect picked(tab) == "Cord 1: 1.5 m of overlap at 6.5 m" and tab.is_disabled("Undo")
    expect joins_of(tab, 1) == "6.5" and tab.count(css(".toast")) == 1
    expect tab.has_text(css(".toast"), "Cord 1 is kept from last year, so its joins can't change.")
    tab.click("Dismiss")
  }
}

test "a run of presses ends with its year, and so keeps a join that it added then" {
  set_time_limit(120s)
  tab = open_game()
  keep_standing(tab, 4)
  renew(tab, "floor", [1])
  tab.focus(css("#join-0-13"))
  for _ in 0..10 { tab.press("left") }
  expect joins_of(tab, 1) == "1.5 8.0"
  pass_year(tab)
  renew(tab, "floor", [1])
  tab.press_in(css("#join-0-3"), "right")
  expect joins_of(tab, 1) == "2.0 8.0"
}

test "at a cord's far end, Down takes back Up, and the join that it covered comes back" {
  set_time_limit(120s)
  tab = open_game()
  tab.press_in(css("#join-0-13"), "left")
  double_click(tab, brook.spot(tab, 1, 8.5))
  expect joins_of(tab, 1) == "6.0 8.0" and metres_used(tab) == "84.296"
  tab.press("up")
  expect picked(tab) == "Cord 1: 2.0 m of overlap at 7.5 m"
  tab.press("down")
  expect joins_of(tab, 1) == "6.0 8.0" and metres_used(tab) == "84.296"
  expect picked(tab) == "Cord 1: 1.5 m of overlap at 8.0 m"
}

test "at a cord's far end, each press is taken back in turn, by the buttons or the arrows" {
  set_time_limit(120s)
  tab = open_game()
  double_click(tab, brook.spot(tab, 1, 3.0))
  tab.click(css("#join-0-13"))
  for _ in 0..3 { tab.press("right") }
  expect joins_of(tab, 1) == "2.5 8.0"
  for (button, overlap, from) in [
    ("Longer", "2.0", "7.5"), ("Longer", "2.5", "7.0"), ("Shorter", "2.0", "7.5"),
    ("Shorter", "1.5", "8.0"),
  ] {
    tab.click(button)
    expect picked(tab) == "Cord 1: {overlap} m of overlap at {from} m"
  }

  tab.focus(css("#join-0-16"))
  for (key, last) in [
    ("up", "7.5+2.0"), ("left", "7.0+2.0"), ("right", "7.5+2.0"), ("down", "8.0"),
  ] {
    tab.press(key)
    expect joins_of(tab, 1) == "2.5 {last}"
  }
}

// Presses an arrow, or the button that does the same. A click on the picked join doesn't end a run.
fn press_somehow(tab: BrowserTab, key: Str, edit rng: random.Rng) {
  button = if key == "up" { "Longer" } else { "Shorter" }
  if key is "up" | "down" and tab.is_enabled(button) and rng.below(2) == 0 {
    tab.click(button)
    tab.click(css(".picked"))
  } else {
    tab.press(key)
  }
}

test "random presses at either end of a cord are all taken back, a step at a time" {
  set_time_limit(180s)
  (metres, seed) = each((8.5, 1), (8.5, 2), (0.5, 3))
  tab = open_game()
  tab.press_in(css("#join-0-13"), "left")
  double_click(tab, brook.spot(tab, 1, metres))
  var rng = random.new(seed), done = List<(Text, Text, Text?)>()
  for _ in 0..20 {
    (key, back) =
      [("left", "right"), ("right", "left"), ("up", "down"), ("down", "up")][rng.below(4)]
    (pick, saved) = (picked(tab), save_text(tab))
    press_somehow(tab, key, edit rng)
    if picked(tab) != pick { done.push((back, pick, saved)) }
  }

  expect done.size >= 10
  for (back, pick, saved) in reverse done {
    press_somehow(tab, back, edit rng)
    expect (picked(tab), save_text(tab)) == (pick, saved)
  }
}

test "a drag ends a run of presses, even if it leaves the same rope" {
  set_time_limit(120s)
  tab = open_game()
  tab.focus(css("#join-0-13"))
  for _ in 0..12 { tab.press("left") }

  // The dragged join takes the other's place, and a new one takes its own.
  drag(tab, brook.spot(tab, 1, 1.0), brook.spot(tab, 1, 7.5))
  expect joins_of(tab, 1) == "0.5 7.0" and picked(tab) == "Cord 1: 1.5 m of overlap at 7.0 m"
  tab.press("left")
  expect joins_of(tab, 1) == "0.5 6.5" and picked(tab) == "Cord 1: 1.5 m of overlap at 6.5 m"
}

test "a tap close to a join picks it, and a click there or a tap further off doesn't" {
  set_time_limit(120s)
  tab = great_river_on_a_phone()
  beside = river.spot(tab, 1, 6.0)
  click(tab, beside)
  tap(tab, river.spot(tab, 1, 2.0))
  expect not tab.is_visible("Remove")
  tap(tab, beside.plus(2.0, -2.0))
  expect has_in_hand(tab, "Cord 1: 1.5 m of overlap at 6.5 m")
}
