import random
import test_tabs { BrowserTab, becomes_true, css }
import ../helpers {
  bring_back, brook, build_dry_year_collapse, cost, cross, double_click, edit_save, is_told_no_room,
  joins_of, joins_shown, keep_standing, metres_used, open_game, pass_year, renew, save_text, slide,
  verdict,
}

with test_tabs

// Where the middle of a mark is, on the first of Little Brook's four cords.
fn spot(tab: BrowserTab, mark: Int) -> (F64, F64) {
  scale = tab.bounding_box(css(".handles")).width / 1000.0
  ((62.0 + 46.1 * (F64(mark) + 0.5)) * scale, 26.0 * scale)
}

fn point(tab: BrowserTab, mark: Int) {
  (x, y) = spot(tab, mark)
  tab.point_at(css(".handles"), x, y)
}

fn start_drag(tab: BrowserTab, from: Int, to: Int) {
  point(tab, from)
  tab.pointer_down()
  point(tab, to)
}

fn picked(tab: BrowserTab) -> Text { tab.texts(css(".picked-join")).join("") }

test "a drag moves a join, adds one where it has to, and is one step to undo" {
  tab = open_game()
  start_drag(tab, 14, 8)
  expect picked(tab) == "Cord 1: 1.5 m of overlap at 3.5 m" and cost(tab) == "42"
  point(tab, 0)
  tab.pointer_up()
  point(tab, 9)
  expect picked(tab) == "Cord 1: 1.5 m of overlap at 0.5 m"
  expect tab.count(css(".handle")) == 5 and cost(tab) == "43"
  tab.click("Undo")
  expect tab.is_visible(css("#join-0-13")) and cost(tab) == "42" and tab.is_disabled("Undo")
  tab.click("Redo")
  tab.reload()
  expect tab.is_visible(css("#join-0-1"))
}

test "Escape puts a dragged join back" {
  tab = open_game()
  start_drag(tab, 14, 0)
  tab.press("escape")
  point(tab, 5)
  tab.pointer_up()
  expect picked(tab) == "Cord 1: 1.5 m of overlap at 6.5 m" and tab.is_disabled("Undo")
}

test "a finger drags a join" {
  tab = open_game()
  (x, y) = spot(tab, 14)
  tab.finger_down(css(".handles"), x, y)
  tab.finger_move(css(".handles"), spot(tab, 10).0, y)
  tab.finger_up()
  expect picked(tab) == "Cord 1: 1.5 m of overlap at 4.5 m"
}

test "the keys stay with a join, even when another appears before it" {
  tab = open_game()
  tab.focus(css("#join-1-13"))
  for key in ["right", "right", "down"] { tab.press(key) }
  expect picked(tab) == "Cord 2: 1.0 m of overlap at 7.5 m" and tab.is_focused(css("#join-1-15"))
  tab.click("Shorter")
  expect tab.is_disabled("Shorter")
  tab.click("Longer")
  expect picked(tab) == "Cord 2: 1.0 m of overlap at 7.5 m"
}

test "a pick lapses when its cord is taken away" {
  tab = open_game()
  tab.click(css("#join-3-13"))
  expect tab.is_visible("Longer")
  slide(tab, "Cords", 2)
  expect not tab.is_visible("Longer")
}

test "sliding the overlap away and back again keeps joins that were moved by hand" {
  tab = open_game()
  start_drag(tab, 14, 8)
  tab.pointer_up()
  slider = css("input[aria-label=Overlap]")
  width = tab.bounding_box(slider).width
  tab.point_at(slider, width / 2.0, 11.0)
  tab.pointer_down()
  tab.point_at(slider, width - 5.0, 11.0)
  expect not tab.is_visible(css("#join-0-7"))
  tab.point_at(slider, width / 2.0, 11.0)
  tab.pointer_up()
  expect tab.is_visible(css("#join-0-7"))
}

test "a second finger that brushes the bench doesn't end the first's drag" {
  set_time_limit(120s)
  tab = open_game()
  (x, y) = spot(tab, 14)
  tab.finger_down(css(".handles"), x, y)
  tab.finger_move(css(".handles"), spot(tab, 12).0, y)
  tab.finger_down(css(".handles"), 100.0, 200.0, finger: 2)
  tab.finger_up(finger: 2)
  tab.finger_move(css(".handles"), spot(tab, 10).0, y)
  tab.finger_up()
  expect picked(tab) == "Cord 1: 1.5 m of overlap at 4.5 m"
}

test "only the pointer that holds a join can move it, drop it or put it back" {
  set_time_limit(120s)
  tab = open_game()
  start_drag(tab, 14, 12)

  // The finger lands on the chart, on the held join or on another cord's.
  (mark, down) = each((2, 8.0), (12, 1.0), (14, 2.7))
  (x, y) = spot(tab, mark)
  tab.finger_down(css(".handles"), x, y * down)
  tab.finger_move(css(".handles"), x + 5.0, y * down)
  if each(true, false) { tab.finger_up() } else { tab.cancel_touch() }
  expect picked(tab) == "Cord 1: 1.5 m of overlap at 5.5 m"

  point(tab, 10)
  tab.pointer_up()
  expect picked(tab) == "Cord 1: 1.5 m of overlap at 4.5 m"
  tab.click("Undo")
  expect tab.is_visible(css("#join-0-13")) and tab.is_disabled("Undo")
}

test "a finger lets go of a join whose handle went during the drag" {
  set_time_limit(120s)
  tab = open_game()
  y = spot(tab, 0).1

  // The first drag makes a second join, and the next takes that up against the first, which goes.
  for (from, to) in [(14, 2), (15, 5), (5, 8)] {
    tab.finger_down(css(".handles"), spot(tab, from).0, y)
    tab.finger_move(css(".handles"), spot(tab, to).0, y)
    tab.finger_up()
  }

  expect picked(tab) == "Cord 1: 1.5 m of overlap at 3.5 m" and tab.count(css(".handle")) == 4
}

test "the keys can take a join past another, and leave that one where it was" {
  set_time_limit(120s)
  tab = open_game()
  tab.click("The Falls")
  tab.focus(css("#join-0-26"))
  for _ in 0..22 { tab.press("left") }
  expect joins_shown(tab)[..3]
    == ["2.0", "6.5", "13.0"].map(it => "Cord 1: 1.5 m of overlap at {it} m")
}

// Drags a join by some marks, and walks it as far by the keys, and then back.
fn compare_keys_with_drag(tab: BrowserTab, span: Int, handle: Str, marks: Int) {
  before = joins_shown(tab)
  drag_by(tab, span, handle, marks)
  dragged = joins_shown(tab)
  tab.click("Undo")

  (there, back) = if marks > 0 { ("right", "left") } else { ("left", "right") }
  tab.focus(css(handle))
  for _ in 0..marks.abs() { tab.press(there) }
  expect dragged != before and joins_shown(tab) == dragged
  for _ in 0..marks.abs() { tab.press(back) }
  expect joins_shown(tab) == before
}

test "the keys make just what a drag does, and going back by them loses nothing" {
  set_time_limit(180s)
  (gorge, span) = each(("Llama Ford", 26), ("The Falls", 32), ("Dry Year", 38))
  tab = open_game()
  tab.click(gorge)
  var rng = random.new(span)
  for cord in 0..3 {
    // No join is taken to where it began, or past an end.
    from = if span == 26 { 13 } else { 13 + 13 * rng.below(2) }
    to = 1 + rng.below(span - 5)
    compare_keys_with_drag(tab, span, "#join-{cord}-{from}", to - from + Int(to >= from))
  }
}

test "the keys still move the picked join after a click on the bare bench" {
  tab = open_game()
  tab.click(css("#join-0-13"))
  point(tab, 3)
  tab.pointer_down()
  tab.pointer_up()
  tab.press("left")
  expect picked(tab) == "Cord 1: 1.5 m of overlap at 6.0 m"
}

// Drags a join by some marks, at a gorge of this span.
fn drag_by(tab: BrowserTab, span: Int, handle: Str, marks: Int) {
  (layer, box) = (tab.bounding_box(css(".handles")), tab.bounding_box(css(handle)))
  (x, y) = (box.x - layer.x + box.width / 2.0, box.y - layer.y + box.height / 2.0)
  tab.point_at(css(".handles"), x, y)
  tab.pointer_down()
  tab.point_at(css(".handles"), x + F64(marks) * 0.922 * layer.width / F64(span), y)
  tab.pointer_up()
}

// Where the first cord's joins are, in metres.
fn first_cord(tab: BrowserTab) -> List<Text> {
  joins_shown(tab)
    .filter_map(it => it.strip_prefix("Cord 1: 1.5 m of overlap at ").map(at => "{at}"))
}

fn spare_join_at_the_falls() -> BrowserTab {
  tab = open_game()
  tab.click("The Falls")
  drag_by(tab, 32, "#join-0-26", -22)
  expect first_cord(tab) == ["2.0 m", "6.5 m", "13.0 m"] and cost(tab) == "70"
  drag_by(tab, 32, "#join-0-26", -1)
  tab
}

test "a spare join stays when another on its cord is moved" {
  set_time_limit(120s)
  tab = spare_join_at_the_falls()
  expect first_cord(tab) == ["2.0 m", "6.5 m", "12.5 m"] and cost(tab) == "70"
}

fn spare_join_at_little_brook() -> BrowserTab {
  tab = open_game()
  drag_by(tab, 20, "#join-0-13", -12)
  expect first_cord(tab) == ["0.5 m", "7.0 m"]
  drag_by(tab, 20, "#join-0-14", -4)
  tab
}

test "a join that the other has made spare stays, through a reload" {
  set_time_limit(120s)
  tab = spare_join_at_little_brook()
  expect first_cord(tab) == ["0.5 m", "5.0 m"] and cost(tab) == "43"
  tab.reload()
  expect first_cord(tab) == ["0.5 m", "5.0 m"] and cost(tab) == "43"
}

// The floor's join has the focus when the handrail parts, and the bench turns to that.
fn collapse_under_focus(handle: Str) -> BrowserTab {
  tab = open_game()
  build_dry_year_collapse(tab)
  tab.click("Send them across")
  tab.focus(css(handle))
  expect becomes_true(20s, () => tab.is_visible("The handrail cable, opened out"))
  tab
}

test "after a collapse turns the bench, Left moves the join that has the focus" {
  set_time_limit(120s)
  tab = collapse_under_focus("#join-0-13")
  expect tab.is_visible("The handrail cable parted at 6.0 m") and tab.is_focused(css("#join-0-13"))
  expect tab.is_visible(css("#join-0-13.picked"))
  tab.press("left")
  expect first_cord(tab)[0] == "6.0 m" and tab.is_focused(css("#join-0-12"))
  tab.press("alt+left")
  expect first_cord(tab)[0] == "6.0 m"
  tab.click("Floor")
  expect first_cord(tab)[0] == "6.5 m"
}

test "Alt+Left doesn't move a join" {
  tab = open_game()
  tab.press_in(css("#join-0-13"), "alt+left")
  expect first_cord(tab) == ["6.5 m"]
}

type Upset = collapse | slider | undo | other_tab

// Gives a join the focus, and then has its handle stand for another join.
fn upset_under_focus(upset: Upset) -> BrowserTab {
  if upset == :collapse { return collapse_under_focus("#join-1-11") }
  tab = open_game()
  match upset {
    // The stagger goes from none to 0.5 m.
    :slider => {
      slider = css("input[aria-label=Stagger]")
      tab.point_at(slider, 8.0, 11.0)
      tab.pointer_down()
      tab.focus(css("#join-1-13"))
      tab.point_at(slider, 50.0, 11.0)
      tab.pointer_up()
    }

    // In some browsers, a tap on a button leaves the focus where it was.
    :undo => {
      slide(tab, "Stagger", 3)
      tab.focus(css("#join-1-10"))
      tab.fire_event(css("[aria-label=Undo]"), "click")
    }

    // The picked join stays, but another comes before it.
    else => {
      tab.press_in(css("#join-0-13"), "left")
      edit_save(tab, `{"from":12`, `{"from":5,"overlap":3},{"from":12`)
    }
  }

  tab
}

test "however the rope changes under the focus, the arrows move just the join that has it" {
  set_time_limit(180s)
  (upset, cord, from) = each(
    (Upset.collapse, 1, 9),
    (Upset.slider, 1, 12),
    (Upset.undo, 1, 13),
    (Upset.other_tab, 0, 5),
  )

  tab = upset_under_focus(upset)
  expect tab.is_focused(css("#join-{cord}-{from}"))
  (was, now) =
    (words.join(cord, Join { from, overlap: 3 }), words.join(cord, Join { from, overlap: 4 }))
  before = joins_shown(tab)
  tab.press("up")
  after = joins_shown(tab)
  expect before.filter(it => not after.has(it)) == [was] and after.has(now) and picked(tab) == now
}

test "no key that's pressed with Alt, Ctrl or Meta changes the bench" {
  set_time_limit(180s)
  tab = spare_join_at_little_brook()
  tab.reload()
  for target in [css("#join-0-1"), "Floor"] {
    tab.focus(target)
    for held in ["alt", "ctrl", "meta"] {
      for key in ["left", "right", "up", "down", "delete", "backspace"] {
        tab.press("{held}+{key}")
        expect tab.is_disabled("Undo") and tab.is_visible("The floor cable, opened out")
      }
    }
  }

  tab.press_in(css("#join-0-1"), "shift+right")
  expect first_cord(tab) == ["1.0 m", "5.0 m"]
}

fn is_told_to_keep(tab: BrowserTab, place: Str) -> Bool {
  why = "Cord 1 needs its join at {place}. Without it, a length would be over 8.0 m."
  tab.count(css(".toast"), showing: why) == 1
}

test "Remove takes away a spare join, as one step to undo, and says why the others stay" {
  set_time_limit(120s)
  tab = spare_join_at_the_falls()
  before = joins_shown(tab)
  for (handle, place) in [("#join-0-13", "6.5 m"), ("#join-0-25", "12.5 m")] {
    tab.tap(css(handle))
    tab.tap("Remove")
    expect joins_shown(tab) == before and is_told_to_keep(tab, place)
  }

  tab.click(css("#join-0-4"))
  tab.click("Remove")
  expect joins_shown(tab) == before[1..] and cost(tab) == "69"
  expect tab.is_focused(css("#join-0-13"))
  tab.click("Undo")
  expect joins_shown(tab) == before and cost(tab) == "70"
}

test "Delete and Backspace remove a join, which is saved, and the keys go on with its neighbor" {
  set_time_limit(120s)
  key = each("delete", "backspace")
  tab = spare_join_at_little_brook()
  tab.reload()
  tab.press_in(css("#join-0-10"), key)
  expect first_cord(tab) == ["0.5 m", "5.0 m"] and tab.is_disabled("Undo")
  expect is_told_to_keep(tab, "5.0 m") and tab.is_focused(css("#join-0-10"))
  tab.press_in(css("#join-0-1"), key)
  expect first_cord(tab) == ["5.0 m"] and cost(tab) == "42" and tab.is_focused(css("#join-0-10"))
  tab.reload()
  expect first_cord(tab) == ["5.0 m"]
}

test "a join that has to stay doesn't call the party back" {
  tab = open_game()
  tab.click("Send them across")
  tab.press_in(css("#join-0-13"), "delete")
  expect is_told_to_keep(tab, "6.5 m") and tab.is_visible("Skip to the end")
}

test "a held key or a double click removes one join, though the next is spare too" {
  set_time_limit(120s)
  tab = open_game()
  slide(tab, "Twist", 30)
  spares = `{"from":1,"overlap":3},{"from":5,"overlap":3},{"from":13`
  edit_save(tab, `{"from":13`, spares)
  tab.click(css("#join-0-1"))
  if each(true, false) {
    tab.double_click("Remove")
  } else {
    // The focus needn't be on the join itself.
    tab.focus("Longer")
    tab.key_down("delete")
    tab.key_repeat("delete")
    tab.key_up("delete")
  }

  expect first_cord(tab) == ["2.5 m", "6.5 m"]
  tab.press("delete")
  expect first_cord(tab) == ["6.5 m"]
}

test "a join that a run of presses added stays, once anything else has changed the rope" {
  set_time_limit(180s)
  tab = open_game()
  slide(tab, "Stagger", 3)
  tab.press_in(css("#join-0-13"), "right")
  expect first_cord(tab) == ["0.5 m", "7.0 m"]
  cross(tab)
  slide(tab, "Twist", 30)
  tab.click(each(bring_back, "Undo"))
  tab.press_in(css("#join-0-14"), "left")
  expect first_cord(tab) == ["0.5 m", "6.5 m"]
}

test "the arrows work after a collapse that came while the pointer held a join" {
  set_time_limit(120s)
  tab = open_game()
  build_dry_year_collapse(tab)
  tab.click("Send them across")
  tab.hover(css("#join-0-13"))
  tab.pointer_down()
  expect becomes_true(20s, () => tab.is_visible("The handrail cable, opened out"))
  tab.press("left")
  tab.pointer_up()
  expect picked(tab) == "Cord 1: 1.5 m of overlap at 6.0 m"
}

fn joins_of_cord_1(tab: BrowserTab) -> List<Int> {
  List.filled_by(20, mark => Int(mark)).filter(mark => tab.count(css("#join-0-{mark}")) == 1)
}

// This is on the first of three cords.
fn drag_first_join(tab: BrowserTab, from: Int, to: Int) {
  y = spot(tab, 0).1 * 38.0 / 26.0
  tab.point_at(css(".handles"), spot(tab, from).0, y)
  tab.pointer_down()
  for mark in [from - 1, to] { tab.point_at(css(".handles"), spot(tab, mark).0, y) }
  tab.pointer_up()
}

test "a renewed cord's joins can be moved, and switching it off restores the old cord" {
  set_time_limit(120s)
  tab = open_game()
  keep_standing(tab, 3)
  renew(tab, "floor", [1, 2, 3])
  drag_first_join(tab, 14, 2)
  expect joins_of_cord_1(tab) == [1, 14] and tab.is_visible("37.008 m of cord, at 2 m a bundle")
  cross(tab)
  expect verdict(tab)[0] == "It held, on 19 bundles"

  renew(tab, "floor", [1])
  expect joins_of_cord_1(tab) == [13] and tab.texts(css("#cord-0"))[0].starts_with("a year old")
  tab.click("Undo")
  expect joins_of_cord_1(tab) == [1, 14] and cost(tab) == "19"
  renew(tab, "floor", [1, 1])
  expect joins_of_cord_1(tab) == [13] and cost(tab) == "18"
}

test "nothing changes a kept cord's join, and each try says why" {
  set_time_limit(180s)
  tab = open_game()
  keep_standing(tab, 3)
  for way in [
    "drag", "hold", "left", "up", "delete", "a", "Shorter", "Longer", "Remove", "Add a join",
  ] {
    tab.click(css("#join-0-13"))
    expect tab.count(css(".toast")) == 0
    match way {
      "drag" => drag_first_join(tab, 14, 2)
      "hold" => {
        tab.key_down("right")
        tab.key_repeat("right")
        tab.key_up("right")
      }
      "left" | "up" | "delete" | "a" => tab.press(way)
      else => tab.click(way)
    }

    expect picked(tab) == "Cord 1: 1.5 m of overlap at 6.5 m" and tab.is_disabled("Undo")
    expect joins_of_cord_1(tab) == [13] and tab.count(css(".toast")) == 1
    expect tab.has_text(css(".toast"), "Cord 1 is kept from last year, so its joins can't change.")
    tab.click("Dismiss")
  }
}

test "a run of presses ends with its year, and so keeps a join that it added then" {
  set_time_limit(120s)
  tab = open_game()
  keep_standing(tab, 4)
  renew(tab, "floor", [1])
  tab.focus(css("#join-0-13"))
  for _ in 0..10 { tab.press("left") }
  expect joins_of_cord_1(tab) == [3, 16]
  pass_year(tab)
  renew(tab, "floor", [1])
  tab.press_in(css("#join-0-3"), "right")
  expect joins_of_cord_1(tab) == [4, 16]
}

fn go_back_to(tab: BrowserTab, target: Str) {
  for _ in 0..10 {
    if not tab.is_focused(target) { tab.press("shift+tab") }
  }

  expect tab.is_focused(target)
}

test "by the keys alone, Add a join fills the longest stretch each time, until none has room" {
  set_time_limit(120s)
  tab = open_game()
  tab.press_in(css(".scroller"), "tab")
  for from in [5, 1, 9] {
    go_back_to(tab, "Add a join")
    tab.press("enter")
    expect tab.is_focused(css("#join-0-{from}.picked")) and tab.count(css(".toast")) == 0
  }

  expect metres_used(tab) == "87.380" and cost(tab) == "44"
  go_back_to(tab, "Add a join")
  tab.press("space")
  expect is_told_no_room(tab, "8.5 m") and first_cord(tab) == ["0.5 m", "2.5 m", "4.5 m", "6.5 m"]
  undo = css("[aria-label=Undo]")
  go_back_to(tab, undo)
  for _ in 0..3 { tab.press("enter") }
  expect metres_used(tab) == "82.754" and tab.is_disabled(undo)
}

test "a double click or a held key adds one join, which keeps the focus" {
  set_time_limit(180s)
  tab = open_game()
  for way in ["double click", "enter", "space", "a"] {
    tab.click(css("#join-2-13"))
    if way == "double click" {
      tab.double_click("Add a join")
    } else {
      tab.focus("Add a join")
      tab.key_down(way)
      tab.key_repeat(way)
      tab.key_up(way)
    }

    expect tab.count(css(".handle")) == 5 and tab.is_focused(css("#join-2-5.picked"))
    tab.click("Undo")
    expect tab.is_disabled("Undo")
  }
}

test "the A key adds a join to a middle cord, which is saved, and is moved like any other" {
  set_time_limit(120s)
  tab = open_game()
  tab.press_in(css(".scroller"), "a")
  for key in ["tab", "tab", "ctrl+a", "alt+a", "meta+a"] { tab.press(key) }
  expect tab.is_disabled("Undo")
  for key in ["a", "right", "up"] { tab.press(key) }
  tab.reload()
  expect joins_shown(tab)[1..3]
    == ["Cord 2: 2.0 m of overlap at 3.0 m", "Cord 2: 1.5 m of overlap at 6.5 m"]
}

test "at a cord's far end, Down takes back Up, and the join that it covered comes back" {
  set_time_limit(120s)
  tab = open_game()
  tab.press_in(css("#join-0-13"), "left")
  double_click(tab, brook.spot(tab, 1, 8.5))
  expect first_cord(tab) == ["6.0 m", "8.0 m"] and metres_used(tab) == "84.296"
  tab.press("up")
  expect picked(tab) == "Cord 1: 2.0 m of overlap at 7.5 m"
  tab.press("down")
  expect first_cord(tab) == ["6.0 m", "8.0 m"] and metres_used(tab) == "84.296"
  expect picked(tab) == "Cord 1: 1.5 m of overlap at 8.0 m"
}

test "at a cord's far end, each press is taken back in turn, by the buttons or the arrows" {
  set_time_limit(120s)
  tab = open_game()
  double_click(tab, brook.spot(tab, 1, 3.0))
  tab.click(css("#join-0-13"))
  for _ in 0..3 { tab.press("right") }
  expect joins_of(tab, 1) == "2.5 8.0"
  for (button, overlap, from) in [
    ("Longer", "2.0", "7.5"), ("Longer", "2.5", "7.0"), ("Shorter", "2.0", "7.5"),
    ("Shorter", "1.5", "8.0"),
  ] {
    tab.click(button)
    expect picked(tab) == "Cord 1: {overlap} m of overlap at {from} m"
  }

  tab.focus(css("#join-0-16"))
  for (key, from) in [("up", "7.5"), ("left", "7.0"), ("right", "7.5"), ("down", "8.0")] {
    tab.press(key)
    expect joins_of(tab, 1) == "2.5 {from}"
  }
}

// Presses an arrow, or the button that does the same. A click on the picked join doesn't end a run.
fn press_somehow(tab: BrowserTab, key: Str, edit rng: random.Rng) {
  button = if key == "up" { "Longer" } else { "Shorter" }
  if key is "up" | "down" and tab.is_enabled(button) and rng.below(2) == 0 {
    tab.click(button)
    tab.click(css(".picked"))
  } else {
    tab.press(key)
  }
}

test "random presses at either end of a cord are all taken back, a step at a time" {
  set_time_limit(180s)
  (metres, seed) = each((8.5, 1), (8.5, 2), (0.5, 3))
  tab = open_game()
  tab.press_in(css("#join-0-13"), "left")
  double_click(tab, brook.spot(tab, 1, metres))
  var rng = random.new(seed), done = List<(Text, Text, Text?)>()
  for _ in 0..20 {
    (key, back) =
      [("left", "right"), ("right", "left"), ("up", "down"), ("down", "up")][rng.below(4)]
    (pick, saved) = (picked(tab), save_text(tab))
    press_somehow(tab, key, edit rng)
    if picked(tab) != pick { done.push((back, pick, saved)) }
  }

  expect done.size >= 10
  for (back, pick, saved) in reverse done {
    press_somehow(tab, back, edit rng)
    expect (picked(tab), save_text(tab)) == (pick, saved)
  }
}

test "a drag ends a run of presses, even if it leaves the same rope" {
  set_time_limit(120s)
  tab = open_game()
  tab.focus(css("#join-0-13"))
  for _ in 0..12 { tab.press("left") }

  // The dragged join takes the other's place, and a new one takes its own.
  drag_by(tab, 20, "#join-0-1", 13)
  expect first_cord(tab) == ["0.5 m", "7.0 m"]
    and picked(tab) == "Cord 1: 1.5 m of overlap at 7.0 m"
  tab.press("left")
  expect first_cord(tab) == ["0.5 m", "6.5 m"]
    and picked(tab) == "Cord 1: 1.5 m of overlap at 6.5 m"
}
