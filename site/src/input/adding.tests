// Adding a join, by a double click, a double tap, Add a join or the A key.
import test_tabs { BrowserTab, css, wait }
import ../helpers {
  color, cost, cross, keep_standing, metres_used, open_game, renew, slide, verdict,
}
import ../bench_helpers {
  Position, Shown, brook, brook_of_3, click, double_click, double_tap, far_end,
  great_river_on_a_phone, has_in_hand, is_told_no_room, joins_of, joins_shown, on_bench, point,
  river, start_drag, swipe, swipe_along, tap, touch,
}

with test_tabs

test "a join over the thin grass at Llama Ford makes the bridge hold, and frees another" {
  set_time_limit(120s)
  tab = open_game()
  tab.click("Llama Ford")
  slide(tab, "Cords", 5)
  slide(tab, "Stagger", 3)
  expect metres_used(tab) == "126.958" and cost(tab) == "64"
  cross(tab)
  expect verdict(tab)[2].contains("strand 5a snapped at 2.5 m. It gave in thin grass.")

  double_click(tab, Shown { span: 26, cords: 5 }.spot(tab, 5, 2.5))
  expect verdict(tab).is_empty() and has_in_hand(tab, "Cord 5: 1.5 m of overlap at 2.5 m")
  expect joins_of(tab, 5) == "0.5 2.5 7.0" and metres_used(tab) == "128.500"
  cross(tab)
  expect verdict(tab)[..2] == ["It held, on 65 bundles", "No strand has given way."]

  tab.click(css("#join-4-1"))
  tab.click("Remove")
  cross(tab)
  expect verdict(tab)[0] == "It held, on 64 bundles"
  tab.reload()
  expect joins_of(tab, 5) == "2.5 7.0"
}

test "a double click adds a join where one fits, says why where none does, and picks a join" {
  set_time_limit(120s)
  tab = open_game()
  for (metres, from) in [(3.0, "2.5"), (0.5, "0.5"), (5.5, "4.5")] {
    double_click(tab, brook.spot(tab, 1, metres))
    expect joins_of(tab, 1) == "{from} 6.5" and metres_used(tab) == "84.296" and cost(tab) == "43"
    expect has_in_hand(tab, "Cord 1: 1.5 m of overlap at {from} m")
    tab.click("Undo")
    expect metres_used(tab) == "82.754" and tab.count(css(".toast")) == 0
  }

  for metres in [0.0, 6.0, 9.0] {
    double_click(tab, brook.spot(tab, 1, metres))
    expect is_told_no_room(tab, "{metres.to_fixed(1)} m") and tab.is_disabled("Undo")
    tab.click("Dismiss")
  }

  // The second of these is just above the join's handle, but still on its cord.
  middle = brook.spot(tab, 1, 7.0)
  for at in [middle, Position { ..middle, y: on_bench(tab, 0.0, 4.5).y }] {
    tab.click(css("#join-2-13"))
    double_click(tab, at)
    expect has_in_hand(tab, "Cord 1: 1.5 m of overlap at 6.5 m")
    expect tab.count(css(".toast")) == 0 and tab.is_disabled("Undo")
  }
}

test "a new join has its own cable's overlap, and is one step to undo" {
  set_time_limit(120s)
  tab = open_game()
  slide(tab, "Overlap", 4)
  expect metres_used(tab) == "84.810"
  double_click(tab, brook.spot(tab, 1, 3.0))
  expect has_in_hand(tab, "Cord 1: 2.0 m of overlap at 2.0 m") and metres_used(tab) == "86.866"
  tab.click("Handrail")
  double_click(tab, brook_of_3.spot(tab, 2, 2.0))
  expect has_in_hand(tab, "Cord 2: 1.5 m of overlap at 1.5 m") and metres_used(tab) == "88.408"
  tab.click("Undo")
  expect joins_of(tab, 2) == "4.5" and metres_used(tab) == "86.866"
  tab.click("Redo")
  expect joins_of(tab, 2) == "1.5 4.5" and metres_used(tab) == "88.408"
}

test "a join beside another's shows on the chart, and parts the floor until it's removed" {
  set_time_limit(120s)
  tab = open_game()
  slide(tab, "Cords", 3)
  slide(tab, "Stagger", 3)
  (forecast, bar) = (tab.texts(css(".forecast li")), color(tab, "#bench", 500.0, 250.0))
  cross(tab)
  expect verdict(tab)[0] == "It held, on 36 bundles"

  double_click(tab, brook_of_3.spot(tab, 1, 4.0))
  expect joins_of(tab, 1) == "3.5 6.5" and joins_of(tab, 3) == "3.5" and cost(tab) == "37"
  expect bar == "#5c7f4a" and color(tab, "#bench", 500.0, 250.0) == "#ff5a47"
  expect tab.texts(css(".forecast li"))[0] != forecast[0]
  cross(tab)
  expect verdict(tab)[..2] == ["The floor cable parted at 4.5 m", "9 breaks in all."]

  tab.click("Remove")
  expect tab.texts(css(".forecast li")) == forecast
  cross(tab)
  expect verdict(tab)[0] == "It held, on 36 bundles"
}

test "a join is added even if the village can't afford it" {
  set_time_limit(120s)
  tab = open_game()
  for (name, amount) in [("Cords", 5), ("Stagger", 3), ("Sag", 9)] { slide(tab, name, amount) }
  expect metres_used(tab) == "95.557" and cost(tab) == "48"
  double_click(tab, Shown { span: 20, cords: 5 }.spot(tab, 1, 3.0))
  expect metres_used(tab) == "97.090" and verdict(tab) == ["The village is 1 bundle short."]
}

test "the chart, the labels and a single click do nothing, and a refusal leaves the verdict" {
  set_time_limit(120s)
  tab = open_game()
  cross(tab)
  (on_cord, ruler) = (brook.spot(tab, 1, 3.0), on_bench(tab, 360.0, 265.0))
  for at in [brook.chart(tab, 3.0), ruler, Position { ..on_cord, x: 20.0 }] {
    double_click(tab, at)
  }

  click(tab, on_cord)
  expect tab.count(css(".toast")) == 0
  double_click(tab, brook.spot(tab, 1, 0.0))
  expect is_told_no_room(tab, "0.0 m") and tab.is_disabled("Undo")
  expect verdict(tab)[0] == "The floor cable parted at 7.5 m"
}

test "in a later year, only a renewed cord takes a join, which is charged to the harvest" {
  set_time_limit(120s)
  tab = open_game()
  keep_standing(tab, 4)
  renew(tab, "floor", [1])
  expect tab.has_text(css(".workbench header"), "double-tap it to add one")
  double_click(tab, brook.spot(tab, 2, 5.5))
  expect has_in_hand(tab, "Cord 2: 1.5 m of overlap at 5.0 m") and tab.count(css(".toast")) == 0
  double_click(tab, brook.spot(tab, 2, 2.0))
  expect tab.has_text(css(".toast"), "Cord 2 is kept from last year") and joins_of(tab, 2) == "5.0"

  // That's 26 marks at 514 mm.
  double_click(tab, brook.spot(tab, 1, 3.0))
  tab.reload()
  expect joins_of(tab, 1) == "2.5 6.5" and metres_used(tab) == "13.364"
  renew(tab, "floor", [1])
  expect joins_of(tab, 1) == "6.5" and cost(tab) == "0"
}

test "on a phone, a swipe adds nothing, and a double tap adds a join without zooming" {
  set_time_limit(180s)
  tab = great_river_on_a_phone()
  cross(tab)
  expect cost(tab) == "210" and verdict(tab)[2].contains("strand 4c snapped at 19.0 m")
  swipe_along(tab)
  bench = tab.bounding_box(css("#bench"))
  expect bench.x == far_end and joins_of(tab, 4) == "3.5 10.0 16.5 23.0"

  double_tap(tab, river.spot(tab, 4, 19.0))
  wait(1s)
  expect tab.bounding_box(css("#bench")) == bench
  expect has_in_hand(tab, "Cord 4: 1.5 m of overlap at 18.5 m")
  expect joins_of(tab, 4) == "3.5 10.0 16.5 18.5 23.0"
  cross(tab)
  expect verdict(tab)[0] == "It held, on 211 bundles"
  expect verdict(tab)[1].starts_with("Handrail strand")
    and verdict(tab)[1].ends_with(" 1 break in all.")
}

test "two taps add nothing if they're slow, apart, on two cords, or either one slides" {
  set_time_limit(180s)
  tab = great_river_on_a_phone()
  before = joins_shown(tab)
  at = river.spot(tab, 1, 2.0)
  for way in ["slow", "apart", "two cords", "swipe first", "swipe last", "two fingers"] {
    match way {
      "swipe first" => swipe(tab, at, at.plus(40.0, 0.0))
      "two fingers" => touch(tab, at, finger: 2)
      else => tap(tab, at)
    }

    wait(if way == "slow" { 700ms } else { 100ms })
    match way {
      "apart" => tap(tab, river.spot(tab, 1, 4.0))
      "two cords" => tap(tab, river.spot(tab, 2, 2.0))
      "swipe last" => swipe(tab, at, at.plus(40.0, 0.0))
      else => tap(tab, at)
    }

    if way == "two fingers" { tab.finger_up(finger: 2) }
    expect tab.count(css(".handle")) == before.size and tab.count(css(".toast")) == 0
    wait(1s)
  }

  // A finger needn't land twice on the same pixel, and a third tap adds no more.
  for aside in [0.0, 9.0, 0.0] { tap(tab, at.plus(aside, 0.0)) }
  expect joins_shown(tab) == ["Cord 1: 1.5 m of overlap at 1.5 m"] + before
}

test "a join that's clicked and at once dragged away leaves no new one behind" {
  set_time_limit(120s)
  tab = open_game()
  (from, to) = (brook.spot(tab, 1, 7.0), brook.spot(tab, 1, 4.0))
  tap(tab, from)
  swipe(tab, from, to)
  tap(tab, to)
  expect joins_of(tab, 1) == "3.5" and tab.count(css(".toast")) == 0
}

test "a double tap while the mouse drags a join ends the drag, and each is a step to undo" {
  set_time_limit(120s)
  tab = open_game()
  (from, to) = (brook.spot(tab, 1, 7.0), brook.spot(tab, 1, 6.0))
  start_drag(tab, from, to)
  double_tap(tab, brook.spot(tab, 1, 2.0))
  point(tab, from)
  tab.pointer_up()
  expect joins_of(tab, 1) == "1.5 5.5"
  tab.click("Undo")
  expect joins_of(tab, 1) == "5.5"
}

fn go_back_to(tab: BrowserTab, target: Str) {
  for _ in 0..10 {
    if not tab.is_focused(target) { tab.press("shift+tab") }
  }

  expect tab.is_focused(target)
}

test "by the keys alone, Add a join fills the longest stretch each time, until none has room" {
  set_time_limit(120s)
  tab = open_game()
  tab.press_in(css(".scroller"), "tab")
  for from in [5, 1, 9] {
    go_back_to(tab, "Add a join")
    tab.press("enter")
    expect tab.is_focused(css("#join-0-{from}.picked")) and tab.count(css(".toast")) == 0
  }

  expect metres_used(tab) == "87.380" and cost(tab) == "44"
  go_back_to(tab, "Add a join")
  tab.press("space")
  expect is_told_no_room(tab, "8.5 m") and joins_of(tab, 1) == "0.5 2.5 4.5 6.5"
  undo = css("[aria-label=Undo]")
  go_back_to(tab, undo)
  for _ in 0..3 { tab.press("enter") }
  expect metres_used(tab) == "82.754" and tab.is_disabled(undo)
}

test "a double click or a held key adds one join, which keeps the focus" {
  set_time_limit(180s)
  tab = open_game()
  for way in ["double click", "enter", "space", "a"] {
    tab.click(css("#join-2-13"))
    if way == "double click" {
      tab.double_click("Add a join")
    } else {
      tab.focus("Add a join")
      tab.key_down(way)
      tab.key_repeat(way)
      tab.key_up(way)
    }

    expect tab.count(css(".handle")) == 5 and tab.is_focused(css("#join-2-5.picked"))
    tab.click("Undo")
    expect tab.is_disabled("Undo")
  }
}

test "the A key adds a join to a middle cord, which is saved, and is moved like any other" {
  set_time_limit(120s)
  tab = open_game()
  tab.press_in(css(".scroller"), "a")
  for key in ["tab", "tab", "ctrl+a", "alt+a", "meta+a"] { tab.press(key) }
  expect tab.is_disabled("Undo")
  for key in ["a", "right", "up"] { tab.press(key) }
  tab.reload()
  expect joins_shown(tab)[1..3]
    == ["Cord 2: 2.0 m of overlap at 3.0 m", "Cord 2: 1.5 m of overlap at 6.5 m"]
}
