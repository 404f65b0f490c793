import random
import test_tabs { BrowserTab, css, wait }
import ./helpers {
  color, cost, cross, everything, keep_standing, metres_used, open_game, open_phone, renew, slide,
  verdict,
}
import ./bench_helpers {
  Position, Shown, brook, brook_of_3, click, double_click, double_tap, has_in_hand, in_window,
  is_told_no_room, joins_of, joins_shown, on_bench, point, start_drag, swipe, tap, touch,
}

with test_tabs

test "a join over the thin grass at Llama Ford makes the bridge hold, and frees another" {
  set_time_limit(120s)
  tab = open_game()
  tab.click("Llama Ford")
  slide(tab, "Cords", 5)
  slide(tab, "Stagger", 3)
  expect metres_used(tab) == "126.958" and cost(tab) == "64"
  cross(tab)
  expect verdict(tab)[2].contains("strand 5a snapped at 2.5 m. It gave in thin grass.")

  double_click(tab, Shown { span: 26, cords: 5 }.spot(tab, 5, 2.5))
  expect verdict(tab).is_empty() and has_in_hand(tab, "Cord 5: 1.5 m of overlap at 2.5 m")
  expect joins_of(tab, 5) == "0.5 2.5 7.0" and metres_used(tab) == "128.500"
  cross(tab)
  expect verdict(tab)[..2] == ["It held, on 65 bundles", "No strand has given way."]

  tab.click(css("#join-4-1"))
  tab.click("Remove")
  cross(tab)
  expect verdict(tab)[0] == "It held, on 64 bundles"
  tab.reload()
  expect joins_of(tab, 5) == "2.5 7.0"
}

test "a double click adds a join where one fits, says why where none does, and picks a join" {
  set_time_limit(120s)
  tab = open_game()
  for (metres, from) in [(3.0, "2.5"), (0.5, "0.5"), (5.5, "4.5")] {
    double_click(tab, brook.spot(tab, 1, metres))
    expect joins_of(tab, 1) == "{from} 6.5" and metres_used(tab) == "84.296" and cost(tab) == "43"
    expect has_in_hand(tab, "Cord 1: 1.5 m of overlap at {from} m")
    tab.click("Undo")
    expect metres_used(tab) == "82.754" and tab.count(css(".toast")) == 0
  }

  for metres in [0.0, 6.0, 9.0] {
    double_click(tab, brook.spot(tab, 1, metres))
    expect is_told_no_room(tab, "{metres.to_fixed(1)} m") and tab.is_disabled("Undo")
    tab.click("Dismiss")
  }

  // The second of these is just above the join's handle, but still on its cord.
  middle = brook.spot(tab, 1, 7.0)
  for at in [middle, Position { ..middle, y: on_bench(tab, 0.0, 4.5).y }] {
    tab.click(css("#join-2-13"))
    double_click(tab, at)
    expect has_in_hand(tab, "Cord 1: 1.5 m of overlap at 6.5 m")
    expect tab.count(css(".toast")) == 0 and tab.is_disabled("Undo")
  }
}

test "a new join has its own cable's overlap, and is one step to undo" {
  set_time_limit(120s)
  tab = open_game()
  slide(tab, "Overlap", 4)
  expect metres_used(tab) == "84.810"
  double_click(tab, brook.spot(tab, 1, 3.0))
  expect has_in_hand(tab, "Cord 1: 2.0 m of overlap at 2.0 m") and metres_used(tab) == "86.866"
  tab.click("Handrail")
  double_click(tab, brook_of_3.spot(tab, 2, 2.0))
  expect has_in_hand(tab, "Cord 2: 1.5 m of overlap at 1.5 m") and metres_used(tab) == "88.408"
  tab.click("Undo")
  expect joins_of(tab, 2) == "4.5" and metres_used(tab) == "86.866"
  tab.click("Redo")
  expect joins_of(tab, 2) == "1.5 4.5" and metres_used(tab) == "88.408"
}

test "a join beside another's shows on the chart, and parts the floor until it's removed" {
  set_time_limit(120s)
  tab = open_game()
  slide(tab, "Cords", 3)
  slide(tab, "Stagger", 3)
  (forecast, bar) = (tab.texts(css(".forecast li")), color(tab, "#bench", 500.0, 250.0))
  cross(tab)
  expect verdict(tab)[0] == "It held, on 36 bundles"

  double_click(tab, brook_of_3.spot(tab, 1, 4.0))
  expect joins_of(tab, 1) == "3.5 6.5" and joins_of(tab, 3) == "3.5" and cost(tab) == "37"
  expect bar == "#5c7f4a" and color(tab, "#bench", 500.0, 250.0) == "#ff5a47"
  expect tab.texts(css(".forecast li"))[0] != forecast[0]
  cross(tab)
  expect verdict(tab)[..2] == ["The floor cable parted at 4.5 m", "9 breaks in all."]

  tab.click("Remove")
  expect tab.texts(css(".forecast li")) == forecast
  cross(tab)
  expect verdict(tab)[0] == "It held, on 36 bundles"
}

test "a join is added even if the village can't afford it" {
  set_time_limit(120s)
  tab = open_game()
  for (name, amount) in [("Cords", 5), ("Stagger", 3), ("Sag", 9)] { slide(tab, name, amount) }
  expect metres_used(tab) == "95.557" and cost(tab) == "48"
  double_click(tab, Shown { span: 20, cords: 5 }.spot(tab, 1, 3.0))
  expect metres_used(tab) == "97.090" and verdict(tab) == ["The village is 1 bundle short."]
}

test "the chart, the labels and a single click do nothing, and a refusal leaves the verdict" {
  set_time_limit(120s)
  tab = open_game()
  cross(tab)
  (on_cord, ruler) = (brook.spot(tab, 1, 3.0), on_bench(tab, 360.0, 265.0))
  for at in [brook.chart(tab, 3.0), ruler, Position { ..on_cord, x: 20.0 }] {
    double_click(tab, at)
  }

  click(tab, on_cord)
  expect tab.count(css(".toast")) == 0
  double_click(tab, brook.spot(tab, 1, 0.0))
  expect is_told_no_room(tab, "0.0 m") and tab.is_disabled("Undo")
  expect verdict(tab)[0] == "The floor cable parted at 7.5 m"
}

test "in a later year, only a renewed cord takes a join, which is charged to the harvest" {
  set_time_limit(120s)
  tab = open_game()
  keep_standing(tab, 4)
  renew(tab, "floor", [1])
  expect tab.has_text(css(".workbench header"), "double-tap it to add one")
  double_click(tab, brook.spot(tab, 2, 5.5))
  expect has_in_hand(tab, "Cord 2: 1.5 m of overlap at 5.0 m") and tab.count(css(".toast")) == 0
  double_click(tab, brook.spot(tab, 2, 2.0))
  expect tab.has_text(css(".toast"), "Cord 2 is kept from last year") and joins_of(tab, 2) == "5.0"

  // That's 26 marks at 514 mm.
  double_click(tab, brook.spot(tab, 1, 3.0))
  tab.reload()
  expect joins_of(tab, 1) == "2.5 6.5" and metres_used(tab) == "13.364"
  renew(tab, "floor", [1])
  expect joins_of(tab, 1) == "6.5" and cost(tab) == "0"
}

const river = Shown { span: 56, cords: 9 }

fn great_river_on_a_phone() -> BrowserTab {
  tab = open_phone(390, 844)
  tab.click("Great River")
  for (name, amount) in [("Cords", 9), ("Twist", 22), ("Stagger", 2)] { slide(tab, name, amount) }
  tab
}

// How far one swipe scrolls depends on how busy the machine is, so these go to the bench's end.
fn swipe_along(tab: BrowserTab) {
  for metres in [7.5, 19.0, 25.5] {
    at = river.spot(tab, 4, metres)
    swipe(tab, at, at.plus(-240.0, 0.0))
  }
}

// The bench is 760 pixels wide, and ends 8 from the edge of the screen.
const far_end = 390.0 - 8.0 - 760.0

test "a swipe from unjoined cord scrolls the bench, though it starts a few pixels from a join" {
  set_time_limit(120s)
  tab = great_river_on_a_phone()
  start = tab.bounding_box(css("#bench")).x
  at = river.spot(tab, 4, 12.0)
  swipe(tab, at, at.plus(-240.0, 0.0))
  expect joins_of(tab, 3) == "4.5 11.0 17.5 24.0" and cost(tab) == "210"
  expect tab.bounding_box(css("#bench")).x < start
}

test "a swipe from the middle of a join drags it, and the bench stays still" {
  set_time_limit(120s)
  tab = great_river_on_a_phone()
  tab.hover(css("h1"))
  bench = tab.bounding_box(css("#bench"))
  at = river.spot(tab, 4, 10.5)
  swipe(tab, at, at.plus(-26.0, 0.0))
  expect joins_of(tab, 4) == "3.5 9.0 15.5 22.0" and tab.bounding_box(css("#bench")) == bench
}

test "on a phone, a swipe adds nothing, and a double tap adds a join without zooming" {
  set_time_limit(180s)
  tab = great_river_on_a_phone()
  cross(tab)
  expect cost(tab) == "210" and verdict(tab)[2].contains("strand 4c snapped at 19.0 m")
  swipe_along(tab)
  bench = tab.bounding_box(css("#bench"))
  expect bench.x == far_end and joins_of(tab, 4) == "3.5 10.0 16.5 23.0"

  double_tap(tab, river.spot(tab, 4, 19.0))
  wait(1s)
  expect tab.bounding_box(css("#bench")) == bench
  expect has_in_hand(tab, "Cord 4: 1.5 m of overlap at 18.5 m")
  expect joins_of(tab, 4) == "3.5 10.0 16.5 18.5 23.0"
  cross(tab)
  expect verdict(tab)[0] == "It held, on 211 bundles"
  expect verdict(tab)[1].starts_with("Handrail strand")
    and verdict(tab)[1].ends_with(" 1 break in all.")
}

test "the bench stays put under a double tap or click, though the picked join is out of sight" {
  set_time_limit(180s)
  (is_finger, metres) = each((true, 16.0), (false, 16.0), (false, 14.5))
  tab = great_river_on_a_phone()
  tab.click(css("#join-5-3"))
  swipe_along(tab)
  bench = tab.bounding_box(css("#bench"))
  at = river.spot(tab, 1, metres)
  if is_finger { double_tap(tab, at) } else { double_click(tab, at) }
  expect tab.bounding_box(css("#bench")) == bench and bench.x == far_end
  if metres == 16.0 {
    expect has_in_hand(tab, "Cord 1: 1.5 m of overlap at 15.5 m")
  } else {
    expect is_told_no_room(tab, "14.5 m") and has_in_hand(tab, "Cord 6: 1.5 m of overlap at 1.5 m")
  }
}

test "two taps add nothing if they're slow, apart, on two cords, or either one slides" {
  set_time_limit(180s)
  tab = great_river_on_a_phone()
  before = joins_shown(tab)
  at = river.spot(tab, 1, 2.0)
  for way in ["slow", "apart", "two cords", "swipe first", "swipe last", "two fingers"] {
    match way {
      "swipe first" => swipe(tab, at, at.plus(40.0, 0.0))
      "two fingers" => touch(tab, at, finger: 2)
      else => tap(tab, at)
    }

    wait(if way == "slow" { 700ms } else { 100ms })
    match way {
      "apart" => tap(tab, river.spot(tab, 1, 4.0))
      "two cords" => tap(tab, river.spot(tab, 2, 2.0))
      "swipe last" => swipe(tab, at, at.plus(40.0, 0.0))
      else => tap(tab, at)
    }

    if way == "two fingers" { tab.finger_up(finger: 2) }
    expect tab.count(css(".handle")) == before.size and tab.count(css(".toast")) == 0
    wait(1s)
  }

  // A finger needn't land twice on the same pixel, and a third tap adds no more.
  for aside in [0.0, 9.0, 0.0] { tap(tab, at.plus(aside, 0.0)) }
  expect joins_shown(tab) == ["Cord 1: 1.5 m of overlap at 1.5 m"] + before
}

test "a join that's clicked and at once dragged away leaves no new one behind" {
  set_time_limit(120s)
  tab = open_game()
  (from, to) = (brook.spot(tab, 1, 7.0), brook.spot(tab, 1, 4.0))
  tap(tab, from)
  swipe(tab, from, to)
  tap(tab, to)
  expect joins_of(tab, 1) == "3.5" and tab.count(css(".toast")) == 0
}

test "a double tap while the mouse drags a join ends the drag, and each is a step to undo" {
  set_time_limit(120s)
  tab = open_game()
  (from, to) = (brook.spot(tab, 1, 7.0), brook.spot(tab, 1, 6.0))
  start_drag(tab, from, to)
  double_tap(tab, brook.spot(tab, 1, 2.0))
  point(tab, from)
  tab.pointer_up()
  expect joins_of(tab, 1) == "1.5 5.5"
  tab.click("Undo")
  expect joins_of(tab, 1) == "5.5"
}

// Swipes from a point of the screen. It has to drag the join that's there, or else only scroll.
fn expect_one_rule(tab: BrowserTab, x: F64, y: F64, is_sideways: Bool) {
  (bench, before) = (tab.bounding_box(css("#bench")), everything(tab))
  under = tab.bounding_boxes(css(".handle"))
    .find_where(it => it.x <= x < it.x + it.width and it.y <= y < it.y + it.height)
  name = under.map(index => tab.name_of(css(".handle:nth-of-type({index + 1})")))
  (across, down) = if is_sideways or under is not none { (-40.0, 0.0) } else { (0.0, -40.0) }
  at = in_window(tab, css(".handles"), x, y)
  swipe(tab, at, at.plus(across, down))

  after = tab.bounding_box(css("#bench"))
  if name is some(dragged) {
    expect after == bench and not tab.is_visible(dragged)
    tab.click("Undo")
  } else {
    expect (x, y, everything(tab)) == (x, y, before) and after != bench
    chart = river.chart(tab, 6.0)
    swipe(tab, chart, chart.plus(-2.0 * across, -2.0 * down))
    expect tab.bounding_box(css("#bench")) == bench
  }
}

test "a finger drags just the join that its middle lands on, and anywhere else only scrolls" {
  set_time_limit(240s)
  (gorge, cords, overlap) = each(("Great River", 10, 1), ("Dry Year", 6, 3))
  tab = open_phone(390, 844)
  tab.click(gorge)
  for (name, amount) in [("Cords", cords), ("Overlap", overlap), ("Stagger", 2)] {
    slide(tab, name, amount)
  }

  tab.hover(css("h1"))
  chart = river.chart(tab, 6.0)
  swipe(tab, chart, chart.plus(0.0, 80.0))
  joins = tab.bounding_boxes(css(".handle")).filter(it => 130.0 < it.x < 330.0)
  var rng = random.new(cords)

  // Each point is just inside or outside a join's edge. Some are beside the top edge of the bench.
  for turn in 0..24 {
    join = joins[if turn % 3 == 0 { 0 } else { rng.below(joins.size) }]
    x = join.x + [-7.0, -2.0, 2.0, join.width - 2.0, join.width + 2.0, join.width + 7.0][turn / 4]
    y = join.y + [-2.0, 2.0, join.height / 2.0, join.height - 2.0][turn % 4]
    expect_one_rule(tab, x.round(), y.round(), rng.below(3) > 0)
  }
}

test "a tap close to a join picks it, and a click there or a tap further off doesn't" {
  set_time_limit(120s)
  tab = great_river_on_a_phone()
  beside = river.spot(tab, 1, 6.0)
  click(tab, beside)
  tap(tab, river.spot(tab, 1, 2.0))
  expect not tab.is_visible("Remove")
  tap(tab, beside.plus(2.0, -2.0))
  expect has_in_hand(tab, "Cord 1: 1.5 m of overlap at 6.5 m")
}
