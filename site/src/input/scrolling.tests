// Scrolling changes nothing, and only a finger on a join or along a slider keeps it from starting.
import random
import test_tabs { BoundingBox, BrowserTab, css, wait }
import ../helpers {
  cost, cross, everything, give_something_to_lose, keep_standing, metres_used, open_game,
  open_phone, slide, verdict,
}
import ../bench_helpers {
  brook, double_click, double_tap, far_end, great_river_on_a_phone, has_in_hand, in_window,
  is_told_no_room, joins_of, on_slider, river, start_swipe, swipe, swipe_along, tap,
}

with test_tabs

// Swipes up or down from a point of a box, and as much as 45° to either side.
fn swipe_at_random(tab: BrowserTab, page: Str, box: BoundingBox, edit rng: random.Rng) {
  (x, y) = ((box.x + box.width * rng.float()).floor(), (box.y + box.height * rng.float()).floor())
  is_upward = y > 700.0 or (y > 140.0 and rng.below(2) == 0)
  to_x = (x + 60.0 * F64(rng.below(5) - 2)).clamp(1.0, 389.0)
  from = in_window(tab, page, x, y)
  swipe(tab, from, from.plus(to_x - x, if is_upward { -120.0 } else { 120.0 }))
}

test "a scroll changes nothing, whichever control it starts on" {
  set_time_limit(180s)
  (scene, seed) = each(("verdict", 1), ("upkeep", 2), ("replay", 3))
  var rng = random.new(seed)
  tab = open_phone(390, 844)
  if scene == "upkeep" { keep_standing(tab, 4) } else { give_something_to_lose(tab) }
  if scene == "replay" {
    for name in ["Magnify the break", "Pause"] { tab.click(name) }
  }

  before = everything(tab)
  within = if scene == "replay" { "dialog" } else { ".game" }
  controls = css("{within} :is(input, button:not(.handle), summary, label)")
  for index in 0..tab.bounding_boxes(controls).size {
    box = tab.bounding_boxes(controls)[index]
    if box.y < 0.0 { tab.hover(css("h1")) }
    if box.y + box.height > 840.0 { tab.hover(css(".cost")) }
    swipe_at_random(tab, css(within), tab.bounding_boxes(controls)[index], edit rng)
    expect everything(tab) == before
  }
}

// The wheel won't do, since its scroll can still be under way when a finger lands.
fn show_sliders(tab: BrowserTab) { tab.hover(css(".cost")) }

fn scroll_from_slider(tab: BrowserTab, slider: Str) {
  show_sliders(tab)
  top = tab.bounding_box(slider).y
  at = on_slider(tab, slider, 0.8)
  swipe(tab, at, at.plus(0.0, 150.0))
  expect tab.bounding_box(slider).y > top
}

test "a scroll that starts on a slider leaves the joins, Undo and the save alone" {
  set_time_limit(120s)
  tab = open_phone(390, 844)
  double_tap(tab, brook.spot(tab, 1, 3.0))
  for (name, amount) in [("Overlap", 3), ("Cords", 4), ("Twist", 26), ("Stagger", 0), ("Sag", 10)] {
    scroll_from_slider(tab, name)
    expect tab.value(name) == "{amount}" and joins_of(tab, 1) == "2.5 6.5" and cost(tab) == "43"
  }

  expect tab.texts(css(".slider b")) == ["4", "26°", "1.5 m", "0.0 m", "10%"]
  tab.click("Undo")
  expect joins_of(tab, 1) == "6.5" and tab.is_disabled("Undo")
  tab.click("Redo")
  expect joins_of(tab, 1) == "2.5 6.5"
  tab.reload()
  expect joins_of(tab, 1) == "2.5 6.5"
}

test "a scroll from a slider leaves the verdict, and a tap or a drag is still one step to undo" {
  set_time_limit(120s)
  tab = open_phone(390, 844)
  cross(tab)
  scroll_from_slider(tab, "Twist")
  expect tab.value("Twist") == "26" and verdict(tab).first() == "The floor cable parted at 7.5 m"

  show_sliders(tab)
  tap(tab, on_slider(tab, "Overlap", 0.75))
  expect tab.texts(css(".slider b"))[2] == "2.0 m" and metres_used(tab) == "84.810"

  // The cords follow the finger before it's lifted.
  knob = on_slider(tab, "Cords", 0.26)
  start_swipe(tab, knob, knob.plus(41.0, 0.0))
  expect tab.texts(css(".slider b"))[0] == "5"
  tab.finger_up()

  tab.click("Undo")
  expect tab.value("Cords") == "4" and metres_used(tab) == "84.810"
  tab.click("Undo")
  expect metres_used(tab) == "82.754" and tab.is_disabled("Undo")
}

test "a swipe that goes no further along a slider than across it isn't a tap or a drag" {
  set_time_limit(120s)
  tab = open_phone(390, 844)
  show_sliders(tab)
  at = on_slider(tab, "Twist", 0.0).plus(150.0, 0.0)
  swipe(tab, at, at.plus(120.0, 120.0))
  expect tab.value("Twist") == "26" and tab.is_disabled("Undo")
}

test "a swipe from unjoined cord scrolls the bench, though it starts a few pixels from a join" {
  set_time_limit(120s)
  tab = great_river_on_a_phone()
  start = tab.bounding_box(css("#bench")).x
  at = river.spot(tab, 4, 12.0)
  swipe(tab, at, at.plus(-240.0, 0.0))
  expect joins_of(tab, 3) == "4.5 11.0 17.5 24.0" and cost(tab) == "210"
  expect tab.bounding_box(css("#bench")).x < start
}

test "a swipe from the middle of a join drags it, and the bench stays still" {
  set_time_limit(120s)
  tab = great_river_on_a_phone()
  tab.hover(css("h1"))
  bench = tab.bounding_box(css("#bench"))
  at = river.spot(tab, 4, 10.5)
  swipe(tab, at, at.plus(-26.0, 0.0))
  expect joins_of(tab, 4) == "3.5 9.0 15.5 22.0" and tab.bounding_box(css("#bench")) == bench
}

// Swipes from a point of the screen. It has to drag the join that's there, or else only scroll.
fn expect_one_rule(tab: BrowserTab, x: F64, y: F64, is_sideways: Bool) {
  (bench, before) = (tab.bounding_box(css("#bench")), everything(tab))
  under = tab.bounding_boxes(css(".handle"))
    .find_where(it => it.x <= x < it.x + it.width and it.y <= y < it.y + it.height)
  name = under.map(index => tab.name_of(css(".handle:nth-of-type({index + 1})")))
  (across, down) = if is_sideways or under is not none { (-40.0, 0.0) } else { (0.0, -40.0) }
  at = in_window(tab, css(".handles"), x, y)
  swipe(tab, at, at.plus(across, down))

  after = tab.bounding_box(css("#bench"))
  if name is some(dragged) {
    expect after == bench and not tab.is_visible(dragged)
    tab.click("Undo")
  } else {
    expect (x, y, everything(tab)) == (x, y, before) and after != bench
    chart = river.chart(tab, 6.0)
    swipe(tab, chart, chart.plus(-2.0 * across, -2.0 * down))
    expect tab.bounding_box(css("#bench")) == bench
  }
}

test "a finger drags just the join that its middle lands on, and anywhere else only scrolls" {
  set_time_limit(240s)
  (gorge, cords, overlap) = each(("Great River", 10, 1), ("Dry Year", 6, 3))
  tab = open_phone(390, 844)
  tab.click(gorge)
  for (name, amount) in [("Cords", cords), ("Overlap", overlap), ("Stagger", 2)] {
    slide(tab, name, amount)
  }

  tab.hover(css("h1"))
  chart = river.chart(tab, 6.0)
  swipe(tab, chart, chart.plus(0.0, 80.0))
  joins = tab.bounding_boxes(css(".handle")).filter(it => 130.0 < it.x < 330.0)
  var rng = random.new(cords)

  // Each point is just inside or outside a join's edge. Some are beside the top edge of the bench.
  for turn in 0..24 {
    join = joins[if turn % 3 == 0 { 0 } else { rng.below(joins.size) }]
    x = join.x + [-7.0, -2.0, 2.0, join.width - 2.0, join.width + 2.0, join.width + 7.0][turn / 4]
    y = join.y + [-2.0, 2.0, join.height / 2.0, join.height - 2.0][turn % 4]
    expect_one_rule(tab, x.round(), y.round(), rng.below(3) > 0)
  }
}

test "the bench stays put under a double tap or click, though the picked join is out of sight" {
  set_time_limit(180s)
  (is_finger, metres) = each((true, 16.0), (false, 16.0), (false, 14.5))
  tab = great_river_on_a_phone()
  tab.click(css("#join-5-3"))
  swipe_along(tab)
  bench = tab.bounding_box(css("#bench"))
  at = river.spot(tab, 1, metres)
  if is_finger { double_tap(tab, at) } else { double_click(tab, at) }
  expect tab.bounding_box(css("#bench")) == bench and bench.x == far_end
  if metres == 16.0 {
    expect has_in_hand(tab, "Cord 1: 1.5 m of overlap at 15.5 m")
  } else {
    expect is_told_no_room(tab, "14.5 m") and has_in_hand(tab, "Cord 6: 1.5 m of overlap at 1.5 m")
  }
}

// Goes back from the first join to the stop before it, and holds an arrow key there.
fn scroll_by_keys(tab: BrowserTab, key: Str) {
  tab.focus(css(".handle:first-of-type"))
  tab.press("shift+tab")
  for _ in 0..12 { tab.press(key) }
  wait(1s)
}

test "in a narrow window, the keys scroll the bench back to its start" {
  set_time_limit(120s)
  tab = open_game()
  tab.resize(400, 800)
  scroll_by_keys(tab, "left")
  expect tab.bounding_box(css("#bench")).x >= 0.0
}

test "at any width, the keys reach both ends of the bench without changing the rope" {
  set_time_limit(180s)
  tab = open_game()
  for (gorge, width) in [("Llama Ford", 360), ("Dry Year", 520), ("Great River", 720)] {
    tab.resize(width, 800)
    tab.click(gorge)
    scroll_by_keys(tab, "right")
    chart = tab.bounding_box(css("#bench"))
    expect chart.x < 0.0 and chart.x + chart.width <= F64(width)
    scroll_by_keys(tab, "left")
    expect tab.bounding_box(css("#bench")).x >= 0.0 and tab.is_disabled("Undo")
  }
}
