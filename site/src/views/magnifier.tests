import random
import test_tabs { BoundingBox, BrowserTab, css, wait }
import ../helpers { build_dry_year_collapse, color, cross, open_game, open_phone, slide }
import ../bench_helpers { on_slider, swipe, tap }

with test_tabs

fn open_replay() -> BrowserTab {
  tab = open_game()
  cross(tab)
  tab.click("Magnify the break")
  tab
}

fn title(tab: BrowserTab) -> Text { tab.texts(css("dialog h2"))[0] }

test "the replay names the first strand to go, and shows who took its load" {
  set_time_limit(120s)
  tab = open_replay()
  tab.click("Pause")
  caption = tab.texts(css(".caption"))[0]
  expect caption.starts_with(
    "This break began the collapse. Strand 1a slipped out of its join under 26."
  )
  expect caption.ends_with(
    "It could grip 26.520 kg. Its load passed to 1b, 1c, 2a, 2b, 2c, 4a, 4b, 4c."
  )

  // This is inside strand 1a, end-on. It's overloaded, and then it's slack.
  wait(300ms)
  expect color(tab, "#cut", 412.0, 315.0) == "#ffe9e0"
  wait(3s)
  expect color(tab, "#cut", 412.0, 315.0) == "#6b5f55"

  // The outer strand of cord 2 is ringed as a taker, and that of cord 3 isn't.
  expect color(tab, "#cut", 964.0, 500.0) == "#8fe8dc"
  expect color(tab, "#cut", 500.0, 964.0) == "#33271f"
  expect title(tab) == "Break 1 of 12, in the floor cable"

  // Along the cable, there's a gap in the middle of strand 1a, and none in 1b.
  is_gap = [24.0, 50.0].map(
    y => [-7.0, -5.0, -3.0, 3.0, 5.0, 7.0].all(
      off => color(tab, "#fibers", 500.0, (y + off) / 0.6) == "#17110e"
    )
  )
  expect is_gap == [true, false]
}

test "the replay plays on, steps, stops at its end and starts over" {
  set_time_limit(120s)
  tab = open_replay()
  expect tab.is_disabled("Previous")
  wait(4s)
  expect title(tab) == "Break 2 of 12, in the floor cable"
  slide(tab, "Break", 12)
  expect tab.is_visible("No strand was left to take its load.") and tab.is_disabled("Next")
  tab.click("Previous")
  tab.click("Play")
  wait(3s)
  expect title(tab) == "Break 12 of 12, in the floor cable"
  tab.click("Play")
  expect title(tab) == "Break 1 of 12, in the floor cable"
}

test "a finger taps or drags the Break slider to any break, and pauses the replay" {
  set_time_limit(120s)
  tab = open_phone(390, 844)
  cross(tab)
  tab.tap("Magnify the break")
  expect tab.texts(css(".transport .primary")) == ["Pause"]
  tap(tab, on_slider(tab, "Break", 0.99))
  expect title(tab) == "Break 12 of 12, in the floor cable"
  expect tab.texts(css(".transport .primary")) == ["Play"]
  swipe(tab, on_slider(tab, "Break", 0.98), on_slider(tab, "Break", 0.01))
  expect title(tab) == "Break 1 of 12, in the floor cable"
  expect tab.texts(css(".transport .primary")) == ["Play"]
}

// Steps through a replay, and gives the numbers of the breaks that it says began the collapse.
fn blamed_in_replay(tab: BrowserTab, count: Int) -> List<Int> {
  tab.click("Magnify the break")
  var blamed = List<Int>()
  for number in 1..=count {
    expect title(tab).starts_with("Break {number} of {count},")
    if tab.has_text(css(".caption"), "This break began the collapse.") { blamed.push(number) }
    if number < count { tab.click("Next") }
  }

  tab.click("Close")
  blamed
}

test "the replay says which break began the collapse, if there was one" {
  set_time_limit(120s)
  tab = open_game()
  build_dry_year_collapse(tab)
  cross(tab)
  expect blamed_in_replay(tab, 11) == [2]

  // This bridge loses a strand, and holds.
  tab.click("The Falls")
  slide(tab, "Cords", 5)
  slide(tab, "Stagger", 3)
  cross(tab)
  expect blamed_in_replay(tab, 1).is_empty()
}

test "the replay goes from one cable to the other" {
  set_time_limit(120s)
  tab = open_game()
  build_dry_year_collapse(tab)
  cross(tab)
  tab.click("Magnify the break")
  expect title(tab) == "Break 1 of 11, in the floor cable"
  expect tab.is_visible("Its load passed to 1b, 1c, 2a, 2b, 2c, 5a, 5b, 5c.")

  // It was the floor that lost strand 1a, so the handrail's takes its part.
  tab.click("Next")
  expect title(tab) == "Break 2 of 11, in the handrail cable"
  expect tab.has_text(css(".caption"), "Strand 3c snapped under ")
  expect tab.is_visible("Its load passed to 1a, 1b, 1c, 2a, 2b, 2c, 3a, 3b.")
}

test "there's nothing to magnify if nothing broke" {
  tab = open_replay()
  tab.press("escape")
  slide(tab, "Stagger", 3)
  cross(tab)
  expect not tab.is_visible("Magnify the break") and tab.count(css("dialog")) == 0
}

test "the first label on the replay's axis is whole" {
  set_time_limit(120s)
  tab = open_replay()
  tab.click("Pause")

  // The label is centered 20 units in, of 600. Each of its halves has some ink.
  for from in [6.0, 22.0] {
    columns = List.filled_by(10, i => from + F64(i))
    expect columns.any(x => color(tab, "#fibers", x / 0.6, 389.0 / 0.6) != "#17110e")
  }
}

fn is_inside(inner: BoundingBox, outer: BoundingBox) -> Bool {
  inner.x >= outer.x
    and inner.y >= outer.y
    and inner.x + inner.width <= outer.x + outer.width + 0.5
    and inner.y + inner.height <= outer.y + outer.height + 0.5
}

// Whether all of something shows: it's on the page, and inside each box that could cut it off.
fn is_in_sight(tab: BrowserTab, selector: Str, width: Int, height: Int) -> Bool {
  page = BoundingBox { x: 0.0, y: 0.0, width: F64(width), height: F64(height) }
  frames = tab.bounding_boxes(css(":is(dialog, dialog *):has({selector})")) + [page]
  tab.bounding_boxes(css("dialog {selector}")).all(box => frames.all(it => is_inside(box, it)))
}

fn out_of_sight(tab: BrowserTab, width: Int, height: Int) -> List<Text> {
  needed: List<Text> = ["h2", "header button", "#fibers", ".transport button"]
  needed.filter(selector => not is_in_sight(tab, selector, width, height))
}

test "on a phone, the replay plays in sight, and the rest of it can be reached" {
  set_time_limit(180s)
  (gorge, breaks) = each(("Little Brook", 12), ("Great River", 30))
  tab = open_phone(390, 844)
  tab.click(gorge)
  if breaks == 30 { slide(tab, "Cords", 10) }
  cross(tab)
  for (width, height) in [(667, 375), (844, 390), (360, 640), (390, 664), (390, 844)] {
    tab.resize(width, height)
    tab.tap("Magnify the break")
    expect title(tab).starts_with("Break 1 of {breaks},") and tab.is_focused("Pause")
    expect out_of_sight(tab, width, height) == []
    slide(tab, "Break", breaks)
    expect out_of_sight(tab, width, height) == []
    tab.scroll_by(css("#fibers"), 0.0, 2000.0)
    expect is_in_sight(tab, ".caption", width, height)
    tab.hover(css("#cut"))
    tab.press("escape")
  }
}

// Its replay has the longest heading, and captions of several lengths.
fn collapse_at_dry_year(has_touch: Bool) -> BrowserTab {
  tab = if has_touch { open_phone(390, 844) } else { open_game() }
  build_dry_year_collapse(tab)
  cross(tab)
  tab
}

test "on any page of at least 667 by 375 or 360 by 640, the replay opens and stays in sight" {
  set_time_limit(180s)
  (has_touch, seed) = each((true, 1), (false, 2))
  tab = collapse_at_dry_year(has_touch)
  var rng = random.new(seed)

  // The first are the corners, and each side of the places where the layout changes.
  var sizes: List<(Int, Int)> = [
    (667, 375), (360, 640), (700, 375), (701, 375), (2000, 375), (360, 1400), (640, 640),
    (641, 640), (700, 700), (701, 701), (1200, 600), (1200, 601),
  ]
  for _ in 0..5 {
    sizes.push((667 + rng.below(800), 375 + rng.below(400)))
    sizes.push((360 + rng.below(400), 640 + rng.below(200)))
  }

  for (width, height) in sizes {
    tab.resize(width, height)
    tab.click("Magnify the break")
    expect (width, height, out_of_sight(tab, width, height)) == (width, height, [])
    picture = tab.bounding_box(css("#fibers"))
    expect picture.width >= 320.0 and (picture.width - 1.5 * picture.height).abs() < 2.0
    wait(3500ms)
    expect title(tab) == "Break 2 of 11, in the handrail cable"
    expect (width, height, out_of_sight(tab, width, height)) == (width, height, [])
    tab.press("escape")
  }
}

test "on a smaller page, the replay opens at its top, and its buttons can be reached" {
  set_time_limit(120s)
  tab = collapse_at_dry_year(true)
  for (width, height) in [(320, 568), (568, 320), (412, 380), (600, 240), (341, 162)] {
    tab.resize(width, height)
    tab.press_in("Magnify the break", "enter")
    expect is_in_sight(tab, "header", width, height) and tab.is_focused("Pause")
    expect tab.bounding_box(css("#fibers")).y >= tab.bounding_box(css("dialog header")).y
    tab.click("Next")
    tab.click("Close")
  }
}
