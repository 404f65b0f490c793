import random
import test_tabs { BoundingBox, BrowserTab, css, role, wait }
import ./helpers {
  cost, everything, give_something_to_lose, keep_standing, open_game, open_phone, save_text, slide,
  write_save,
}
import ./bench_helpers { in_window, swipe }

with test_tabs

test "the ledger accounts for all of the first design" {
  tab = open_game()

  // There are 7 cords of 20 marks and 7 joins of 3, at 514 mm a mark.
  expect tab.texts(css(".cost")) == ["42 of the village's 48 bundles"]
  tab.click("82.754 m of cord, at 2 m a bundle")
  expect tab.texts(css(".ledger dd")) == ["70.000 m", "1.960 m", "10.794 m", "1.246 m"]
}

test "the sliders change the chosen cable alone, and the cost follows" {
  tab = open_game()
  tab.click("Handrail")
  slide(tab, "Cords", 2)
  slide(tab, "Twist", 33)
  slide(tab, "Overlap", 1)
  slide(tab, "Sag", 15)
  expect tab.texts(css(".slider b")) == ["2", "33°", "0.5 m", "2.0 m", "15%"]

  // That's 134 marks at 530 mm, or 71.02 m.
  expect cost(tab) == "36"
  tab.click("Floor")
  expect tab.texts(css(".slider b")) == ["4", "26°", "1.5 m", "0.0 m", "15%"]
}

test "each gorge keeps its own design, through a reload" {
  tab = open_game()
  slide(tab, "Twist", 12)
  tab.click("Llama Ford")
  expect tab.texts(css(".story b")) == ["13.0 m across. 2 people and 2 llamas, 270 kg."]
  expect tab.value("Twist") == "26"
  slide(tab, "Twist", 39)
  tab.reload()
  tab.click("Little Brook")
  expect tab.value("Twist") == "12"
  tab.click("Llama Ford")
  expect tab.value("Twist") == "39"
}

test "a saved design that's impossible, or is for another span, is set aside" {
  tab = open_game()
  slide(tab, "Twist", 12)
  saved = save_text(tab) else panic("nothing was saved")
  write_save(tab, saved.replace(`"from":13`, `"from":1`))
  tab.reload()
  expect tab.value("Twist") == "26"

  write_save(tab, saved.replace("Little Brook", "Llama Ford"))
  tab.click("Llama Ford")
  expect tab.value("Twist") == "26"
}

test "the help opens and closes" {
  tab = open_game()
  tab.click("How to play")
  expect tab.is_visible("Strands, cords and cables") and tab.is_visible("Seven years")
  expect tab.is_visible("Adding a join")
  tab.click("Close")
  expect not tab.is_visible("Strands, cords and cables")
}

test "nothing is explained only to a pointer" {
  tab = open_game()
  slide(tab, "Twist", 30)
  tab.focus(css(".scroller"))
  tab.press("shift+tab")
  wait(1s)
  expect tab.texts(role(:tooltip)) == ["Undo"] and tab.count(css("[title]")) == 0
  tab.click("How to play")
  expect tab.has_text(css("dialog"), "the most that earn one, two and three tassels")
}

test "the page fits a phone" {
  tab = open_game()
  tab.resize(360, 740)
  tab.click("Great River")
  expect not tab.overflows_horizontally(css("html"))
}

test "nothing that a person clicks makes the page panic" {
  set_time_limit(180s)
  open_game().run_random_steps(60)
}

test "on any screen, every gorge's tab is in view, with its name and its total" {
  set_time_limit(120s)
  tab = open_game()
  totals = gorges.all.map(gorge => `"` + gorge.name + `":713`).join(",")
  write_save(tab, `{"last_visited":"Great River","totals":{` + totals + "}}")
  tab.reload()
  for (width, height) in [(320, 568), (390, 664), (568, 320), (701, 900), (844, 390), (1160, 800)] {
    tab.resize(width, height)
    (tabs, bar) = (tab.bounding_boxes(css("nav button")), tab.bounding_box(css("nav")))
    expect tabs.size == 6 and tab.count(css("nav .total")) == 6 and bar.x + bar.width <= F64(width)
    expect tabs.all(it => it.x >= 0.0 and it.x + it.width < bar.x + bar.width + 1.0)
    expect gorges.all.all(gorge => not tab.overflows_horizontally(gorge.name))
  }
}

// Swipes up or down from a point of a box, and as much as 45° to either side.
fn swipe_at_random(tab: BrowserTab, page: Str, box: BoundingBox, edit rng: random.Rng) {
  (x, y) = ((box.x + box.width * rng.float()).floor(), (box.y + box.height * rng.float()).floor())
  is_upward = y > 700.0 or (y > 140.0 and rng.below(2) == 0)
  to_x = (x + 60.0 * F64(rng.below(5) - 2)).clamp(1.0, 389.0)
  from = in_window(tab, page, x, y)
  swipe(tab, from, from.plus(to_x - x, if is_upward { -120.0 } else { 120.0 }))
}

test "a scroll changes nothing, whichever control it starts on" {
  set_time_limit(180s)
  (scene, seed) = each(("verdict", 1), ("upkeep", 2), ("replay", 3))
  var rng = random.new(seed)
  tab = open_phone(390, 844)
  if scene == "upkeep" { keep_standing(tab, 4) } else { give_something_to_lose(tab) }
  if scene == "replay" {
    for name in ["Magnify the break", "Pause"] { tab.click(name) }
  }

  before = everything(tab)
  within = if scene == "replay" { "dialog" } else { ".game" }
  controls = css("{within} :is(input, button:not(.handle), summary, label)")
  for index in 0..tab.bounding_boxes(controls).size {
    box = tab.bounding_boxes(controls)[index]
    if box.y < 0.0 { tab.hover(css("h1")) }
    if box.y + box.height > 840.0 { tab.hover(css(".cost")) }
    swipe_at_random(tab, css(within), tab.bounding_boxes(controls)[index], edit rng)
    expect everything(tab) == before
  }
}
