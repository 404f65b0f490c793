import test_tabs { BoundingBox, BrowserTab, css, wait }
import ../helpers {
  build_dry_year_collapse, color, keep_standing, open_game, open_year_3_at_the_falls, slide,
}

with test_tabs

fn is_on_screen(box: BoundingBox, width: Int, height: Int) -> Bool {
  // A scroll ends on a whole pixel, and a box needn't.
  box.x > -1.0
    and box.y > -1.0
    and box.x + box.width < F64(width + 1)
    and box.y + box.height < F64(height + 1)
}

fn is_gorge_in_view(tab: BrowserTab, width: Int, height: Int) -> Bool {
  picture = tab.bounding_box(css(".scene"))
  is_on_screen(picture, width, height) and not picture.overlaps(tab.bounding_box(css(".verdict")))
}

test "on a sideways phone, the bridge is in view as it's crossed and falls, and so is the verdict" {
  set_time_limit(120s)
  tab = open_game()
  tab.resize(667, 375)
  tab.click("Send them across")
  wait(1s)
  expect is_gorge_in_view(tab, 667, 375)
  wait(6s)
  expect tab.is_visible("The floor cable parted at 7.5 m") and is_gorge_in_view(tab, 667, 375)
  expect tab.bounding_boxes(css(".verdict :is(h2, p, button)"))
    .all(it => is_on_screen(it, 667, 375))
}

const screens: List<(Int, Int)> = [
  (568, 260), (568, 320), (667, 375), (740, 360), (844, 390), (932, 330), (700, 520), (700, 620),
  (320, 568), (390, 664), (768, 1024), (1024, 600), (1280, 800),
]

test "on any screen, and from either end of the page, the whole picture shows until the end" {
  set_time_limit(300s)
  tab = open_game()

  // This has the longest story, and this bridge one of the longest verdicts.
  build_dry_year_collapse(tab)
  start = each("How to play", "Sag")
  for (width, height) in screens {
    tab.resize(width, height)
    tab.focus(start)
    tab.click("Send them across")
    expect is_gorge_in_view(tab, width, height)

    // The button has the focus, and a key doesn't scroll to it.
    tab.press("enter")
    expect tab.is_visible("The handrail cable parted at 6.0 m")
    expect is_gorge_in_view(tab, width, height) and not tab.overflows_horizontally(css("html"))
    tab.click("Magnify the break")
    tab.click("Close")
    tab.click("Back to the rope")
  }
}

test "the view closes in on the party, but not on a sideways phone, where it keeps both banks" {
  set_time_limit(120s)
  (width, height, stays) = each((667, 375, true), (1280, 800, false))
  tab = open_game()
  tab.resize(width, height)
  tab.click("Great River")
  slide(tab, "Cords", 8)
  slide(tab, "Stagger", 2)
  wait(300ms)

  // This is the foot of the far bank's pillar.
  stone = color(tab, ".scene", 838.0, 206.0)
  tab.click("Send them across")
  wait(3s)
  expect tab.is_visible("They're crossing…")
  expect (color(tab, ".scene", 838.0, 206.0) == stone) == stays
}

test "the whole party shows while it waits, down to the last in line" {
  set_time_limit(120s)
  tab = open_game()

  // These are on the poncho or the pack of the last in line, whose dye goes by their place.
  for (gorge, x, y, dye) in [
    ("Little Brook", 51.0, 146.0, "#f2a229"),
    ("The Falls", 43.0, 163.0, "#4a63c8"),
    ("Great River", 17.0, 173.0, "#4a63c8"),
  ] {
    tab.click(gorge)
    wait(300ms)
    expect color(tab, ".scene", x, y) == dye
  }
}

test "on a phone, the bundles to spare are given at a size that can be read" {
  set_time_limit(120s)
  tab = open_game()
  tab.click("Great River")
  for (width, height) in [(320, 568), (390, 664), (568, 320)] {
    tab.resize(width, height)
    (caption, picture) = (tab.bounding_box(css(".spare")), tab.bounding_box(css(".scene")))
    expect tab.texts(css(".spare")) == ["137 bundles to spare"] and caption.height >= 15.0
    expect caption.y + caption.height <= picture.y + picture.height
  }

  slide(tab, "Cords", 10)
  tab.click("Handrail")
  slide(tab, "Cords", 10)
  expect tab.texts(css(".spare")) == ["Not enough grass"]
}

test "on any screen, a later year's crossing is in view, and its controls can be reached" {
  set_time_limit(300s)
  tab = open_game()
  open_year_3_at_the_falls(tab)
  for (width, height) in screens {
    tab.resize(width, height)
    tab.focus("Renew floor cord 6")
    tab.click("Send them across")
    tab.press("enter")
    expect is_gorge_in_view(tab, width, height) and not tab.overflows_horizontally(css("html"))
    expect tab.bounding_boxes(css(".renewals label")).all(it => it.height >= 40.0)
    tab.click("Next year")
    tab.click("Back a year")
    expect tab.is_visible("Year 3")
  }
}

test "Little Brook only blames last year's builder before the player has been that builder" {
  set_time_limit(120s)
  tab = open_game()
  opening = "10.0 m across. 4 people, 245 kg. Four neighbors want to get home."
  expect tab.texts(css(".story"))
    == ["{opening} Last year's builder put every join in the same place."]
  keep_standing(tab, 4)
  expect tab.texts(css(".story")) == [opening]
}
