import test_tabs { css, open_blank_tab }
import ../helpers {
  color, cross, keep_standing, open_game, open_year_3_at_the_falls, pixel, renew, slide,
}
import ../bench_helpers { drawn_slack }

with test_tabs

const red = "#ff5a47"
const green = "#5c7f4a"
const bare = "#2a201a"

test "the chart is red just under the joins that are in line, until they're staggered" {
  tab = open_game()

  // These are the middles of marks 13 to 16. The joins start at 13, but the pull there is only
  // 317.9 kg.
  columns = [688.0, 734.0, 781.0, 828.0]
  expect columns.map(x => color(tab, "#bench", x, 250.0)) == [green, red, red, green]

  // On a scale of 600 kg, a bar of 318 kg is 34 units high.
  expect [226.0, 220.0].map(y => color(tab, "#bench", 734.0, y)) == [red, bare]
  slide(tab, "Stagger", 3)
  expect columns.all(x => color(tab, "#bench", x, 250.0) == green)
}

test "the forecast gives each cable's tightest spot, and warns of a steep bridge" {
  tab = open_game()

  // Twelve strands each grip 26.52 kg. The pull is from a separate, much finer integration.
  expect tab.texts(css(".forecast .over")) == ["Floor: bears 318 kg, but meets 326 kg"]
  slide(tab, "Stagger", 3)
  expect tab.count(css(".forecast .over")) == 0
  slide(tab, "Sag", 14)
  expect tab.texts(css(".forecast .over")) == ["No porter will cross a sag of over 13%."]
}

test "the bench shows where the cable hangs in the spray" {
  tab = open_game()
  tab.click("The Falls")
  expect color(tab, "#bench", 510.0, 188.0) == bare
  slide(tab, "Sag", 11)
  expect [395.0, 420.0].map(x => color(tab, "#bench", x, 188.0)) == [bare, "#28434b"]
}

test "the chart's line is at the height of the pull" {
  tab = open_game()

  // On a scale of 600 kg, the 324 kg at mark 14 is 34.6 units up from 258.
  expect pixel(tab, "#bench", 734.0, 223.4).b > 150
  slide(tab, "Stagger", 3)
  expect pixel(tab, "#bench", 734.0, 223.4).b > 150
}

test "thin grass is ringed, on the cable that has it" {
  tab = open_game()
  tab.click("Great River")

  // This is the top of a ring round the first mark of the first cord.
  expect pixel(tab, "#bench", 70.2, 15.3).b > 150
  tab.click("Handrail")
  slide(tab, "Cords", 4)
  expect color(tab, "#bench", 70.2, 15.3) == bare
}

test "strands turn from green to gold as they take the load" {
  tab = open_game()
  tab.click("Send them across")
  empty = pixel(tab, "#bench", 320.0, 71.5)
  tab.click("Skip to the end")
  loaded = pixel(tab, "#bench", 320.0, 71.5)
  expect empty.g > empty.r and loaded.r > loaded.g
}

test "the legend explains the white and the gray strands that a collapse leaves" {
  tab = open_game()
  expect tab.texts(css(".legend li")).last() == "In the spray"
  cross(tab)

  // Both of these are in the first cord, which has one strand left at its far end.
  expect [978.0, 830.0].map(x => color(tab, "#bench", x, 22.5)) == ["#ffe9e0", "#6b5f55"]
  expect tab.texts(css(".legend :is(.past-limit, .slack)")) == ["Past its limit", "Slack"]
}

test "the buttons for a picked join don't push the bench out from under a finger" {
  set_time_limit(120s)
  tab = open_blank_tab()
  tab.add_touch_screen()
  tab.set_frame_rate(4)
  tab.visit("/")

  // The last join of this handrail has the longest name.
  for name in ["Great River", "Handrail"] { tab.click(name) }
  slide(tab, "Cords", 10)
  for (width, height) in [
    (320, 568), (390, 664), (418, 800), (568, 320), (667, 375), (744, 1133), (800, 1280),
    (1160, 800),
  ] {
    tab.resize(width, height)
    tab.click("Handrail")
    tab.focus(css(".handle:last-of-type"))
    picked = tab.bounding_box(css(".workbench header")).height
    expect tab.is_visible("Remove")
    tab.click("Floor")
    expect not tab.is_visible("Remove")
    expect tab.bounding_box(css(".workbench header")).height == picked
  }
}

test "in a later year, the chart is of the worn cable, and an overloaded cord has a triangle" {
  set_time_limit(120s)
  tab = open_game()
  keep_standing(tab, 3)
  expect color(tab, "#bench", 734.0, 250.0) == red
  renew(tab, "floor", [1])
  expect [38.0, 94.0, 150.0].map(y => color(tab, "#bench", 3.8, y + 3.5)) == [bare, red, red]
  renew(tab, "floor", [2, 3])
  expect color(tab, "#bench", 734.0, 250.0) == green and color(tab, "#bench", 3.8, 97.5) == bare
}

test "an old break is slack on the bench and in the replay, and isn't counted again" {
  set_time_limit(180s)
  tab = open_game()
  open_year_3_at_the_falls(tab)
  expect drawn_slack(tab, [11, 12, 20, 21]) == [12, 20]
  expect tab.texts(css(".legend li")).last() == "Slack"
  cross(tab)
  expect tab.is_visible("Handrail strand 1b snapped first, at 10.0 m. 1 break in all.")
  tab.click("Next year")
  renew(tab, "floor", [3])
  expect drawn_slack(tab, [12, 20]).is_empty()

  cross(tab)
  expect tab.is_visible("The handrail cable parted at 11.0 m")
    and tab.is_visible("8 breaks in all.")
  tab.click("Magnify the break")
  tab.click("Pause")
  expect tab.has_text(css(".caption"), "This break began the collapse. Strand 2a ")

  // This is inside strand 1b, end-on.
  expect color(tab, "#cut", 500.0, 90.0) == "#6b5f55"
}

test "with six cords or more, a later year has each cord's number on a tag" {
  set_time_limit(120s)
  tab = open_game()
  open_year_3_at_the_falls(tab)

  // These are on each tag, beside its number, and then under the first.
  lanes = [19.0, 49.0, 79.0, 109.0, 139.0, 169.0]
  expect lanes.all(y => color(tab, "#bench", 16.5, y) is "#b9a58a" | "#ff5a47")
  expect color(tab, "#bench", 22.0, 34.0) == bare
}
