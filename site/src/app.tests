import test_tabs { css, role, wait }
import ./helpers { cross, open_game, slide, verdict, write_save }

with test_tabs

test "the first bridge goes as README.md says" {
  set_time_limit(120s)
  tab = open_game()
  expect tab.texts(css(".cost")) == ["42 of the village's 48 bundles"]
  expect tab.texts(css(".forecast li"))[0] == "Floor: bears 318 kg, but meets 326 kg"
  cross(tab)
  expect verdict(tab)[..2] == ["The floor cable parted at 7.5 m", "12 breaks in all."]
  expect verdict(tab)[2].ends_with("Stagger them.") and tab.is_visible("Magnify the break")

  slide(tab, "Stagger", 3)
  expect tab.attribute("Stagger", "aria-valuetext") == "1.5 m"
  expect tab.texts(css(".forecast li"))[0] == "Floor: bears 477 kg, and meets 326 kg"
  cross(tab)
  expect verdict(tab)[0] == "It held, on 42 bundles" and tab.count(css(".verdict .earned")) == 1

  slide(tab, "Cords", 3)
  tab.click("Handrail")
  slide(tab, "Cords", 2)
  cross(tab)
  expect verdict(tab)[0] == "It held, on 30 bundles" and tab.count(css(".verdict .earned")) == 3
  expect tab.is_visible("Keep it standing") and tab.is_visible("On to Llama Ford")
}

test "the help opens and closes" {
  tab = open_game()
  tab.click("How to play")
  expect tab.is_visible("Strands, cords and cables") and tab.is_visible("Seven years")
  expect tab.is_visible("Adding a join")
  tab.click("Close")
  expect not tab.is_visible("Strands, cords and cables")
}

test "nothing is explained only to a pointer" {
  tab = open_game()
  slide(tab, "Twist", 30)
  tab.focus(css(".scroller"))
  tab.press("shift+tab")
  wait(1s)
  expect tab.texts(role(:tooltip)) == ["Undo"] and tab.count(css("[title]")) == 0
  tab.click("How to play")
  expect tab.has_text(css("dialog"), "the most that earn one, two and three tassels")
}

test "the page fits a phone" {
  tab = open_game()
  tab.resize(360, 740)
  tab.click("Great River")
  expect not tab.overflows_horizontally(css("html"))
}

test "nothing that a person clicks makes the page panic" {
  set_time_limit(180s)
  open_game().run_random_steps(60)
}

test "on any screen, every gorge's tab is in view, with its name and its total" {
  set_time_limit(120s)
  tab = open_game()
  totals = gorges.all.map(gorge => `"` + gorge.name + `":713`).join(",")
  write_save(tab, `{"last_visited":"Great River","totals":{` + totals + "}}")
  tab.reload()
  for (width, height) in [(320, 568), (390, 664), (568, 320), (701, 900), (844, 390), (1160, 800)] {
    tab.resize(width, height)
    (tabs, bar) = (tab.bounding_boxes(css("nav button")), tab.bounding_box(css("nav")))
    expect tabs.size == 6 and tab.count(css("nav .total")) == 6 and bar.x + bar.width <= F64(width)
    expect tabs.all(it => it.x >= 0.0 and it.x + it.width < bar.x + bar.width + 1.0)
    expect gorges.all.all(gorge => not tab.overflows_horizontally(gorge.name))
  }
}
