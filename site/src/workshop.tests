import test_tabs
import ./helpers { cost, open_game, slide }

with test_tabs

test "a gorge's own tab leaves the cable and Undo, and a visit to another starts afresh" {
  set_time_limit(120s)
  tab = open_game()
  slide(tab, "Cords", 3)
  expect cost(tab) == "36"
  tab.click("Handrail")
  tab.click("Little Brook")
  expect tab.is_visible("The handrail cable, opened out") and tab.is_enabled("Undo")
  tab.click("Undo")
  expect cost(tab) == "42" and tab.is_visible("The handrail cable, opened out")
  expect tab.is_enabled("Redo")

  tab.click("Llama Ford")
  tab.click("Little Brook")
  expect tab.is_visible("The floor cable, opened out") and tab.value("Cords") == "4"
  expect tab.is_disabled("Undo") and tab.is_disabled("Redo")
}
