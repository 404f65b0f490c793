import test_tabs { BrowserTab, css }
import ../helpers { bring_back, cost, cross, keep_standing, open_game, renew, slide, write_save }

with test_tabs

fn best(tab: BrowserTab) -> List<Text> { tab.texts(css(".best")) }

fn floor(tab: BrowserTab) -> (Text, Text) { (tab.value("Cords"), tab.value("Stagger")) }

fn hold(tab: BrowserTab, cords: Int, stagger: Int, bundles: Int) {
  slide(tab, "Cords", cords)
  slide(tab, "Stagger", stagger)
  cross(tab)
  expect tab.is_visible("It held, on {bundles} bundles")
}

test "the best bridge outlasts tinkering and a reload, until another is as good" {
  set_time_limit(120s)
  tab = open_game()
  hold(tab, 3, 3, 36)
  hold(tab, 4, 3, 42)
  tab.reload()
  tab.click(bring_back)
  expect floor(tab) == ("3", "3") and cost(tab) == "36" and tab.is_disabled(bring_back)
  tab.click("Undo")
  expect floor(tab) == ("4", "3") and tab.is_disabled("Undo") and not tab.is_disabled(bring_back)

  hold(tab, 3, 4, 36)
  slide(tab, "Stagger", 0)
  tab.reload()
  tab.click(bring_back)
  expect floor(tab) == ("3", "4") and best(tab) == ["Your best: 36"]
}

test "a score from an older save has no button until it's matched" {
  set_time_limit(120s)
  tab = open_game()
  write_save(tab, `{"designs":{},"scores":{"Little Brook":36},"last_visited":""}`)
  tab.reload()
  expect best(tab) == ["Your best: 36"] and not tab.is_visible(bring_back)
  hold(tab, 4, 3, 42)
  expect best(tab) == ["Your best: 36"] and not tab.is_visible(bring_back)
  hold(tab, 3, 3, 36)
  expect best(tab) == ["Your best: 36"] and tab.is_disabled(bring_back)
}

test "each gorge has its own best, and bringing it back calls the party back" {
  set_time_limit(120s)
  tab = open_game()
  hold(tab, 3, 3, 36)
  slide(tab, "Cords", 2)
  tab.click("Llama Ford")
  expect best(tab).is_empty() and not tab.is_visible(bring_back)
  tab.click("Little Brook")
  tab.click("Send them across")
  tab.click(bring_back)
  expect floor(tab) == ("3", "3") and tab.is_visible("Send them across")
}

test "the ledger accounts for all of the first design" {
  tab = open_game()

  // There are 7 cords of 20 marks and 7 joins of 3, at 514 mm a mark.
  expect tab.texts(css(".cost")) == ["42 of the village's 48 bundles"]
  tab.click("82.754 m of cord, at 2 m a bundle")
  expect tab.texts(css(".ledger dd")) == ["70.000 m", "1.960 m", "10.794 m", "1.246 m"]
}

test "in a later year, the ledger accounts for just the renewed cords, and has no targets" {
  set_time_limit(120s)
  tab = open_game()
  keep_standing(tab, 4)
  renew(tab, "floor", [1, 2])
  expect tab.texts(css(".cost")) == ["12 of this year's 19 bundles"]
  tab.click("23.644 m of cord, at 2 m a bundle")
  expect tab.texts(css(".ledger dt"))
    == ["Across the gorge", "For the sag", "In overlaps", "Left in the last bundle"]
  expect tab.texts(css(".ledger dd")) == ["20.000 m", "0.560 m", "3.084 m", "0.356 m"]
  expect tab.texts(css(".targets li")) == ["Your best: 42"]
}
