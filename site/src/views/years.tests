import test_tabs { BrowserTab, css }
import ../helpers {
  cost, cross, keep_standing, open_game, open_year_3_at_the_falls, pass_year, renew, slack_marks,
  verdict, years,
}

with test_tabs

fn renewed(tab: BrowserTab) -> List<Text> { tab.texts(css(".renewals label:has(:checked)")) }

test "a year's choices outlast a visit, a reload and going on, and earlier years come back" {
  set_time_limit(240s)
  tab = open_game()
  open_year_3_at_the_falls(tab)
  pass_year(tab)
  renew(tab, "floor", [3])
  tab.click("Handrail")
  renew(tab, "handrail", [1])
  tab.click("Little Brook")
  tab.click("The Falls")
  tab.reload()
  expect years(tab) == "93 0 0 21 – – – 114" and renewed(tab) == ["Cord 3 new"]
  cross(tab)
  expect verdict(tab) == ["It held, on 21 bundles", "No strand has given way."]

  tab.click("Next year")
  renew(tab, "floor", [1])
  tab.double_click("Back a year")
  expect years(tab) == "93 0 0 21 – – – 114" and renewed(tab) == ["Cord 3 new"]
  expect tab.is_disabled("Undo")
  tab.click("Back a year")
  expect years(tab) == "93 0 0 – – – – 93" and slack_marks(tab, 79.0, [12, 20]) == [12, 20]
  tab.click("Handrail")
  expect not tab.is_visible("Slack")

  // The later year has been forgotten.
  pass_year(tab)
  expect years(tab) == "93 0 0 0 – – – 93"
  tab.click("Give up")
  tab.click("Give it up")
  expect cost(tab) == "93" and years(tab) == "" and tab.count(css(".slider input:enabled")) == 5
}

test "year 1 can't be reopened, and giving up asks first and brings back its design" {
  set_time_limit(120s)
  tab = open_game()
  keep_standing(tab, 4)
  expect tab.is_disabled("Back a year")
  renew(tab, "floor", [1])
  tab.press_in(css("#join-0-13"), "left")
  tab.click("Give up")
  tab.click("Carry on")
  expect years(tab) == "42 6 – – – – – 48" and tab.is_visible(css("#join-0-12"))

  tab.click("Give up")
  tab.click("Give it up")
  expect tab.is_visible(css("#join-0-13")) and tab.is_disabled("Undo")
  tab.reload()
  expect years(tab) == "" and cost(tab) == "42" and tab.is_visible("Your best: 42")
}
