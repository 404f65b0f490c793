import test_tabs { BrowserTab, css }
import ../helpers {
  bring_back, cost, cross, keep_standing, open_game, open_year_3_at_the_falls, pass_year, renew,
  slide, verdict, write_save, years,
}
import ../bench_helpers { drawn_slack }

with test_tabs

fn renewed(tab: BrowserTab) -> List<Text> { tab.texts(css(".renewals label:has(:checked)")) }

test "a year's choices outlast a visit, a reload and going on, and earlier years come back" {
  set_time_limit(240s)
  tab = open_game()
  open_year_3_at_the_falls(tab)
  pass_year(tab)
  renew(tab, "floor", [3])
  tab.click("Handrail")
  renew(tab, "handrail", [1])
  tab.click("Little Brook")
  tab.click("The Falls")
  tab.reload()
  expect years(tab) == "93 0 0 21 – – – 114" and renewed(tab) == ["Cord 3 new"]
  cross(tab)
  expect verdict(tab) == ["It held, on 21 bundles", "No strand has given way."]

  tab.click("Next year")
  renew(tab, "floor", [1])
  tab.double_click("Back a year")
  expect years(tab) == "93 0 0 21 – – – 114" and renewed(tab) == ["Cord 3 new"]
  expect tab.is_disabled("Undo")
  tab.click("Back a year")
  expect years(tab) == "93 0 0 – – – – 93" and drawn_slack(tab, [12, 20]) == [12, 20]
  tab.click("Handrail")
  expect not tab.is_visible("Slack")

  // The later year has been forgotten.
  pass_year(tab)
  expect years(tab) == "93 0 0 0 – – – 93"
  tab.click("Give up")
  tab.click("Give it up")
  expect cost(tab) == "93" and years(tab) == "" and tab.count(css(".slider input:enabled")) == 5
}

test "year 1 can't be reopened, and giving up asks first and brings back its design" {
  set_time_limit(120s)
  tab = open_game()
  keep_standing(tab, 4)
  expect tab.is_disabled("Back a year")
  renew(tab, "floor", [1])
  tab.press_in(css("#join-0-13"), "left")
  tab.click("Give up")
  tab.click("Carry on")
  expect years(tab) == "42 6 – – – – – 48" and tab.is_visible(css("#join-0-12"))

  tab.click("Give up")
  tab.click("Give it up")
  expect tab.is_visible(css("#join-0-13")) and tab.is_disabled("Undo")
  tab.reload()
  expect years(tab) == "" and cost(tab) == "42" and tab.is_visible("Your best: 42")
}

// Plays years 2 to 7 at Little Brook, on four cords.
fn stand_on_84(tab: BrowserTab) {
  for numbers in [List<Int>(), [], [4], [1, 2, 3], []] {
    renew(tab, "floor", numbers)
    pass_year(tab)
  }

  cross(tab)
  expect verdict(tab)[0] == "The handrail cable parted at 7.0 m"
  renew(tab, "handrail", [1, 2, 3])
  cross(tab)
}

fn totals(tab: BrowserTab) -> List<Text> { tab.texts(css("nav .total")) }

test "four cords stand for seven years on 84, with some foresight, and the best is still 42" {
  set_time_limit(300s)
  tab = open_game()
  keep_standing(tab, 4)
  for _ in 2..=4 { pass_year(tab) }
  expect tab.count(css(".renewals .over")) == 4
  renew(tab, "floor", [1, 2, 3, 4])
  expect tab.texts(css(".cost")) == ["24 of this year's 19 bundles"]
  renew(tab, "floor", [4])
  cross(tab)
  expect verdict(tab)[0] == "The floor cable parted at 3.5 m"
  expect verdict(tab)[2].contains("strand 4a ")
    and verdict(tab)[2].contains(" at 2.0 m. Cord 4 is 4 years old.")

  for _ in 0..3 { tab.click("Back a year") }
  expect totals(tab).is_empty()
  stand_on_84(tab)
  expect verdict(tab)[2] == "It has stood for seven years, on 84 bundles in all."
  expect years(tab) == "42 0 0 6 18 0 18 84" and totals(tab) == ["7 yr: 84"]

  // Nothing can be changed in a finished upkeep, not even a cord that it has just renewed.
  expect ["Undo", "Back a year", "Give up", "Renew handrail cord 1"].all(it => tab.is_disabled(it))
  tab.drag(css("#join-0-13"), css("#join-1-9"))
  expect tab.has_text(css(".toast"), "The seven years are over.")
    and not tab.is_visible("Next year")
  tab.click("Add a join")
  expect cost(tab) == "18" and tab.count(css("#join-0-5")) == 0
  tab.click("Back to the rope")
  expect years(tab) == "" and cost(tab) == "42" and tab.is_visible("Your best: 42")
  slide(tab, "Cords", 2)
  tab.click(bring_back)
  cross(tab)
  expect verdict(tab)[0] == "It held, on 42 bundles"
}

test "a gorge keeps its lowest total, which is saved as soon as year 7 holds" {
  set_time_limit(300s)
  tab = open_game()
  write_save(tab, `{"totals":{"Little Brook":84}}`)
  slide(tab, "Sag", 13)
  keep_standing(tab, 3)
  for year in 2..=7 {
    if year is 4 | 7 {
      renew(tab, "floor", [1, 2, 3])
      expect tab.is_visible("36.087 m of cord, at 2 m a bundle")
    }

    if year < 7 { pass_year(tab) } else { cross(tab) }
  }

  expect years(tab) == "37 0 0 19 0 0 19 75" and totals(tab) == ["7 yr: 75"]
  tab.reload()
  expect years(tab) == "" and cost(tab) == "37" and totals(tab) == ["7 yr: 75"]

  slide(tab, "Sag", 10)
  keep_standing(tab, 4)
  stand_on_84(tab)
  expect verdict(tab)[2].ends_with("on 84 bundles in all. Your lowest is 75.")
  expect totals(tab) == ["7 yr: 75"]
}
