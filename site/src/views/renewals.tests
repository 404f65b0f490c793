import test_tabs { BrowserTab, css, wait }
import ../helpers {
  bring_back, cost, cross, is_straw, keep_standing, open_game, pass_year, renew, verdict, years,
}
import ../bench_helpers { brook_of_3, drag, joins_of, picked, point, start_drag }

with test_tabs

fn ages(tab: BrowserTab) -> List<Text> { tab.texts(css(".renewals label small")) }

const marked = "a year old and overloaded"

test "in year 2 the worn floor is marked and falls, and so it does with one cord renewed" {
  set_time_limit(120s)
  tab = open_game()
  keep_standing(tab, 3)
  expect tab.is_visible("Year 2 of 7") and years(tab) == "36 0 – – – – – 36"
  expect tab.texts(css(".cost")) == ["0 of this year's 19 bundles"]
  expect tab.texts(css(".forecast .over")) == ["Floor: bears 310 kg, but meets 325 kg"]
  expect ages(tab) == [marked, marked, marked] and tab.count(css(".renewals label svg")) == 3
  tab.click("Handrail")
  expect ages(tab) == List.filled(3, "a year old") and tab.count(css(".renewals label svg")) == 0

  cross(tab)
  expect verdict(tab)[..2] == ["The floor cable parted at 7.0 m", "9 breaks in all."]
  expect verdict(tab)[2].ends_with("1a slipped at 7.0 m. Cord 1 is a year old. Renew it.")
  expect not tab.is_visible("Next year") and years(tab) == "36 0 – – – – – 36"
  tab.click("Magnify the break")
  expect tab.has_text(css(".caption"), "its join under 23.991 kg. It could grip 23.868 kg.")
  tab.click("Close")

  renew(tab, "floor", [1])
  expect cost(tab) == "6" and ages(tab) == ["new", marked, marked]
  cross(tab)
  expect verdict(tab)[2].contains("floor strand 3a slipped at 3.5 m. Cord 3 is a year old.")
}

test "renewed cords are charged to the harvest, and a year that holds is no best score" {
  set_time_limit(120s)
  tab = open_game()
  keep_standing(tab, 3)
  renew(tab, "floor", [1, 2, 3])
  wait(300ms)
  expect cost(tab) == "18" and tab.is_visible("35.466 m of cord, at 2 m a bundle")
  expect tab.is_visible("1 bundle to spare")
  expect [20.0, 27.4].map(x => is_straw(tab, ".scene", x, 323.0)) == [true, false]
  cross(tab)
  expect verdict(tab) == ["It held, on 18 bundles", "No strand has given way."]
  expect tab.count(css(".earned")) == 1 and tab.is_visible("Your best: 36")

  tab.click("Handrail")
  renew(tab, "handrail", [2])
  expect cost(tab) == "24" and verdict(tab) == ["The village is 5 bundles short."]
  expect tab.is_disabled("Send them across") and not tab.is_visible("Next year")
  renew(tab, "handrail", [2])
  pass_year(tab)
  expect years(tab) == "36 18 0 – – – – 54" and ages(tab) == List.filled(3, "2 years old")
  expect tab.texts(css(".cost")) == ["0 of this year's 19 bundles"]
}

test "a switch works by key and by touch, and is one step to undo within its year" {
  set_time_limit(120s)
  tab = open_game()
  keep_standing(tab, 4)
  expect tab.is_disabled("Undo")
  tab.press_in("Renew floor cord 2", "space")
  tab.tap("Renew floor cord 4")
  expect cost(tab) == "12" and tab.is_checked("Renew floor cord 4")
  tab.click("Undo")
  expect tab.is_checked("Renew floor cord 2") and not tab.is_checked("Renew floor cord 4")
  tab.click("Undo")
  expect cost(tab) == "0" and tab.is_disabled("Undo")
  tab.click("Redo")
  pass_year(tab)
  expect years(tab) == "42 6 0 – – – – 48" and tab.is_disabled("Undo") and tab.is_disabled("Redo")
}

test "the sliders and Bring back are disabled in an upkeep, but not at another gorge" {
  set_time_limit(120s)
  tab = open_game()
  keep_standing(tab, 4)
  expect tab.count(css(".slider input:disabled")) == 5 and tab.is_disabled(bring_back)
  tab.click("Llama Ford")
  expect tab.count(css(".slider input:enabled")) == 5 and years(tab) == "" and ages(tab).is_empty()
}

test "a renewed cord's joins can be moved, and switching it off restores the old cord" {
  set_time_limit(120s)
  tab = open_game()
  keep_standing(tab, 3)
  renew(tab, "floor", [1, 2, 3])
  drag(tab, brook_of_3.spot(tab, 1, 7.0), brook_of_3.spot(tab, 1, 1.0))
  expect joins_of(tab, 1) == "0.5 7.0" and tab.is_visible("37.008 m of cord, at 2 m a bundle")
  cross(tab)
  expect verdict(tab)[0] == "It held, on 19 bundles"

  renew(tab, "floor", [1])
  expect joins_of(tab, 1) == "6.5" and tab.texts(css("#cord-0"))[0].starts_with("a year old")
  tab.click("Undo")
  expect joins_of(tab, 1) == "0.5 7.0" and cost(tab) == "19"
  renew(tab, "floor", [1, 1])
  expect joins_of(tab, 1) == "6.5" and cost(tab) == "18"
}

test "nothing changes a kept cord's join, and each try says why" {
  set_time_limit(180s)
  tab = open_game()
  keep_standing(tab, 3)
  for way in [
    "drag", "hold", "left", "up", "delete", "a", "Shorter", "Longer", "Remove", "Add a join",
  ] {
    tab.click(css("#join-0-13"))
    expect tab.count(css(".toast")) == 0
    match way {
      "drag" => {
        start_drag(tab, brook_of_3.spot(tab, 1, 7.0), brook_of_3.spot(tab, 1, 6.5))
        point(tab, brook_of_3.spot(tab, 1, 1.0))
        tab.pointer_up()
      }
      "hold" => {
        tab.key_down("right")
        tab.key_repeat("right")
        tab.key_up("right")
      }
      "left" | "up" | "delete" | "a" => tab.press(way)
      else => tab.click(way)
    }

    expect picked(tab) == "Cord 1: 1.5 m of overlap at 6.5 m" and tab.is_disabled("Undo")
    expect joins_of(tab, 1) == "6.5" and tab.count(css(".toast")) == 1
    expect tab.has_text(css(".toast"), "Cord 1 is kept from last year, so its joins can't change.")
    tab.click("Dismiss")
  }
}
