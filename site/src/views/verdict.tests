import test_tabs { BrowserTab, css, wait }
import ../helpers {
  build_dry_year_collapse, cost, cross, is_straw, metres_used, open_game, slide, verdict,
}

with test_tabs

test "the first bridge parts at its joins, and holds once they're staggered" {
  set_time_limit(120s)
  tab = open_game()
  tab.click("Send them across")
  wait(1s)
  expect verdict(tab) == ["They're crossing…", "No strand has given way."]
  wait(6s)
  watched = verdict(tab)
  expect watched[0] == "The floor cable parted at 7.5 m" and watched[1] == "12 breaks in all."

  // Marks 14 and 15 are within a thousandth of each other, and a tie goes to the first bank.
  expect watched[2].contains("the first break, when floor strand 1a slipped at 7.0 m.")

  tab.click("Back to the rope")
  cross(tab)
  expect verdict(tab) == watched

  slide(tab, "Stagger", 3)
  cross(tab)
  expect verdict(tab)[..2] == ["It held, on 42 bundles", "No strand has given way."]
}

test "a handrail that parts is put on the bench" {
  tab = open_game()
  tab.click("Handrail")
  slide(tab, "Overlap", 1)
  slide(tab, "Stagger", 0)
  tab.click("Floor")
  cross(tab)
  expect verdict(tab)[0] == "The handrail cable parted at 7.5 m"
  expect tab.is_visible("The handrail cable, opened out")
}

test "the verdict sets a harmless first break apart from the one that the advice is about" {
  set_time_limit(120s)
  tab = open_game()
  build_dry_year_collapse(tab)
  cross(tab)
  expect verdict(tab) == [
    "The handrail cable parted at 6.0 m",
    "Floor strand 1a snapped first, at 12.0 m, but didn't cause the collapse. 11 breaks in all.",
    "The collapse began with break 2, when handrail strand 3c snapped at 5.0 m. "
      + "It gave in thin grass. Cover that spot with a join, or add a cord.",
  ]
}

test "the village's last bundle can be used, but no more" {
  tab = open_game()
  slide(tab, "Cords", 5)
  expect cost(tab) == "48" and not tab.is_disabled("Send them across")
  slide(tab, "Sag", 13)
  expect verdict(tab) == ["The village is 1 bundle short."] and tab.is_disabled("Send them across")
}

test "nobody crosses a bridge that's too steep" {
  tab = open_game()
  slide(tab, "Sag", 14)
  cross(tab)
  expect verdict(tab) == ["The porter won't go", "No porter will cross a sag of over 13%."]
}

test "the warning and the refusal give a sag that the whole party will walk" {
  tab = open_game()
  tab.click("Great River")
  slide(tab, "Sag", 16)
  expect tab.texts(css(".forecast li")).last() == "No llama will cross a sag of over 12%."
  cross(tab)
  expect verdict(tab) == ["The llama won't go", "No llama will cross a sag of over 12%."]
}

test "a refusal leaves nothing to magnify, and nothing to keep standing" {
  tab = open_game()
  tab.click("Dry Year")
  slide(tab, "Sag", 11)
  why = "No elder will cross a sag of over 10%."
  expect tab.texts(css(".forecast li")).last() == why
  cross(tab)
  expect verdict(tab) == ["The elder won't go", why]
  expect tab.texts(css(".verdict button")) == ["Back to the rope"]
}

test "changing the rope or the gorge calls the party back" {
  tab = open_game()
  tab.click("Send them across")
  wait(1s)
  slide(tab, "Twist", 30)
  tab.click("Send them across")
  wait(1s)
  tab.click("Great River")
  wait(500ms)
  expect verdict(tab).is_empty() and tab.is_visible("Send them across")
}

test "Undo and Redo call the party back too, and a crossing that's cut short scores nothing" {
  set_time_limit(120s)
  tab = open_game()
  slide(tab, "Stagger", 3)
  for button in ["Undo", "Redo"] {
    tab.click("Send them across")
    wait(1s)
    tab.click(button)
    expect verdict(tab).is_empty() and tab.is_visible("Send them across")
  }

  expect earned(tab) == 0
}

test "the bridge is drawn with the sag that was chosen" {
  tab = open_game()

  // The gap is 520 units wide, and the banks are 196 down.
  for (sag, y) in [(5, 222.0), (15, 274.0)] {
    expect not is_straw(tab, ".scene", 500.0, y)
    slide(tab, "Sag", sag)
    wait(300ms)
    expect is_straw(tab, ".scene", 500.0, y)
  }
}

test "a floor that parts falls away, and is hung again for the next try" {
  set_time_limit(120s)
  tab = open_game()
  cross(tab)
  wait(3s)
  expect not is_straw(tab, ".scene", 500.0, 248.0) and is_straw(tab, ".scene", 500.0, 196.0)
  tab.click("Back to the rope")
  wait(300ms)
  expect is_straw(tab, ".scene", 500.0, 248.0)
}

test "the picture tears at the place that the verdict gives" {
  set_time_limit(120s)
  tab = open_game()
  for (name, amount) in [("Cords", 2), ("Twist", 10), ("Overlap", 2), ("Stagger", 7)] {
    slide(tab, name, amount)
  }

  tab.set_frame_rate(60)
  cross(tab)
  wait(20ms)

  // Nothing has fallen yet. These are in the marks at 3.5 m, where the last break was, and at 5.5
  // m.
  has_rope = [441.0, 545.0].map(
    x => [222.0, 225.0, 228.0, 231.0, 234.0, 237.0].any(y => is_straw(tab, ".scene", x, y))
  )
  expect has_rope == [true, false] and verdict(tab)[0] == "The floor cable parted at 5.5 m"
}

fn earned(tab: BrowserTab) -> Int { tab.count(css("nav .earned")) }

test "the best score is the fewest bundles in a bridge that held" {
  set_time_limit(120s)
  tab = open_game()
  cross(tab)
  expect earned(tab) == 0

  slide(tab, "Stagger", 3)
  cross(tab)
  expect earned(tab) == 1 and tab.is_visible("Do it on 35 for a second tassel.")

  // Five cords of 23 marks, at 514 mm a mark, are 59.11 m.
  slide(tab, "Cords", 3)
  tab.click("Handrail")
  slide(tab, "Cords", 2)
  cross(tab)
  expect verdict(tab)[0] == "It held, on 30 bundles" and earned(tab) == 3

  slide(tab, "Cords", 4)
  cross(tab)
  tab.reload()
  expect earned(tab) == 3 and tab.texts(css(".targets li")) == ["48", "35", "30", "Your best: 30"]
}

test "a bridge that held leads on to the next gorge, where the next visit starts" {
  tab = open_game()
  slide(tab, "Stagger", 3)
  cross(tab)
  tab.click("On to Llama Ford")
  tab.reload()
  expect tab.texts(css("nav [aria-pressed=true]")) == ["Llama Ford"]
}

test "a second tab's work doesn't erase the first's score" {
  set_time_limit(120s)
  (first, second) = (open_game(), open_game())
  second.click("Dry Year")
  slide(first, "Stagger", 3)
  cross(first)
  slide(second, "Twist", 30)
  first.reload()
  expect earned(first) == 1 and earned(second) == 1
}

test "a double click sends the party, and doesn't skip their crossing" {
  tab = open_game()
  tab.double_click(css(".verdict .primary"))
  expect verdict(tab)[0] == "They're crossing…"
}

test "the six spare bundles are stacked on the cliff" {
  tab = open_game()
  wait(300ms)
  expect [57.0, 64.4].map(x => is_straw(tab, ".scene", x, 323.0)) == [true, false]
}

test "the advice gives this bridge's next target, whatever the best has earned" {
  set_time_limit(120s)
  tab = open_game()
  slide(tab, "Cords", 3)
  slide(tab, "Stagger", 3)
  tab.click("Handrail")
  slide(tab, "Cords", 2)
  cross(tab)
  expect verdict(tab)[0] == "It held, on 30 bundles"
  expect verdict(tab)[2] == "That's the work of a master builder."

  slide(tab, "Overlap", 4)
  expect metres_used(tab) == "60.138"
  cross(tab)
  expect verdict(tab)[0] == "It held, on 31 bundles"
  expect verdict(tab)[2] == "Do it on 30 for the third tassel." and tab.is_visible("Your best: 30")
}
