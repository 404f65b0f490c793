import random
import test_tabs { BrowserTab, css }
import ./helpers {
  bring_back, cost, cross, edit_save, open_game, renew, save_text, slide, verdict, write_save,
  years,
}
import ./rules/crossing { Crossing }
import ./rules/design { Pattern, Rope }
import ./rules/helpers as drawn
import ./rules/upkeep { Past }
import ./words

with test_tabs

test "a tab that was left open doesn't erase the work done in another" {
  set_time_limit(120s)
  (left_open, other) = (open_game(), open_game())
  other.focus(css("#join-0-13"))
  other.press("left")
  slide(left_open, "Sag", 11)
  other.reload()
  expect other.is_visible(css("#join-0-12")) and other.value("Sag") == "11"
}

test "Undo doesn't take back another tab's work" {
  set_time_limit(120s)
  (first, second) = (open_game(), open_game())
  slide(first, "Twist", 30)
  slide(second, "Sag", 11)
  expect first.is_disabled("Undo") and not second.is_disabled("Undo")
}

test "another tab calls the party back only if it changes their bridge" {
  set_time_limit(120s)
  (watching, other) = (open_game(), open_game())
  slide(watching, "Twist", 30)
  cross(watching)
  other.click("Dry Year")
  slide(other, "Twist", 12)
  expect watching.is_visible("Back to the rope") and not watching.is_disabled("Undo")
  other.click("Little Brook")
  slide(other, "Twist", 12)
  expect watching.is_visible("Send them across") and watching.value("Twist") == "12"
}

test "whatever two tabs do in turn, both show each gorge's latest twist and sag" {
  set_time_limit(180s)
  tabs = [open_game(), open_game()]
  names = ["Little Brook", "Llama Ford"]
  var rng = random.new(1), places = [0, 0], latest = [(26, 10), (26, 10)]
  for _ in 0..30 {
    acting = rng.below(2)
    edit built = latest[places[acting]]
    match rng.below(3) {
      0 => {
        built.0 = 10 + rng.below(31)
        slide(tabs[acting], "Twist", built.0)
      }
      1 => {
        built.1 = 4 + rng.below(13)
        slide(tabs[acting], "Sag", built.1)
      }
      else => {
        places[acting] = rng.below(2)
        tabs[acting].click(names[places[acting]])
      }
    }

    for index, tab in tabs {
      (twist, sag) = latest[places[index]]
      expect tab.value("Twist") == "{twist}" and tab.value("Sag") == "{sag}"
    }
  }
}

test "a design that can't be read doesn't take the scores with it" {
  set_time_limit(120s)
  tab = open_game()
  slide(tab, "Stagger", 3)
  cross(tab)
  tab.click("Llama Ford")
  slide(tab, "Twist", 12)
  edit_save(tab, `"twist":12`, `"twist":9`)
  tab.reload()
  expect tab.value("Twist") == "26" and tab.count(css("nav .earned")) == 1
}

// The first gorge's twist is 11, the second's is 12, and so on.
fn marked_design(index: Size) -> Design {
  var design = gorges.all[index].first_design()
  design.floor.twist = 11 + index
  design
}

test "however a design is damaged, all the rest is kept, and so is the damaged text" {
  set_time_limit(180s)
  (damaged, from, to) =
    each((0, `"from":13`, `"from":1`), (2, `"sag":10`, `"sag":"low"`), (5, `"handrail"`, `"rail"`))

  var played = Saved { last_visited: "Dry Year" }
  for index, gorge in gorges.all {
    played.designs[gorge.name] = marked_design(index)
    played.scores[gorge.name] = 40 + index
  }

  sound = json.encode(marked_design(damaged))
  text = json.encode(played).replace(sound, sound.replace(from, to))
  tab = open_game()
  write_save(tab, text)
  tab.reload()
  expect tab.texts(css("nav [aria-pressed=true]")) == ["Dry Year"]
  tab.click("Llama Ford")
  expect tab.stored_keys(:local).any(key => tab.stored(:local, key) == text)
  for index, gorge in gorges.all {
    tab.click(gorge.name)
    expect tab.value("Twist") == (if index == damaged { "26" } else { "{11 + index}" })
    expect tab.texts(css(".best")) == ["Your best: {40 + index}"]
  }
}

fn stored(tab: BrowserTab) -> Saved {
  text = save_text(tab) else return Saved {}
  json.try_decode<Saved>(text) else panic("the save can't be read")
}

// A bridge that Little Brook can afford, played to its end. Most hold, and many cost the same.
fn modest_crossing(seed: Int) -> Crossing {
  var rng = random.new(seed)
  floor = Rope(20, 2 + rng.below(3), 26, Pattern { overlap: 3, stagger: 3 + rng.below(2) })
  handrail = Rope(20, 2 + rng.below(2), 24 + rng.below(4), Pattern { overlap: 3, stagger: 4 })
  drawn.played(gorges.all[0], Design { floor, handrail, sag: 10 + rng.below(2) })
}

test "whatever two tabs send across, the best comes back whole, and holds on its score" {
  set_time_limit(180s)
  tabs = [open_game(), open_game()]
  var best: Crossing? = none
  for turn in reverse 0..12 {
    (tab, other, played) = (tabs[turn % 2], tabs[1 - turn % 2], modest_crossing(turn))
    var save = stored(tab)
    save.designs["Little Brook"] = played.design
    for open in tabs { write_save(open, json.encode(save)) }
    cross(tab)
    if played.outcome == :crossed and played.score() <= (best?.score() else 48) { best = played }

    kept = best else continue
    expect other.is_disabled(bring_back) == (played.design == kept.design)
    if played.design == kept.design { continue }
    other.click(bring_back)
    expect stored(other).designs.get("Little Brook") == kept.design
    cross(other)
    expect other.is_visible("It held, on {kept.score()} bundles")
    expect other.is_visible("Your best: {kept.score()}")
  }
}

const damages: List<(Text, Text)> = [
  // These can't be read.
  (`"from":13`, `"from":1`),
  (`{"Little Brook"`, `"lost","was":{"Little Brook"`),
  // These can, but one costs more, one falls and one is for another gorge.
  (`"sag":10`, `"sag":13`),
  (`"twist":26`, `"twist":10`),
  (json.encode(drawn.brook_on_36()), json.encode(gorges.all[1].first_design())),
]

test "a score stays if its design is damaged, and has no button until it's matched" {
  set_time_limit(180s)
  tab = open_game()
  sound = json.encode(drawn.brook_on_36())
  rest = `"scores":{"Little Brook":36},"designs":{"Little Brook":` + sound + "}"
  for (from, to) in damages {
    shelf = (`{"Little Brook":` + sound + "}").replace(from, to)
    write_save(tab, `{"best_designs":` + shelf + "," + rest + "}")
    tab.reload()
    expect tab.is_visible("Your best: 36") and not tab.is_visible(bring_back)
    cross(tab)
    expect tab.is_visible("Your best: 36") and tab.is_disabled(bring_back)
  }
}

test "an upkeep or a total that can't be read is dropped, and nothing else is" {
  var played = Saved { scores: Map.of(gorges.all, gorge => (gorge.name, 42)) }
  played.designs["Little Brook"] = drawn.brook_on_36()
  played.upkeeps["Little Brook"] = Upkeep { past: drawn.six_years_at_the_brook() }
  played.upkeeps["Dry Year"] = Upkeep { past: Past { first: marked_design(3) } }
  played.totals["Little Brook"] = 84
  played.totals["Dry Year"] = 400
  text = json.encode(played)
  expect read_saved(text) == played

  var less_upkeep = copy played, less_total = copy played
  _ = less_upkeep.upkeeps.swap_remove("Little Brook")
  _ = less_total.totals.swap_remove("Little Brook")
  expect read_saved(text.replace(`"role":"floor"`, `"role":"roof"`)) == less_upkeep
  expect read_saved(text.replace(`:84`, `:"few"`)) == less_total
  expect read_saved(text.replace(`"upkeeps":`, `"upkeeps":7,"was":`))
    == Saved { ..played, upkeeps: Map() }
}

test "a later year is never a best score" {
  var save = Saved {}
  save.note(drawn.sent(gorges.all[0], drawn.six_years_at_the_brook(), [], handrail: [1, 2, 3]))
  expect save == Saved {}
}

// A save in which Little Brook's upkeep has got this far.
fn kept_up(past: Past) -> Text {
  var save = Saved {}
  save.note(drawn.played(gorges.all[0], past.first))
  save.totals["Little Brook"] = 90
  save.designs["Little Brook"] = past.first
  save.upkeeps["Little Brook"] = Upkeep { past }
  json.encode(save)
}

fn open_upkeep(past: Past) -> BrowserTab {
  tab = open_game()
  write_save(tab, kept_up(past))
  tab
}

const upkeep_damages: List<(Text, Text)> = [
  // These can't be read.
  (`"past"`, `"last"`),
  (`"index":3`, `"index":-3`),
  // These can, but a year falls, has no such cord or is one too many.
  (`"index":3`, `"index":0`),
  (`"index":3`, `"index":9`),
  (`"renewals":[`, `"renewals":[[],`),
  // This year's cord is for another gorge.
  (
    `"chosen":[]`,
    `"chosen":[{"id":{"role":"floor","index":0},"cord":{"span":21,"joins":[{"from":9,"overlap":3}]}}]`,
  ),
]

test "a damaged upkeep is dropped, and the design, the score and the total are kept" {
  set_time_limit(180s)
  tab = open_upkeep(drawn.six_years_at_the_brook())
  expect years(tab) == "42 0 0 6 18 0 0 66"
  for (from, to) in upkeep_damages {
    write_save(tab, kept_up(drawn.six_years_at_the_brook()).replace(from, to))
    tab.reload()
    expect years(tab) == "" and cost(tab) == "42" and tab.value("Stagger") == "3"
    expect tab.is_visible("Your best: 42") and tab.is_visible("7 yr: 90")
  }

  cross(tab)
  tab.click("Keep it standing")
  expect years(tab) == "42 0 – – – – – 42"
}

test "an upkeep that one tab finishes is over in another, even while it asks about giving up" {
  set_time_limit(180s)
  (finishing, asking) = (open_upkeep(drawn.six_years_at_the_brook()), open_game())
  asking.click("Give up")
  finishing.click("Handrail")
  renew(finishing, "handrail", [1, 2, 3])
  cross(finishing)
  asking.click("Give it up")
  expect years(asking) == "" and asking.is_visible("7 yr: 84")
  expect years(finishing) == "42 0 0 6 18 0 18 84"
  slide(asking, "Sag", 11)
  expect years(finishing) == "" and finishing.value("Sag") == "11"
}

test "whatever two tabs try, undo or reload, the years are those of the renewals that stand" {
  set_time_limit(400s)
  brook = gorges.all[0]
  first = drawn.with_floor(brook, 4, 3)
  tabs = [open_upkeep(Past { first }), open_game()]

  // These are the floor cords that are renewed in each year that's over, and in this one.
  var rng = random.new(each(1, 2)), earlier = List<List<Int>>(), now = List<Int>()
  for _ in 0..30 {
    (tab, number) = (tabs[rng.below(2)], 1 + rng.below(4))
    var past = Past { first }
    for numbers in earlier { past = drawn.next_year(brook, past, numbers) }

    match rng.below(8) {
      0 | 1 if now.has(number) or now.size < 3 => {
        renew(tab, "floor", [number])
        if now.has(number) { now.retain(it => it != number) } else { now.push(number) }
      }
      2 => {
        renew(tab, "floor", [number])
        tab.press_in(css(".handle[id^=join-{number - 1}-]"), "down")
        while tab.is_enabled("Undo") { tab.click("Undo") }
        tab.reload()
        for other in 1..=4 {
          if tab.is_checked("Renew floor cord {other}") != now.has(other) {
            renew(tab, "floor", [other])
          }
        }
      }
      3 if not earlier.is_empty() => {
        tab.click("Back a year")
        now = earlier.pop() else panic("there's an earlier year")
      }
      else => {
        expected = drawn.sent(brook, past, now)
        cross(tab)
        expect verdict(tab)[..2] == [words.headline(expected), words.report(expected)]
        if expected.outcome == :crossed {
          tab.click("Next year")
          earlier.push(replace(edit now, []))
        } else {
          tab.click("Back to the rope")
          tab.click("Floor")
        }
      }
    }

    // A cord takes 11.822 m, so up to three of them take six bundles each.
    spent = [42] + (earlier + [now]).map(numbers => 6 * numbers.size)
    cells = spent.map(it => "{it}") + List.filled(7 - spent.size, "–") + ["{spent.sum()}"]
    expect tabs.all(it => years(it) == cells.join(" "))
  }
}

test "nothing that a person clicks in an upkeep makes the page panic" {
  set_time_limit(240s)
  open_upkeep(drawn.six_years_at_the_brook()).run_random_steps(60)
}

test "each gorge keeps its own design, through a reload" {
  tab = open_game()
  slide(tab, "Twist", 12)
  tab.click("Llama Ford")
  expect tab.texts(css(".story b")) == ["13.0 m across. 2 people and 2 llamas, 270 kg."]
  expect tab.value("Twist") == "26"
  slide(tab, "Twist", 39)
  tab.reload()
  tab.click("Little Brook")
  expect tab.value("Twist") == "12"
  tab.click("Llama Ford")
  expect tab.value("Twist") == "39"
}

test "a saved design that's impossible, or is for another span, is set aside" {
  tab = open_game()
  slide(tab, "Twist", 12)
  text = save_text(tab) else panic("nothing was saved")
  write_save(tab, text.replace(`"from":13`, `"from":1`))
  tab.reload()
  expect tab.value("Twist") == "26"

  write_save(tab, text.replace("Little Brook", "Llama Ford"))
  tab.click("Llama Ford")
  expect tab.value("Twist") == "26"
}
