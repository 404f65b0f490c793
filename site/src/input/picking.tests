// Which join is picked, and how that follows the focus.
import test_tabs { BrowserTab, becomes_true, css }
import ../helpers { build_dry_year_collapse, edit_save, open_game, slide }
import ../bench_helpers {
  brook, click, great_river_on_a_phone, has_in_hand, joins_of, joins_shown, on_slider, picked,
  point, river, tap,
}
import ../rules/cord { Join }
import ../words

with test_tabs

test "a tap close to a join picks it, and a click there or a tap further off doesn't" {
  set_time_limit(120s)
  tab = great_river_on_a_phone()
  beside = river.spot(tab, 1, 6.0)
  click(tab, beside)
  tap(tab, river.spot(tab, 1, 2.0))
  expect not tab.is_visible("Remove")
  tap(tab, beside.plus(2.0, -2.0))
  expect has_in_hand(tab, "Cord 1: 1.5 m of overlap at 6.5 m")
}

test "a pick lapses when its cord is taken away" {
  tab = open_game()
  tab.click(css("#join-3-13"))
  expect tab.is_visible("Longer")
  slide(tab, "Cords", 2)
  expect not tab.is_visible("Longer")
}

test "the keys still move the picked join after a click on the bare bench" {
  tab = open_game()
  tab.click(css("#join-0-13"))
  click(tab, brook.spot(tab, 1, 1.5))
  tab.press("left")
  expect picked(tab) == "Cord 1: 1.5 m of overlap at 6.0 m"
}

// The floor's join has the focus when the handrail parts, and the bench turns to that.
fn collapse_under_focus(handle: Str) -> BrowserTab {
  tab = open_game()
  build_dry_year_collapse(tab)
  tab.click("Send them across")
  tab.focus(css(handle))
  expect becomes_true(20s, () => tab.is_visible("The handrail cable, opened out"))
  tab
}

test "after a collapse turns the bench, Left moves the join that has the focus" {
  set_time_limit(120s)
  tab = collapse_under_focus("#join-0-13")
  expect tab.is_visible("The handrail cable parted at 6.0 m") and tab.is_focused(css("#join-0-13"))
  expect tab.is_visible(css("#join-0-13.picked"))
  tab.press("left")
  expect joins_of(tab, 1).starts_with("6.0 ") and tab.is_focused(css("#join-0-12"))
  tab.press("alt+left")
  expect joins_of(tab, 1).starts_with("6.0 ")
  tab.click("Floor")
  expect joins_of(tab, 1).starts_with("6.5 ")
}

test "the arrows work after a collapse that came while the pointer held a join" {
  set_time_limit(120s)
  tab = open_game()
  build_dry_year_collapse(tab)
  tab.click("Send them across")
  tab.hover(css("#join-0-13"))
  tab.pointer_down()
  expect becomes_true(20s, () => tab.is_visible("The handrail cable, opened out"))
  tab.press("left")
  tab.pointer_up()
  expect picked(tab) == "Cord 1: 1.5 m of overlap at 6.0 m"
}

type Upset = collapse | slider | undo | other_tab

// Gives a join the focus, and then has its handle stand for another join.
fn upset_under_focus(upset: Upset) -> BrowserTab {
  if upset == :collapse { return collapse_under_focus("#join-1-11") }
  tab = open_game()
  match upset {
    // The stagger goes from none to 0.5 m.
    :slider => {
      end = on_slider(tab, "Stagger", 0.0)
      point(tab, end.plus(8.0, 0.0))
      tab.pointer_down()
      tab.focus(css("#join-1-13"))
      point(tab, end.plus(50.0, 0.0))
      tab.pointer_up()
    }

    // In some browsers, a tap on a button leaves the focus where it was.
    :undo => {
      slide(tab, "Stagger", 3)
      tab.focus(css("#join-1-10"))
      tab.fire_event(css("[aria-label=Undo]"), "click")
    }

    // The picked join stays, but another comes before it.
    else => {
      tab.press_in(css("#join-0-13"), "left")
      edit_save(tab, `{"from":12`, `{"from":5,"overlap":3},{"from":12`)
    }
  }

  tab
}

test "however the rope changes under the focus, the arrows move just the join that has it" {
  set_time_limit(180s)
  (upset, cord, from) = each(
    (Upset.collapse, 1, 9),
    (Upset.slider, 1, 12),
    (Upset.undo, 1, 13),
    (Upset.other_tab, 0, 5),
  )

  tab = upset_under_focus(upset)
  expect tab.is_focused(css("#join-{cord}-{from}"))
  (was, now) =
    (words.join(cord, Join { from, overlap: 3 }), words.join(cord, Join { from, overlap: 4 }))
  before = joins_shown(tab)
  tab.press("up")
  after = joins_shown(tab)
  expect before.filter(it => not after.has(it)) == [was] and after.has(now) and picked(tab) == now
}
