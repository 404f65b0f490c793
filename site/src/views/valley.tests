import test_tabs { BoundingBox, BrowserTab, css, wait }
import ../helpers { open_game }

with test_tabs

fn is_within(box: BoundingBox, width: Int, height: Int) -> Bool {
  // A scroll ends on a whole pixel, and a box needn't.
  box.x > -1.0
    and box.y > -1.0
    and box.x + box.width < F64(width + 1)
    and box.y + box.height < F64(height + 1)
}

fn is_gorge_in_view(tab: BrowserTab, width: Int, height: Int) -> Bool {
  picture = tab.bounding_box(css(".scene"))
  is_within(picture, width, height) and not picture.overlaps(tab.bounding_box(css(".verdict")))
}

test "on a sideways phone, the bridge is in view as it's crossed and falls, and so is the verdict" {
  set_time_limit(120s)
  tab = open_game()
  tab.resize(667, 375)
  tab.click("Send them across")
  wait(1s)
  expect is_gorge_in_view(tab, 667, 375)
  wait(6s)
  expect tab.is_visible("The floor cable parted at 7.5 m") and is_gorge_in_view(tab, 667, 375)
  expect tab.bounding_boxes(css(".verdict :is(h2, p, button)")).all(it => is_within(it, 667, 375))
}
