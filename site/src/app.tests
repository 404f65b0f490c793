import test_tabs { css, open_tab, wait }

with test_tabs

test "the page opens on the first gorge" {
  tab = open_tab("/")
  wait(100ms)
  expect tab.attribute(css("canvas.scene"), "aria-label") == "The bridge at Little Brook"
}
