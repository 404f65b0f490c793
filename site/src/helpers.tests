import test_tabs { BrowserTab, TestColor, css, open_blank_tab }

pub const bring_back = "Bring back your best bridge"

// Opens the page with few frames, which makes a crossing quick to play.
pub fn open_game() -> BrowserTab {
  tab = open_blank_tab()
  tab.set_frame_rate(4)
  tab.visit("/")
  tab
}

pub fn slide(tab: BrowserTab, name: Str, amount: Int) {
  tab.type(css("input[aria-label='{name}']"), "{amount}")
}

pub fn cost(tab: BrowserTab) -> Text { tab.texts(css(".cost b"))[0] }

// A pixel of a canvas, at a point of its picture, which is 1000 units wide.
pub fn pixel(tab: BrowserTab, canvas: Str, x: F64, y: F64) -> TestColor {
  scale = tab.bounding_box(css(canvas)).width / 1000.0
  tab.color_at(css(canvas), x * scale, y * scale)
}

pub fn color(tab: BrowserTab, canvas: Str, x: F64, y: F64) -> Text {
  found = pixel(tab, canvas, x, y)
  "#{found.r.hex(2)}{found.g.hex(2)}{found.b.hex(2)}"
}

pub fn is_straw(tab: BrowserTab, canvas: Str, x: F64, y: F64) -> Bool {
  found = pixel(tab, canvas, x, y)
  found.r > found.b + 80
}

pub fn cross(tab: BrowserTab) {
  tab.click("Send them across")
  tab.click("Skip to the end")
}
