import test_tabs { BrowserTab, css, open_blank_tab }

// Opens the page with few frames, which makes a crossing quick to play.
pub fn open_game() -> BrowserTab {
  tab = open_blank_tab()
  tab.set_frame_rate(4)
  tab.visit("/")
  tab
}

pub fn slide(tab: BrowserTab, name: Str, amount: Int) {
  tab.type(css("input[aria-label='{name}']"), "{amount}")
}

pub fn cost(tab: BrowserTab) -> Text { tab.texts(css(".cost b"))[0] }
