import test_tabs { BrowserTab, TestColor, css, open_blank_tab }

pub const bring_back = "Bring back your best bridge"

// Opens the page with few frames, which makes a crossing quick to play.
pub fn open_game() -> BrowserTab {
  tab = open_blank_tab()
  tab.set_frame_rate(4)
  tab.visit("/")
  tab
}

pub fn open_phone(width: Int, height: Int) -> BrowserTab {
  tab = open_blank_tab()
  tab.add_touch_screen()
  tab.set_frame_rate(4)
  tab.resize(width, height)
  tab.visit("/")
  tab
}

const save_key = "grass-bridge"

pub fn save_text(tab: BrowserTab) -> Text? { tab.stored(:local, save_key) }

// The page hears this as another tab's write.
pub fn write_save(tab: BrowserTab, text: Str?) { tab.store(:local, save_key, text) }

pub fn edit_save(tab: BrowserTab, from: Str, to: Str) {
  saved = save_text(tab) else panic("nothing was saved")
  write_save(tab, saved.replace(from, to))
}

pub fn slide(tab: BrowserTab, name: Str, amount: Int) {
  tab.type(css("input[aria-label='{name}']"), "{amount}")
}

pub fn cost(tab: BrowserTab) -> Text { tab.texts(css(".cost b"))[0] }

// A pixel of a canvas, at a point of its picture, which is 1000 units wide.
pub fn pixel(tab: BrowserTab, canvas: Str, x: F64, y: F64) -> TestColor {
  scale = tab.bounding_box(css(canvas)).width / 1000.0
  tab.color_at(css(canvas), x * scale, y * scale)
}

pub fn color(tab: BrowserTab, canvas: Str, x: F64, y: F64) -> Text {
  found = pixel(tab, canvas, x, y)
  "#{found.r.hex(2)}{found.g.hex(2)}{found.b.hex(2)}"
}

pub fn is_straw(tab: BrowserTab, canvas: Str, x: F64, y: F64) -> Bool {
  found = pixel(tab, canvas, x, y)
  found.r > found.b + 80
}

pub fn cross(tab: BrowserTab) {
  tab.click("Send them across")
  tab.click("Skip to the end")
}

// When this is crossed, the floor loses a strand and holds, and then the handrail parts.
pub fn build_dry_year_collapse(tab: BrowserTab) {
  tab.click("Dry Year")
  slide(tab, "Cords", 5)
  slide(tab, "Stagger", 2)
}

// Builds Little Brook's floor of some cords, staggered by 1.5 m, and opens its year 2.
pub fn keep_standing(tab: BrowserTab, cords: Int) {
  slide(tab, "Cords", cords)
  slide(tab, "Stagger", 3)
  cross(tab)
  tab.click("Keep it standing")
}

// Flips the switches of some cords of the cable that's on the bench.
pub fn renew(tab: BrowserTab, cable: Str, numbers: [Int]) {
  for number in numbers { tab.click("Renew {cable} cord {number}") }
}

pub fn pass_year(tab: BrowserTab) {
  cross(tab)
  tab.click("Next year")
}

// Each year's bundles, and then their total.
pub fn years(tab: BrowserTab) -> Text { tab.texts(css(".years dd")).join(" ") }

pub fn verdict(tab: BrowserTab) -> List<Text> { tab.texts(css("[role=status] :is(h2, p)")) }

// The Falls' six cords hold on 93. Nothing is renewed, and year 2 breaks floor strand 3b.
pub fn open_year_3_at_the_falls(tab: BrowserTab) {
  tab.click("The Falls")
  for (name, amount) in [("Cords", 6), ("Overlap", 4), ("Stagger", 2)] { slide(tab, name, amount) }
  cross(tab)
  tab.click("Keep it standing")
  pass_year(tab)
}

// The cord that the ledger charges for.
pub fn metres_used(tab: BrowserTab) -> Text { tab.texts(css(".ledger summary"))[0].cut(' ').0 }

// All that the page says, the state of each control, and what's saved.
pub fn everything(tab: BrowserTab) -> (Text, Text?) { (tab.screen(), save_text(tab)) }

// A design with a verdict on it, and a step each for Undo and Redo.
pub fn give_something_to_lose(tab: BrowserTab) {
  slide(tab, "Twist", 25)
  slide(tab, "Sag", 9)
  tab.click("Undo")
  cross(tab)
}
