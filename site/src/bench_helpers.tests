// Places on the bench and the sliders, what a mouse or a finger does there, and what the bench
// shows.
import test_tabs { BrowserTab, css, wait }
import ./helpers { color, cost, open_game, open_phone, slide }

// A point of an element, in pixels from its corner.
pub data Position { target: Text, x: F64, y: F64 }

pub fn Position.plus(self, across: F64, down: F64) -> Position {
  Position { ..self, x: @x + across, y: @y + down }
}

// A point of the window, which is over the target or its backdrop.
pub fn in_window(tab: BrowserTab, target: Str, x: F64, y: F64) -> Position {
  corner = tab.bounding_box(target)
  Position { target, x: x - corner.x, y: y - corner.y }
}

// `part` is 0 at the slider's left end, and 1 at its right.
pub fn on_slider(tab: BrowserTab, name: Str, part: F64) -> Position {
  target = css("input[aria-label={name}]")
  Position { target, x: tab.bounding_box(target).width * part, y: 11.0 }
}

// A point of the bench's picture, which is 1000 units wide.
pub fn on_bench(tab: BrowserTab, x: F64, y: F64) -> Position {
  target = css(".handles")
  scale = tab.bounding_box(target).width / 1000.0
  Position { target, x: x * scale, y: y * scale }
}

// A cable on the bench. Its cords are counted from 1, as the page counts them. The figures are the
// tests' own, and aren't taken from the code that draws it.
pub data Shown { span: Int, cords: Int }

pub const brook = Shown { span: 20, cords: 4 }
pub const brook_of_3 = Shown { span: 20, cords: 3 }

fn Shown.x(self, metres: F64) -> F64 { 62.0 + 922.0 * 2.0 * metres / F64(@span) }

fn Shown.y(self, cord: Int) -> F64 {
  94.0 + (F64(cord) - F64(@cords + 1) / 2.0) * min(180.0 / F64(@cords), 56.0)
}

// The middle of the half metre that begins here.
pub fn Shown.spot(self, tab: BrowserTab, cord: Int, metres: F64) -> Position {
  on_bench(tab, @x(metres + 0.25), @y(cord))
}

// The chart, under that half metre.
pub fn Shown.chart(self, tab: BrowserTab, metres: F64) -> Position {
  on_bench(tab, @x(metres + 0.25), 210.0)
}

pub fn point(tab: BrowserTab, at: Position) { tab.point_at(at.target, at.x, at.y) }

pub fn click(tab: BrowserTab, at: Position) {
  point(tab, at)
  tab.pointer_down()
  tab.pointer_up()
}

pub fn double_click(tab: BrowserTab, at: Position) {
  point(tab, at)
  tab.double_click(at.target)
}

// A drag is the mouse's, and a swipe is a finger's.
pub fn start_drag(tab: BrowserTab, from: Position, to: Position) {
  point(tab, from)
  tab.pointer_down()
  point(tab, to)
}

pub fn drag(tab: BrowserTab, from: Position, to: Position) {
  start_drag(tab, from, to)
  tab.pointer_up()
}

pub fn touch(tab: BrowserTab, at: Position, finger: Int = 1) {
  tab.finger_down(at.target, at.x, at.y, finger: finger)
}

pub fn move_finger(tab: BrowserTab, to: Position) { tab.finger_move(to.target, to.x, to.y) }

pub fn tap(tab: BrowserTab, at: Position) {
  touch(tab, at)
  tab.finger_up()
}

pub fn double_tap(tab: BrowserTab, at: Position) {
  tap(tab, at)
  wait(150ms)
  tap(tab, at)
}

pub fn start_swipe(tab: BrowserTab, from: Position, to: Position) {
  touch(tab, from)
  move_finger(tab, to)
}

pub fn swipe(tab: BrowserTab, from: Position, to: Position) {
  start_swipe(tab, from, to)
  tab.finger_up()
}

// The name of each join on the bench, cord by cord.
pub fn joins_shown(tab: BrowserTab) -> List<Text> {
  List.filled_by(
    tab.count(css(".handle")),
    index => tab.name_of(css(".handle:nth-of-type({index + 1})")),
  )
}

// Where a cord's joins are, in metres. An overlap that isn't 1.5 m is given too, as in "7.5+2.0".
pub fn joins_of(tab: BrowserTab, cord: Int) -> Text {
  places = joins_shown(tab).filter(it => it.starts_with("Cord {cord}: ")).map(name => {
    [_, _, overlap, "m", "of", "overlap", "at", from, "m"] = name.split(' ').list() else {
      panic("that isn't a join's name")
    }

    if overlap == "1.5" { "{from}" } else { "{from}+{overlap}" }
  })

  places.join(" ")
}

pub fn picked(tab: BrowserTab) -> Text { tab.texts(css(".picked-join")).join("") }

// Whether this join is picked, and has the focus.
pub fn has_in_hand(tab: BrowserTab, name: Str) -> Bool {
  picked(tab) == name and tab.is_focused(name)
}

pub fn is_told_no_room(tab: BrowserTab, place: Str) -> Bool {
  why = "Cord 1 has no room for a join at {place}. "
    + "It needs 1.5 m for its overlap, and 0.5 m of unjoined cord on each side."
  tab.count(css(".toast"), showing: why) == 1
}

// The marks at which a strand of cord 3 is drawn slack, on a floor of six cords at the Falls.
pub fn drawn_slack(tab: BrowserTab, marks: [Int]) -> List<Int> {
  floor = Shown { span: 32, cords: 6 }
  marks.filter(mark => {
    (x, y) = (floor.x(F64(mark) / 2.0), floor.y(3))
    List.filled_by(10, i => F64(i)).any(i => [-3.0, 3.0, -8.0].any(down => {
      color(tab, "#bench", x + 4.0 + 2.2 * i, y + down) == "#6b5f55"
    }))
  })
}

pub const river = Shown { span: 56, cords: 9 }

pub fn great_river_on_a_phone() -> BrowserTab {
  tab = open_phone(390, 844)
  tab.click("Great River")
  for (name, amount) in [("Cords", 9), ("Twist", 22), ("Stagger", 2)] { slide(tab, name, amount) }
  tab
}

// How far one swipe scrolls depends on how busy the machine is, so these go to the bench's end.
pub fn swipe_along(tab: BrowserTab) {
  for metres in [7.5, 19.0, 25.5] {
    at = river.spot(tab, 4, metres)
    swipe(tab, at, at.plus(-240.0, 0.0))
  }
}

// The bench is 760 pixels wide, and ends 8 from the edge of the screen.
pub const far_end = 390.0 - 8.0 - 760.0

pub fn spare_join_at_the_falls() -> BrowserTab {
  tab = open_game()
  tab.click("The Falls")
  falls = Shown { span: 32, cords: 4 }
  drag(tab, falls.spot(tab, 1, 13.5), falls.spot(tab, 1, 2.5))
  expect joins_of(tab, 1) == "2.0 6.5 13.0" and cost(tab) == "70"
  drag(tab, falls.spot(tab, 1, 13.5), falls.spot(tab, 1, 13.0))
  tab
}

pub fn spare_join_at_little_brook() -> BrowserTab {
  tab = open_game()
  drag(tab, brook.spot(tab, 1, 7.0), brook.spot(tab, 1, 1.0))
  expect joins_of(tab, 1) == "0.5 7.0"
  drag(tab, brook.spot(tab, 1, 7.5), brook.spot(tab, 1, 5.5))
  tab
}
