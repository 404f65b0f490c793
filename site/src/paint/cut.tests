import test_tabs { BrowserTab, wait }
import ../helpers { cross, open_game, pixel, slide }

with test_tabs

// The figures' ink gives 20 and a dot gives 232. A pixel at a figure's edge is a blend.
fn lightness(tab: BrowserTab, at: Point) -> Int {
  pixel(tab, "#cut", at.0 * 1000.0 / size, at.1 * 1000.0 / size).g
}

// Points along the middle of a strand's percentage.
fn across_percentage(ring: Ring, strand: Size) -> List<Point> {
  (x, y) = ring.strand_center(strand)
  List.filled_by(21, step => (x + ring.strand_radius() * 0.07 * F64(step - 10), y))
}

// Watches the first break's load move, and expects these strands' figures to stay inked.
fn watch_percentages(tab: BrowserTab, ring: Ring, strands: [Size]) {
  // On a dense screen, even the smallest figures have pixels of solid ink.
  tab.resize(1280, 800, pixel_ratio: 2.0)
  cross(tab)
  tab.click("Magnify the break")
  wait(750ms)
  inked = strands
    .flat_map(strand => across_percentage(ring, strand))
    .filter(at => lightness(tab, at) < 60)
  expect inked.size >= strands.size
  for _ in 0..5 {
    wait(250ms)
    expect inked.filter(at => lightness(tab, at) > 130).is_empty()
  }
}

test "the dot that goes from strand 1a to 1c doesn't cover their percentages" {
  set_time_limit(120s)
  watch_percentages(open_game(), Ring(4), [0, 2])
}

test "nothing that moves covers any strand's percentage, in a thin cable or a thick one" {
  set_time_limit(5m)
  (gorge, cords) = each(("Little Brook", 2), ("Great River", 10))
  tab = open_game()
  tab.click(gorge)
  slide(tab, "Cords", cords)
  watch_percentages(tab, Ring(cords), List.filled_by(cords * strands_per_cord, strand => strand))
}
