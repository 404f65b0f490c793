// Telling a double click or a double tap from whatever else a pointer does on the bench.
import ../workshop
import ./aim { Place }
import ./thresholds { double_tap_ms, double_tap_pixels, slide_pixels }

data Press { pointer: Int, x: F64, y: F64, time_ms: F64, is_mouse: Bool, place: Place? }

fn Press.distance_to(self, x: F64, y: F64) -> F64 { (x - @x).hypot(y - @y) }

var earlier: Press? = none
var latest: Press? = none

// Whether the last press has stayed where it landed.
pub live is_still = @latest is not none

pub fn forget() {
  @earlier = none
  @latest = none
}

// Both presses have to be on the same rope, and a collapse can turn the bench between them.
task follow_bench {
  restart on workshop.role, workshop.rope

  forget()
}

pub fn press(event: PointerEvent, place: Place?) {
  @earlier = @latest
  @latest = Press {
    pointer: event.id,
    x: event.client_x,
    y: event.client_y,
    time_ms: event.time_stamp,
    is_mouse: not (event.touch or event.pen),
    place,
  }
}

pub fn move(event: PointerEvent) {
  held = @latest else return
  if held.pointer == event.id and held.distance_to(event.client_x, event.client_y) > slide_pixels {
    forget()
  }
}

// If this click ends a double one on a cord, the place where that began.
pub fn double(click: PointerEvent) -> Place? {
  (first, second) = (try @earlier, try @latest)
  place = try first.place
  is_double = if second.is_mouse {
    click.click_count >= 2
  } else {
    second.time_ms - first.time_ms <= F64(double_tap_ms)
      and first.distance_to(second.x, second.y) <= double_tap_pixels
  }

  if not is_double or second.place?.cord != place.cord { return none }
  forget()
  place
}
