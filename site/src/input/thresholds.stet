// What counts as a slide or a double tap, anywhere on the page.

// A press that slides further than this is a drag or a swipe.
pub const slide_pixels = 10.0

// A mouse's speed is a setting, so the browser counts its clicks. Not all of them count a finger's.
pub const double_tap_ms = 500
pub const double_tap_pixels = 24.0
