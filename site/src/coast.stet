// A finger that lands on a coasting page brakes it, and doesn't mean to press anything.
import browser

// A page that has moved within this many milliseconds is taken to be coasting. That's longer than
// the gaps between a coast's last pixels, and well short of a quarter of a second.
const pause = 150.0

var moved_at: F64? = none

fn note_move() { @moved_at = window.performance.now() }

// The strip's scrolling doesn't reach the window. Nor does that of a page that's zoomed in.
task watch_the_page {
  window.on_scroll(_ => note_move())
  if window.visual_viewport is some(zoomed) { zoomed.on_scroll(_ => note_move()) }
}

// This is for a pointerdown. A busy page may hear of a move only after the finger has landed.
pub fn is_braked_by(press: PointerEvent) -> Bool {
  (press.touch or press.pen) and @moved_at is some(time) and press.time_stamp - time < pause
}
