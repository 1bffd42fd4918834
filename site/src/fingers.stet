// The fingers that are anywhere on the page, which a button needs to tell a spare finger's tap.
// Hands has those that are on the keyboard, and a Stroke follows the one that's on a slider.
import ./coast

type Purpose = pressing | braking

// These are by pointer id, and leave out the mouse and a pen.
var down = Map<Int, Purpose>()

// Whether the latest finger had company as it landed.
var is_crowded = false

// When the latest finger landed, in milliseconds.
pub var landed_at = 0.0

pub fn land(event: PointerEvent) {
  if not event.touch { return }
  @is_crowded = not @down.is_empty()
  @down[event.id] = if coast.is_braked_by(event) { :braking } else { :pressing }
  @landed_at = event.time_stamp
}

pub fn lift(event: PointerEvent) { _ = @down.swap_remove(event.id) }

// Whether this pointerup is of a finger that meant to press, and that wasn't alone on the page.
pub fn is_spare(event: PointerEvent) -> Bool {
  event.touch and @is_crowded and @down.get(event.id) != :braking
}
