// A button that can be pressed in the middle of playing, like an organ's stop.
import ./coast

// A click that comes within this many milliseconds of a tap is that same tap.
const same_tap = 350.0

// Two taps that begin within this many milliseconds are a double one.
const double_tap = 500.0

// The fingers that are anywhere on the page, and whether two have been since it last had none.
var fingers = Set<Int>()
var is_crowded = false

// Those that landed to stop the page. The browser sends no click for one.
var brakes = Set<Int>()

// When the latest finger came down.
var touched_at = 0.0

pub fn finger_down(event: PointerEvent) {
  if not event.touch { return }
  @is_crowded = not @fingers.is_empty()
  @fingers.add(event.id)
  if coast.is_stopped_by(event) { @brakes.add(event.id) }
  @touched_at = event.time_stamp
}

pub fn finger_up(event: PointerEvent) {
  _ = @fingers.swap_remove(event.id)
  _ = @brakes.swap_remove(event.id)
}

// Most browsers send no click for a finger while others are down, so this listens for it to lift.
// `is_answer` is for a button that appears with a question.
pub view Stop(
  on.press,
  children: view(),
  disabled: Bool = false,
  is_answer: Bool = false,
  ...button,
) {
  var tapped_at: F64? = none
  var asked_at = @touched_at

  fn lift(event: PointerEvent) {
    is_inside = 0.0 <= event.x <= event.width and 0.0 <= event.y <= event.height
    if disabled or not (event.touch and @is_crowded and is_inside) { return }
    if @brakes.has(event.id) { return }

    // An answer can appear under a double tap. Stet drops the second click, but this isn't one.
    if is_answer and @touched_at - @asked_at < double_tap { return }
    @tapped_at = event.time_stamp
    on.press()
  }

  fn click(event: PointerEvent) {
    if @tapped_at.take() is some(time) and event.time_stamp - time < same_tap { return }
    if not disabled { on.press() }
  }

  // The `disabled` attribute would take the focus away, and her next Space would then be Hold.
  <button
    aria-disabled={if disabled { true }}
    tabindex={if disabled { -1 }}
    on.pointerup={lift(event)}
    on.click={click(event)}
    ...
  >
    children()
  </button>
}
