// A button that can be pressed in the middle of playing.
import ./fingers

// A click that comes within this many milliseconds of a tap is that same tap.
const same_tap = 350.0

// Most browsers send no click for a finger while others are down, so this listens for it to lift.
// `needs_click` turns that off.
pub view Button(
  on.press,
  children: view(),
  disabled: Bool = false,
  needs_click: Bool = false,
  ...button,
) {
  var tapped_at: F64? = none

  fn lift(event: PointerEvent) {
    is_inside = 0.0 <= event.x <= event.width and 0.0 <= event.y <= event.height
    if disabled or needs_click or not (is_inside and fingers.is_spare(event)) { return }
    @tapped_at = event.time_stamp
    on.press()
  }

  fn click(event: PointerEvent) {
    if @tapped_at.take() is some(time) and event.time_stamp - time < same_tap { return }
    if not disabled { on.press() }
  }

  // The `disabled` attribute would take the focus away, and her next Space would then be Hold.
  <button
    aria-disabled={if disabled { true }}
    tabindex={if disabled { -1 }}
    on.pointerup={lift(event)}
    on.click={click(event)}
    ...
  >
    children()
  </button>
}
