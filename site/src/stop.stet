// A button that can be pressed in the middle of playing, like an organ's stop.

// A click that comes within this many milliseconds of a tap is that same tap.
const same_tap = 350.0

// The fingers that are anywhere on the page, and whether two have been since it last had none.
var fingers = Set<Int>()
var is_crowded = false

pub fn finger_down(event: PointerEvent) {
  if not event.touch { return }
  @is_crowded = not @fingers.is_empty()
  @fingers.add(event.id)
}

pub fn finger_up(event: PointerEvent) { _ = @fingers.swap_remove(event.id) }

// Most browsers send no click for a finger while others are down, so this listens for it to lift.
pub view Stop(on.press, children: view(), disabled: Bool = false, ...button) {
  var tapped_at: F64? = none

  fn lift(event: PointerEvent) {
    is_inside = 0.0 <= event.x <= event.width and 0.0 <= event.y <= event.height
    if disabled or not (event.touch and @is_crowded and is_inside) { return }
    @tapped_at = event.time_stamp
    on.press()
  }

  fn click(event: PointerEvent) {
    if @tapped_at.take() is some(time) and event.time_stamp - time < same_tap { return }
    on.press()
  }

  <button disabled={disabled} on.pointerup={lift(event)} on.click={click(event)} ...>
    children()
  </button>
}
