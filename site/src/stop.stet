// A button that can be pressed in the middle of playing, like an organ's stop.
import ./instrument

// A click that comes within this many milliseconds of a tap is that same tap.
const same_tap = 350.0

// Most browsers send no click for a finger while others are down, so this listens for it to lift.
pub view Stop(on.press, children: view(), disabled: Bool = false, ...button) {
  var tapped_at: F64? = none

  fn lift(event: PointerEvent) {
    if disabled or not event.touch or not instrument.hands.is_touching() { return }
    @tapped_at = event.time_stamp
    on.press()
  }

  fn click(event: PointerEvent) {
    if @tapped_at.take() is some(time) and event.time_stamp - time < same_tap { return }
    on.press()
  }

  <button disabled={disabled} on.pointerup={lift(event)} on.click={click(event)} ...>
    children()
  </button>
}
