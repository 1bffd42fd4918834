// A slider that a finger can scroll the page from. The browser's own moves as soon as a finger
// lands, so this holds that value back until it knows what the finger is doing.
import ./coast

// In pixels. A browser has decided whether to scroll by the time that a finger has gone this far.
const slop = 16.0

// A finger that brakes the page counts as swiping.
type Touch = unsure(x: F64, y: F64, wanted: Int) | swiping

// A press chooses a value even if it's the one that the slider already has.
pub view Slider(position: Int, on.choose: Int, ...input) {
  // It's none for a sideways drag.
  var touch: Touch? = none

  // The mouse and the keys work even while a finger is on it. A value is from the latest to stir.
  var is_by_finger = false

  fn press(event: PointerEvent) {
    @is_by_finger = event.touch or event.pen
    if coast.is_braked_by(event) {
      @touch = :swiping
    } else if @is_by_finger {
      @touch = :unsure(event.client_x, event.client_y, position)
    } else if event.button == 0 {
      on.choose(position)
    }
  }

  fn offer(wanted: Int) {
    if not @is_by_finger { return on.choose(wanted) }
    match @touch {
      none => on.choose(wanted)
      some(:unsure(x, y, _)) => @touch = :unsure(x, y, wanted)
      some(:swiping) => {}
    }
  }

  fn move(event: PointerEvent) {
    @is_by_finger = event.touch or event.pen
    if not @is_by_finger { return }
    some(:unsure(x, y, _)) = @touch else return
    (across, along) = ((event.client_x - x).abs(), (event.client_y - y).abs())
    if max(across, along) < slop { return }
    if across > along { settle() } else { @touch = :swiping }
  }

  fn settle() {
    if @touch.take() is some(:unsure(_, _, wanted)) { on.choose(wanted) }
  }

  <input
    type="range"
    value={position}
    on.input={offer(value)}
    on.pointerdown={press(event)}
    on.pointermove={move(event)}
    on.pointerup={if event.touch or event.pen { settle() }}
    // The browser has begun to scroll, but goes on telling its slider of the finger until it lifts.
    on.pointercancel={@touch = :swiping}
    on.touchmove={@is_by_finger = true}
    on.touchend={@touch = none}
    on.touchcancel={@touch = none}
    on.keydown={@is_by_finger = false}
    ...
  />
}
