// A slider that a finger can scroll the page from. The browser's own moves as soon as a finger
// lands, so this holds that value back until it knows what the finger is doing.

// In pixels. A browser has decided whether to scroll by the time that a finger has gone this far.
const slop = 16.0

type Touch = unsure(x: F64, y: F64, wanted: Int) | swiping

// A press chooses a value even if it's the one that the slider already has.
pub view Slider(position: Int, on.choose: Int, ...input) {
  // It's none for a sideways drag, as it is for the mouse and the keys.
  var touch: Touch? = none

  fn press(event: PointerEvent) {
    @touch = none
    if event.touch or event.pen {
      @touch = :unsure(event.client_x, event.client_y, position)
    } else if event.button == 0 {
      on.choose(position)
    }
  }

  fn offer(wanted: Int) {
    match @touch {
      none => on.choose(wanted)
      some(:unsure(x, y, _)) => @touch = :unsure(x, y, wanted)
      some(:swiping) => {}
    }
  }

  fn move(event: PointerEvent) {
    some(:unsure(x, y, _)) = @touch else return
    (across, along) = ((event.client_x - x).abs(), (event.client_y - y).abs())
    if max(across, along) < slop { return }
    if across > along { settle() } else { @touch = :swiping }
  }

  fn settle() {
    if @touch.take() is some(:unsure(_, _, wanted)) { on.choose(wanted) }
  }

  <input
    type="range"
    value={position}
    on.input={offer(value)}
    on.pointerdown={press(event)}
    on.pointermove={move(event)}
    on.pointerup={settle()}
    // The browser has begun to scroll, but goes on telling its slider of the finger until it lifts.
    on.pointercancel={@touch = :swiping}
    on.touchend={@touch = none}
    on.touchcancel={@touch = none}
    // A pen may send neither of those.
    on.keydown={@touch = none}
    ...
  />
}
