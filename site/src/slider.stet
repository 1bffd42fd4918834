// A slider that a finger can scroll the page from. The browser's own moves as soon as a finger
// lands, so this reports its events to a Stroke, which holds back the values that weren't meant.
import ./coast
import ./stroke { Report, Stroke }

fn is_finger(event: PointerEvent) -> Bool { event.touch or event.pen }

// A press chooses a value even if it's the one that the slider already has.
pub view Slider(position: Int, on.choose: Int, ...input) {
  var stroke = Stroke()

  fn tell(report: Report) {
    if @stroke.follow(report) is some(chosen) { on.choose(chosen) }
  }

  fn press(event: PointerEvent) {
    if coast.is_braked_by(event) { return tell(:brakes) }
    if is_finger(event) {
      return tell(:lands(event.client_x, event.client_y, position))
    }

    tell(:mouse_or_key)
    if event.button == 0 { on.choose(position) }
  }

  fn move(event: PointerEvent) {
    tell(if is_finger(event) { :moves(event.client_x, event.client_y) } else { :mouse_or_key })
  }

  <input
    type="range"
    value={position}
    on.input={tell(:offers(value))}
    on.pointerdown={press(event)}
    on.pointermove={move(event)}
    on.pointerup={if is_finger(event) { tell(:lifts) }}
    on.pointercancel={tell(:scrolls)}
    on.touchmove={tell(:stirs)}
    on.touchend={tell(:leaves)}
    on.touchcancel={tell(:leaves)}
    on.keydown={tell(:mouse_or_key)}
    ...
  />
}
