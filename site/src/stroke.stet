// What the finger on a slider is doing, and so which of the slider's values she has really chosen.
// A pen counts as a finger.

// In pixels. A browser has decided whether to scroll by the time that a finger has gone this far.
const slop = 16.0

// An undecided finger is still near where it landed, and chooses `wanted` if it taps or drags.
type Intent = absent | undecided(x: F64, y: F64, wanted: Int) | dragging | scrolling | braking

// The mouse and the keys work even while a finger is on the slider, and the browser doesn't say
// which of them a value came from. So it's taken to be from the latest to stir.
type Source = finger | mouse_or_key

pub type Stroke { intent: Intent = :absent, latest: Source = :mouse_or_key }

pub fn Stroke.new() -> Stroke { Stroke {} }

// What the browser tells a slider.
pub type Report =
  | lands(x: F64, y: F64, value: Int)
  | brakes
  | moves(x: F64, y: F64)
  | lifts
  // Once the browser is scrolling, it goes on moving the slider with the finger. But then it says
  // only that the finger stirs, and at last that it leaves.
  | scrolls
  | stirs
  | leaves
  | mouse_or_key
  | offers(value: Int)

// Returns the value that she has just chosen, if there is one.
pub fn Stroke.follow(edit self, report: Report) -> Int? {
  if report is :lands(_, _, _) | :brakes | :moves(_, _) | :stirs { @latest = :finger }
  match report {
    :lands(x, y, value) => @intent = :undecided(x, y, value)
    :brakes => @intent = :braking
    :moves(x, y) => return @move_to(x, y)
    :lifts => return @settle(:absent)
    :scrolls => @intent = :scrolling
    :stirs => {}
    :leaves => @intent = :absent
    :mouse_or_key => @latest = :mouse_or_key
    :offers(value) => return @offer(value)
  }

  none
}

fn Stroke.move_to(edit self, x: F64, y: F64) -> Int? {
  :undecided(from_x, from_y, _) = @intent else return none
  (across, along) = ((x - from_x).abs(), (y - from_y).abs())
  if max(across, along) < slop { return none }
  if across > along { return @settle(:dragging) }
  @intent = :scrolling
  none
}

// Gives up any value that was held back.
fn Stroke.settle(edit self, next: Intent) -> Int? {
  if replace(edit @intent, next) is :undecided(_, _, wanted) { wanted } else { none }
}

fn Stroke.offer(edit self, value: Int) -> Int? {
  if @latest == :mouse_or_key { return value }
  match @intent {
    :absent | :dragging => return value
    :undecided(x, y, _) => @intent = :undecided(x, y, value)
    :scrolling | :braking => {}
  }

  none
}
