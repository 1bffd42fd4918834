// What the computer's keys do: most play notes, and a few are commands.
import browser
import widgets/shortcuts { Command }
import ./instrument
import ./moves { Move }
import ./typing

pub type Order = hold | silence | fewer | more | nudge(Move)

const pedal = Command { id: Order.hold, label: "Turn Hold on or off", keys: "space" }

const escape = Command { id: Order.silence, label: "Silence", keys: "escape" }

const brackets: List<Command<Order>> = [
  Command { id: :fewer, label: "Fewer notes", keys: "[" },
  Command { id: :more, label: "More notes", keys: "]" },
]

const arrows: List<Command<Order>> =
  Move.all.map(move => Command { id: Order.nudge(move), label: move.title, keys: move.arrow_key })

pub const commands: List<Command<Order>> = [pedal, escape] + brackets + arrows

// The strip's status line takes the focus from a button in it that goes away.
const button_or_its_place = ":is(button, .status-line)"

var listener = shortcuts.Listener()

// A tooltip keeps Escape from the page's handlers, so this hears it first, on its way in.
task silence_on_escape {
  window.on_keydown(event => {
    if event.key != "Escape" { return }
    event.prevent_default()
    carry_out(escape.id)
  }, capture: true)
}

pub fn key_down(event: KeyEvent) {
  // A Mac doesn't report the keys that are let go while Command is down.
  if event.meta { instrument.lift_keys() }
  if event.ctrl or event.meta or event.alt { return }

  if typing.tile_for(event.code) is some(tile) {
    event.prevent_default()
    if not event.repeat { instrument.press_tile(:key(event.code), tile) }
  } else if @listener.press(event, commands_that_apply()) is some(order) {
    if not (event.repeat and order == :hold) { carry_out(order) }
  } else if order_at(event.code) is some(order) {
    event.prevent_default()
    carry_out(order)
  }
}

// Many keyboards have no keys for [ and ], so the two in those places do the same.
table order_at(code: Str) -> Order? {
  "BracketLeft"  => :fewer
  "BracketRight" => :more
  else           => none
}

pub fn key_up(event: KeyEvent) { instrument.release(:key(event.code)) }

// A button that's clicked would keep the focus, and take the space bar away from Hold. One that's
// pressed by a key does keep it.
pub fn reclaim_space_bar() {
  if has_focus(button_or_its_place) { drop_focus() }
}

pub fn drop_focus() {
  if document.active_element is some(focused) { focused.blur() }
}

// Space is left to a button that has the focus. The arrows are left to a slider, or to scrolling
// when there's no chord to move.
fn commands_that_apply() -> List<Command<Order>> {
  var found = copy brackets
  if not has_focus(button_or_its_place) { found.push(pedal) }
  if not has_focus("input") and not instrument.hands.held.tiles.is_empty() { found.extend(arrows) }
  found
}

fn has_focus(selector: Str) -> Bool { not Window.find("{selector}:focus", "id").is_empty() }

fn carry_out(order: Order) {
  match order {
    :hold => instrument.toggle_hold()
    :silence => instrument.silence()
    :fewer => instrument.tune_down()
    :more => instrument.tune_up()
    :nudge(move) => instrument.nudge(move)
  }
}
