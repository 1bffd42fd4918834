// The field of star tiles.
import widgets/shortcuts
import ./coast
import ./geometry
import ./instrument
import ./keys
import ./moves { Move }
import ./names
import ./slider { Slider }
import ./star { Star }
import ./tile { Tile }

const crosses = geometry.crosses.map(square => "M{geometry.listed(square)}Z").join("")

const studs =
  geometry.crosses.map(square => "M{geometry.listed(geometry.shrunk(square, 0.07))}Z").join("")

// The whole field, with a hole for the writing on each tile.
const clear_of_writing = "M0,0H{geometry.width}V{geometry.height}H0Z"
  + tile.all.map(it => "M{geometry.listed(star.writing_box(it))}Z").join("")

// The tile that Enter plays while the keyboard has the focus.
var cursor = tile.middle_c

fn tile_under(event: PointerEvent) -> Tile? {
  scale = geometry.width / event.width
  geometry.tile_under(geometry.Point { x: event.x * scale, y: event.y * scale })
}

fn press(event: PointerEvent) {
  if event.button != 0 { return }
  instrument.land_on_keyboard(:pointer(event.id))
  if coast.is_braked_by(event) { return }
  if tile_under(event) is some(pressed) { instrument.press_tile(:pointer(event.id), pressed) }
}

// A pointer that hasn't moved is reported too, when the page scrolls under it.
fn slide(event: PointerEvent) {
  if event.dx != 0.0 or event.dy != 0.0 { instrument.slide(:pointer(event.id), tile_under(event)) }
}

// The arrows move the cursor here, and not the held chord. Enter is let go like any other key.
fn steer(event: KeyEvent) {
  pressed = shortcuts.keys_of(event) else return
  if pressed == "enter" and not event.repeat { instrument.press_tile(:key(event.code), @cursor) }
  move = Move.all.first_where(it => it.arrow_key == pressed) else return
  event.prevent_default()
  event.stop_propagation()
  @cursor = @cursor.moved(move.by) else return
  instrument.pan_to((100.0 * geometry.center(@cursor).x / geometry.width).to_int_clamped(0, 100))
}

fn id_of(it: Tile) -> HtmlName { "tile_{it.place.wholes}_{it.place.halves}" }

// A phone shows part of the keyboard, and has a slider to choose which.
pub view Field() {
  <div class="field" style.--pan="{instrument.pan.percent}">
    <Tiles/>
    <label class="pan">
      "Low"
      <Slider
        aria-label="Slide along the keyboard"
        min="0"
        max="100"
        position={instrument.pan.percent}
        on.choose={instrument.pan_to(value)}
      />
      "High"
    </label>
  </div>
}

view Tiles() {
  <div class="window">
    <svg
      id="field"
      viewBox="0 0 {geometry.width} {geometry.height}"
      role="group"
      aria-label="Keyboard"
      tabindex="0"
      aria-activedescendant={id_of(@cursor)}
      on.keydown={steer(event)}
      // A click mustn't give it the focus, which would take the arrows from the chord.
      on.mousedown.prevent={keys.drop_focus()}
      on.pointerdown={press(event)}
      on.pointermove={slide(event)}
      on.pointerup={instrument.release(:pointer(event.id))}
      on.pointercancel={instrument.cancel(:pointer(event.id))}
      on.contextmenu.prevent={}
    >
      <path class="crosses" d={crosses}/>
      <path class="studs" d={studs}/>
      for key_tile in tile.all key names.of_tile(key_tile) {
        <Star
          tile={key_tile}
          id={id_of(key_tile)}
          class="tile"
          role="button"
          aria-label={names.of_tile(key_tile)}
          aria-pressed={instrument.notes.has(key_tile)}
        />
      }
      <Constellation/>
      <circle
        class="cursor"
        cx={geometry.center(@cursor).x}
        cy={geometry.center(@cursor).y}
        r="56"
      />
    </svg>
  </div>
}

// The sounding tiles are drawn again above the rest, and joined up to show the chord's shape.
view Constellation() {
  // Going from left to right, and not by pitch, keeps the line the same in every tuning.
  live notes = instrument.sounding.tiles.sorted_by(note => tile.along(note.place))

  <g class="constellation" aria-hidden="true">
    <clipPath id="clear_of_writing"><path d={clear_of_writing} clip-rule="evenodd"/></clipPath>
    <polyline points={geometry.listed(@notes.map(geometry.center))}/>
    <g class="sounding">
      for note in @notes key names.of_tile(note) { <Star tile={note} class="raised"/> }
    </g>
  </g>
}
