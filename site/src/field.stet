// The field of star tiles.
import ./geometry
import ./instrument
import ./names
import ./star { Star }
import ./tile { Tile }

const crosses = geometry.crosses.map(square => "M{geometry.listed(square)}Z").join("")

const studs =
  geometry.crosses.map(square => "M{geometry.listed(geometry.shrunk(square, 0.07))}Z").join("")

fn tile_under(event: PointerEvent) -> Tile? {
  scale = geometry.width / event.width
  geometry.tile_under(geometry.Point { x: event.x * scale, y: event.y * scale })
}

fn press(event: PointerEvent) {
  if event.button != 0 { return }
  if tile_under(event) is some(pressed) { instrument.press(:pointer(event.id), pressed) }
}

// A phone shows part of the keyboard, and has a slider to choose which.
pub view Field() {
  var pan_percent = 62

  <div class="field" style.--pan="{@pan_percent}">
    <Tiles/>
    <label class="pan">
      "Low"
      <input
        type="range"
        aria-label="Slide along the keyboard"
        min="0"
        max="100"
        value={edit @pan_percent}
      />
      "High"
    </label>
  </div>
}

view Tiles() {
  <div class="window">
    <svg
      id="field"
      viewBox="0 0 {geometry.width} {geometry.height}"
      role="group"
      aria-label="Keyboard"
      on.pointerdown={press(event)}
      on.pointermove={instrument.slide(:pointer(event.id), tile_under(event))}
      on.pointerup={instrument.release(:pointer(event.id))}
      on.pointercancel={instrument.cancel(:pointer(event.id))}
      on.contextmenu.prevent={}
    >
      <path class="crosses" d={crosses}/>
      <path class="studs" d={studs}/>
      for key_tile in tile.all key names.of_tile(key_tile) {
        <Star
          tile={key_tile}
          class="tile"
          role="button"
          aria-label={names.of_tile(key_tile)}
          aria-pressed={instrument.notes.has(key_tile)}
        />
      }
      <Constellation/>
    </svg>
  </div>
}

// The sounding tiles are drawn again above the rest, and joined up to show the chord's shape.
view Constellation() {
  // Going from left to right, and not by pitch, keeps the line the same in every tuning.
  live notes = instrument.sounding.tiles.sorted_by(note => tile.along(note.place))

  <g class="constellation" aria-hidden="true">
    <polyline points={geometry.listed(@notes.map(geometry.center))}/>
    for note in @notes key names.of_tile(note) { <Star tile={note} class="raised"/> }
  </g>
}
