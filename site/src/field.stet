// The field of star tiles.
import ./geometry
import ./instrument
import ./names
import ./purity
import ./tile { Tile }

const star = geometry.listed(geometry.star)
const crosses = geometry.crosses.map(square => "M{geometry.listed(square)}Z").join("")

const studs =
  geometry.crosses.map(square => "M{geometry.listed(geometry.shrunk(square, 0.07))}Z").join("")

// Even the sourest star leaves room for its name.
const smallest_star = 0.6
const largest_star = 0.95

fn tile_under(event: PointerEvent) -> Tile? {
  scale = geometry.width / event.width
  geometry.tile_under(geometry.Point { x: event.x * scale, y: event.y * scale })
}

fn press(event: PointerEvent) {
  if event.button != 0 { return }
  if tile_under(event) is some(pressed) { instrument.press(:pointer(event.id), pressed) }
}

pub view Field() {
  // Going from left to right, and not by pitch, keeps this the same in every tuning.
  live outline = instrument.notes.map(geometry.center).sorted_by(point => point.x)

  <div class="field">
    <svg
      id="field"
      viewBox="0 0 {geometry.width} {geometry.height}"
      role="group"
      aria-label="Keyboard"
      class.playing={not instrument.notes.is_empty()}
      on.pointerdown={press(event)}
      on.pointermove={if tile_under(event) is some(to) { instrument.slide(:pointer(event.id), to) }}
      on.pointerup={instrument.release(:pointer(event.id))}
      on.pointercancel={instrument.cancel(:pointer(event.id))}
      on.contextmenu.prevent={}
    >
      <path class="crosses" d={crosses}/>
      <path class="studs" d={studs}/>
      <polyline class="constellation" points={geometry.listed(@outline)}/>
      for each_tile in tile.all key names.of_tile(each_tile) { <Star tile={each_tile}/> }
    </svg>
  </div>
}

view Star(tile: Tile) {
  live glaze = instrument.glazing.of_tile(tile)
  live purity =
    purity.of_steps(instrument.root.interval_to(tile).steps(instrument.tuning), instrument.tuning)
  live step = tile.step_in_octave(instrument.tuning)
  live is_kin = instrument.notes.any(note => note.step_in_octave(instrument.tuning) == @step)

  center = geometry.center(tile)
  size = smallest_star + (largest_star - smallest_star) * @purity.sweetness()

  <g
    class="tile"
    class.natural={names.sharps(tile.place.fifths()) == 0}
    class.kin={@is_kin}
    role="button"
    aria-pressed={instrument.notes.has(tile)}
    aria-label={names.of_tile(tile)}
    transform="translate({center.x} {center.y})"
  >
    <polygon class="halo" points={star}/>
    <polygon class="deep" points={star} style.fill="{@glaze.deep}"/>
    <polygon
      class="bright"
      points={star}
      style.fill="{@glaze.bright}"
      style.scale="{size.round_to(2)}"
    />
    <text class="name" y="3">
      {names.letter(tile.place.fifths())}
      <tspan class="accidentals">{names.accidentals(tile.place.fifths())}</tspan>
    </text>
    <text class="detail" y="21">"{@step}"</text>
  </g>
}
