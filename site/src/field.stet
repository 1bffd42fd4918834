// The field of star tiles.
import ./geometry
import ./instrument
import ./names
import ./purity
import ./tile { Tile }

const star = geometry.listed(geometry.star)
const crosses = geometry.crosses.map(square => "M{geometry.listed(square)}Z").join("")

const studs =
  geometry.crosses.map(square => "M{geometry.listed(geometry.shrunk(square, 0.07))}Z").join("")

// Even the sourest star leaves room for its name.
const smallest_star = 0.6
const largest_star = 0.95

pub view Field() {
  <div class="field">
    <svg
      id="field"
      viewBox="0 0 {geometry.width} {geometry.height}"
      role="group"
      aria-label="Keyboard"
    >
      <path class="crosses" d={crosses}/>
      <path class="studs" d={studs}/>
      for each_tile in tile.all key names.of_tile(each_tile) { <Star tile={each_tile}/> }
    </svg>
  </div>
}

view Star(tile: Tile) {
  live glaze = instrument.glazing.of_tile(tile)
  live purity =
    purity.of_steps(instrument.root.interval_to(tile).steps(instrument.tuning), instrument.tuning)

  center = geometry.center(tile)
  size = smallest_star + (largest_star - smallest_star) * @purity.sweetness()

  <g
    class="tile"
    class.natural={names.sharps(tile.place.fifths()) == 0}
    role="button"
    aria-label={names.of_tile(tile)}
    transform="translate({center.x} {center.y})"
  >
    <polygon class="deep" points={star} style.fill="{@glaze.deep}"/>
    <polygon
      class="bright"
      points={star}
      style.fill="{@glaze.bright}"
      style.scale="{size.round_to(2)}"
    />
    <text class="name" y="3">
      {names.letter(tile.place.fifths())}
      <tspan class="accidentals">{names.accidentals(tile.place.fifths())}</tspan>
    </text>
    <text class="detail" y="21">"{tile.step_in_octave(instrument.tuning)}"</text>
  </g>
}
