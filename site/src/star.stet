// One tile's picture. Its color is its step, and the fuller its bright star, the purer its
// interval.
import ./geometry { Point }
import ./instrument
import ./names
import ./purity
import ./settings
import ./tile { Tile }
import ./typing

const corners = geometry.listed(geometry.star)

// Even the sourest star leaves room for its name.
const smallest = 0.62
const largest = 0.95

// The corners of a box round a tile's name and label, with a little room to spare.
pub fn writing_box(tile: Tile) -> List<Point> {
  fifths = tile.place.fifths()
  extra_signs = if fifths == 0 { 1 } else { names.sharps(fifths).abs() }
  half_width = 18.0 + 6.0 * F64(extra_signs)
  center = geometry.center(tile)
  [(-half_width, -21.0), (half_width, -21.0), (half_width, 28.0), (-half_width, 28.0)].map(
    ((x, y)) => Point { x: center.x + x, y: center.y + y }
  )
}

pub view Star(tile: Tile, ...g) {
  live glaze = instrument.glazing.of_tile(tile)
  live step = tile.step_in_octave(instrument.tuning)
  live interval = instrument.purity_of(tile)
  live is_kin = instrument.notes.any(note => note.step_in_octave(instrument.tuning) == @step)
  live detail = match settings.label {
    :step => "{@step}"
    :miss => purity.signed(@interval.miss, 0)
    :key => typing.label_for(tile) else ""
  }

  center = geometry.center(tile)
  fifths = tile.place.fifths()
  size = smallest + (largest - smallest) * @interval.sweetness()
  <g
    class.natural={names.sharps(fifths) == 0}
    class.kin={@is_kin}
    transform="translate({center.x} {center.y})"
    ...
  >
    <g class="face">
      <polygon class="deep" points={corners} style.fill="{@glaze.deep}"/>
      <polygon
        class="bright"
        points={corners}
        style.fill="{@glaze.bright}"
        style.scale="{size.round_to(2)}"
      />
      <text class="name" y="2">
        // The natural Cs have their octaves' numbers, to mark middle C.
        if fifths == 0 { {names.of_tile(tile)} } else { {names.letter(fifths)} }
        <tspan class="accidentals">{names.accidentals(fifths)}</tspan>
      </text>
      <text class="detail" y="19">{@detail}</text>
    </g>
  </g>
}
