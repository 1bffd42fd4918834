// The octave as a wheel. Names that share a pitch lie on one spoke, and slide apart on retuning.
import ./instrument
import ./names
import ./purity { Ratio }
import ./tile { Tile }
import ./tuning

const rim = 122.0
const naturals_lane = 81.0
const lane_width = 23.0

// Each name with one sharp or flat at most. They're all from octave 4, so that B♯ slides past the
// top of the wheel when it has to, and doesn't go the long way round.
const beads: List<Tile> =
  tile.all.filter(it => names.octave_number(it) == 4 and sharps(it).abs() <= 1)

// There's only room to mark the simplest ratios.
const marked: List<Ratio> = purity.ratios.filter(ratio => 2 <= ratio.low <= 6 and ratio.high <= 8)

fn sharps(note: Tile) -> Int { names.sharps(note.place.fifths()) }

// In degrees, clockwise from C at the top.
fn angle(cents: F64) -> F64 { (cents * 360.0 / 1200.0).round_to(2) }

fn cents_of(steps: Int) -> F64 { tuning.cents(steps, instrument.tuning.notes) }

pub view Wheel() {
  root_cents = cents_of(instrument.root.steps(instrument.tuning))

  <svg
    class="wheel"
    viewBox="-156 -150 312 300"
    role="img"
    aria-label="The octave as a wheel of {instrument.tuning.notes} steps"
  >
    for lane in -1..=1 {
      <circle class="lane" r={naturals_lane + F64(lane) * lane_width}/>
    }
    for step in 0..Int(instrument.tuning.notes) {
      <g
        class="step"
        class.unreached={not instrument.glazing.steps.has(step)}
        transform="rotate({angle(cents_of(step))})"
      >
        <line y1="-44" y2={-rim}/>
        <circle cy={-rim} r="2.4"/>
      </g>
    }
    for ratio in marked key ratio.size {
      <Arm class="pure" degrees={angle(root_cents + ratio.cents())} length={rim + 21.0}>
        <text y="4">{ratio.label()}</text>
      </Arm>
      <line
        class="notch"
        y1={-rim - 3.0}
        y2={-rim - 10.0}
        style.rotate="{angle(root_cents + ratio.cents())}deg"
      />
    }
    for note in instrument.sounding.tiles key names.of_tile(note) {
      <line
        class="needle"
        y2={-rim}
        style.rotate="{angle(cents_of(note.steps(instrument.tuning)))}deg"
      />
    }
    for note in beads key note.place.fifths() { <Bead note={note}/> }
    <circle class="hub" r="34"/>
    <text class="size" y="1">"{cents_of(1).to_fixed(1)}¢"</text>
    <text class="unit" y="15">"a step"</text>
  </svg>
}

view Bead(note: Tile) {
  <Arm
    class="bead"
    data-name={names.of_note(note)}
    degrees={angle(cents_of(note.steps(instrument.tuning)))}
    length={naturals_lane + F64(sharps(note)) * lane_width}
  >
    <circle r="11" style.fill="{instrument.glazing.of_tile(note).bright}"/>
    <text y="4">{names.of_note(note)}</text>
  </Arm>
}

// Swings its children round the hub, and keeps them upright.
view Arm(degrees: F64, length: F64, children: view(), ...g) {
  <g style.rotate="{degrees}deg" ...>
    <g style.translate="0 {-length}px" style.rotate="{-degrees}deg">children()</g>
  </g>
}
