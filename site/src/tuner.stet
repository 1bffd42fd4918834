// The controls that divide the octave.
import icons { Icon }
import ./button { Button }
import ./instrument
import ./lore
import ./slider { Slider }
import ./tuning { Notes, Tuning, fewest_notes, most_notes }

// The chart of fifths runs between these sizes, in cents.
const narrowest_shown = 678.0
const widest_shown = 728.0

pub view Tuner() {
  <section class="tuner" aria-label="Tuning">
    <div class="count">
      <Button
        class="icon"
        aria-label="Fewer notes"
        disabled={instrument.tuning.previous() is none}
        on.press={instrument.tune_down()}
      >
        <Icon name={icons.minus}/>
      </Button>
      <p><strong>"{instrument.tuning.notes}"</strong> <span>"notes an octave"</span></p>
      <Button
        class="icon"
        aria-label="More notes"
        disabled={instrument.tuning.next() is none}
        on.press={instrument.tune_up()}
      >
        <Icon name={icons.plus}/>
      </Button>
    </div>
    <div class="segmented landmarks" role="group" aria-label="Well-known tunings">
      for notes in lore.landmarks {
        <Button
          aria-label="{notes} notes"
          aria-pressed={instrument.tuning.notes == notes}
          on.press={instrument.tune(notes)}
        >
          "{notes}"
        </Button>
      }
    </div>
    <Chart/>
    <Remark/>
  </section>
}

view Remark() {
  live is_refused = instrument.dial.refusal() is not none

  <div class="remarks">
    <p class="remark" class.refused={@is_refused} role="status">
      if instrument.scene is some(scene) {
        <em>{scene.caption}</em>
      } else {
        {lore.remark_on(instrument.dial)}
      }
    </p>
    // These lie unseen under it, so that there's room for the longest in any font and at any
    // width, and retuning never shifts the tiles under a finger.
    for index, remark in lore.remarks key index { <p class="spacer">{remark}</p> }
  </div>
}

// A slider whose track is a chart of each tuning's fifth. Those in the band keep the layout in
// order.
view Chart() {
  <div class="slider">
    <div class="chart" aria-hidden="true">
      <div
        class="band"
        style.bottom="{height_of(tuning.cents(4, 7))}%"
        style.top="{100.0 - height_of(tuning.cents(3, 5))}%"
      ></div>
      <div class="pure" style.bottom="{height_of(1200.0 * 1.5.log2())}%">
        <span>"pure fifth"</span>
      </div>
      for notes in fewest_notes..=most_notes { <Column notes={notes}/> }
    </div>
    <Slider
      aria-label="Notes in the octave"
      min={fewest_notes}
      max={most_notes}
      position={instrument.asked}
      on.choose={if Notes.of(value) is some(notes) { instrument.tune(notes) }}
    />
  </div>
}

view Column(notes: Notes) {
  fifth = tuning.cents(tuning.closest_fifth(notes), notes)

  <div
    class="column"
    class.flawed={tuning.flaw_of(notes) is not none}
    class.asked={instrument.asked == notes}
    class.current={instrument.tuning.notes == notes}
  >
    <i style.bottom="{height_of(fifth)}%"></i>
    if notes == instrument.asked or (notes % 10 == 0 and (notes - instrument.asked).abs() > 3) {
      <b>"{notes}"</b>
    }
  </div>
}

// As a percentage. A fifth that's off the chart is drawn at its edge.
fn height_of(cents: F64) -> F64 {
  (100.0 * (cents - narrowest_shown) / (widest_shown - narrowest_shown)).clamp(0.0, 100.0)
    .round_to(1)
}
