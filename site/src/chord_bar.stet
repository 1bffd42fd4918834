// The controls for holding, choosing and moving a chord.
import icons { Icon }
import ./button { Button }
import ./instrument
import ./moves { Move }
import ./shapes { Shape }

pub view ChordBar() {
  <section class="chord-bar" aria-label="Chords">
    <Button
      class="hold"
      aria-pressed={instrument.hands.is_holding}
      on.press={instrument.toggle_hold()}
    >
      "Hold"
    </Button>
    <div class="segmented" role="group" aria-label="Ready-made chords">
      for shape in Shape.all { <ShapeButton shape={shape}/> }
    </div>
    <div class="moves" role="group" aria-label="Move the held chord">
      for move in Move.all {
        <Arrow
          move={move}
          label={move.title}
          disabled={not instrument.can_move(move)}
          on.press={instrument.nudge(move)}
        />
      }
    </div>
    <Button disabled={instrument.notes.is_empty()} on.press={instrument.silence()}>
      "Silence"
    </Button>
  </section>
}

pub view Arrow(move: Move, label: Str, disabled: Bool, on.press) {
  <Button
    class="icon arrow {move.name}"
    aria-label={label}
    data-tip={label}
    disabled={disabled}
    on.press={on.press()}
  >
    <Icon name={icons.arrow_right}/>
  </Button>
}

view ShapeButton(shape: Shape) {
  live chord = shape.on(instrument.root)
  live is_sounding = @chord?.lowest_first(instrument.tuning) == some(instrument.notes)

  <Button
    aria-pressed={@is_sounding}
    disabled={@chord is none}
    on.press={if @chord is some(chord) { instrument.hold(chord) }}
  >
    {shape.title}
  </Button>
}
