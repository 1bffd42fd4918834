// The choices of label, sound and volume.
import ./button { Button }
import ./instrument
import ./slider { Slider }
import ./voices { Timbre }

// What's written under each tile's name.
pub table Label | title: Str {
  step          | "Step"
  miss          | "Cents off pure"
  key           | "Computer key"
}

pub var label = Label.step

pub view Settings() {
  <section class="settings" aria-label="Settings">
    <div class="setting" role="group" aria-label="Label">
      "Label"
      <div class="segmented">
        for choice in Label.all {
          <Button class="small" aria-pressed={@label == choice} on.press={@label = choice}>
            {choice.title}
          </Button>
        }
      </div>
    </div>
    <div class="setting" role="group" aria-label="Sound">
      "Sound"
      <div class="segmented">
        for choice in Timbre.all {
          <Button
            class="small"
            aria-pressed={instrument.timbre == choice}
            on.press={instrument.set_timbre(choice)}
          >
            {choice.title}
          </Button>
        }
      </div>
    </div>
    <label class="setting">
      "Volume"
      <Slider
        min="0"
        max="100"
        position={instrument.volume_percent}
        on.choose={instrument.set_volume(value)}
      />
    </label>
  </section>
}
