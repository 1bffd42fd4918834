// Plays a demonstration on the real instrument, until it ends or the player takes over.
import icons { Icon }
import ./button { Button }
import ./instrument
import ./scenes { Demo }

const scene_length = 5s

var started: Demo? = none
live playing = if instrument.scene is none { none } else { @started }

action play(demo: Demo) {
  restart if running

  @started = demo
  for scene in demo.scenes() {
    instrument.show(scene)
    await sleep(scene_length)
    if instrument.scene is none { return }
  }

  instrument.silence_and_end_hold()
}

pub view Demos() {
  <div class="demos" role="group" aria-label="Demonstrations">
    for demo in Demo.all {
      is_playing = @playing == demo
      <Button
        class="small"
        aria-pressed={is_playing}
        on.press={if is_playing { instrument.silence_and_end_hold() } else { play(demo) }}
      >
        <Icon name={if is_playing { icons.square } else { icons.play }}/>
        {demo.title}
      </Button>
    }
  </div>
}
