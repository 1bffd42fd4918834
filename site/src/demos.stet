// Plays a demonstration on the real instrument, until it ends or the player takes over.
import icons { Icon }
import ./instrument
import ./scenes { Demo, Scene }
import ./stop { Stop }

const scene_length = 5s

var playing: Demo? = none
pub var scene: Scene? = none

live is_taken_over = @scene is some(shown)
  and (instrument.asked != shown.notes or instrument.hands.held != shown.chord)

action play(demo: Demo) {
  restart if running

  @playing = demo
  for next in demo.scenes() {
    @scene = next
    instrument.tune(next.notes)
    instrument.hold(next.chord)
    await sleep(scene_length)
  }

  forget()
  instrument.let_go()
}

task give_way {
  run while @is_taken_over

  play.stop()
  forget()
}

fn stop() {
  play.stop()
  forget()
  instrument.let_go()
}

fn forget() {
  @playing = none
  @scene = none
}

pub view Demos() {
  <div class="demos" role="group" aria-label="Demonstrations">
    for demo in Demo.all {
      is_playing = @playing == demo
      <Stop
        class="small"
        aria-pressed={is_playing}
        on.press={if is_playing { stop() } else { play(demo) }}
      >
        <Icon name={if is_playing { icons.square } else { icons.play }}/>
        {demo.title}
      </Stop>
    }
  </div>
}
