import widgets/toasts
import widgets/tooltips
import ./wheel { Wheel }
import ./chord_bar { ChordBar }
import ./comparison { Comparison }
import ./demos { Demos }
import ./field { Field }
import ./fingers
import ./guide { Guide }
import ./keys
import ./notice { Notice }
import ./progression_bar { ProgressionBar }
import ./readout { Readout }
import ./settings { Settings }
import ./speaker { Speaker }
import ./synth { Synth }
import ./tuner { Tuner }

with Speaker = Synth {}

view Page() {
  <main
    class="dark page"
    on.pointerdown={fingers.land(event)}
    on.pointercancel={fingers.lift(event)}
    on.pointerup={
      fingers.lift(event)
      Speaker.wake()
    }
    // A tap sends this too, and focuses its button just before, which is after its pointerup.
    on.mouseup={keys.reclaim_space_bar()}
    on.keydown={
      keys.key_down(event)
      Speaker.wake()
    }
    on.keyup={keys.key_up(event)}
  >
    <header class="masthead">
      <hgroup>
        <h1>"Nineteen Notes " <em>"and More"</em></h1>
        <p>"Divide the octave anew, and every chord keeps its shape."</p>
      </hgroup>
      <Demos/>
    </header>
    <Tuner/>
    <div class="stage">
      <div class="console">
        <Field/>
        <ChordBar/>
        <ProgressionBar/>
        <Settings/>
      </div>
      <aside class="panel" aria-label="What's sounding">
        <Wheel/>
        <Readout/>
      </aside>
    </div>
    <div class="notes">
      <Guide/>
      <Comparison/>
    </div>
    <Notice/>
    <toasts.ToastList/>
    <tooltips.Tooltips/>
  </main>
}
