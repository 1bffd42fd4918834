import widgets/toasts
import widgets/tooltips
import ./chord_bar { ChordBar }
import ./field { Field }
import ./speaker { Speaker }
import ./synth { Synth }
import ./tuner { Tuner }

with Speaker = Synth {}

view Page() {
  <main class="dark page" on.pointerup={Speaker.wake()}>
    <header class="masthead">
      <h1>"Nineteen Notes " <em>"and More"</em></h1>
    </header>
    <Tuner/>
    <Field/>
    <ChordBar/>
    <toasts.ToastList/>
    <tooltips.Tooltips/>
  </main>
}
