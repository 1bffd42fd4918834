import ./field { Field }
import ./speaker { Speaker }
import ./synth { Synth }

with Speaker = Synth {}

view Page() {
  <main class="dark page" on.pointerup={Speaker.wake()}>
    <header class="masthead">
      <h1>"Nineteen Notes " <em>"and More"</em></h1>
    </header>
    <Field/>
  </main>
}
