// The question that Make it mine asks, before it replaces her own chords.
import browser
import widgets/dialog
import ./button { Button }
import ./fingers
import ./keys
import ./progression { Progression }

// Two taps that begin within this many milliseconds are a double one.
const double_tap = 500.0

// Her own chords, while she's being asked whether to replace them.
var at_stake: Progression? = none

pub fn ask_about(own: Progression) { @at_stake = own }

pub fn close() { @at_stake = none }

// The dialog never hears Escape itself, since keys.stet takes that for Silence on its way in.
task close_on_escape {
  window.on_keydown(event => if event.key == "Escape" { close() }, capture: true)
}

// The dialog gives the focus back as it closes, but after a click the space bar is Hold.
action drop_returned_focus() {
  restart if running

  _ = await Window.next_frame()
  if @at_stake is none { keys.reclaim_space_bar() }
}

// `on.agree` is sent the chords that she has agreed to lose.
pub view Question(on.agree: Progression) {
  if @at_stake is some(own) {
    title = "Replace your {own.chords.size.with_noun("chord", "chords")}?"
    <dialog.AlertDialog key={own} class="confirm" aria-label={title} on.close={close()}>
      <h2>{title}</h2>
      <p>"The shared progression will be saved in place of your own."</p>
      <Answers on.agree={on.agree(own)}/>
    </dialog.AlertDialog>
  }
}

// These can appear under a double tap. Stet drops a second click, but a spare finger sends none.
view Answers(on.agree) {
  var asked_at = fingers.landed_at
  live is_too_soon = fingers.landed_at - @asked_at < double_tap

  <div class="confirm-buttons" on.mouseup={drop_returned_focus()}>
    <Button needs_click={@is_too_soon} autofocus on.press={close()}>"Cancel"</Button>
    <Button needs_click={@is_too_soon} class="danger" on.press={on.agree()}>"Replace mine"</Button>
  </div>
}
