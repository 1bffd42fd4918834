// Copying a link to the progression, and opening one.
import browser
import router
import widgets/dialog
import widgets/toasts
import ./instrument
import ./keeper
import ./keys
import ./link { Query, Shared }
import ./progression { Progression }
import ./button { Button }

live address =
  link.query_for(Shared { piece: keeper.desk.piece(), tuning: instrument.tuning }).address()

// The latest address that the browser wouldn't copy.
var uncopied: Text? = none

// Her own chords, while she's being asked whether to replace them.
var at_stake: Progression? = none

// Another link is another query, which loads the page afresh.
task open_link {
  (chords, pace, notes) = (router.query("chords"), router.query("pace"), router.query("notes"))
  if chords is none and pace is none and notes is none { return }
  query = Query { chords: chords else "", pace: pace else "", notes: notes else "" }
  shared = query.read() catch refusal {
    return toasts.show("That link was refused. {refusal.reason()}", kind: :error, duration: 0s)
  }

  keeper.open_shared(shared.piece)
  instrument.tune(shared.tuning.notes)

  // On a phone, the strip is below the first screen.
  await next_draw()
  Window.scroll_into_view("progression")
}

// Otherwise a reload would open the link again.
fn leave_link() { router.replace("/") }

// If another tab has changed her chords since she was asked, this asks again.
fn make_mine(given_up: Progression) {
  keeper.make_mine(given_up)
  @at_stake = if keeper.desk.is_shared() { keeper.desk.mine().progression } else { none }
  if @at_stake is none { leave_link() }
}

pub fn decline() { @at_stake = none }

// The question gives the focus back as it closes, but after a click the space bar is Hold.
action reclaim_space_bar() {
  restart if running

  _ = await Window.next_frame()
  if @at_stake is none { keys.reclaim_space_bar() }
}

action copy_link() {
  skip if running

  wanted = copy @address
  is_copied = await Clipboard.write("{window.origin}{wanted}")
  @uncopied = if is_copied { none } else { wanted }
  if is_copied { toasts.show("Link copied.", kind: :success, duration: 2s) }
}

pub view CopyLink() {
  <Button class="small" disabled={keeper.progression.chords.is_empty()} on.press={copy_link()}>
    "Copy link"
  </Button>
}

// It goes as soon as it's out of date.
pub view UncopiedLink() {
  var origin = window.origin

  if @uncopied == @address {
    <label class="uncopied">
      "This browser wouldn’t copy the link, so here it is."
      <input readonly value="{@origin}{@address}"/>
    </label>
  }
}

pub view SharedMark() {
  <div class="shared">
    <p><b>"Shared with you."</b> " It isn’t saved, and your own is untouched."</p>
    <Button class="small" on.press={make_mine(Progression())}>"Make it mine"</Button>
    <Button
      class="small"
      on.press={
        keeper.back_to_mine()
        leave_link()
      }
    >
      "Back to mine"
    </Button>
  </div>
}

pub view Question() {
  if @at_stake is some(own) {
    title = "Replace your {own.chords.size.with_noun("chord", "chords")}?"
    <dialog.AlertDialog key={own} class="confirm" aria-label={title} on.close={decline()}>
      <h2>{title}</h2>
      <p>"The shared progression will be saved in place of your own."</p>
      <div class="confirm-buttons" on.mouseup={reclaim_space_bar()}>
        <Button is_answer autofocus on.press={decline()}>"Cancel"</Button>
        <Button is_answer class="danger" on.press={make_mine(own)}>"Replace mine"</Button>
      </div>
    </dialog.AlertDialog>
  }
}
