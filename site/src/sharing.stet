// Copying a link to the progression, and opening one.
import browser
import router
import widgets/toasts
import ./button { Button }
import ./instrument
import ./keeper
import ./link { Query, Shared }
import ./progression { Progression }
import ./question { Question }

live address =
  link.query_for(Shared { piece: keeper.desk.piece(), tuning: instrument.tuning }).address()

// The latest address that the browser wouldn't copy.
var uncopied: Text? = none

// Another link is another query, which loads the page afresh.
task open_link {
  (chords, pace, notes) = (router.query("chords"), router.query("pace"), router.query("notes"))
  if chords is none and pace is none and notes is none { return }
  query = Query { chords: chords else "", pace: pace else "", notes: notes else "" }
  shared = query.read() catch refusal {
    return toasts.show("That link was refused. {refusal.reason()}", kind: :error, duration: 0s)
  }

  keeper.open_shared(shared.piece)
  instrument.tune(shared.tuning.notes)

  // On a phone, the strip is below the first screen.
  await next_draw()
  Window.scroll_into_view("progression")
}

// Otherwise a reload would open the link again.
fn leave_link() { router.replace("/") }

// If another tab has changed her chords since she was asked, this asks again.
fn make_mine(given_up: Progression?) {
  match keeper.make_mine(given_up) {
    :must_ask(own) => question.ask_about(own)
    :done => {
      question.close()
      leave_link()
    }
  }
}

fn back_to_mine() {
  keeper.back_to_mine()
  leave_link()
}

action copy_link() {
  skip if running

  wanted = copy @address
  is_copied = await Clipboard.write("{window.origin}{wanted}")
  @uncopied = if is_copied { none } else { wanted }
  if is_copied { toasts.show("Link copied.", kind: :success, duration: 2s) }
}

pub view CopyLink() {
  <Button class="small" disabled={keeper.progression.chords.is_empty()} on.press={copy_link()}>
    "Copy link"
  </Button>
}

// It goes as soon as it's out of date.
pub view UncopiedLink() {
  var origin = window.origin

  if @uncopied == @address {
    <label class="uncopied">
      "This browser wouldn’t copy the link, so here it is."
      <input readonly value="{@origin}{@address}"/>
    </label>
  }
}

pub view SharedMark() {
  if keeper.desk.is_shared() {
    <div class="shared">
      <p><b>"Shared with you."</b> " It isn’t saved, and your own is untouched."</p>
      <Button class="small" on.press={make_mine(none)}>"Make it mine"</Button>
      <Button class="small" on.press={back_to_mine()}>"Back to mine"</Button>
    </div>
  }
  <Question on.agree={make_mine(value)}/>
}
