// What an arrow has to say. She's likely to press it again at once, so unlike one of Stet's toasts,
// this keeps clear of the arrows and takes no press.
import browser
import page { Rect }
import ./interval { Interval }
import ./moves { Move }

// In pixels, from the foot of the screen and from whatever it keeps clear of.
const margin = 12.0

var words: Text? = none

pub type Subject = chord | progression

// `went_by` is the interval that the subject really moved by, and is none if it was stuck.
pub fn report(subject: Subject, move: Move, went_by: Interval?) {
  match (went_by, subject) {
    (none, :chord) => show("That would take the chord off the keyboard.", 2s)
    (none, :progression) =>
      show("That would take a note of the progression off the keyboard, so nothing moved.", 5s)
    (some(by), _) => if by != move.by { show("Changed the spelling to stay on the keyboard.", 3s) }
  }
}

action show(text: Text, duration: Duration) {
  restart if running

  @words = text
  await sleep(duration)
  @words = none
}

// Where the notice's top goes, to be as low as it can without meeting any of the others.
fn top_for(notice: Rect, screen_height: F64, others: [Rect]) -> F64 {
  lowest = screen_height - margin - notice.height
  tops = [lowest] + others.map(other => min(other.y - margin - notice.height, lowest))
  clear = tops.filter(y => y >= 0.0 and not others.any(it => it.overlaps(Rect { ..notice, y })))
  clear.max() else lowest
}

fn boxes_of(selector: Str) -> List<Rect> {
  document.query_selector_all(selector).map(element => {
    box = element.get_bounding_client_rect()
    Rect { x: box.x, y: box.y, width: box.width, height: box.height }
  })
}

pub view Notice() {
  var top = 0.0

  // She may scroll while it shows.
  task keep_clear {
    run while @words is not none
    restart on @words

    await next_draw()
    loop {
      if page.rect("#notice") is some(notice) {
        @top = top_for(notice, F64(Window.size().1), boxes_of(".arrow, .toasts .toast"))
      }

      _ = await Window.next_frame()
    }
  }

  <div role="status">
    if @words is some(text) {
      <p id="notice" class="toast" style.top="{@top}px">{text}</p>
    }
  </div>
}
