// The strip of kept chords, and its controls.
import browser
import icons { Icon }
import page
import ./button { Button }
import ./chord { Chord }
import ./chord_bar { Arrow }
import ./instrument
import ./keeper
import ./moves { Move }
import ./names
import ./progression { Pace, most_chords }
import ./sharing { CopyLink, SharedMark, UncopiedLink }
import ./strip { Edit }

// In pixels.
const glimpse = 32.0

// This is in order, so that a chord is the same one whichever note she pressed first.
live sounding = Chord.of(instrument.notes)

pub view ProgressionBar() {
  <section id="progression" aria-label="Progression">
    <div class="deck">
      <EditButton change={:keep(@sounding)}><Icon name={icons.plus}/>"Keep"</EditButton>
      <Button
        class="play"
        class.playing={keeper.is_playing}
        disabled={keeper.progression.chords.is_empty()}
        on.press={if keeper.is_playing { keeper.stop() } else { instrument.play_progression() }}
      >
        <Icon name={if keeper.is_playing { icons.square } else { icons.play }}/>
        if keeper.is_playing { "Stop" } else { "Play" }
      </Button>
      <Chords/>
    </div>
    <Tools/>
    <StatusLine/>
  </section>
}

// Scrolls the strip to a chord. `Window.scroll_into_view` would scroll the page too, and shift the
// tiles.
fn scroll_to_chord(place: Int) {
  await next_draw()
  frame = page.rect("#strip") else return
  chord = page.rect("#strip li:nth-child({place + 1})") else return
  scroller = document.get_element_by_id("strip") else return

  // A little of each neighbor shows too, and a chord that's too wide shows its lowest notes.
  past_left = chord.x - frame.x - glimpse
  past_right = chord.x + chord.width - (frame.x + frame.width) + glimpse
  scroller.scroll_left += min(past_left, max(past_right, 0.0))
}

view Chords() {
  var count = keeper.progression.chords.size

  task follow_the_playing {
    restart on keeper.desk.current, keeper.progression

    if keeper.desk.current is some(place) { await scroll_to_chord(place) }
  }

  task follow_the_keeping {
    restart on keeper.progression.chords.size

    has_grown = keeper.progression.chords.size > @count
    @count = keeper.progression.chords.size
    if has_grown { await scroll_to_chord(@count - 1) }
  }

  task follow_the_choice {
    restart on keeper.desk.strip.chosen

    if keeper.desk.strip.chosen is some(place) { await scroll_to_chord(place) }
  }

  <div id="strip">
    if keeper.progression.chords.is_empty() {
      <p>"Play a chord, and press Keep to begin a progression."</p>
    } else {
      <ol aria-label="Kept chords">
        for place, chord in keeper.progression.chords key place {
          <li><KeptChord place={place} chord={chord}/></li>
        }
      </ol>
    }
  </div>
}

view KeptChord(place: Int, chord: Chord) {
  fn press() {
    instrument.hold(chord)
    keeper.choose(place)
  }

  <Button
    class="kept"
    aria-pressed={keeper.desk.strip.chosen == place}
    aria-current={if keeper.desk.current == place { "true" }}
    on.press={press()}
  >
    {chord.lowest_first(instrument.tuning).map(names.of_tile).join(" ")}
  </Button>
}

view Tools() {
  <div class="tools">
    <div class="tool" role="group" aria-label="Pace">
      <span class="wide-only">"Pace"</span>
      <div class="segmented paces">
        for pace in Pace.all {
          <Button
            class="small"
            aria-label={pace.seconds.with_noun("second", "seconds")}
            aria-pressed={keeper.desk.pace == pace}
            on.press={keeper.set_pace(pace)}
          >
            "{pace.seconds} s"
          </Button>
        }
      </div>
    </div>
    <div class="tool" role="group" aria-label="Move the progression">
      <span>"Move all"</span>
      for move in Move.all {
        <Arrow
          move={move}
          label="Progression {move.title.lower_ascii()}"
          disabled={keeper.progression.chords.is_empty()}
          on.press={keeper.nudge(move, instrument.tuning)}
        />
      }
    </div>
    <div class="segmented" role="group" aria-label="The chosen chord">
      <EditButton class="small" change={:replace(@sounding)}>"Replace"</EditButton>
      <EditButton class="small" change={:shift_earlier}>"Earlier"</EditButton>
      <EditButton class="small" change={:shift_later}>"Later"</EditButton>
      <EditButton class="small" change={:remove}>"Remove"</EditButton>
    </div>
    <div class="segmented">
      <Button class="small" disabled={not keeper.desk.can_undo()} on.press={keeper.undo()}>
        "Undo"
      </Button>
      <EditButton class="small" change={:clear}>"Clear"</EditButton>
      <CopyLink/>
    </div>
  </div>
}

view EditButton(change: Edit, children: view(), ...button) {
  <Button disabled={not keeper.desk.allows(change)} on.press={keeper.apply(change)} ...>
    children()
  </Button>
}

view StatusLine() {
  // This takes the focus from a button in it that goes away, which keeps her place.
  <div
    class="status-line"
    tabindex="-1"
    on.keydown.space={if event.target_is_self { event.prevent_default() }}
  >
    <p class="tally" role="status">
      if keeper.progression.chords.size == most_chords {
        <b>"The strip is full, with {most_chords} chords."</b>
      } else {
        "{keeper.progression.chords.size} of {most_chords} chords kept."
      }
    </p>
    <SharedMark/>
    <UncopiedLink/>
    if keeper.has_failed_to_save {
      <p class="trouble" role="alert">
        "Your progression couldn’t be saved. It still plays, but your changes won’t outlast this page."
      </p>
    } else if keeper.is_unreadable {
      <p class="trouble" role="alert">"Your saved progression couldn’t be read."</p>
    }
  </div>
}
