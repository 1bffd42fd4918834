// The state of the progression, and the things that a player can do to it.
import widgets/toasts
import ./desk { Desk }
import ./moves { Move }
import ./progression { Pace, Progression }
import ./strip { Edit }

pub var desk = Desk(Progression())

pub live progression = @desk.strip.progression
pub live is_playing = @desk.is_playing()
pub live sounding = @desk.sounding()

// Each chord is timed from when the last was due, so that late timers don't add up to a drag.
task keep_time {
  run while @is_playing

  var due = Clock.monotonic()
  loop {
    due += 1s * @desk.pace.seconds
    await sleep(due - Clock.monotonic())
    @desk.advance()

    // After a stall it takes up a new beat, and doesn't rush to catch up.
    if Clock.monotonic() - due > 250ms { due = Clock.monotonic() }
  }
}

pub fn apply(change: Edit) { @desk.apply(change) }

pub fn nudge(move: Move) {
  if @desk.allows(:move(move.by)) { return apply(:move(move.by)) }
  toasts.show("That would take a note of the progression off the keyboard, so nothing moved.")
}

pub fn undo() { @desk.undo() }

pub fn choose(place: Int) { @desk.choose(place) }

pub fn set_pace(pace: Pace) { @desk.set_pace(pace) }

pub fn play() { @desk.play() }

pub fn stop() { @desk.stop() }
