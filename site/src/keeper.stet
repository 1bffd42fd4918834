// The state of the progression, and the things that a player can do to it.
import storage
import ./desk { Adoption, Desk }
import ./moves { Move }
import ./notice
import ./progression { Pace, Piece, Progression }
import ./strip { Edit }
import ./tuning { Tuning }

live saved =
  storage.slot("progression", Piece {}, shows_notice: false, on.outside_change: take_up_saved())

pub var desk = Desk(@saved.value)

pub live has_failed_to_save = @saved.has_failed
pub live is_unreadable = @saved.is_unreadable
pub live progression = @desk.strip.progression
pub live is_playing = @desk.is_playing()
pub live sounding = @desk.sounding()

// Each chord is timed from when the last was due, so that late timers don't add up to a drag.
task keep_time {
  run while @is_playing

  var due = Clock.monotonic()
  loop {
    due += 1s * @desk.pace.seconds
    await sleep(due - Clock.monotonic())
    @desk.advance()

    // After a stall it takes up a new beat, and doesn't rush to catch up.
    if Clock.monotonic() - due > 250ms { due = Clock.monotonic() }
  }
}

fn take_up_saved() { @desk.take_up(@saved.value) }

// This first catches up with any other tab. It saves only if her own progression has changed.
fn save_after<T>(change: fn(edit Desk) -> T) -> T {
  @saved.read_again()
  before = @desk.mine()
  outcome = change(edit @desk)
  if @desk.mine() != before { @saved.set(@desk.mine()) }
  outcome
}

pub fn apply(change: Edit) { save_after(desk => desk.apply(change)) }

pub fn nudge(move: Move, tuning: Tuning) {
  went_by = save_after(desk => desk.nudge(move.by, tuning))
  notice.report(:progression, move, went_by)
}

pub fn undo() { save_after(desk => desk.undo()) }

pub fn choose(place: Int) { @desk.choose(place) }

pub fn set_pace(pace: Pace) { save_after(desk => desk.set_pace(pace)) }

pub fn play() { @desk.play() }

pub fn stop() { @desk.stop() }

pub fn open_shared(piece: Piece) { @desk.open_shared(piece) }

pub fn back_to_mine() { @desk.back_to_mine() }

pub fn make_mine(given_up: Progression?) -> Adoption {
  save_after(desk => desk.make_mine(given_up))
}
