// The state of the instrument, and the things that a player can do to it.
import ./chord { Chord }
import ./dial { Dial }
import ./moves { Move }
import ./notice
import ./glazes { Glazing }
import ./hands { Finger, Hands }
import ./keeper
import ./pan { Pan, Percent }
import ./purity { Purity }
import ./scenes { Scene }
import ./speaker { Speaker }
import ./tile { Tile }
import ./tuning { Notes }
import ./twins
import ./voices { Timbre }

pub var dial = Dial()
pub var hands = Hands()
pub var pan = Pan()
pub var timbre = Timbre.organ
pub var volume_percent = 80

// What a demonstration is playing. It goes on to its next scene only if this one is still here.
pub var scene: Scene? = none

pub live tuning = @dial.tuning
pub live asked = @dial.asked
pub live glazing = Glazing(@tuning)
pub live sounding = @hands.sounding().plus(keeper.sounding)
pub live notes = @sounding.lowest_first(@tuning)

// The note that intervals are measured from.
pub live root = @notes.first() else tile.middle_c

task sound {
  restart on @sounding, @tuning, @timbre, @volume_percent

  Speaker.play(voices.of_chord(@sounding, @tuning), @timbre, F64(@volume_percent) / 100.0)
}

// A key that's let go in another window is never reported.
task lift_fingers_on_leaving {
  loop {
    await Window.wait_for(["blur"])
    @hands.cancel_all()
  }
}

// How near the interval from the root to this tile comes to pure.
pub fn purity_of(note: Tile) -> Purity {
  purity.of_steps(@root.interval_to(note).steps(@tuning), @tuning)
}

// Each choice of a chord or a tuning calls this, even if it's the one that's already playing. A
// finger that slides or lifts needn't, since a scene begins with none down.
fn end_demonstration() { @scene = none }

// Ends whatever is playing by itself, which is a demonstration or the progression.
fn take_over() {
  end_demonstration()
  keeper.stop()
}

// A scene does just what a player would, which ends the scene before it.
pub fn show(next: Scene) {
  tune(next.notes)
  hold(next.chord)
  @scene = next
}

pub fn tune(count: Notes) {
  end_demonstration()
  @dial.turn_to(count)
}

pub fn tune_up() {
  if @tuning.next() is some(finer) { tune(finer.notes) }
}

pub fn tune_down() {
  if @tuning.previous() is some(coarser) { tune(coarser.notes) }
}

// This is for a finger or the mouse, even one that's beside the stars or is braking the page.
pub fn land_on_keyboard(finger: Finger) { @hands.land(finger) }

pub fn press_tile(finger: Finger, tile: Tile) {
  end_demonstration()
  @hands.press(finger, tile)
}

pub fn slide(finger: Finger, to: Tile?) { @hands.slide(finger, to) }

pub fn release(finger: Finger) { @hands.release(finger) }

// Unlike `release`, this never drops a held note.
pub fn cancel(finger: Finger) { @hands.cancel(finger) }

pub fn pan_to(percent: Percent) { @pan.slide_to(percent, @hands) }

pub fn lift_keys() { @hands.cancel_keys() }

// This catches the progression's chord before stopping it.
pub fn toggle_hold() {
  if @hands.is_holding {
    @hands.set_holding(false)
  } else {
    @hands.hold_along_with(keeper.sounding)
  }

  take_over()
}

pub fn hold(chord: Chord) {
  take_over()
  @hands.hold(chord)
  @pan.show(chord, @hands)
}

pub fn silence() {
  take_over()
  @hands.silence()
}

pub fn silence_and_end_hold() {
  silence()
  @hands.set_holding(false)
}

pub fn play_progression() {
  end_demonstration()
  @hands.set_holding(false)
  keeper.play()
}

pub fn can_move(move: Move) -> Bool {
  not @hands.held.tiles.is_empty() and twins.route(@hands.held.tiles, move.by, @tuning) is not none
}

pub fn nudge(move: Move) {
  end_demonstration()
  went_by = @hands.nudge(move.by, @tuning)
  if went_by is not none { @pan.show(@hands.held, @hands) }
  notice.report(:chord, move, went_by)
}

pub fn set_timbre(chosen: Timbre) { @timbre = chosen }

pub fn set_volume(percent: Int) { @volume_percent = percent }
