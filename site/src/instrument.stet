// The state of the instrument, and the things that a player can do to it.
import ./chord { Chord }
import ./dial { Dial }
import ./moves { Move }
import ./notice
import ./glazes { Glazing }
import ./hands { Finger, Hands }
import ./keeper
import ./pan { Pan, Percent }
import ./purity { Purity }
import ./scenes { Scene }
import ./speaker { Speaker }
import ./tile { Tile }
import ./tuning { Notes }
import ./twins
import ./voices { Timbre }

pub var dial = Dial()
pub var hands = Hands()
pub var pan = Pan()
pub var timbre = Timbre.organ
pub var volume_percent = 80

// What a demonstration is playing. It goes on to its next scene only if this one is still here.
pub var scene: Scene? = none

pub live tuning = @dial.tuning
pub live asked = @dial.asked
pub live glazing = Glazing(@tuning)
pub live sounding = @hands.sounding().plus(keeper.sounding)
pub live notes = @sounding.lowest_first(@tuning)

// The note that intervals are measured from.
pub live root = @notes.first() else tile.middle_c

task sound {
  restart on @sounding, @tuning, @timbre, @volume_percent

  Speaker.play(voices.of_chord(@sounding, @tuning), @timbre, F64(@volume_percent) / 100.0)
}

// A key that's let go in another window is never reported.
task lift_fingers_on_leaving {
  loop {
    await Window.wait_for(["blur"])
    @hands.cancel_all()
  }
}

// How near the interval from the root to this tile comes to pure.
pub fn purity_of(note: Tile) -> Purity {
  purity.of_steps(@root.interval_to(note).steps(@tuning), @tuning)
}

pub fn show(next: Scene) {
  keeper.stop()
  @dial.turn_to(next.notes)
  @hands.hold(next.chord)
  @pan.show(next.chord, @hands)
  @scene = next
}

// Each choice of a chord or a tuning calls this, even if it's the one that's already playing. A
// finger that slides or lifts needn't, since a scene begins with none down.
pub fn take_over() { @scene = none }

pub fn tune(count: Notes) {
  take_over()
  @dial.turn_to(count)
}

pub fn tune_up() {
  if @tuning.next() is some(finer) { tune(finer.notes) }
}

pub fn tune_down() {
  if @tuning.previous() is some(coarser) { tune(coarser.notes) }
}

// A finger or the mouse has come down on the keyboard, though perhaps beside the stars.
pub fn touch(finger: Finger) { @hands.land(finger) }

pub fn press(finger: Finger, tile: Tile) {
  take_over()
  @hands.press(finger, tile)
}

pub fn slide(finger: Finger, to: Tile?) { @hands.slide(finger, to) }

pub fn release(finger: Finger) { @hands.release(finger) }

pub fn cancel(finger: Finger) { @hands.cancel(finger) }

pub fn pan_to(percent: Percent) { @pan.slide_to(percent, @hands) }

pub fn lift_keys() { @hands.cancel_keys() }

pub fn toggle_hold() {
  take_over()
  if @hands.is_holding { return @hands.set_holding(false) }
  @hands.hold_along_with(keeper.sounding)
  keeper.stop()
}

pub fn hold(chord: Chord) {
  take_over()
  keeper.stop()
  @hands.hold(chord)
  @pan.show(chord, @hands)
}

pub fn silence() {
  take_over()
  keeper.stop()
  @hands.silence()
}

// Silences the keyboard, and turns Hold off too.
pub fn let_go() {
  take_over()
  keeper.stop()
  @hands.silence()
  @hands.set_holding(false)
}

pub fn play_progression() {
  take_over()
  @hands.set_holding(false)
  keeper.play()
}

pub fn can_move(move: Move) -> Bool {
  not @hands.held.tiles.is_empty() and twins.route(@hands.held.tiles, move.by, @tuning) is not none
}

pub fn nudge(move: Move) {
  take_over()
  went_by = @hands.nudge(move.by, @tuning)
    else return notice.show("That would take the chord off the keyboard.", 2s)
  @pan.show(@hands.held, @hands)
  if went_by != move.by { notice.show(twins.notice, 3s) }
}

pub fn set_timbre(chosen: Timbre) { @timbre = chosen }

pub fn set_volume(percent: Int) { @volume_percent = percent }
