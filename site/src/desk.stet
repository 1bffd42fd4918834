// The music desk, which has the progression that's on show, how it was edited and where it has been
// played to.
import extra/undo { History }
import ./chord { Chord }
import ./progression { Pace, Piece }
import ./strip { Edit, Strip }

pub type Desk {
  pub readonly strip: Strip,
  pub readonly pace: Pace,
  // The place of the chord that's being played.
  pub readonly current: Int? = none,
  history: History<Strip> = History<Strip>.new(max_steps: Size.largest()),
}
  claim if @current is some(place) { 0 <= place < @strip.progression.chords.size }

pub fn Desk.new(piece: Piece) -> Desk {
  claim result.piece() == piece and not result.is_playing()

  Desk { strip: Strip(piece.progression), pace: piece.pace }
}

pub fn Desk.piece(self) -> Piece { Piece { progression: @strip.progression, pace: @pace } }

pub fn Desk.is_playing(self) -> Bool { @current is not none }

// What the progression adds to the sound.
pub fn Desk.sounding(self) -> Chord {
  claim if @current is some(place) {
    result == @strip.progression.chords[place]
  } else {
    result.tiles.is_empty()
  }

  if @current is some(place) { @strip.progression.chords[place] } else { Chord() }
}

pub fn Desk.choose(edit self, place: Int) {
  require 0 <= place < @strip.progression.chords.size

  @strip.choose(place)
}

pub fn Desk.allows(self, change: Edit) -> Bool {
  (change is :move(_) or not @is_playing()) and @strip.after(change) is not none
}

pub fn Desk.apply(edit self, change: Edit) {
  // While it plays it can be moved, without losing its place, but not otherwise edited.
  claim if (change is :move(_) or not old @is_playing())
      and (old @strip).after(change) is some(after) {
    @strip == after
  } else {
    @strip == old @strip
  }

  claim @current == old @current and @pace == old @pace

  if @allows(change) and @strip.after(change) is some(after) and after != @strip {
    @history.record(replace(edit @strip, after))
  }
}

pub fn Desk.can_undo(self) -> Bool { not @is_playing() and @history.can_undo() }

pub fn Desk.undo(edit self) {
  claim if old @is_playing() { @strip == old @strip }
  claim @current == old @current and @pace == old @pace

  if @can_undo() { @history.undo(edit @strip) }
}

pub fn Desk.set_pace(edit self, pace: Pace) {
  claim identical(self, Desk { ..old self, pace })

  @pace = pace
}

pub fn Desk.play(edit self) {
  claim identical(self, Desk { ..old self, current: @current })
  claim @strip.progression.chords.is_empty() or @current == 0

  if not @strip.progression.chords.is_empty() { @current = 0 }
}

// After the last chord comes the first.
pub fn Desk.advance(edit self) {
  claim identical(self, Desk { ..old self, current: @current })
  claim @current == (old @current).map(place => (place + 1) % @strip.progression.chords.size)

  next = (@current else return) + 1
  @current = if next == @strip.progression.chords.size { 0 } else { next }
}

pub fn Desk.stop(edit self) {
  claim identical(self, Desk { ..old self, current: none })

  @current = none
}
