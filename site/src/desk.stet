// The music desk, which has the progression that's on show, how it was edited and where it has been
// played to.
import extra/undo { History }
import ./chord { Chord, is_transposed }
import ./interval { Interval }
import ./progression { Pace, Piece, Progression, keeps_every_interval }
import ./strip { Edit, Strip }
import ./tuning { Tuning }
import ./twins

pub type Desk {
  pub readonly strip: Strip,
  pub readonly pace: Pace,
  // The place of the chord that's being played.
  pub readonly current: Int? = none,
  history: History<Strip> = History<Strip>.new(max_steps: Size.largest()),
  // Her own, while one from a link is on show.
  set_aside: Piece? = none,
}
  claim if @current is some(place) { 0 <= place < @strip.progression.chords.size }

pub fn Desk.new(piece: Piece) -> Desk {
  claim result.piece() == piece and not result.is_playing() and not result.is_shared()

  Desk { strip: Strip(piece.progression), pace: piece.pace }
}

pub fn Desk.piece(self) -> Piece { Piece { progression: copy @strip.progression, pace: @pace } }

pub fn Desk.is_shared(self) -> Bool { @set_aside is not none }

// Her own progression and its pace, which are what's saved.
pub fn Desk.mine(self) -> Piece { @set_aside else @piece() }

// Whatever has been done to a shared progression, her own is as it was.
spec fn Desk.spares_mine(self, before: Desk) -> Bool {
  @is_shared() == before.is_shared() and (not @is_shared() or @mine() == before.mine())
}

pub fn Desk.is_playing(self) -> Bool { @current is not none }

// What the progression adds to the sound.
pub fn Desk.sounding(self) -> Chord {
  claim if @current is some(place) {
    result == @strip.progression.chords[place]
  } else {
    result.tiles.is_empty()
  }

  if @current is some(place) { @strip.progression.chords[place] } else { Chord() }
}

pub fn Desk.choose(edit self, place: Int) {
  require 0 <= place < @strip.progression.chords.size
  claim @strip.chosen == place and @piece() == old @piece() and @spares_mine(old self)

  @strip.choose(place)
}

pub fn Desk.allows(self, change: Edit) -> Bool {
  (change is :move(_) or not @is_playing()) and @strip.after(change) is not none
}

pub fn Desk.apply(edit self, change: Edit) {
  // While it plays it can be moved, without losing its place, but not otherwise edited.
  claim if (change is :move(_) or not old @is_playing())
      and (old @strip).after(change) is some(after) {
    @strip == after
  } else {
    @strip == old @strip
  }

  claim @current == old @current and @pace == old @pace and @spares_mine(old self)

  if @allows(change) and @strip.after(change) is some(after) and after != @strip {
    @history.record(replace(edit @strip, after))
  }
}

// Moves the progression by an arrow's step, to twins if need be. It returns the interval that every
// chord went by, or none if they're stuck.
pub fn Desk.nudge(edit self, step: Interval, tuning: Tuning) -> Interval? {
  spec before = old @strip.progression
  claim if result is none { identical(self, old self) }
  claim if result is not none {
    every i in 0..before.chords.size {
      is_transposed(before.chords[i], @strip.progression.chords[i], step, tuning)
    }
  }

  claim if before.moved(step) is some(after) { @strip.progression == after and result == step }
  claim keeps_every_interval(before, @strip.progression)
  claim result == twins.route(before.notes(), step, tuning)
  claim if result is some(by) { before.moved(by) == some(@strip.progression) }
  claim @current == old @current and @pace == old @pace and @spares_mine(old self)

  by = try twins.route(@strip.progression.notes(), step, tuning)
  @apply(:move(by))
  by
}

pub fn Desk.can_undo(self) -> Bool { not @is_playing() and @history.can_undo() }

pub fn Desk.undo(edit self) {
  claim if old @is_playing() { @strip == old @strip }
  claim @current == old @current and @pace == old @pace and @spares_mine(old self)

  if @can_undo() { @history.undo(edit @strip) }
}

pub fn Desk.set_pace(edit self, pace: Pace) {
  claim identical(self, Desk { ..old self, pace })

  @pace = pace
}

pub fn Desk.play(edit self) {
  claim identical(self, Desk { ..old self, current: @current })
  claim @strip.progression.chords.is_empty() or @current == 0

  if not @strip.progression.chords.is_empty() { @current = 0 }
}

// After the last chord comes the first.
pub fn Desk.advance(edit self) {
  claim identical(self, Desk { ..old self, current: @current })
  claim @current == (old @current).map(place => (place + 1) % @strip.progression.chords.size)

  next = (@current else return) + 1
  @current = if next == @strip.progression.chords.size { 0 } else { next }
}

pub fn Desk.stop(edit self) {
  claim identical(self, Desk { ..old self, current: none })

  @current = none
}

pub fn Desk.open_shared(edit self, piece: Piece) {
  claim @piece() == piece and @is_shared() and not @is_playing() and not @can_undo()
  claim @mine() == old @mine()

  self = Desk { ..Desk(piece), set_aside: @mine() }
}

pub fn Desk.back_to_mine(edit self) {
  claim @piece() == old @mine() and not @is_shared() and not @can_undo()

  self = Desk(@mine())
}

// How Make it mine went. If it must ask, `own` has the chords that she would lose.
pub type Adoption = done | must_ask(own: Progression)

// This is one edit of her own progression, so Undo brings back the chords that she had. `given_up`
// has the chords that she has agreed to lose, if she has been asked.
pub fn Desk.make_mine(edit self, given_up: Progression?) -> Adoption {
  // Any chords that she had are still hers, unless they're the very ones that she gave up.
  spec own = (old @mine()).progression
  claim own.chords.is_empty() or given_up == own or own.has_same_chords(@mine().progression)

  // It's refused only if she has yet to be asked about those, and then nothing changes.
  claim if own.chords.is_empty() or given_up == own or own.has_same_chords(old @strip.progression) {
    result == :done and @mine() == old @piece() and not @is_shared() and @current == old @current
  } else {
    result == :must_ask(own) and identical(self, old self)
  }

  former = copy (@set_aside else return :done).progression
  is_at_stake = not former.chords.is_empty() and not former.has_same_chords(@strip.progression)
  if is_at_stake and given_up != former { return :must_ask(former) }
  @set_aside = none
  @history.clear()
  if former != @strip.progression { @history.record(Strip(former)) }
  :done
}

// Another tab has saved this as her own. Its work can't be undone here, where that would erase it.
pub fn Desk.take_up(edit self, saved: Piece) {
  claim @mine() == saved and @is_shared() == old @is_shared()
  claim if @is_shared() {
    @strip == old @strip and @current == old @current
  } else {
    not @can_undo()
  }

  if @is_shared() { @set_aside = saved } else { self = Desk(saved) }
}
