// The state of the progression, and the things that a player can do to it.
import widgets/toasts
import ./desk { Desk }
import ./moves { Move }
import ./progression { Progression }
import ./strip { Edit }

pub var desk = Desk(Progression())

pub live progression = @desk.strip.progression

pub fn apply(change: Edit) { @desk.apply(change) }

pub fn nudge(move: Move) {
  if @desk.allows(:move(move.by)) { return apply(:move(move.by)) }
  toasts.show("That would take a note of the progression off the keyboard, so nothing moved.")
}

pub fn undo() { @desk.undo() }

pub fn choose(place: Int) { @desk.choose(place) }
