// The state of the progression, and the things that a player can do to it.
import ./desk { Desk }
import ./progression { Progression }
import ./strip { Edit }

pub var desk = Desk(Progression())

pub live progression = @desk.strip.progression

pub fn apply(change: Edit) { @desk.apply(change) }

pub fn undo() { @desk.undo() }

pub fn choose(place: Int) { @desk.choose(place) }
