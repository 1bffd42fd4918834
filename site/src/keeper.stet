// The state of the progression, and the things that a player can do to it.
import ./progression { Progression }
import ./strip { Edit, Strip }

pub var strip = Strip(Progression())

pub live progression = @strip.progression

pub fn allows(change: Edit) -> Bool { @strip.after(change) is not none }

pub fn apply(change: Edit) { @strip = @strip.after(change) else return }

pub fn choose(place: Int) { @strip.choose(place) }
