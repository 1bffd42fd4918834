// The music desk, which has the progression that's on show and remembers how it was edited.
import extra/undo { History }
import ./progression { Progression }
import ./strip { Edit, Strip }

pub type Desk { pub readonly strip: Strip, history: History<Strip> }

pub fn Desk.new(take progression: Progression) -> Desk {
  Desk { strip: Strip(progression), history: History<Strip>.new(max_steps: Size.largest()) }
}

pub fn Desk.choose(edit self, place: Int) {
  require 0 <= place < @strip.progression.chords.size

  @strip.choose(place)
}

pub fn Desk.allows(self, change: Edit) -> Bool { @strip.after(change) is not none }

pub fn Desk.apply(edit self, change: Edit) {
  after = @strip.after(change) else return
  if after != @strip { @history.record(replace(edit @strip, after)) }
}

pub fn Desk.can_undo(self) -> Bool { @history.can_undo() }

pub fn Desk.undo(edit self) { @history.undo(edit @strip) }
