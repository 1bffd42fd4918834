// A progression with a chosen chord, and the ways to edit it.
import ./chord { Chord }
import ./progression { Progression }

pub type Edit = keep(Chord)

pub type Strip { pub readonly progression: Progression, pub readonly chosen: Int? = none }
  claim if @chosen is some(place) { 0 <= place < @progression.chords.size }

pub fn Strip.new(take progression: Progression) -> Strip { Strip { progression } }

pub fn Strip.choose(edit self, place: Int) {
  require 0 <= place < @progression.chords.size
  claim @chosen == place and @progression == old @progression

  @chosen = place
}

// The strip as an edit would leave it, or none if that edit can't be made.
pub fn Strip.after(self, change: Edit) -> Strip? {
  match change {
    :keep(chord) => @keeping(chord)
  }
}

fn Strip.keeping(self, chord: Chord) -> Strip? {
  claim (result is none) == (chord.tiles.is_empty() or @progression.chords.size == 16)
  claim if result is some(after) {
    after.progression.chords == @progression.chords + [chord] and after.chosen == @chosen
  }

  Strip { progression: try Progression.of(@progression.chords + [chord]), chosen: @chosen }
}
