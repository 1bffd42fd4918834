// A progression with a chosen chord, and the ways to edit it.
import ./chord { Chord }
import ./interval { Interval }
import ./progression { Progression }

// Replacing, shifting and removing are of the chosen chord.
pub type Edit =
  | keep(Chord)
  | replace(Chord)
  | shift_earlier
  | shift_later
  | remove
  | clear
  | move(Interval)

pub type Strip { pub readonly progression: Progression, pub readonly chosen: Int? = none }
  claim if @chosen is some(place) { 0 <= place < @progression.chords.size }

pub fn Strip.new(take progression: Progression) -> Strip { Strip { progression } }

pub fn Strip.choose(edit self, place: Int) {
  require 0 <= place < @progression.chords.size
  claim @chosen == place and @progression == old @progression

  @chosen = place
}

// The strip as an edit would leave it, or none if that edit can't be made.
pub fn Strip.after(self, change: Edit) -> Strip? {
  match change {
    :keep(chord) => @keeping(chord)
    :replace(chord) => @replacing(chord)
    :shift_earlier => @shifting(-1)
    :shift_later => @shifting(1)
    :remove => @removing()
    :clear => @clearing()
    :move(by) => @moving(by)
  }
}

fn Strip.keeping(self, chord: Chord) -> Strip? {
  claim (result is none) == (chord.tiles.is_empty() or @progression.chords.size == 16)
  claim if result is some(after) {
    after.progression.chords == @progression.chords + [chord] and after.chosen == @chosen
  }

  Strip { progression: try Progression.of(@progression.chords + [chord]), chosen: @chosen }
}

fn Strip.replacing(self, chord: Chord) -> Strip? {
  claim (result is none) == (chord.tiles.is_empty() or @chosen is none)
  claim if result is some(after) and @chosen is some(place) {
    after.progression.chords == @progression.chords.with_item_at(place, chord)
      and after.chosen == place
  }

  place = try @chosen
  var chords = @progression.chords
  chords[place] = chord
  Strip { progression: try Progression.of(chords), chosen: place }
}

// The chosen chord changes places with another, and stays chosen.
fn Strip.shifting(self, by: Int) -> Strip? {
  spec before = @progression.chords
  claim (result is not none) == (@chosen is some(from) and 0 <= from + by < before.size)
  claim if result is some(after) and @chosen is some(from) {
    after.chosen == from + by
      and after.progression.chords
        == before.with_item_at(from, before[from + by]).with_item_at(from + by, before[from])
  }

  place = try @chosen
  var chords = @progression.chords
  if not (0 <= place + by < chords.size) { return none }
  chords.swap(place, place + by)
  Strip { progression: try Progression.of(chords), chosen: place + by }
}

fn Strip.removing(self) -> Strip? {
  claim (result is none) == (@chosen is none)
  claim if result is some(after) and @chosen is some(place) {
    after.progression.chords == @progression.chords.without(place) and after.chosen is none
  }

  var chords = @progression.chords
  _ = chords.remove(try @chosen)
  Strip(try Progression.of(chords))
}

fn Strip.clearing(self) -> Strip? {
  claim (result is none) == @progression.chords.is_empty()
  claim if result is some(after) { after.progression.chords.is_empty() }

  if @progression.chords.is_empty() { none } else { Strip(Progression()) }
}

fn Strip.moving(self, by: Interval) -> Strip? {
  claim result?.progression == @progression.moved(by)
  claim if result is some(after) { after.chosen == @chosen }

  Strip { progression: try @progression.moved(by), chosen: @chosen }
}
