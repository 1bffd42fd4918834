// A progression is a row of chords. Like them, it's made of tiles and knows nothing of tunings.
import ./chord { Chord }

pub const most_chords = 16

pub type Progression { pub readonly chords: List<Chord> }
  claim @chords.size <= most_chords
  claim every chord in @chords { not chord.tiles.is_empty() }

pub fn Progression.new() -> Progression { Progression { chords: [] } }

// It's none if there are too many chords, or if one of them is silent.
pub fn Progression.of(take chords: List<Chord>) -> Progression? {
  if chords.size > most_chords or chords.any(chord => chord.tiles.is_empty()) { return none }
  Progression { chords }
}
