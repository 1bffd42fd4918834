// A progression is a row of chords. Like them, it's made of tiles and knows nothing of tunings.
import json { Json }
import ./chord { Chord }
import ./interval { Interval }
import ./tile { Tile }
import ./tuning { Tuning }

pub const most_chords = 16

// How long each chord lasts.
pub table Pace | seconds: Int {
  fast         | 1
  medium       | 2
  slow         | 4
}

pub type Progression { pub readonly chords: List<Chord> }
  claim @chords.size <= most_chords
  claim every chord in @chords { not chord.tiles.is_empty() }

pub Progression is Json

// This is all that's saved.
pub data Piece { progression: Progression = Progression(), pace: Pace = :medium }
pub Piece is Json

pub proof fn is_read_as_it_was_saved(piece: Piece) {
  claim json.try_decode<Piece>(json.encode(piece)) == piece
}

pub fn Progression.new() -> Progression { Progression { chords: [] } }

// It's none if there are too many chords, or if one of them is silent.
pub fn Progression.of(take chords: List<Chord>) -> Progression? {
  if chords.size > most_chords or chords.any(chord => chord.tiles.is_empty()) { return none }
  Progression { chords }
}

// A note is here once for each chord that has it.
pub fn Progression.notes(self) -> List<Tile> {
  claim every note: Tile {
    result.has(note) == any chord in @chords { chord.tiles.has(note) }
  }

  @chords.flat_map(chord => chord.tiles)
}

// A chord is the same one in whatever order its notes are listed.
pub fn Progression.has_same_chords(self, other: Progression) -> Bool {
  claim result
    == (@chords.size == other.chords.size and every i in 0..@chords.size {
      every note: Tile {
        @chords[i].tiles.has(note) == other.chords[i].tiles.has(note)
      }
    })

  if @chords.size != other.chords.size { return false }
  for i, chord in @chords {
    (ours, theirs) = (chord.tiles, other.chords[i].tiles)
    if not (ours.all(note => theirs.has(note)) and theirs.all(note => ours.has(note))) {
      return false
    }
  }

  true
}

// Every chord moves or none does.
pub fn Progression.moved(self, by: Interval) -> Progression? {
  claim (result is none) == any chord in @chords {
    any tile in chord.tiles { tile.moved(by) is none }
  }

  claim if result is some(after) {
    after.chords.size == @chords.size
      and every i in 0..@chords.size { @chords[i].moved(by) == some(after.chords[i]) }
  }

  claim if result is some(after) { keeps_every_interval(self, after) }

  var chords = List<Chord>()
  for chord in @chords { chords.push(try chord.moved(by)) }
  Progression { chords }
}

// In every tuning, any two notes are as many steps apart as they were, whether they're in one chord
// or in two.
pub spec fn keeps_every_interval(before: Progression, after: Progression) -> Bool {
  (was, now) = (before.chords, after.chords)
  now.size == was.size
    and (every a in 0..was.size { now[a].tiles.size == was[a].tiles.size })
    and every tuning: Tuning {
      every a in 0..was.size {
        every b in 0..was.size {
          every i in 0..was[a].tiles.size {
            every j in 0..was[b].tiles.size {
              now[b].tiles[j].steps(tuning) - now[a].tiles[i].steps(tuning)
                == was[b].tiles[j].steps(tuning) - was[a].tiles[i].steps(tuning)
            }
          }
        }
      }
    }
}
