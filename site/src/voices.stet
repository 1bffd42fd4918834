// What the speaker is asked to play.
import ./chord { Chord }
import ./tile { Tile }
import ./tuning { Tuning }

// A voice belongs to its tile, so it bends to a new tuning and isn't struck again.
pub data Voice { tile: Tile, hertz: F64, level: F64 }

// Two voices at one pitch could be out of phase and cancel each other. So the second is silent, and
// fades in when a new tuning parts them.
pub fn of_chord(chord: Chord, tuning: Tuning) -> List<Voice> {
  claim result.map(voice => voice.tile) == chord.tiles
  claim every voice in result { identical(voice.hertz, voice.tile.hertz(tuning)) }

  // Each pitch in the chord is heard, and from only one voice.
  claim every i in 0..result.size {
    (result[i].level > 0.0) == every earlier in 0..i {
      chord.tiles[earlier].steps(tuning) != chord.tiles[i].steps(tuning)
    }
  }

  // No pitch is stronger than another, and a voice that isn't heard adds nothing.
  claim every voice in result { voice.level == 0.0 or voice.level == result[0].level }

  steps = chord.tiles.map(tile => tile.steps(tuning))
  level = 1.0 / F64(max(2, Set.of(steps).size)).sqrt()
  var voices = List<Voice>()
  for index, tile in chord.tiles {
    is_double = steps[..index].has(steps[index])
    voices.push(Voice {
      tile,
      hertz: tile.hertz(tuning),
      level: if is_double { 0.0 } else { level },
    })
  }

  voices
}

// An impure interval is heard where its notes' harmonics clash, so each sound has all of the first
// nine. The higher `rolloff` is, the faster they fade. `evens` weakens the even ones.
pub table Timbre | title: Str | rolloff: F64 | evens: F64 {
  organ          | "Organ"    | 1.35         | 1.0
  reed           | "Reed"     | 0.95         | 0.55
  flute          | "Flute"    | 2.4          | 0.8
}

// The strength of each harmonic, from the first.
pub fn Timbre.harmonics(self) -> List<F64> {
  List.filled_by(14, index => {
    number = index + 1
    F64(number).pow(-@rolloff) * (if number % 2 == 0 { @evens } else { 1.0 })
  })
}
